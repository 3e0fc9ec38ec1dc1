// For each question of a quiz that has been opened, what students chose alone and teams chose
// first. Once it's closed, its teacher can accept other choices here.
import icons { Icon }
import ../../share/letters { letter }
import ../../src/quizzes { TaughtQuiz }
import ../../src/results { QuestionResult, Results }
import ./accepted { AcceptButton, AcceptedBadge }
import ./parts { NumberedPrompt }

pub view QuestionBreakdown(quiz: TaughtQuiz, outcome: Results) {
  live students = outcome.teams.sum(team => team.members.count(it => it.standing == :finished))

  <div class="stack">
    if quiz.stage == :closed {
      <p class="muted">
        "A choice that you accept counts as right for the whole class, until you take it back."
      </p>
    }
    for question in outcome.questions {
      <QuestionCard quiz={quiz} question={question} students={@students}/>
    }
  </div>
}

view QuestionCard(quiz: TaughtQuiz, question: QuestionResult, students: Int) {
  live teams = question.choices.sum(choice => choice.teams)

  <article class="card breakdown">
    <div class="line">
      <NumberedPrompt number={question.position + 1} text={question.prompt}/>
      <small>"Students, alone"</small>
      <small>"Teams, first try"</small>
    </div>
    for i, choice in question.choices key i {
      is_marked = i == question.right
      is_accepted = question.accepted.any(it => it == i)
      <div class="line" class.right={is_marked or is_accepted}>
        <div class="option">
          <p>
            "{letter(i)}. {choice.text} "
            if is_marked { <Icon name={icons.check} aria-label="Right"/> }
            if is_accepted { <AcceptedBadge/> }
          </p>
          if quiz.stage == :closed and not is_marked {
            <AcceptButton
              quiz_id={quiz.id}
              question={question.position}
              choice={i}
              is_accepted={is_accepted}
            />
          }
        </div>
        <Bar class="bar alone" count={choice.students} out_of={students}/>
        <Bar class="bar together" count={choice.teams} out_of={@teams}/>
      </div>
    }
    if not question.worked_out_by.is_empty() {
      <p class="worked-out">
        <Icon name={icons.sparkles}/>
        " {question.worked_out_by.join(", ")} got it first time, though no member had it alone."
      </p>
    }
  </article>
}

view Bar(count: Int, out_of: Int, ...div) {
  <div ...>
    <span class="count">"{count}"</span>
    <span class="trough"><span style.width="{100 * count / max(out_of, 1)}%"></span></span>
  </div>
}
