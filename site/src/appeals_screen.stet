// The teams' appeals, by question. Their teacher rules on them once the quiz is closed.
import widgets/dialog
import ../../share/letters { letter }
import ../../src/quizzes { TaughtQuiz }
import ../../src/rulings { AppealedQuestion, ListedAppeal }
import ./accepted { AcceptButton, RightAnswers }
import ./appeal_text { AppealText }
import ./parts { NumberedPrompt }
import ./quiz_layout { QuizLayout }

view AppealsScreen(quiz_id: Text) at "/quizzes/{quiz_id}/appeals" in QuizLayout {
  live quiz = await Server.quizzes.one(quiz_id)
  live questions = await Server.rulings.appealed(quiz_id)

  <div class="stack">
    <p class="muted">
      if @quiz.stage == :closed {
        "A choice that you accept counts as right for the whole class. To accept one that nobody appealed, go to "
        <a href="/quizzes/{quiz_id}/questions">"the questions"</a>
        "."
      } else {
        "You can rule on appeals once the quiz is closed."
      }
    </p>
    if @questions.is_empty() { <p class="empty">"No team has appealed."</p> }
    for question in @questions { <QuestionCard quiz={@quiz} question={question}/> }
  </div>
}

view QuestionCard(quiz: TaughtQuiz, question: AppealedQuestion) {
  <article class="card appealed">
    <div>
      <NumberedPrompt number={question.position + 1} text={question.prompt}/>
      <RightAnswers
        choices={question.choices}
        marked={question.right}
        accepted={question.accepted}
      />
    </div>
    <ul>
      for listed in question.appeals {
        <AppealRow quiz={quiz} question={question} listed={listed}/>
      }
    </ul>
  </article>
}

view AppealRow(quiz: TaughtQuiz, question: AppealedQuestion, listed: ListedAppeal) {
  live choice = listed.sent.choice
  live declining = "Decline the appeal from {listed.team} on question {question.position + 1}"
  var is_declining = false

  <li>
    <AppealText
      heading="{listed.team} appealed {letter(@choice)}. {question.choices[@choice]}"
      appeal={listed.sent}
    />
    if quiz.stage == :closed {
      <div class="row">
        <AcceptButton
          quiz_id={quiz.id}
          question={question.position}
          choice={@choice}
          is_accepted={listed.sent.status is :upheld}
        />
        if listed.sent.status is :waiting {
          <button class="small" aria-label={@declining} on.click={@is_declining = true}>
            "Decline"
          </button>
        }
      </div>
    }
    if @is_declining {
      <DeclineDialog
        heading={@declining}
        quiz_id={quiz.id}
        team_id={listed.team_id}
        question={question.position}
        on.close={@is_declining = false}
      />
    }
  </li>
}

view DeclineDialog(heading: Str, quiz_id: Text, team_id: Text, question: Size, on.close) {
  <dialog.AlertDialog aria-label={heading} on.close={on.close()}>
    <form
      key={heading}
      on.submit={
        await Server.rulings.decline(quiz_id, team_id, question, form)
        await on.close()
      }
    >
      <h2>{heading}</h2>
      <div>
        <label>
          "Reply"
          <textarea
            name="reply"
            placeholder="Optional. Only this team sees it."
            autofocus
          ></textarea>
        </label>
      </div>
      <p class="muted">"You can't change your reply, but you can still accept the choice."</p>
      <footer>
        <button class="primary">"Decline it"</button>
        <button type="button" on.click={on.close()}>"Cancel"</button>
      </footer>
    </form>
  </dialog.AlertDialog>
}
