// The sheet that a team shares. Every member sees each try as it's made.
import icons { Icon }
import ../../share/letters { letter }
import ../../share/points { points_after }
import ../../src/taking { ShownQuestion, ShownQuiz }
import ../../src/together
import ./accepted { AcceptedBadge }
import ./team_appeal { TeamAppeal, WrongTry }

// A choice that this student has picked and not yet tried, on which team's sheet, and how many
// tries that had then.
data Pick { question: Size, choice: Size, tries_seen: Size, team_id: Text }

pub view TeamSheet(quiz: ShownQuiz, on.appeal: WrongTry) {
  var last_pick: Pick? = none

  // A teammate's try drops the pick, so that someone whose finger is already on its way down
  // doesn't spend a second one. So does a move to another team.
  live pick = if @last_pick?.tries_seen == quiz.try_count and @last_pick?.team_id == quiz.team_id {
    @last_pick
  } else {
    none
  }

  live solved = quiz.questions.count(question => question.points is not none)

  <p class="muted">
    "You all share this sheet. Talk each question over, and have one of you try the choice that you agree on. Each miss makes the question worth less."
  </p>
  for question in quiz.questions {
    <SheetQuestion
      question={question}
      is_active={question.solution is none}
      picked={if @pick?.question == question.position { @pick?.choice } else { none }}
      on.pick={@last_pick = Pick {
        question: question.position,
        choice: value,
        tries_seen: quiz.try_count,
        team_id: quiz.team_id,
      }}
      on.press={
        chosen = @pick else return
        await Server.together.try_choice(
          quiz.id, chosen.question, chosen.choice, chosen.tries_seen, chosen.team_id,
        )
      }
    >
      <TeamAppeal question={question} quiz={quiz} on.appeal={on.appeal(value)}/>
    </SheetQuestion>
  }
  <div class="dock" role="status">
    <span>"{@solved} of {quiz.questions.size} solved"</span>
    <progress value={@solved} max={quiz.questions.size} aria-label="Solved"></progress>
    <strong>{quiz.questions.sum(question => question.points else 0).with_noun("point")}</strong>
  </div>
}

pub view SheetQuestion(
  question: ShownQuestion,
  is_active: Bool = false,
  picked: Size? = none,
  children: view(),
  on.pick: Size,
  on.press,
) {
  live worth = points_after(question.tries.size, question.choices.size)

  <div
    class="card question"
    role="group"
    aria-labelledby="prompt-{question.position}"
    tabindex="-1"
  >
    <div class="row">
      <small>"Question {question.position + 1}"</small>
      if question.points is some(earned) {
        <span class="badge success end worth">"Earned {earned.with_noun("point")}"</span>
      } else if is_active {
        <span class="badge primary end worth">"Worth {@worth.with_noun("point")}"</span>
      } else {
        <span class="badge end worth">"Not solved"</span>
      }
    </div>
    <h2 class="prompt" id="prompt-{question.position}">{question.prompt}</h2>
    for i, text in question.choices key i {
      if is_active and not question.tries.any(it => it.choice == i) {
        <label class="choice">
          <input
            type="radio"
            name="sheet-{question.position}"
            aria-label={text}
            checked={picked == i}
            on.change={on.pick(i)}
          />
          <b class="letter">{letter(i)}</b>
          <span><ChoiceText question={question} choice={i}/></span>
        </label>
      } else {
        <SettledChoice question={question} choice={i}/>
      }
    }
    if question.solution is some(solution) and not solution.explanation.is_blank() {
      <p class="explanation"><Icon name={icons.lightbulb}/><span>{solution.explanation}</span></p>
    }
    children()
    if is_active {
      <button
        class="try"
        class.primary={picked is not none}
        disabled={picked is none}
        on.click={await on.press()}
      >
        if picked is some(choice) {
          "Try {letter(choice)} for the team"
        } else {
          "Pick a choice to try"
        }
      </button>
    }
  </div>
}

// A choice that can't be picked, since it has been tried or the question is over.
view SettledChoice(question: ShownQuestion, choice: Int) {
  live tried_at = question.tries.find_where(it => it.choice == choice)
  live is_marked = question.solution?.right == choice
  live counts_as_right = @is_marked or is_accepted(question, choice)
  live is_wrong = @tried_at is not none and not @counts_as_right

  <div class="choice settled" class.right={@counts_as_right} class.wrong={@is_wrong}>
    <b class="letter">{letter(choice)}</b>
    <span>
      <ChoiceText question={question} choice={choice}/>
      if @tried_at is some(at) {
        <small>
          "{if @counts_as_right { "Right" } else { "Wrong" }} on try {at + 1}, by {question.tries[at].by}"
        </small>
      } else if @is_marked {
        <small>"The right answer"</small>
      }
    </span>
    if @counts_as_right { <Icon name={icons.star}/> } else if @is_wrong { <Icon name={icons.x}/> }
  </div>
}

view ChoiceText(question: ShownQuestion, choice: Int) {
  <span class="words">
    <span class="text">{question.choices[choice]}</span>
    if is_accepted(question, choice) { <AcceptedBadge/> }
    if question.own_answer == choice { <span class="badge own">"You, alone"</span> }
  </span>
}

fn is_accepted(question: ShownQuestion, choice: Int) -> Bool {
  question.solution is some(solution) and solution.accepted.any(it => it == choice)
}
