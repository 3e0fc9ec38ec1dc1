// A team's appeal on one question, and the form that sends it.
import icons { Icon }
import widgets/dialog
import ../../share/letters { letter }
import ../../src/appeals
import ../../src/taking { ShownQuestion, ShownQuiz }
import ./appeal_text { AppealText }

pub data WrongTry { team_id: Text, question: Size, choice: Size }

pub view TeamAppeal(question: ShownQuestion, quiz: ShownQuiz, on.appeal: WrongTry) {
  live misses =
    question.tries.map(it => it.choice).filter(it => it != question.solution?.right).sorted()

  if question.appeal is some(sent) {
    <AppealText heading="Your team appealed {letter(sent.choice)}" appeal={sent}/>
  } else if quiz.is_open and question.solution is not none and not @misses.is_empty() {
    <div class="row">
      for choice in @misses {
        <button
          class="small"
          aria-label="Appeal {letter(choice)} on question {question.position + 1}"
          on.click={on.appeal(WrongTry {
            team_id: quiz.team_id,
            question: question.position,
            choice,
          })}
        >
          <Icon name={icons.scale}/>"Appeal {letter(choice)}"
        </button>
      }
    </div>
  }
}

pub view AppealDialog(quiz: ShownQuiz, tried: WrongTry, on.close) {
  live heading = "Appeal {letter(tried.choice)} on question {tried.question + 1}"

  <dialog.AlertDialog aria-label={@heading} on.close={on.close()}>
    <form
      key={@heading}
      on.submit={
        await Server.appeals.send(
          quiz.id,
          tried.question,
          tried.choice,
          form,
          team_seen: tried.team_id,
        )
        await on.close()
      }
    >
      <h2>{@heading}</h2>
      <p class="appealed">
        "{letter(tried.choice)}. {quiz.questions[tried.question].choices[tried.choice]}"
      </p>
      <div>
        <label>
          "Why should it count?" <textarea name="reason" required autofocus></textarea>
        </label>
      </div>
      <p class="muted">
        "Your team has one appeal for this question, and can't change or withdraw it. Your teacher rules once the quiz is closed."
      </p>
      <footer>
        <button class="primary">"Send appeal"</button>
        <button type="button" on.click={on.close()}>"Cancel"</button>
      </footer>
    </form>
  </dialog.AlertDialog>
}
