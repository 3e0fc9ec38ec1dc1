// The button that opens a quiz, and then closes it. Neither can be undone, so it asks first.
import icons { Icon }
import router
import widgets/dialog
import ../../src/progress { Progress }
import ../../src/quizzes { TaughtQuiz }
import ../../src/running

pub view StageButton(quiz: TaughtQuiz, progress: Progress) {
  action open() {
    skip if running

    left_out = progress.left_out.size
    var detail = "Students can start at once, and the questions can't change after that."
    if left_out > 0 {
      detail += " {left_out.with_noun("student has", "students have")} no team, and can't start until you add them to one."
    }

    if await dialog.confirm("Open {quiz.title}?", detail, accept: "Open it") {
      await Server.running.open(quiz.id)
      router.push("/quizzes/{quiz.id}/progress")
    }
  }

  action close() {
    skip if running

    unfinished = progress.teams.count(team => team.solved < quiz.question_count)
    var detail = "Everyone will see the right answers, so it can't be opened again. Closing it also ends appeals."
    if unfinished > 0 {
      detail += " {unfinished.with_noun("team hasn't", "teams haven't")} finished."
    }

    if await dialog.confirm(
      "Close {quiz.title}?",
      detail,
      accept: "Close it",
      is_destructive: unfinished > 0,
    ) {
      // The teacher stays on their tab, since it may be on the projector.
      await Server.running.close(quiz.id)
    }
  }

  if quiz.stage == :draft {
    <button class="primary" on.click={open()}><Icon name={icons.play}/>"Open to students"</button>
  } else if quiz.stage == :open {
    <button class="primary" on.click={close()}><Icon name={icons.flag}/>"Close quiz"</button>
  }
}
