// The questions, for a student to answer by themselves.
import calls { Seen }
import widgets/dialog
import ../../share/letters { letter }
import ../../src/alone
import ../../src/taking { ShownQuestion, ShownQuiz }

pub view AlonePaper(quiz: ShownQuiz) {
  // An answer shows at once, and goes back if it can't be saved.
  live unsaved = Server.alone.answer.pending.filter(call => call.args.quiz_id == quiz.id)
  live answers: List<Size?> = quiz.questions.map(question => {
    match @unsaved.last_where(call => call.args.question == question.position) {
      some(call) => some(call.args.choice)
      none => question.own_answer
    }
  })

  live blanks = @answers.count(answer => answer is none)

  action hand_in() {
    skip if running

    // allow(unchecked-edit): These are the student's own, and include any that are still being saved.
    seen = Seen.of(@answers)
    var detail = "You can't change them afterward."
    if @blanks > 0 {
      detail += " You've left {@blanks.with_noun("question")} blank."
    }

    if await dialog.confirm(
      "Hand in your answers?",
      detail,
      accept: "Hand them in",
      decline: "Keep working",
    ) {
      await Server.alone.hand_in(quiz.id, seen)
    }
  }

  <p class="muted">
    "Answer by yourself. You'll find out what's right with your team, once you've all handed in."
  </p>
  for question in quiz.questions {
    <AloneQuestion
      question={question}
      answer={@answers[question.position]}
      on.answer={Server.alone.answer(quiz.id, question.position, value)}
    />
  }
  <div class="dock alone">
    <span role="status">"{@answers.size - @blanks} of {@answers.size} answered"</span>
    <progress value={@answers.size - @blanks} max={@answers.size} aria-label="Answered"></progress>
    <button class="primary" on.click={hand_in()}>"Hand in"</button>
  </div>
}

view AloneQuestion(question: ShownQuestion, answer: Size?, on.answer: Size) {
  <div class="card question alone" role="radiogroup" aria-labelledby="prompt-{question.position}">
    <small>"Question {question.position + 1}"</small>
    <h2 class="prompt" id="prompt-{question.position}">{question.prompt}</h2>
    for i, choice in question.choices key i {
      <label class="choice">
        <input
          type="radio"
          name="question-{question.position}"
          aria-label={choice}
          checked={answer == i}
          on.change={on.answer(i)}
        />
        <b class="letter">{letter(i)}</b>
        <span>{choice}</span>
      </label>
    }
  </div>
}
