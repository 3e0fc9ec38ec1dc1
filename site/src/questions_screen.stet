// A quiz's questions, which its teacher can change while it's a draft.
import calls
import icons { Icon }
import extra/sortable { Sortable }
import widgets/dialog
import ../../share/letters { letter }
import ../../src/quizzes
import ../../src/results
import ../../src/writing { Written }
import ./parts { NumberedPrompt }
import ./question_breakdown { QuestionBreakdown }
import ./question_forms { NewQuestionForm, PasteButton, QuestionEditor }
import ./quiz_layout { QuizLayout }

view QuestionsScreen(quiz_id: Text) at "/quizzes/{quiz_id}/questions" in QuizLayout {
  live quiz = await Server.quizzes.one(quiz_id)
  live questions = await Server.writing.questions(quiz_id)
  live outcome = await Server.results.of_quiz(quiz_id)

  if @quiz.stage == :draft {
    <div class="workbench">
      <DraftQuestions quiz_id={quiz_id} saved={@questions}/>
      <aside class="stack">
        <PasteButton quiz_id={quiz_id}/> <NewQuestionForm quiz_id={quiz_id}/>
      </aside>
    </div>
  } else {
    <QuestionBreakdown quiz={@quiz} outcome={@outcome}/>
  }
}

view DraftQuestions(quiz_id: Text, saved: List<Written>) {
  live moves = Server.writing.move.pending.map(call => (call.args.id, call.args.before_id))
  live shown = after_moves(saved, @moves)

  if saved.is_empty() {
    <p class="empty">
      "The best questions are hard enough that teammates will disagree. Yours will appear here."
    </p>
  } else {
    <Sortable
      items={@shown}
      id={written => written.id}
      name={written => written.typed.prompt}
      label="Questions"
      by_handle_only
      on.move={Server.writing.move(quiz_id, value.id, value.before)}
    >
      view row(written) {
        <div class="draft-question">
          <QuestionSummary number={(@shown.find(written) else 0) + 1} written={written}/>
          <QuestionButtons quiz_id={quiz_id} written={written}/>
        </div>
      }
    </Sortable>
  }
}

// A move shows at once, before the server has saved it.
fn after_moves(take questions: List<Written>, moves: [(Text, Text?)]) -> List<Written> {
  for (id, before_id) in moves {
    moved = questions.remove(questions.find_where(it => it.id == id) else continue)
    questions.insert(questions.find_where(it => it.id == before_id) else questions.size, moved)
  }

  questions
}

view QuestionSummary(number: Int, written: Written) {
  live typed = written.typed

  <div class="summary">
    <NumberedPrompt number={number} text={@typed.prompt}/>
    <ul>
      for i, choice in @typed.choices if not choice.is_blank() key i {
        <li class.right={i == @typed.right}>
          <b>{letter(i)}</b>
          <span>{choice}</span>
          if i == @typed.right { <Icon name={icons.check} aria-label="Right"/> }
        </li>
      }
    </ul>
    if not @typed.explanation.is_blank() {
      <small class="muted explanation">{@typed.explanation}</small>
    }
  </div>
}

view QuestionButtons(quiz_id: Text, written: Written) {
  live decision = calls.deciding_on(written)
  var is_editing = false

  <button
    class="icon ghost"
    aria-label="Edit {written.typed.prompt}"
    data-tip="Edit"
    on.click={@is_editing = true}
  >
    <Icon name={icons.pencil}/>
  </button>
  <button
    class="icon ghost"
    aria-label="Remove {written.typed.prompt}"
    data-tip="Remove"
    on.click={
      if await dialog.confirm(
        "Remove this question?",
        written.typed.prompt,
        accept: "Remove",
        is_destructive: true,
      ) {
        await Server.writing.remove(quiz_id, @decision.seen)
      }
    }
  >
    <Icon name={icons.trash}/>
  </button>
  if @is_editing {
    <QuestionEditor
      key={written.id}
      quiz_id={quiz_id}
      written={written}
      on.close={@is_editing = false}
    />
  }
}
