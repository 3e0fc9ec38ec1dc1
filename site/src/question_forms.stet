// The forms that add a question, edit one and paste several.
import editing { Draft }
import icons { Icon }
import widgets/dialog
import ../../share/letters { letter }
import ../../share/limits { max_choices }
import ../../src/writing { QuestionForm, Written }

pub view NewQuestionForm(quiz_id: Text) {
  var draft =
    Draft<QuestionForm>.blank().preset((edit new) => new.choices.set(List.filled(max_choices, "")))

  <form
    class="card"
    edits={edit @draft}
    key={quiz_id}
    on.submit={
      await Server.writing.add(quiz_id, form)
      form.reset()
      Window.focus("new-prompt")
    }
  >
    <h2>"Add a question"</h2>
    <QuestionFields typed={edit @draft} prompt_id="new-prompt"/>
    <footer><button>"Add question"</button></footer>
  </form>
}

pub view QuestionEditor(quiz_id: Text, written: Written, on.close) {
  var draft = Draft.of(written.typed)

  <dialog.AlertDialog class="roomy-dialog" aria-label="Edit this question" on.close={on.close()}>
    <form
      edits={edit @draft}
      key={written.id}
      on.submit={
        await Server.writing.update(quiz_id, written.id, form)
        await on.close()
      }
    >
      <h2>"Edit this question"</h2>
      <QuestionFields typed={edit @draft} prompt_id="edited-prompt"/>
      <footer>
        <button class="primary">"Save"</button>
        <button type="button" on.click={on.close()}>"Cancel"</button>
      </footer>
    </form>
  </dialog.AlertDialog>
}

view QuestionFields(edit typed: Draft<QuestionForm>, prompt_id: HtmlName) {
  <div>
    <label>
      "Question" <textarea id={prompt_id} value={edit @typed.prompt} required></textarea>
    </label>
  </div>
  <fieldset>
    <legend>"Choices, with a mark by the right one"</legend>
    for i, _ in @typed.choices key i {
      <div class="choice-field">
        <label>
          <input
            type="radio"
            value={i}
            checked={edit @typed.right}
            aria-label="{letter(i)} is right"
          />
          {letter(i)}
        </label>
        <div>
          <input
            aria-label="Choice {letter(i)}"
            placeholder={if i >= 2 { "Optional" }}
            autocomplete="off"
            value={edit @typed.choices[i]}
          />
        </div>
      </div>
    }
  </fieldset>
  <div>
    <label>
      "Explanation"
      <textarea
        value={edit @typed.explanation}
        placeholder="Optional. A team sees it once it has found the answer."
      ></textarea>
    </label>
  </div>
}

const paste_example = """
  Which of these is a mammal?
  A. Shark
  *B. Whale
  C. Trout
  Explanation: Whales nurse their young.
  """

pub view PasteButton(quiz_id: Text) {
  var is_open = false

  <button on.click={@is_open = true}>
    <Icon name={icons.clipboard_paste}/>"Paste from a document"
  </button>
  if @is_open {
    <dialog.AlertDialog
      class="roomy-dialog"
      aria-label="Paste questions"
      on.close={@is_open = false}
    >
      <form
        on.submit={
          await Server.writing.paste(quiz_id, form)
          @is_open = false
        }
      >
        <h2>"Paste questions"</h2>
        <p class="muted">
          "Star each right choice, or add a line such as “Answer: B”. Leave a blank line between questions."
        </p>
        <pre>{paste_example}</pre>
        <div>
          <label>
            "Your questions" <textarea class="pasted" name="text" required autofocus></textarea>
          </label>
        </div>
        <footer>
          <button class="primary">"Add them"</button>
          <button type="button" on.click={@is_open = false}>"Cancel"</button>
        </footer>
      </form>
    </dialog.AlertDialog>
  }
}
