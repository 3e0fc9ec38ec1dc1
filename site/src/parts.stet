// Small views that several screens use.
import calls { Edit }
import editing { Draft }
import icons { Icon }
import widgets/dialog
import ../../src/classes { Title }
import ../../src/quizzes { Stage }

pub view BackLink(label: Str, ...a) {<a class="back" ...><Icon name={icons.arrow_left}/>{label}</a>}

pub view StageBadge(stage: Stage) {
  match stage {
    :draft => <span class="badge">"Draft"</span>
    :open => <span class="badge success">"Open"</span>
    :closed => <span class="badge primary">"Closed"</span>
  }
}

// The number hangs beside the text, so that it doesn't indent the first line.
pub view NumberedPrompt(number: Int, text: Str) {
  <h3 class="prompt numbered"><span>"{number}."</span><span>{text}</span></h3>
}

pub view RenameDialog(heading: Str, name: Title, on.save: Edit<Title>, on.close) {
  var draft = Draft.of(name)

  <dialog.Dialog aria-label={heading} on.close={on.close()}>
    <form
      edits={edit @draft}
      key={heading}
      on.submit={
        await on.save(form)
        await on.close()
      }
    >
      <h2>{heading}</h2>
      <div><label>"Name" <input value={edit @draft} required autofocus/></label></div>
      <footer>
        <button class="primary">"Save"</button>
        <button type="button" on.click={on.close()}>"Cancel"</button>
      </footer>
    </form>
  </dialog.Dialog>
}
