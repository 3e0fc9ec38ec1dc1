// The choices that a teacher has accepted beside the marked one.
import ../../share/letters { letter }
import ../../src/rulings

pub view AcceptedBadge() { <span class="badge success accepted">"Accepted"</span> }

pub view RightAnswers(choices: List<Text>, marked: Size, accepted: List<Size>) {
  <p class="right">"{letter(marked)}. {choices[marked]}"</p>
  for choice in accepted {
    <p class="right">"{letter(choice)}. {choices[choice]} " <AcceptedBadge/></p>
  }
}

pub view AcceptButton(quiz_id: Text, question: Size, choice: Size, is_accepted: Bool) {
  live label = "{if is_accepted { "Take back" } else { "Accept" }} {letter(choice)}"

  <button
    class="small"
    aria-label="{@label} on question {question + 1}"
    on.click={await Server.rulings.set_accepted(quiz_id, question, choice, not is_accepted)}
  >
    {@label}
  </button>
}
