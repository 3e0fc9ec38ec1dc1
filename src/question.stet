// A question as it's saved, as a student is asked it, and as a teacher types it.
import calls
import unicode
import ../share/limits { max_choices }

// `right` is the position of the marked choice. Any that the teacher accepts later are saved apart
// from the question, in `State.accepted`.
pub data Question {
  key id: Text,
  prompt: Prompt,
  choices: List<ChoiceText>,
  right: Size,
  explanation: Explanation = "",
} where 2 <= choices.size <= max_choices and right < choices.size

pub type Prompt = Text
  where not it.is_blank() and it.char_count() <= 1_000,
    "Enter a question of up to 1,000 characters."

pub type ChoiceText = Text where it.char_count() <= 300, "Keep each choice to 300 characters."

pub type Explanation = Text
  where it.char_count() <= 1_000, "Keep the explanation to 1,000 characters."

// `right` is the marked choice, and those in `accepted` count as right too.
pub data Solution { right: Size, accepted: List<Size>, explanation: Text }
pub data Asked { prompt: Text, choices: List<Text>, solution: Solution? }

pub fn Question.asked(self, shows_solution: Bool, accepted: [Size]) -> Asked {
  Asked {
    prompt: @prompt,
    choices: @choices.map(choice => Text(choice)),
    solution: if shows_solution {
      Solution { right: @right, accepted, explanation: @explanation }
    } else {
      none
    },
  }
}

// The form has a field for every possible choice, and any of them may be left blank.
pub data QuestionForm {
  prompt: Prompt,
  choices: List<ChoiceText>,
  right: Int?,  // The marked choice, or none until the teacher marks one.
  explanation: Explanation = "",
}

pub fn Question.to_form(self) -> QuestionForm {
  var choices = copy @choices
  choices.grow_by(max_choices - choices.size, "")
  QuestionForm { prompt: @prompt, choices, right: @right, explanation: @explanation }
}

// Drops the blank choices, or fails with a message for the teacher.
pub fn QuestionForm.to_question(self, id: Str) -> Question {
  // The same choice is still marked when the blanks have gone.
  claim if succeeds {
    @right is some(at) and @choices.get(at) == result.choices[result.right]
  }

  choices = @choices.filter(choice => not choice.is_blank())
  if not (2 <= choices.size <= max_choices) {
    fail calls.invalid("Give from 2 to {max_choices} choices.")
  }

  if Set.of(choices.map(choice => as_drawn(choice))).size < choices.size {
    fail calls.invalid("Two of the choices are the same.")
  }

  unmarked = calls.invalid("Mark one of the choices as right.")
  marked_text = @choices.get(@right else fail unmarked) else fail unmarked
  marked = choices.find(marked_text) else fail unmarked
  Question { id, prompt: @prompt, choices, right: marked, explanation: @explanation }
}

// Two texts that a page draws alike give the same result. Joiners and direction marks are kept,
// since they can change how the letters beside them are drawn.
fn as_drawn(text: Str) -> Text {
  var visible = ""
  for character in text.chars {
    if character is not '\u{ad}' | '\u{200b}' | '\u{2060}' | '\u{feff}' {
      visible.push_char(character)
    }
  }

  unicode.nfc(unicode.words(visible).join(" "))
}
