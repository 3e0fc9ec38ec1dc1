fn typed(choices: List<ChoiceText>, right: Int?) -> Question {
  QuestionForm { prompt: "Which?", choices, right }.to_question("id")
}

test "blank choices are dropped, and the mark stays with its choice" {
  question = typed(["", "oak", " ", "ash", ""], 3)
  expect question.choices == ["oak", "ash"] and question.right == 1
  expect question.to_form().to_question("id") == question
}

test "a question needs two different choices, and a mark on one that isn't blank" {
  expect typed(["oak", ""], 0) fails e and e.message == "Give from 2 to 5 choices."
  expect typed(["a", "b", "c", "d", "e", "f"], 0) fails e
    and e.message == "Give from 2 to 5 choices."
  expect typed(["oak", "oak "], 0) fails e and e.message == "Two of the choices are the same."
  expect typed(["oak", "ash", ""], each(none, some(-1), some(2), some(3))) fails e
    and e.message == "Mark one of the choices as right."
}

test "choices that differ only in case are different, as cobalt and carbon monoxide are" {
  expect typed(["Co", "CO"], 1).right == 1
}

test "two choices that differ only in a run of spaces read the same" {
  expect typed(["red oak", "red  oak"], 1) fails e
    and e.message == "Two of the choices are the same."
}

// These are all drawn alike, and a pasted document may have any of them.
fn any_spelling(first_word: Str) -> ChoiceText {
  space: Str = each(" ", "  ", "\t", "\u{a0}")
  accented: Str = each("\u{e9}", "e\u{301}")
  unseen: Str = each("", "\u{ad}", "\u{200b}", "\u{2060}", "\u{feff}")
  ChoiceText.of("{first_word}{space}caf{unseen}{accented}") else panic("it's short enough")
}

test "two choices are refused just when they read the same, however they were typed" {
  spelled = any_spelling("un")
  expect typed([spelled, any_spelling("un")], 0) fails e
    and e.message == "Two of the choices are the same."
  expect typed([spelled, "un cafe", "uncafé", "Un café"], 0).choices[0] == spelled
}
