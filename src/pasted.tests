import ../share/letters { letter }

test "questions may be numbered or not, and marked by a star or a line" {
  text = "1. Which is a mammal?\r\n\r\na)\tShark\r\n*b) Whale\r\nExplanation: It nurses.\r\n2) Is a bat blind?\nA. No\nB. Yes\nANSWER: A\n\nWhich?\nA. This\n*B. That"
  expect read_questions(text) == [
    QuestionForm {
      prompt: "Which is a mammal?",
      choices: ["Shark", "Whale"],
      right: 1,
      explanation: "It nurses.",
    },
    QuestionForm { prompt: "Is a bat blind?", choices: ["No", "Yes"], right: 0 },
    QuestionForm { prompt: "Which?", choices: ["This", "That"], right: 1 },
  ]
}

test "a question's own lines may look like choices or numbers" {
  prompt = "E. coli has which of these?\n1. A nucleus\n2. Ribosomes"
  expect read_questions("{prompt}\nA. 1\n*B. 2")[0].prompt == prompt
}

test "a mistake says where it is" {
  good = "Which?\n*A. This\nB. That\n\n"
  expect read_questions(" \n") fails e and e.message == "Paste at least one question."
  expect read_questions("{good}Who?\nA. Me\nB. You") fails e
    and e.message == "Question 2: Mark one of the choices as right."
  expect read_questions("{good}Answer: B") fails e
    and e.message == "Question 1: Only one choice can be right."
  expect read_questions("{good}Who?\n*A. Me\n{each("C. You", "and you")}") fails e
    and e.message.starts_with("Line 7 doesn't fit.")
}

test "an answer that comes too early isn't shown to students as part of the question" {
  early = each("Answer: A", "Explanation: It's this.")
  expect is_refused_at("Which?\n{early}\n*A. This\nB. That", 3, no_late_choice)
}

test "any mix of lines is either refused or gives whole questions" (picks: List<u8>, noise: Text) {
  lines: List<Text> = ["", "Why?", "1. Why?", "A. x", "*A. y", "B. z", "*B. w", "Answer: B", noise]
  forms = read_questions(picks.map(pick => lines[Int(pick) % lines.size]).join("\n")) catch _ {
    return
  }

  for form in forms { _ = form.to_question("id") }
}

test "a question's answer or explanation doesn't end up in the next one" {
  (mammal, bat) = ("1. Which is a mammal?", "2. Is a bat blind?")
  unread_choices = "{mammal}\n(a) Shark\n(b) Whale\nAnswer: B\n\n{bat}\nA. No\nB. Yes"
  expect read_questions(unread_choices) fails e and e.message.starts_with("Line 6 doesn't fit.")

  two_paragraphs = "Explanation: See the young.\n\nWhales nurse theirs."
  text = "{mammal}\nA. Shark\n*B. Whale\n{two_paragraphs}\n\n{bat}\n*A. No\nB. Yes"
  expect is_refused_at(text, 6, one_line) and is_refused_at(text, 6, "line 8 doesn't fit.")
}

test "a pasted program keeps its indentation" {
  indent: Str = each("    ", "\t")
  prompt = "What does this print?\nn = 0\nfor i in range(3):\n{indent}n += 1\n{indent}print(n)"
  [form] = read_questions("  1. {prompt}\n   A. 3\n   *B. 1 2 3") else panic("it's one question")
  expect form.prompt == prompt and form.choices == ["3", "1 2 3"] and form.right == 1
}

// ## The limits that README.md gives

test "choices in two columns are read as half as many" {
  expect read_questions("1. Q?\nA. Shark\tC. Trout\nB. Whale\tD. Squid\nAnswer: B")[0].choices
    == ["Shark C. Trout", "Whale D. Squid"]
}

test "a question keeps a number that's alone on its line, or before a no-break space" {
  prompt: Str = each("1.\nQ?", "1.\u{a0}Q?")
  expect read_questions("{prompt}\nA. x\n*B. y")[0].prompt == prompt
}

test "a letter in brackets isn't a choice, and an answer's letter has no full stop" {
  expect read_questions("1. Q?\n(a) x\n(b) y\nAnswer: B") fails e
    and e.message == "Question 1: Give from 2 to 5 choices."
  expect read_questions("1. Q?\nA. x\nB. y\nAnswer: B.") fails e
    and e.message.starts_with("Line 4 doesn't fit.")
}

// ## Where a question's choices end

const no_late_choice = "No choice comes after its question's “Answer:” or “Explanation:” line."
const even_choices = "A question's choices have blank lines between them all, or between none."
const one_line = "A pasted explanation is one line. A longer one can be typed."

const nucleus = "1. Which has no nucleus?\nA. Yeast\n*B. E. coli\nC. Amoeba\nD. Moss"

fn is_refused_at(text: Str, line_number: Int, rule: Str) -> Bool {
  _ = read_questions(text) catch e {
    return e.message.starts_with("Line {line_number} ") and e.message.contains(rule)
  }

  false
}

test "a line under a question isn't taken for one more choice" {
  (explanation, stray) =
    ("Explanation: Bacteria have no nucleus.", "E. coli is the only bacterium here.")
  expect is_refused_at("{nucleus}\n{explanation}\n\n{stray}", 8, no_late_choice)
  expect is_refused_at("{nucleus}\n{explanation}\n{stray}", 7, no_late_choice)
  expect is_refused_at("{nucleus}\nAnswer: B\n{stray}", 7, no_late_choice)
  expect is_refused_at("{nucleus}\n\n{stray}", 7, even_choices)
}

test "an explanation's second line is refused for being one" {
  start = "1. Q?\nA. x\n*B. y\nExplanation: Both:"
  more = each("    print(n)", "Explanation: And so on.", "1. This.")
  expect is_refused_at("{start}\n{more}", 5, one_line)
  expect is_refused_at("{start}\n\nAnd so on.", 6, one_line)
}

test "a line that could be more of an explanation, or a faulty question, is refused as both" {
  start = "1. Q?\nA. x\n*B. y\nExplanation: So.\n\nWhy?"
  expect read_questions(start) fails e
    and e.message
      == "Line 6 doesn't fit. {one_line} If that line begins a question, give it choices."
  expect read_questions("{start}\n\nOr not?") fails e
    and e.message.starts_with(
      "Line 6 doesn't fit. {one_line} If that line begins a question, line 8 doesn't fit. Put each"
    )
}

test "a fifth choice, spaced choices and a next question that begins like a choice are all read" {
  expect read_questions("{nucleus}\nE. Fern").map(it => it.choices.size) == [5]
  expect read_questions("{nucleus}\n".replace("\n", "\n\n")).map(it => it.choices.size) == [4]

  prompt = "E. coli is grown on lactose alone.\nIs the lac operon on?"
  forms = read_questions("{nucleus}\n\n2. {prompt}\n*A. Yes\nB. No")
  expect forms.map(it => it.choices.size) == [4, 2] and forms[1].prompt == prompt
}

test "a soft line break is a new line" {
  soft: Str = each("\u{2028}", "\u{b}")
  mammal = "1. Which is a mammal?\nA. Shark\n*B. Whale\nC. Trout"
  expect read_questions("{mammal}{soft}Explanation: Whales nurse their young.") == [
    QuestionForm {
      prompt: "Which is a mammal?",
      choices: ["Shark", "Whale", "Trout"],
      right: 1,
      explanation: "Whales nurse their young.",
    },
  ]

  expect read_questions("1. What prints?{soft}x = 1{soft}print(x)\n*A. 1\nB. x")[0].prompt
    == "What prints?\nx = 1\nprint(x)"
}

// ## Whatever order its lines come in

// A `lettered` line begins with the letter that the next choice would have.
type Kind = blank | words | numbered | lettered | answer | explanation

// Each line's words are its position, so a saved question shows which lines it was made from.
fn document(kinds: [Kind]) -> List<Text> {
  var lines = List<Text>(), choice_count = 0
  for at, kind in kinds {
    lines.push(match kind {
      :blank => ""
      :words => "{at}"
      :numbered => "1. {at}"
      :lettered => "{if choice_count == 0 { "*" } else { "" }}{letter(choice_count)}. {at}"
      :answer => "Answer: A"
      :explanation => "Explanation: {at}"
    })

    if kind == :lettered { choice_count += 1 }
    if kind is :words | :numbered { choice_count = 0 }
  }

  lines
}

fn position_in(saved: Str) -> Int {
  saved.lines()[0].to_int() else panic("{saved} isn't one line's words")
}

test "choices are evenly spaced, and none follows its question's answer or explanation" {
  starts: List<List<Kind>> = [
    [:numbered],
    [:words, :lettered, :lettered],
    [:numbered, :lettered, :blank, :lettered],
    [:numbered, :lettered, :lettered, :explanation, :blank, :words],
  ]
  start = each(starts)
  var accepted = 0

  // This counts in base 6, through every way that five more lines could go.
  for ending in 0..6.pow(5) {
    kinds = start + List.filled_by(5, at => Kind.all[ending / 6.pow(at) % 6])
    forms = read_questions(document(kinds).join("\n")) catch _ { continue }
    accepted += 1
    for form in forms {
      (first, choices) = (position_in(form.prompt), form.choices.map(it => position_in(it)))
      expect not kinds[first..choices[choices.size - 1]].any(it => it is :answer | :explanation)
      gaps = List.filled_by(choices.size - 1, at => choices[at + 1] > choices[at] + 1)
      expect Set.of(gaps).size == 1
    }
  }

  expect accepted > 100
}

table LineEnd  | text: Str {
  lf           | "\n"
  cr_lf        | "\r\n"
  separator    | "\u{2028}"
  vertical_tab | "\u{b}"
}

// The questions, or else the message that the teacher is given.
fn outcome_of(text: Str) -> (List<QuestionForm>, Text) {
  (read_questions(text) catch e { return ([], e.message) }, "")
}

test "a paste is read the same, however each of its lines ends" (
  more: List<Kind>,
  ends: List<LineEnd>,
) {
  start: List<Kind> = [:numbered, :words, :lettered, :lettered]
  lines = document(start + more)
  var text = ""
  for at, line in lines { text += "{line}{(ends.get(at) else :lf).text}" }
  expect outcome_of(text) == outcome_of(lines.join("\n"))
}

// ## Whatever a document's layout
// The first item of each list is one that the paste form describes.

const choice_layouts: [Str] = [
  "A. Shark\nB. Whale",
  "A. Shark\n*B. Whale",
  "(a) Shark\n(b) Whale",
  "A.Shark\n*B. Whale",
]

const answer_layouts: [Str] = ["Answer: B", "", "Answer:B", "Answer: B. Whale", "Correct: B"]

const explanation_layouts: [Str] = [
  "Explanation: It nurses.",
  "",
  "Explanation:It nurses.",
  "Explanation:\nIt nurses.",
  "Explanation: It\n\nnurses.",
]

test "a paste gives each question just its own lines, or else is refused" {
  (choices, answer, explanation) = (each(0..4), each(0..5), each(0..5))
  (first, second): (Str, Str) = each(("", "\n\n"), ("1. ", "\n\n2. "), ("1. ", "\n2. "))
  parts: List<Text> = [
    "{first}Which is a mammal?",
    choice_layouts[choices],
    answer_layouts[answer],
    explanation_layouts[explanation],
  ]
  mammal = parts.filter(part => not part.is_empty()).join(each("\n", "\n\n"))
  forms = read_questions("{mammal}{second}Is a bat blind?\nA. Yes\n*B. No") catch _ {
    expect choices > 0 or answer > 0 or explanation > 0
    return
  }

  expect forms == [
    QuestionForm {
      prompt: "Which is a mammal?",
      choices: ["Shark", "Whale"],
      right: 1,
      explanation: if explanation_layouts[explanation].is_empty() { "" } else { "It nurses." },
    },
    QuestionForm { prompt: "Is a bat blind?", choices: ["Yes", "No"], right: 1 },
  ]
}

// ## Whatever a question's spacing

table Blank | text: Str {
  space     | " "
  tab       | "\t"
  no_break  | "\u{a0}"
}

fn spacing(blanks: [Blank]) -> Text {
  blanks[..min(blanks.size, 8)].map(blank => Text(blank.text)).join("")
}

test "a paste saves a question's text as it was written, less its number" (
  indents: List<List<Blank>>,
  outer: List<Blank>,
  inner: List<Blank>,
) {
  (margin, gap) = (spacing(outer), spacing(inner))

  // The later lines look like plain text, a numbered list and a choice.
  var lines: List<Text> = ["Which{gap}of these?"]
  for at, words in ["if{gap}x:", "1. one{gap}more", "E. coli{gap}too", "2) two"] {
    lines.push("{spacing(indents.get(at) else break)}{words}")
  }

  (number, indent): (Text, Text) = each(("", margin), ("{margin}7. {gap}", ""), ("7)\t", ""))
  prompt = "{indent}{lines.join("\n")}"
  rest = ["A. This", "B. That", "Answer: B", "Explanation: Since."].map(line => "{margin}{line}")
  text = "{number}{prompt}\n{rest.join("\n")}"
  forms = read_questions("{text}\n\n{text}".replace("\n", each("\n", "\r\n")))
  expect forms.size == 2
  for form in forms {
    expect form.prompt == prompt
    expect form.choices == ["This", "That"] and form.right == 1 and form.explanation == "Since."
  }
}
