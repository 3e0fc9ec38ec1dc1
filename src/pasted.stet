// Reads questions that a teacher has pasted from a document:
//
//     1. Which is a mammal?
//     A. Shark
//     *B. Whale
//     Explanation: Whales nurse their young.
//
// A line such as "Answer: B" can take the star's place.
import calls
import unicode
import ./question { ChoiceText, Explanation, Prompt, QuestionForm }

// One question's lines. `marked` has each choice that was said to be right.
data Block {
  prompt: List<Text> = [],
  choices: List<Text> = [],
  marked: List<Int> = [],
  explanation: Text = "",
}

type Line = choice(Choice) | answer(Int) | explanation(Text) | numbered(Text) | plain(Text)

data Choice { position: Int, text: Text, is_starred: Bool }

pub fn read_questions(text: Str) -> List<QuestionForm> {
  var forms = List<QuestionForm>()
  for at, block in read_blocks(text) {
    forms.push(block.to_form() catch e { fail calls.invalid("Question {at + 1}: {e.message}") })
  }

  if forms.is_empty() { fail calls.invalid("Paste at least one question.") }
  forms
}

fn read_blocks(text: Str) -> List<Block> {
  var blocks = List<Block>(), block = Block {}, follows_gap = true
  for at, raw in text.lines() {
    words = unicode.trim(raw)
    if not words.is_empty() {
      line = read_line(words)
      may_begin = line is :numbered(_) or (line is :plain(_) and follows_gap)
      if may_begin and not block.choices.is_empty() { blocks.push(replace(edit block, Block {})) }
      if not block.add(line, words) {
        fail calls.invalid(
          "Line {at + 1} doesn't fit. Letter the choices in order from A, one to a line, and leave a blank line between questions."
        )
      }
    }

    follows_gap = words.is_empty()
  }

  if block != Block {} { blocks.push(block) }
  blocks
}

// Returns false if the line can't come next.
fn Block.add(edit self, line: Line, whole: Str) -> Bool {
  match line {
    :choice(next) if next.position == @choices.size => {
      @choices.push(next.text)
      if next.is_starred { @marked.push(next.position) }
    }
    :numbered(rest) if @prompt.is_empty() => @prompt.push(rest)
    // Until choice A, a line such as "E. coli is…" or "2. It has fur." is part of the question.
    :choice(_) | :numbered(_) | :plain(_) if @choices.is_empty() => @prompt.push(whole)
    :answer(position) => @marked.push(position)
    :explanation(words) if @explanation.is_empty() => @explanation = words
    else => return false
  }

  true
}

fn read_line(line: Str) -> Line {
  (label, some(after)) = line.replace("\t", " ").cut(' ') else return :plain(line)
  rest = unicode.trim(after)
  if label.equals_no_case_ascii("explanation:") { return :explanation(rest) }
  if label.equals_no_case_ascii("answer:") and position_of(rest) is some(position) {
    return :answer(position)
  }

  mark = label.strip_suffix(".") else label.strip_suffix(")") else return :plain(line)
  if mark.parse_digits(10) is not none { return :numbered(rest) }
  position = position_of(mark.strip_prefix("*") else mark) else return :plain(line)
  :choice(Choice { position, text: rest, is_starred: mark.starts_with("*") })
}

fn position_of(letter: Str) -> Int? {
  if letter.size == 1 { "abcdefgh".bytes.find(letter.lower_ascii()[0]) } else { none }
}

fn Block.to_form(self) -> QuestionForm {
  if Set.of(@marked).size > 1 { fail calls.invalid("Only one choice can be right.") }
  var choices = List<ChoiceText>()
  for choice in @choices {
    choices.push(ChoiceText.of(choice) else fail calls.invalid("One of its choices is too long."))
  }

  form = QuestionForm {
    prompt: Prompt.of(@prompt.join("\n"))
      else fail calls.invalid("Its text is missing or too long."),
    choices,
    right: @marked.first(),
    explanation: Explanation.of(@explanation)
      else fail calls.invalid("Its explanation is too long."),
  }

  // This is checked now, while a message can still say which question it's about.
  _ = form.to_question("")
  form
}
