// Reads questions that a teacher has pasted from a document:
//
//     1. Which is a mammal?
//     A. Shark
//     *B. Whale
//     Explanation: Whales nurse their young.
//
// A line such as "Answer: B" can take the star's place. README.md has the rules, and their limit.
// The text is split into lines, those are gathered into a block for each question, and each block
// becomes a form.
import calls
import unicode
import ./question { ChoiceText, Explanation, Prompt, QuestionForm }

pub fn read_questions(text: Str) -> List<QuestionForm> {
  var forms = List<QuestionForm>()
  for at, block in read_blocks(text) {
    forms.push(block.to_form() catch e { fail calls.invalid("Question {at + 1}: {e.message}") })
  }

  if forms.is_empty() { fail calls.invalid("Paste at least one question.") }
  forms
}

fn read_blocks(text: Str) -> List<Block> {
  var blocks = List<Block>()
  each_line(text, line => {
    if begins_question(line, after: blocks) { blocks.push(Block(line)) }
    blocks[blocks.size - 1].add(line) catch misfit { fail misfit_refusal(blocks, line, misfit) }
  })

  if doubtful_line(blocks) is some(number) { fail unfinished_refusal(number) }
  blocks
}

// ## Lines

// A line that isn't blank. `whole` is all of it, with its indentation, and `follows_gap` is whether
// the one above it is blank.
data Line { number: Int, kind: LineKind, whole: Text, follows_gap: Bool }

type LineKind = choice(Choice) | answer(Int?) | explanation(Text) | numbered(Int, Text) | plain

data Choice { position: Int, text: Text, is_starred: Bool }

// Lines are handed over one at a time, so nothing is read past one that's refused.
fn each_line<E>(text: Str, use_line: fn(Line) fails E) {
  var follows_gap = true

  // Editors write a soft line break as a line separator or a vertical tab.
  hard_wrapped = text.replace("\u{2028}", "\n").replace("\u{b}", "\n")
  for at, raw in hard_wrapped.lines() {
    words = unicode.trim(raw)
    if not words.is_empty() {
      whole: Text = "{indent_of(raw)}{words}"
      use_line(Line { number: at + 1, kind: kind_of(words), whole, follows_gap })
    }

    follows_gap = words.is_empty()
  }
}

// A document may indent with other kinds of space, such as a no-break one.
fn indent_of(line: Str) -> Str {
  unicode.split_prefix_where(line, it => it == '\t' or unicode.category(it) == :space_separator).0
}

const space_or_tab = ascii_set(" \t")

fn kind_of(line: Str) -> LineKind {
  if line.cut(':') is (label, some(words)) {
    if label.equals_no_case_ascii("explanation") { return :explanation(unicode.trim(words)) }
    if label.equals_no_case_ascii("answer") { return :answer(position_of(unicode.trim(words))) }
  }

  (first_word, some(after)) = line.cut_in(space_or_tab) else return :plain
  rest = unicode.trim(after)
  mark = first_word.strip_suffix(".") else first_word.strip_suffix(")") else return :plain
  if mark.parse_digits(10) is some(number) { return :numbered(number, rest) }
  position = position_of(mark.strip_prefix("*") else mark) else return :plain
  :choice(Choice { position, text: rest.replace("\t", " "), is_starred: mark.starts_with("*") })
}

fn position_of(letter: Str) -> Int? {
  if letter.size == 1 { "abcdefgh".bytes.find(letter.lower_ascii()[0]) } else { none }
}

// ## Blocks

// One question's lines.
data Block {
  start: Start,
  prompt: List<Text> = [],
  item_count: Int = 0,  // How long a numbered list in the prompt is.
  choices: List<Text> = [],
  are_choices_spaced: Bool = false,
  marked: List<Int> = [],  // Each choice that was starred, or given as the answer.
  explanation: Text = "",
  last_label: Label? = none,
}

// A block's first line. It's clearly a question's if it has both a number and a gap above it.
data Start { line_number: Int, is_clear: Bool }

// The word that begins an "Answer:" or "Explanation:" line.
type Label = answer | explanation

fn Block.new(first: Line) -> Block {
  is_clear = first.kind is :numbered(_, _) and first.follows_gap
  Block { start: Start { line_number: first.number, is_clear } }
}

// Once a question has choices, the next begins at a number, or at plain text below a gap.
fn begins_question(line: Line, after: [Block]) -> Bool {
  latest = after.last() else return true
  may_begin = line.kind is :numbered(_, _) or (line.kind is :plain and line.follows_gap)
  may_begin and not latest.choices.is_empty()
}

// Fails with a Misfit if the line can't come next.
fn Block.add(edit self, line: Line) {
  // After an "Answer:" or "Explanation:" line, the choices stay as they are, whatever comes.
  claim if succeeds and line.kind is :answer(_) | :explanation(_) { @last_label is not none }
  claim if (old @last_label) is not none { @last_label is not none and @choices == old @choices }

  match line.kind {
    :choice(choice) => @add_lettered(line, choice)
    :numbered(number, rest) => @add_numbered(line, number, rest)
    :plain => @add_plain(line)
    :answer(position) => {
      @marked.push(position else fail Misfit.layout)
      @last_label = :answer
    }
    :explanation(words) => {
      if words.is_empty() or not @explanation.is_empty() { fail Misfit.long_explanation }
      @explanation = words
      @last_label = :explanation
    }
  }
}

fn Block.add_lettered(edit self, line: Line, choice: Choice) {
  if @last_label is not none { fail Misfit.late_choice }

  // Until choice A, a line such as "E. coli is…" is part of the question.
  if choice.position != @choices.size { return @extend_prompt(line) }

  if choice.position == 1 { @are_choices_spaced = line.follows_gap }
  if choice.position > 1 and line.follows_gap != @are_choices_spaced { fail Misfit.uneven_choices }
  @choices.push(choice.text)
  if choice.is_starred { @marked.push(choice.position) }
}

// The first number is the question's own, and is dropped. Any more are a list in its text.
fn Block.add_numbered(edit self, line: Line, number: Int, rest: Str) {
  if @prompt.is_empty() { return @prompt.push(rest) }
  if number != @item_count + 1 { fail Misfit.layout }
  @extend_prompt(line)
  @item_count = number
}

fn Block.add_plain(edit self, line: Line) {
  if @last_label == :explanation and not @may_extend_prompt(line) { fail Misfit.long_explanation }
  @extend_prompt(line)
}

fn Block.extend_prompt(edit self, line: Line) {
  if not @may_extend_prompt(line) { fail Misfit.layout }
  @prompt.push(line.whole)
}

// A prompt is one unbroken run of lines. Otherwise, whatever wasn't understood in one question
// would become the start of the next, where students would read it.
fn Block.may_extend_prompt(self, line: Line) -> Bool {
  is_broken = line.follows_gap or @last_label is not none
  @choices.is_empty() and (@prompt.is_empty() or not is_broken)
}

fn Block.to_form(self) -> QuestionForm {
  if Set.of(@marked).size > 1 { fail calls.invalid("Only one choice can be right.") }
  var choices = List<ChoiceText>()
  for choice in @choices {
    choices.push(ChoiceText.of(choice) else fail calls.invalid("One of its choices is too long."))
  }

  form = QuestionForm {
    prompt: Prompt.of(@prompt.join("\n"))
      else fail calls.invalid("Its text is missing or too long."),
    choices,
    right: @marked.first(),
    explanation: Explanation.of(@explanation)
      else fail calls.invalid("Its explanation is too long."),
  }

  // This is checked now, while a message can still say which question it's about.
  _ = form.to_question("")
  form
}

// ## Refusing a line

// Why a line can't come next.
table Misfit       | rule: Str {
  layout           | "Put each choice on a line that starts with A., B. and so on. Leave a blank line between questions, but none inside a question's text."
  late_choice      | "No choice comes after its question's “Answer:” or “Explanation:” line."
  uneven_choices   | "A question's choices have blank lines between them all, or between none."
  long_explanation | "A pasted explanation is one line. A longer one can be typed."
}

// A block that follows an explanation, and has no choices yet, may be more of that explanation and
// not a question at all. If the last block is like that, this returns its first line's number.
fn doubtful_line(blocks: [Block]) -> Int? {
  [.., above, last] = blocks else return none
  if above.last_label != :explanation or last.start.is_clear or not last.choices.is_empty() {
    return none
  }

  last.start.line_number
}

// A fault in a doubtful block's layout may only mean that it isn't a question, so both are given.
fn misfit_refusal(blocks: [Block], line: Line, misfit: Misfit) -> calls.CallError {
  if misfit == :layout and doubtful_line(blocks) is some(number) {
    calls.invalid(
      "{doubt_about(number)} If that line begins a question, line {line.number} doesn't fit. {misfit.rule}"
    )
  } else {
    calls.invalid("Line {line.number} doesn't fit. {misfit.rule}")
  }
}

// For a paste that ends in a doubtful block.
fn unfinished_refusal(number: Int) -> calls.CallError {
  calls.invalid("{doubt_about(number)} If that line begins a question, give it choices.")
}

fn doubt_about(number: Int) -> Text { "Line {number} doesn't fit. {Misfit.long_explanation.rule}" }
