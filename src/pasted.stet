// Reads questions that a teacher has pasted from a document:
//
//     1. Which is a mammal?
//     A. Shark
//     *B. Whale
//     Explanation: Whales nurse their young.
//
// A line such as "Answer: B" can take the star's place. README.md has the rules, and their limit.
import calls
import unicode
import ./question { ChoiceText, Explanation, Prompt, QuestionForm }

// One question's lines. `item_count` is how long a numbered list in its prompt is, and `marked` has
// each choice that was said to be right. `doubtful_line` is the number of its first line, if that
// could instead be more of the explanation above it.
data Block {
  prompt: List<Text> = [],
  item_count: Int = 0,
  choices: List<Text> = [],
  are_choices_spaced: Bool = false,
  marked: List<Int> = [],
  explanation: Text = "",
  last_heading: Heading? = none,
  doubtful_line: Int? = none,
}

type Heading = answer | explanation

// Why a line can't come next.
table Misfit       | rule: Str {
  layout           | "Put each choice on a line that starts with A., B. and so on. Leave a blank line between questions, but none inside a question's text."
  late_choice      | "No choice comes after its question's “Answer:” or “Explanation:” line."
  uneven_choices   | "A question's choices have blank lines between them all, or between none."
  long_explanation | "A pasted explanation is one line. A longer one can be typed."
}

type Line = choice(Choice) | answer(Int?) | explanation(Text) | numbered(Int, Text) | plain(Text)

data Choice { position: Int, text: Text, is_starred: Bool }

pub fn read_questions(text: Str) -> List<QuestionForm> {
  var forms = List<QuestionForm>()
  for at, block in read_blocks(text) {
    forms.push(block.to_form() catch e { fail calls.invalid("Question {at + 1}: {e.message}") })
  }

  if forms.is_empty() { fail calls.invalid("Paste at least one question.") }
  forms
}

fn read_blocks(text: Str) -> List<Block> {
  var blocks = List<Block>(), block = Block {}, follows_gap = true

  // Editors write a soft line break as a line separator or a vertical tab.
  hard_wrapped = text.replace("\u{2028}", "\n").replace("\u{b}", "\n")
  for at, raw in hard_wrapped.lines() {
    words = unicode.trim(raw)
    if not words.is_empty() {
      line = read_line(words)
      may_begin = line is :numbered(_, _) or (line is :plain(_) and follows_gap)
      if may_begin and not block.choices.is_empty() {
        is_doubtful = block.last_heading == :explanation and (line is :plain(_) or not follows_gap)
        blocks.push(replace(edit block, Block {}))
        if is_doubtful { block.doubtful_line = at + 1 }
      }

      block.add(line, "{indent_of(raw)}{words}", follows_gap) catch misfit {
        if misfit == :layout {
          block.check_not_explanation("line {at + 1} doesn't fit. {misfit.rule}")
        }

        fail calls.invalid("Line {at + 1} doesn't fit. {misfit.rule}")
      }
    }

    follows_gap = words.is_empty()
  }

  block.check_not_explanation("give it choices.")
  if block != Block {} { blocks.push(block) }
  blocks
}

// For a block that has gone as far as it can. If it never got to a choice, it may not be a
// question.
fn Block.check_not_explanation(self, advice: Str) {
  if @choices.is_empty() and @doubtful_line is some(number) {
    fail calls.invalid(
      "Line {number} doesn't fit. {Misfit.long_explanation.rule} If that line begins a question, {advice}"
    )
  }
}

// A document may indent with other kinds of space, such as a no-break one.
fn indent_of(line: Str) -> Str {
  unicode.split_prefix_where(line, it => it == '\t' or unicode.category(it) == :space_separator).0
}

// Fails if the line can't come next. `whole` is the line with its indentation.
fn Block.add(edit self, line: Line, whole: Str, follows_gap: Bool) {
  // After an "Answer:" or "Explanation:" line, the choices stay as they are, whatever comes.
  claim if succeeds and line is :answer(_) | :explanation(_) { @last_heading is not none }
  claim if (old @last_heading) is not none {
    @last_heading is not none and @choices == old @choices
  }

  match line {
    :choice(_) if @last_heading is not none => fail Misfit.late_choice
    :choice(next) if next.position == @choices.size => {
      if next.position == 1 { @are_choices_spaced = follows_gap }
      if next.position > 1 and follows_gap != @are_choices_spaced { fail Misfit.uneven_choices }
      @choices.push(next.text)
      if next.is_starred { @marked.push(next.position) }
    }
    :numbered(_, rest) if @prompt.is_empty() => @prompt.push(rest)
    // Until choice A, a line such as "E. coli is…" or "1. It has fur." is part of the question.
    :choice(_) | :plain(_) if @may_extend_prompt(follows_gap) => @prompt.push(whole)
    :numbered(number, _) if number == @item_count + 1 and @may_extend_prompt(follows_gap) => {
      @prompt.push(whole)
      @item_count = number
    }
    :answer(some(position)) => {
      @marked.push(position)
      @last_heading = :answer
    }
    :explanation(words) => {
      if words.is_empty() or not @explanation.is_empty() { fail Misfit.long_explanation }
      @explanation = words
      @last_heading = :explanation
    }
    :plain(_) if @last_heading == :explanation => fail Misfit.long_explanation
    else => fail Misfit.layout
  }
}

// A prompt is one unbroken run of lines. Otherwise, whatever wasn't understood in one question
// would become the start of the next, where students would read it.
fn Block.may_extend_prompt(self, follows_gap: Bool) -> Bool {
  is_broken = follows_gap or @last_heading is not none
  @choices.is_empty() and (@prompt.is_empty() or not is_broken)
}

const space_or_tab = ascii_set(" \t")

fn read_line(line: Str) -> Line {
  if line.cut(':') is (heading, some(words)) {
    if heading.equals_no_case_ascii("explanation") { return :explanation(unicode.trim(words)) }
    if heading.equals_no_case_ascii("answer") { return :answer(position_of(unicode.trim(words))) }
  }

  (label, some(after)) = line.cut_in(space_or_tab) else return :plain(line)
  rest = unicode.trim(after)
  mark = label.strip_suffix(".") else label.strip_suffix(")") else return :plain(line)
  if mark.parse_digits(10) is some(number) { return :numbered(number, rest) }
  position = position_of(mark.strip_prefix("*") else mark) else return :plain(line)
  :choice(Choice { position, text: rest.replace("\t", " "), is_starred: mark.starts_with("*") })
}

fn position_of(letter: Str) -> Int? {
  if letter.size == 1 { "abcdefgh".bytes.find(letter.lower_ascii()[0]) } else { none }
}

fn Block.to_form(self) -> QuestionForm {
  if Set.of(@marked).size > 1 { fail calls.invalid("Only one choice can be right.") }
  var choices = List<ChoiceText>()
  for choice in @choices {
    choices.push(ChoiceText.of(choice) else fail calls.invalid("One of its choices is too long."))
  }

  form = QuestionForm {
    prompt: Prompt.of(@prompt.join("\n"))
      else fail calls.invalid("Its text is missing or too long."),
    choices,
    right: @marked.first(),
    explanation: Explanation.of(@explanation)
      else fail calls.invalid("Its explanation is too long."),
  }

  // This is checked now, while a message can still say which question it's about.
  _ = form.to_question("")
  form
}
