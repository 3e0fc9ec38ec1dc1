// A test can measure an element, but not the lines inside it. So these indent a line by more than a
// phone is wide, which pushes its words down a row just if the indentation is drawn.
import calls { Edit }
import test_tabs { BrowserTab, css }
import server/scenarios { wait }
import ./classroom { Classroom, appeal_for, classroom, hand_in_with, try_choices }
import ./main { play }
import ./question { Explanation, Prompt, QuestionForm }
import ./quizzes
import ./running
import ./writing

with scenarios, test_tabs

// The innermost element that shows these words.
fn holding(words: Str) -> Text { css(":not(:has(*))", showing: words) }

fn height_of(tab: BrowserTab, words: Str) -> F64 { tab.bounding_box(holding(words)).height }

test "a question that's typed with indentation has it on a student's paper" {
  play(() => {
    room = classroom()
    quiz = room.tess.send(Server.quizzes.create(room.id, "Loops"))
    desk = room.tess.open_tab("/quizzes/{quiz}/questions")
    for prompt in ["if flat:\nprint(n)", "if indented:\n{" ".repeat(150)}print(n)"] {
      desk.paste("Question", prompt)
      desk.type("Choice A", "3")
      desk.type("Choice B", "1 2 3")
      desk.click("B is right")
      desk.click("Add question")
    }

    room.tess.send(Server.running.open(quiz))
    paper = room.ann.open_tab("/take/{quiz}")
    paper.resize(390, 800)
    expect height_of(paper, "if indented:") > height_of(paper, "if flat:")
  })
}

// ## On every screen

// Each layout is the text of one question, and of its explanation.
table Layout | gap: Text {
  one_line   | " "
  two_lines  | "\n"
  spaces     | "\n{" ".repeat(150)}"
  tabs       | "\n{"\t".repeat(40)}"
  inside     | " ".repeat(150)
  long_word  | "\n{"w".repeat(200)}"
  long_line  | "\n{"word ".repeat(40)}"
}

fn Layout.start(self, kind: Str) -> Text { "{kind} {@name}:" }
fn Layout.written(self, kind: Str) -> Text { "{@start(kind)}{@gap}end" }

fn quiz_of_layouts(room: Classroom) -> Text {
  quiz = room.tess.send(Server.quizzes.create(room.id, "Layouts"))
  for layout in Layout.all {
    room.tess.send(Server.writing.add(quiz, QuestionForm {
      prompt: Prompt.of(layout.written("Ask")) else panic("it's short enough"),
      choices: ["This", "That"],
      right: 1,
      explanation: Explanation.of(layout.written("Why")) else panic("it's short enough"),
    }))
  }

  quiz
}

fn check_heights(height: fn(Layout) -> F64) {
  (one_line, two_lines) = (height(:one_line), height(:two_lines))
  expect two_lines > one_line and height(:inside) > one_line
  for layout in [Layout.spaces, :tabs, :long_word, :long_line] { expect height(layout) > two_lines }
}

// `kinds` says whether the screen has the questions, and their explanations.
fn check_screen(tab: BrowserTab, kinds: [Str]) {
  tab.resize(390, 800)
  for kind in kinds {
    check_heights(layout => height_of(tab, layout.start(kind)))

    // A number that shared the first line would push it out of line with the rest.
    expect tab.texts(holding("{kind} one_line:")) == [Layout.one_line.written(kind)]
  }

  expect not tab.overflows_horizontally(css("html"))
}

test "a draft shows its lines, spaces and tabs, and so does the question before removing one" {
  play(() => {
    room = classroom()
    desk = room.tess.open_tab("/quizzes/{quiz_of_layouts(room)}/questions")
    check_screen(desk, ["Ask", "Why"])
    check_heights(layout => {
      desk.click(css("[aria-label^='Remove {layout.start("Ask")}']"))
      height = desk.bounding_box(css("dialog p")).height
      expect not desk.overflows_horizontally(css("dialog"))
      desk.click("Cancel")
      height
    })
  })
}

test "a long line fits a phone while it's being typed or edited" {
  play(() => {
    room = classroom()
    desk = room.tess.open_tab("/quizzes/{quiz_of_layouts(room)}/questions")
    desk.resize(390, 800)
    desk.paste("Question", Layout.long_word.written("Ask"))
    expect not desk.overflows_horizontally(css("html"))
    desk.click(css("[aria-label^='Edit {Layout.long_word.start("Ask")}']"))
    expect not desk.overflows_horizontally(css("dialog"))
  })
}

test "the editor quotes another tab's version of a question with its lines, spaces and tabs" {
  play(() => {
    room = classroom()
    quiz = room.draft()
    desk = room.tess.open_tab("/quizzes/{quiz}/questions")
    desk.resize(390, 800)
    desk.click("Edit Is a bat blind?")
    desk.type(css("dialog textarea[id]"), "Mine")
    [flat, indented] = ["if x:\nprint(n)", "if x:\n{"\t".repeat(40)}print(n)"].map(text => {
      saved = copy room.tess.send(Server.writing.questions(quiz))[2]
      theirs = QuestionForm { ..saved.typed, prompt: Prompt.of(text) else panic("it's short") }
      _ = room.tess.send(Server.writing.update(quiz, saved.id, Edit.of(saved.typed, theirs)))
      wait(1s)
      desk.click("Save")
      desk.bounding_box(css("dialog form > div", showing: "print(n)")).height
    }) else panic("there are two")

    expect indented > flat
  })
}

test "each screen of a lesson shows a question's lines, spaces and tabs, and fits a phone" {
  set_time_limit(2m)
  play(() => {
    room = classroom()
    quiz = quiz_of_layouts(room)
    room.tess.send(Server.running.open(quiz))
    check_screen(room.ann.open_tab("/take/{quiz}"), ["Ask"])

    // The Otters overrule Ann on every question, so that the results list them all.
    for client in [room.ann, room.bo] { hand_in_with(client, quiz, "BBBBBBB") }
    try_choices(room.ann, quiz, "A A A A A A A")
    check_screen(room.ann.open_tab("/take/{quiz}"), ["Ask"])
    try_choices(room.ann, quiz, "B B B B B B B")
    for number in 1..=7 { room.ann.send(appeal_for(quiz, "{number}A")) }
    check_screen(room.ann.open_tab("/take/{quiz}"), ["Ask", "Why"])

    desk = room.tess.open_tab("/quizzes/{quiz}/progress")
    var with_questions = List<Text>()
    for label in desk.texts(css("[role=tab]")) {
      desk.click(label)
      kinds = ["Ask", "Why"].filter(kind => desk.has_text(css("main"), "{kind} one_line:"))
      check_screen(desk, kinds)
      if not kinds.is_empty() { with_questions.push(label) }
    }

    expect with_questions == ["Results", "Questions", "Appeals"]
  })
}
