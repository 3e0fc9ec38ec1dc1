// A test can measure an element, but not the lines inside it. So these indent a line by more than a
// phone is wide, which pushes its words down a row just if the indentation is drawn.
import test_tabs { BrowserTab, css }
import server/scenarios
import ./classroom { classroom }
import ./main { play }
import ./quizzes
import ./running

with scenarios, test_tabs

// The innermost element that shows these words.
fn holding(words: Str) -> Text { css(":not(:has(*))", showing: words) }

fn height_of(tab: BrowserTab, words: Str) -> F64 { tab.bounding_box(holding(words)).height }

test "a question that's typed with indentation has it on a student's paper" {
  play(() => {
    room = classroom()
    quiz = room.tess.send(Server.quizzes.create(room.id, "Loops"))
    desk = room.tess.open_tab("/quizzes/{quiz}/questions")
    for prompt in ["if flat:\nprint(n)", "if indented:\n{" ".repeat(150)}print(n)"] {
      desk.paste("Question", prompt)
      desk.type("Choice A", "3")
      desk.type("Choice B", "1 2 3")
      desk.click("B is right")
      desk.click("Add question")
    }

    room.tess.send(Server.running.open(quiz))
    paper = room.ann.open_tab("/take/{quiz}")
    paper.resize(390, 800)
    expect height_of(paper, "if indented:") > height_of(paper, "if flat:")
  })
}
