import test_tabs { css }
import server/scenarios { becomes_true }
import ./classroom { classroom, hand_in_with, try_choices }
import ./main { play }
import ./running

with scenarios

test "a student gets their score when their team has found the last answer, and not before"
    with test_tabs {
  play(() => {
    room = classroom()
    quiz = room.open_quiz()
    hand_in_with(room.ann, quiz, "B-B")
    room.set_excused(quiz, "bo", true)
    try_choices(room.ann, quiz, "B C B")
    expect room.ann.send(Server.taking.quiz(quiz)).score is none

    try_choices(room.ann, quiz, "- - A")
    expect room.ann.open_tab("/take/{quiz}").texts(css(".stats dd"))
      == ["1 of 3", "2 of 3", "10 of 15"]
    expect room.bo.open_tab("/take/{quiz}").texts(css(".stats dd"))
      == ["Excused", "2 of 3", "10 of 15"]
    expect room.tess.open_tab("/quizzes/{quiz}/progress").texts(css(".stats dd"))
      == ["1 of 3", "1 of 2", "1 of 2"]
  })
}

test "closing the quiz shows the answers, even to a student who hadn't handed in" with test_tabs {
  play(() => {
    room = classroom()
    quiz = room.open_quiz()
    cy = room.cy.open_tab("/take/{quiz}")
    cy.click("Ant")
    room.tess.send(Server.running.close(quiz))
    expect becomes_true(2s, () => cy.texts(css(".stats dd")) == ["1 of 3", "0 of 3", "0 of 15"])
    expect cy.texts(css(".right .text")) == ["Whale", "Ant", "No"] and cy.count(css("input")) == 0
  })
}

test "a student's first screen says what to do next in each quiz, newest first" with test_tabs {
  play(() => {
    room = classroom()
    quizzes = List.filled_by(4, _ => room.open_quiz())
    for quiz in quizzes[..3] { hand_in_with(room.ann, quiz, "AAA") }
    for quiz in quizzes[..2] { hand_in_with(room.bo, quiz, "AAA") }
    try_choices(room.bo, quizzes[0], "B C A")
    expect room.ann.open_tab("/").texts(css(".quiz-rows .badge"))
      == ["Answer alone", "Waiting for your team", "Team sheet open", "See results"]
  })
}
