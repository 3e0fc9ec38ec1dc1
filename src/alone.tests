import test_tabs { css }
import server/scenarios { becomes_true, kill, start, wait }
import ./account { joined }
import ./classroom { classroom, hand_in_with }
import ./main { play }
import ./running
import ./studying
import ./taking
import ./teams

with scenarios

test "a student answers, changes their mind, hands in with a blank and waits" with test_tabs {
  play(() => {
    room = classroom()
    quiz = room.open_quiz()
    (ann, desk) = (room.ann.open_tab("/"), room.tess.open_tab("/quizzes/{quiz}/progress"))
    ann.click("Animals")
    for choice in ["Shark", "Whale", "Yes"] { ann.click(choice) }
    expect becomes_true(2s, () => desk.is_visible("2 of 3 answered"))

    ann.reload()
    expect ann.is_checked("Whale") and ann.is_checked("Yes") and ann.is_visible("2 of 3 answered")
    ann.click("Hand in")
    expect ann.has_text(css("dialog"), "You've left 1 question blank.")
    ann.click("Hand them in")
    expect ann.texts(css(".waiting .badge")) == ["Ready", "Still answering"]
    expect becomes_true(2s, () => desk.texts(css(".stats dd")) == ["1 of 4", "0 of 2", "0 of 2"])
  })
}

test "an answer that can't be saved doesn't stay on the screen" with test_tabs {
  play(() => {
    room = classroom()
    ann = room.ann.open_tab("/take/{room.open_quiz()}")
    ann.click("Shark")
    ann.set_network(:offline)
    ann.click("Whale")
    expect ann.is_checked("Whale")
    wait(1m)
    expect ann.is_checked("Shark") and ann.has_text(css("body"), "The server can't be reached")
  })
}

test "a last answer on a slow connection is handed in too" with test_tabs {
  play(() => {
    room = classroom()
    quiz = room.open_quiz()
    ann = room.ann.open_tab("/take/{quiz}")
    ann.set_network(:late_request(3s))
    for target in ["Whale", "Hand in", "Hand them in"] { ann.click(target) }
    wait(20s)
    expect ann.is_visible("Your answers are in")
    expect room.ann.send(Server.taking.quiz(quiz)).questions[0].own_answer == 1
  })
}

test "answers last through a restart, and aren't handed in unseen" {
  play(() => {
    room = classroom()
    quiz = room.open_quiz()
    room.ann.send(Server.alone.answer(quiz, 1, 2))
    kill()
    start([])
    expect room.ann.send(Server.alone.hand_in(quiz, Seen.of([none, none, none]))) fails e
      and e.message.starts_with("Your saved answers aren't")
    room.ann.send(Server.alone.hand_in(quiz, Seen.of([none, 2, none])))
  })
}

test "an answer is refused after handing in, being excused or the quiz closing" {
  play(() => {
    room = classroom()
    quiz = room.open_quiz()
    answering = Server.alone.answer(quiz, 0, 1)
    hand_in_with(room.ann, quiz, "AAA")
    expect room.ann.send(answering) fails e
      and e.message == "You've already handed in your answers."
    expect room.set_excused(quiz, "ann", true) fails e
      and e.message == "They've already handed in their answers."
    room.set_excused(quiz, "bo", true)
    expect room.bo.send(answering) fails e and e.message.contains("excused you")
    room.tess.send(Server.running.close(quiz))
    expect room.cy.send(answering) fails e and e.message == "This quiz has been closed."
  })
}

test "an answer has to be one of a question's choices" {
  play(() => {
    room = classroom()
    quiz = room.open_quiz()
    for call in [Server.alone.answer(quiz, 3, 0), Server.alone.answer(quiz, 2, 2)] {
      expect room.ann.send(call) fails e and e.message == "That isn't one of the choices."
    }
  })
}

test "only a student who has a place in an open quiz sees it" {
  play(() => {
    room = classroom()
    expect room.ann.send(Server.taking.quiz(room.draft())) fails e and e.kind is :not_found
    expect room.ann.send(Server.studying.joined())[0].quizzes.is_empty()

    quiz = room.open_quiz()
    hand_in_with(room.di, quiz, "AAA")
    room.tess.send(Server.teams.remove_student(room.id, room.student_id("di")))
    for outsider in [joined("mal"), room.newcomer("ed"), room.di] {
      expect outsider.send(Server.taking.quiz(quiz)) fails e and e.kind is :not_found
      expect outsider.send(Server.alone.answer(quiz, 0, 0)) fails e and e.kind is :not_found
    }
  })
}
