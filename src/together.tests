import test_tabs { BrowserTab, css }
import server/scenarios { becomes_true, wait }
import ./classroom { Classroom, at_once, classroom, hand_in_with, try_choices }
import ./main { play }
import ./running
import ./taking

with scenarios

// Opens a quiz in which both Otters have handed in.
fn ready_quiz(room: Classroom) -> Text {
  quiz = room.open_quiz()
  hand_in_with(room.ann, quiz, "BAA")
  hand_in_with(room.bo, quiz, "ACB")
  quiz
}

fn otters_tries(room: Classroom, quiz: Str) -> Int {
  room.ann.send(Server.taking.quiz(quiz)).try_count
}

fn try_on(tab: BrowserTab, choice: Str) {
  wait(1s)
  tab.click(choice)
  tab.click(css("button.try.primary"))
}

test "the sheet opens by itself when the last member hands in" with test_tabs {
  play(() => {
    room = classroom()
    quiz = room.open_quiz()
    hand_in_with(room.ann, quiz, "BAA")
    ann = room.ann.open_tab("/take/{quiz}")
    expect not ann.is_visible("Whale")
    expect room.ann.send(Server.together.try_choice(quiz, 0, 1, 0)) fails e
      and e.message == "Your team's sheet opens when everyone has finished or been excused."

    hand_in_with(room.bo, quiz, "ACB")
    expect becomes_true(2s, () => ann.is_visible("0 of 3 solved"))
    expect ann.texts(css(".choice:has(.own) .letter")) == ["B", "A", "A"]
  })
}

test "an excuse opens the sheet, and can be taken back until the first try" {
  play(() => {
    room = classroom()
    quiz = room.open_quiz()
    hand_in_with(room.ann, quiz, "BAA")
    room.set_excused(quiz, "bo", true)
    room.set_excused(quiz, "bo", false)
    expect try_choices(room.ann, quiz, "A") fails e and e.message.contains("sheet opens when")

    room.set_excused(quiz, "bo", true)
    try_choices(room.bo, quiz, "A")
    expect room.set_excused(quiz, "bo", false) fails e and e.message.contains("too late")
  })
}

test "a latecomer joins a team that has started as excused, and doesn't hold it up" {
  play(() => {
    room = classroom()
    (quiz, ed) = (ready_quiz(room), room.newcomer("ed"))
    try_choices(room.ann, quiz, "A")
    room.add_latecomer(quiz, "ed", "Otters", is_excused: true)
    expect ed.send(Server.taking.quiz(quiz)).standing == :excused
    try_choices(ed, quiz, "B")
  })
}

test "teammates see each other's tries, and earn less for each" with test_tabs {
  play(() => {
    room = classroom()
    quiz = ready_quiz(room)
    (ann, bo) = (room.ann.open_tab("/take/{quiz}"), room.bo.open_tab("/take/{quiz}"))
    try_on(ann, "Shark")
    expect becomes_true(2s, () => bo.is_visible("Wrong on try 1, by ann"))
    expect bo.texts(css(".worth")) == ["Worth 3 points", "Worth 5 points", "Worth 5 points"]
    expect not bo.received_text().contains("nurse")

    for choice in ["Trout", "Whale", "Ant", "Yes"] { try_on(bo, choice) }
    wait(1s)
    expect ann.texts(css(".worth")) == ["Earned 2 points", "Earned 5 points", "Worth 0 points"]
    expect ann.texts(css(".wrong .text")) == ["Shark", "Trout", "Yes"]
      and ann.texts(css(".right .text")) == ["Whale", "Ant"]
    expect ann.is_visible("Right on try 3, by bo") and ann.is_visible("Whales nurse their young.")
    expect ann.is_visible("2 of 3 solved") and ann.is_visible("7 points")
    expect room.tess.open_tab("/quizzes/{quiz}/progress").texts(css(".team footer small"))
      == ["2 of 3 solved", "0 of 3 solved"]
  })
}

test "a try is refused from outside the team, twice over, or once the quiz is closed" {
  play(() => {
    room = classroom()
    quiz = ready_quiz(room)
    expect room.tess.send(Server.together.try_choice(quiz, 0, 0, 0)) fails e
      and e.kind is :not_found
    try_choices(room.ann, quiz, "A C")
    expect try_choices(room.bo, quiz, "A") fails e
      and e.message == "Your team has already tried that choice."
    expect try_choices(room.bo, quiz, "- A") fails e and e.message.contains("already found")
    expect try_choices(room.bo, quiz, "E") fails e and e.message == "That isn't one of the choices."
    room.tess.send(Server.running.close(quiz))
    expect try_choices(room.bo, quiz, "B") fails e and e.message == "This quiz has been closed."
    expect otters_tries(room, quiz) == 2
  })
}

// ## At the same time

test "two presses at once spend one try, whatever they chose" {
  (question, choice): (Size, Size) = each((0, 0), (0, 2), (1, 0))
  play(() => {
    room = classroom()
    quiz = ready_quiz(room)
    accepted = at_once([
      (room.ann, Server.together.try_choice(quiz, 0, 0, 0)),
      (room.bo, Server.together.try_choice(quiz, question, choice, 0)),
    ])

    expect accepted[0] != accepted[1]
    expect otters_tries(room, quiz) == 1
  })
}

test "if a try meets another student for the team to wait for, just one of them is accepted" {
  is_latecomer = each(true, false)
  play(() => {
    room = classroom()
    (quiz, _, otters) = (room.open_quiz(), room.newcomer("ed"), room.team_id("Otters"))
    hand_in_with(room.ann, quiz, "BAA")
    room.set_excused(quiz, "bo", true)
    change = if is_latecomer {
      Server.running.add_latecomer(quiz, otters, room.student_id("ed"), false)
    } else {
      Server.running.set_excused(quiz, otters, room.student_id("bo"), false)
    }

    accepted = at_once([(room.ann, Server.together.try_choice(quiz, 0, 1, 0)), (room.tess, change)])
    shown = room.ann.send(Server.taking.quiz(quiz))
    standings = shown.team.map(it => it.standing)
    if accepted[0] {
      expect shown.phase == :together and shown.try_count == 1 and not accepted[1]
      expect standings == [:finished, :excused]
    } else {
      expect shown.phase == :waiting and shown.try_count == 0 and accepted[1]
      expect standings.last() == :answering and shown.team.size == if is_latecomer { 3 } else { 2 }
    }
  })
}

test "whoever presses second is told what their teammate tried" with test_tabs {
  first_choice = each("A", "B")
  play(() => {
    room = classroom()
    quiz = ready_quiz(room)
    bo = room.bo.open_tab("/take/{quiz}")
    bo.set_network(:late_request(2s))
    try_on(bo, "Trout")
    try_choices(room.ann, quiz, first_choice)
    told =
      "ann pressed first, and tried {first_choice} on question 1. Your press didn't spend a try."
    expect becomes_true(5s, () => bo.is_visible(told))
    wait(5s)
    expect otters_tries(room, quiz) == 1
  })
}

test "a teammate's try drops what a student was about to try" with test_tabs {
  play(() => {
    room = classroom()
    quiz = ready_quiz(room)
    bo = room.bo.open_tab("/take/{quiz}")
    bo.click("Trout")
    expect bo.is_enabled("Try C for the team")
    try_choices(room.ann, quiz, "A")
    expect becomes_true(2s, () => not bo.is_visible("Try C for the team"))
      and not bo.is_checked("Trout")
  })
}

test "a try is spent once, whatever the network does" with test_tabs {
  play(() => {
    room = classroom()
    quiz = ready_quiz(room)
    ann = room.ann.open_tab("/take/{quiz}")
    ann.set_network(each(:lost_request(1), :lost_reply(1), :repeat(5s)))
    try_on(ann, "Shark")
    wait(45s)
    expect otters_tries(room, quiz) == 1 and ann.is_visible("Wrong on try 1, by ann")
    expect not ann.has_text(css("body"), "pressed first")
  })
}

test "a try is spent once, even if the server crashes or its disk fails" {
  set_time_limit(5m)
  play(() => {
    room = classroom()
    quiz = ready_quiz(room)
    same_press = room.ann.with_header("idempotency-key", "first-press")
    _ = simulate(() => same_press.post_call(Server.together.try_choice(quiz, 0, 0, 0)))
    same_press.send(Server.together.try_choice(quiz, 0, 0, 0))
    expect otters_tries(room, quiz) == 1
  })
}
