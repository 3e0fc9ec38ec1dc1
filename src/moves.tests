// A teacher moves a student to another of an open quiz's teams.
import calls { Seen }
import test_tabs
import server/scenarios { TestClient, kill, start }
import ./account { signed_in }
import ./alone
import ./classroom { Classroom, appeal_for, at_once, classroom, hand_in_with, try_choices }
import ./main { play }
import ./people { invited }
import ./results
import ./running
import ./taking
import ./teams
import ./together

with scenarios

// Flo and Gus are the Foxes, and the quiz has just been opened.
data Lesson { room: Classroom, quiz: Text, flo: TestClient, gus: TestClient }

fn Lesson.new() -> Lesson {
  room = classroom()
  (flo, gus) = (room.newcomer("flo"), room.newcomer("gus"))
  _ = room.tess.send(Server.teams.add(room.id))
  for name in ["flo", "gus"] { room.place(name, "Foxes") }
  Lesson { quiz: room.open_quiz(), room, flo, gus }
}

// The members of the Otters, the Herons and the Foxes.
fn teams_in(room: Classroom, quiz: Str) -> List<Text> {
  room.tess.send(Server.running.progress(quiz)).teams
    .map(team => team.members.map(it => it.name).join(" "))
}

fn own_answers(student: TestClient, quiz: Str) -> List<Size?> {
  student.send(Server.taking.quiz(quiz)).questions.map(it => it.own_answer)
}

// Checks that the move changes nothing, and returns what Tess is told.
fn refusal_of(room: Classroom, quiz: Str, name: Str, team: Str) -> Text {
  before = room.tess.send(Server.results.of_quiz(quiz))
  room.move(quiz, name, team) catch refusal {
    expect room.tess.send(Server.results.of_quiz(quiz)) == before
    return refusal.message
  }

  "It was made."
}

test "a move keeps a student's answers and standing, and is for that quiz alone" {
  standing: running.Standing = each(:answering, :finished, :excused)
  play(() => {
    Lesson { room, quiz, .. } = Lesson()
    (other_quiz, board) = (room.open_quiz(), room.roster())
    hand_in_with(room.ann, quiz, "ACB")
    room.bo.send(Server.alone.answer(quiz, 0, 1))
    if standing == :finished { hand_in_with(room.bo, quiz, "B--") }
    if standing == :excused { room.set_excused(quiz, "bo", true) }

    room.move(quiz, "bo", "Herons")
    expect teams_in(room, quiz) == ["ann", "cy di bo", "flo gus"]
    shown = room.bo.send(Server.taking.quiz(quiz))
    expect shown.team_name == "Herons" and shown.standing == standing
    expect own_answers(room.bo, quiz) == [1, none, none]
    expect room.ann.send(Server.taking.quiz(quiz)).phase == :together
    expect teams_in(room, other_quiz) == ["ann bo", "cy di", "flo gus"] and room.roster() == board
  })
}

test "only the class's own teacher moves anyone, and only while the quiz is open" {
  play(() => {
    Lesson { room, quiz, .. } = Lesson()
    for outsider in [room.bo, invited("tom", :teacher).0, signed_in("admin")] {
      expect outsider.send(room.moving(quiz, "bo", "Herons")) fails e and e.kind is :not_found
    }

    expect refusal_of(room, room.draft(), "bo", "Herons") == "This quiz hasn't been opened yet."
    room.tess.send(Server.running.close(quiz))
    expect refusal_of(room, quiz, "gus", "Otters") == "This quiz has been closed."
    expect teams_in(room, quiz) == ["ann bo", "cy di", "flo gus"]
  })
}

test "a team keeps its last member, even an excused one" {
  play(() => {
    Lesson { room, quiz, .. } = Lesson()
    if each(false, true) { room.set_excused(quiz, "ann", true) }
    room.move(quiz, "bo", "Herons")
    expect refusal_of(room, quiz, "ann", "Foxes")
      == "They're the last member of Otters, and a team keeps at least one."
    room.move(quiz, "ann", "Otters")
    expect teams_in(room, quiz) == ["ann", "cy di bo", "flo gus"]
  })
}

test "a team of 7 takes one more, and then nobody" {
  play(() => {
    Lesson { room, quiz, .. } = Lesson()
    add_otters(room, quiz)
    room.move(quiz, "cy", "Otters")
    expect refusal_of(room, quiz, "flo", "Otters")
      == "Otters is full. A team has at most 8 students."
    room.move(quiz, "ann", "Otters")
    expect teams_in(room, quiz) == ["ann bo o3 o4 o5 o6 o7 cy", "di", "flo gus"]
  })
}

fn add_otters(room: Classroom, quiz: Str) {
  for number in 3..=7 {
    _ = room.newcomer("o{number}")
    room.add_latecomer(quiz, "o{number}", "Otters")
  }
}

test "a move needs a team in the quiz, and a student with a place who is still in the class" {
  play(() => {
    Lesson { room, quiz, .. } = Lesson()
    _ = (room.tess.send(Server.teams.add(room.id)), room.newcomer("ed"))
    expect refusal_of(room, quiz, "bo", "Badgers") == "That team isn't in this quiz."
    expect refusal_of(room, quiz, "ed", "Otters").starts_with("That student has no team")

    moving = room.moving(quiz, "gus", each("Otters", "Foxes"))
    room.set_excused(quiz, "gus", true)
    room.tess.send(Server.teams.remove_student(room.id, room.student_id("gus")))
    expect room.tess.send(moving) fails e
      and e.message == "That student is no longer in this class."
    expect teams_in(room, quiz) == ["ann bo", "cy di", "flo gus"]
  })
}

test "a student who is still answering can join an open sheet until its first try" {
  play(() => {
    Lesson { room, quiz, flo, .. } = Lesson()
    for client in [room.cy, room.di] { hand_in_with(client, quiz, "BCA") }
    room.move(quiz, "bo", "Herons")
    expect try_choices(room.cy, quiz, "B") fails e and e.message.contains("sheet opens when")

    hand_in_with(room.bo, quiz, "AAA")
    try_choices(room.cy, quiz, "B")
    expect refusal_of(room, quiz, "flo", "Herons").contains("too late to answer alone there")
    expect flo.send(Server.taking.quiz(quiz)).phase == :alone

    if each(false, true) {
      hand_in_with(flo, quiz, "AAA")
    } else {
      room.set_excused(quiz, "flo", true)
    }

    room.move(quiz, "flo", "Herons")
    expect flo.send(Server.taking.quiz(quiz)).try_count == 1
  })
}

test "a student's tries and appeals stay with the team that they leave" {
  play(() => {
    Lesson { room, quiz, .. } = Lesson()
    for client in [room.ann, room.bo, room.cy, room.di] { hand_in_with(client, quiz, "BAA") }
    try_choices(room.bo, quiz, "AB")
    room.bo.send(appeal_for(quiz, "1A"))
    before = room.ann.send(Server.taking.quiz(quiz)).questions
    room.move(quiz, "bo", "Herons")
    expect room.ann.send(Server.taking.quiz(quiz)).questions == before
    expect room.bo.send(Server.taking.quiz(quiz)).questions
      == room.cy.send(Server.taking.quiz(quiz)).questions
    expect room.tess.send(Server.results.of_quiz(quiz)).teams.map(it => it.points) == [3, 0, 0]
  })
}

test "an excuse can be taken back after a move, unless the student has seen a try" with test_tabs {
  has_tried = each(false, true)
  play(() => {
    Lesson { room, quiz, flo, .. } = Lesson()
    hand_in_with(flo, quiz, "AAA")
    for name in ["gus", "di"] { room.set_excused(quiz, name, true) }
    if has_tried { try_choices(flo, quiz, each("A", "B")) }
    for team in ["Otters", "Herons"] { room.move(quiz, "gus", team) }
    kill()
    start([])

    desk = room.tess.open_tab("/quizzes/{quiz}/progress")
    expect desk.is_visible("Wait for di") and desk.is_visible("Wait for gus") != has_tried
    if has_tried {
      expect room.set_excused(quiz, "gus", false) fails e
        and e.message == "They've seen another team's tries, so it's too late to answer alone."
    } else {
      room.set_excused(quiz, "gus", false)
    }
  })
}

// ## At the same time

test "an answer or a hand-in at the moment of a move is saved, and so is the move" {
  hands_in = each(false, true)
  play(() => {
    Lesson { room, quiz, .. } = Lesson()
    room.bo.send(Server.alone.answer(quiz, 0, 1))
    own = if hands_in {
      Server.alone.hand_in(quiz, Seen.of([1, none, none]))
    } else {
      Server.alone.answer(quiz, 1, 0)
    }

    expect at_once([(room.tess, room.moving(quiz, "bo", "Foxes")), (room.bo, own)]) == [true, true]
    expect teams_in(room, quiz) == ["ann", "cy di", "flo gus bo"]
    expect own_answers(room.bo, quiz) == [1, if hands_in { none } else { 0 }, none]
    expect (room.bo.send(Server.taking.quiz(quiz)).standing == :finished) == hands_in
  })
}

test "two moves at once neither empty a team nor overfill one" {
  (other, team) = each(("di", "Foxes"), ("flo", "Otters"))
  play(() => {
    Lesson { room, quiz, .. } = Lesson()
    add_otters(room, quiz)
    accepted = at_once([
      (room.tess, room.moving(quiz, "cy", "Otters")),
      (room.tess, room.moving(quiz, other, team)),
    ])

    expect accepted[0] != accepted[1]
    expect teams_in(room, quiz).join(" ").split(' ').list().sorted().join(" ")
      == "ann bo cy di flo gus o3 o4 o5 o6 o7"
  })
}

test "if a first try meets a move of someone who is answering, just one of them is accepted" {
  play(() => {
    Lesson { room, quiz, .. } = Lesson()
    for client in [room.cy, room.di] { hand_in_with(client, quiz, "BCA") }
    accepted = at_once([
      (room.tess, room.moving(quiz, "bo", "Herons")),
      (room.cy, Server.together.try_choice(quiz, 0, 1, 0)),
    ])

    shown = room.bo.send(Server.taking.quiz(quiz))
    expect accepted[0] != accepted[1] and shown.phase == :alone and shown.try_count == 0
    expect shown.team_name == if accepted[0] { "Herons" } else { "Otters" }
  })
}
