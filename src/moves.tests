// A teacher moves a student to another of an open quiz's teams.
import calls { Edit, Seen }
import test_tabs { BrowserTab, css, role }
import server/backend
import server/http
import server/saved_state
import server/scenarios { TestClient, becomes_true, kill, start, wait }
import server/verbs { Verbs }
import ./account { signed_in }
import ./alone
import ./classroom {
  Classroom, Lesson, appeal_for, at_once, check_scores, hand_in_with, try_choices,
}
import ./main { play }
import ./people { invited }
import ./results
import ./routes
import ./running
import ./sheet { Standing }
import ./state { database }
import ./studying
import ./taking
import ./teams
import ./together
import ./appeals

with scenarios

// The members of the Otters, the Herons and the Foxes.
fn teams_in(room: Classroom, quiz: Str) -> List<Text> {
  room.tess.send(Server.running.progress(quiz)).teams
    .map(team => team.members.map(it => it.name).join(" "))
}

fn own_answers(student: TestClient, quiz: Str) -> List<Size?> {
  student.send(Server.taking.quiz(quiz)).questions.map(it => it.own_answer)
}

// Checks that the move changes nothing, and returns what Tess is told.
fn refusal_of(room: Classroom, quiz: Str, name: Str, team: Str, may_be_final: Bool = true) -> Text {
  before = room.tess.send(Server.results.of_quiz(quiz))
  room.move(quiz, name, team, may_be_final) catch refusal {
    expect room.tess.send(Server.results.of_quiz(quiz)) == before
    return refusal.message
  }

  "It was made."
}

test "a move keeps a student's answers and standing, and is for that quiz alone" {
  standing: Standing = each(:answering, :finished, :excused)
  play(() => {
    Lesson { room, quiz, .. } = Lesson()
    (other_quiz, board) = (room.open_quiz(), room.roster())
    hand_in_with(room.ann, quiz, "ACB")
    room.bo.send(Server.alone.answer(quiz, 0, 1))
    if standing == :finished { hand_in_with(room.bo, quiz, "B--") }
    if standing == :excused { room.set_excused(quiz, "bo", true) }

    room.move(quiz, "bo", "Herons")
    expect teams_in(room, quiz) == ["ann", "cy di bo", "flo gus"]
    shown = room.bo.send(Server.taking.quiz(quiz))
    expect shown.team_name == "Herons" and shown.standing == standing
    expect own_answers(room.bo, quiz) == [1, none, none]
    expect room.ann.send(Server.taking.quiz(quiz)).phase == :together
    expect teams_in(room, other_quiz) == ["ann bo", "cy di", "flo gus"] and room.roster() == board
  })
}

test "only the class's own teacher moves anyone, and only while the quiz is open" {
  play(() => {
    Lesson { room, quiz, .. } = Lesson()
    for outsider in [room.bo, invited("tom", :teacher).0, signed_in("admin")] {
      expect outsider.send(room.moving(quiz, "bo", "Herons")) fails e and e.kind is :not_found
    }

    expect refusal_of(room, room.draft(), "bo", "Herons") == "This quiz hasn't been opened yet."
    room.tess.send(Server.running.close(quiz))
    expect refusal_of(room, quiz, "gus", "Otters") == "This quiz has been closed."
    expect teams_in(room, quiz) == ["ann bo", "cy di", "flo gus"]
  })
}

test "a team keeps its last member, even an excused one" {
  play(() => {
    Lesson { room, quiz, .. } = Lesson()
    if each(false, true) { room.set_excused(quiz, "ann", true) }
    room.move(quiz, "bo", "Herons")
    expect refusal_of(room, quiz, "ann", "Foxes")
      == "They're the last member of Otters, and a team keeps at least one."
    room.move(quiz, "ann", "Otters")
    expect teams_in(room, quiz) == ["ann", "cy di bo", "flo gus"]
  })
}

test "a team of 7 takes one more, and then nobody" {
  play(() => {
    Lesson { room, quiz, .. } = Lesson()
    add_otters(room, quiz)
    room.move(quiz, "cy", "Otters")
    expect refusal_of(room, quiz, "flo", "Otters")
      == "Otters is full. A team has at most 8 students."
    room.move(quiz, "ann", "Otters")
    expect teams_in(room, quiz) == ["ann bo o3 o4 o5 o6 o7 cy", "di", "flo gus"]
  })
}

fn add_otters(room: Classroom, quiz: Str) {
  for number in 3..=7 {
    _ = room.newcomer("o{number}")
    room.add_latecomer(quiz, "o{number}", "Otters")
  }
}

test "a move needs a team in the quiz, and a student with a place who is still in the class" {
  play(() => {
    Lesson { room, quiz, .. } = Lesson()
    _ = room.tess.send(Server.teams.add(room.id))
    expect refusal_of(room, quiz, "bo", "Badgers") == "That team isn't in this quiz."
    expect refusal_of(room, quiz, "ed", "Otters").starts_with("That student has no team")

    moving = room.moving(quiz, "gus", each("Otters", "Foxes"))
    room.set_excused(quiz, "gus", true)
    room.tess.send(Server.teams.remove_student(room.id, room.student_id("gus")))
    expect room.tess.send(moving) fails e
      and e.message == "That student is no longer in this class."
    expect teams_in(room, quiz) == ["ann bo", "cy di", "flo gus"]
  })
}

test "a student who is still answering can join an open sheet until its first try" {
  play(() => {
    Lesson { room, quiz, flo, .. } = Lesson()
    for client in [room.cy, room.di] { hand_in_with(client, quiz, "BCA") }
    room.move(quiz, "bo", "Herons")
    expect try_choices(room.cy, quiz, "B") fails e and e.message.contains("sheet opens when")

    hand_in_with(room.bo, quiz, "AAA")
    try_choices(room.cy, quiz, "B")
    expect refusal_of(room, quiz, "flo", "Herons").contains("too late to answer alone there")
    expect flo.send(Server.taking.quiz(quiz)).phase == :alone

    if each(false, true) {
      hand_in_with(flo, quiz, "AAA")
    } else {
      room.set_excused(quiz, "flo", true)
    }

    expect refusal_of(room, quiz, "flo", "Herons", may_be_final: false).contains("would be final")
    room.move(quiz, "flo", "Herons", may_be_final: true)
    expect flo.send(Server.taking.quiz(quiz)).try_count == 1
  })
}

test "a student stays with the team for which they've tried and appealed" {
  play(() => {
    Lesson { room, quiz, .. } = Lesson()
    for client in [room.ann, room.bo, room.cy, room.di] { hand_in_with(client, quiz, "BAA") }
    try_choices(room.bo, quiz, "AB")
    room.bo.send(appeal_for(quiz, "1A"))
    if each(false, true) { try_choices(room.cy, quiz, "B") }
    for may_be_final in [false, true] {
      expect refusal_of(room, quiz, "bo", "Herons", may_be_final) == has_seen_tries
    }
  })
}

test "an excuse can be taken back after a move, unless the student has seen a try" with test_tabs {
  has_tried = each(false, true)
  play(() => {
    Lesson { room, quiz, .. } = Lesson()
    hand_in_with(room.cy, quiz, "AAA")
    for name in ["gus", "bo", "di"] { room.set_excused(quiz, name, true) }
    if has_tried { try_choices(room.cy, quiz, each("A", "B")) }
    for team in ["Otters", "Herons"] { room.move(quiz, "gus", team, may_be_final: true) }
    kill()
    start([])

    desk = room.tess.open_tab("/quizzes/{quiz}/progress")
    expect desk.is_visible("Wait for bo") and desk.is_visible("Wait for gus") != has_tried
    if has_tried {
      expect room.set_excused(quiz, "gus", false) fails e
        and e.message == "The team has started its sheet, so it's too late to answer alone."
    } else {
      room.set_excused(quiz, "gus", false)
    }
  })
}

test "a latecomer who is shown a team's try can't be moved, or answer alone" {
  play(() => {
    Lesson { room, quiz, ed, .. } = Lesson()
    for client in [room.cy, room.di] { hand_in_with(client, quiz, "BCA") }
    try_choices(room.cy, quiz, "B")
    room.add_latecomer(quiz, "ed", "Herons", is_excused: true)
    expect ed.send(Server.taking.quiz(quiz)).questions[0].tries.map(it => it.choice) == [1]
    expect refusal_of(room, quiz, "ed", "Otters") == has_seen_tries
    expect room.set_excused(quiz, "ed", false) fails e
      and e.message == "The team has started its sheet, so it's too late to answer alone."
  })
}

test "renaming or deleting a team on the class's board doesn't reach an open quiz" {
  play(() => {
    Lesson { room, quiz, .. } = Lesson()
    (otters, moving_cy) = (room.team_id("Otters"), room.moving(quiz, "cy", "Foxes"))
    _ = room.tess.send(Server.teams.rename(room.id, otters, Edit.of("Otters", "Zebras")))
    room.tess.send(Server.teams.delete(room.id, room.team_id("Foxes")))
    expect room.ann.send(Server.studying.joined())[0].team?.name == "Zebras"
    expect room.ann.send(Server.taking.quiz(quiz)).team_name == "Otters"
    expect room.tess.send(Server.results.of_quiz(quiz)).teams.map(it => it.name)
      == ["Otters", "Herons", "Foxes"]

    room.tess.send(moving_cy)
    expect teams_in(room, quiz) == ["ann bo", "di", "flo gus cy"]
  })
}

// ## At the same time

test "an answer or a hand-in at the moment of a move is saved, and so is the move" {
  hands_in = each(false, true)
  play(() => {
    Lesson { room, quiz, .. } = Lesson()
    room.bo.send(Server.alone.answer(quiz, 0, 1))
    own = if hands_in {
      Server.alone.hand_in(quiz, Seen.of([1, none, none]))
    } else {
      Server.alone.answer(quiz, 1, 0)
    }

    expect at_once([(room.tess, room.moving(quiz, "bo", "Foxes")), (room.bo, own)]) == [true, true]
    expect teams_in(room, quiz) == ["ann", "cy di", "flo gus bo"]
    expect own_answers(room.bo, quiz) == [1, if hands_in { none } else { 0 }, none]
    expect (room.bo.send(Server.taking.quiz(quiz)).standing == :finished) == hands_in
  })
}

test "two moves at once neither empty a team nor overfill one" {
  (other, team) = each(("di", "Foxes"), ("flo", "Otters"))
  play(() => {
    Lesson { room, quiz, .. } = Lesson()
    add_otters(room, quiz)
    accepted = at_once([
      (room.tess, room.moving(quiz, "cy", "Otters")),
      (room.tess, room.moving(quiz, other, team)),
    ])

    expect accepted[0] != accepted[1]
    expect teams_in(room, quiz).join(" ").split(' ').list().sorted().join(" ")
      == "ann bo cy di flo gus o3 o4 o5 o6 o7"
  })
}

test "if a first try meets a move of someone who is answering, just one of them is accepted" {
  play(() => {
    Lesson { room, quiz, .. } = Lesson()
    for client in [room.cy, room.di] { hand_in_with(client, quiz, "BCA") }
    accepted = at_once([
      (room.tess, room.moving(quiz, "bo", "Herons")),
      (room.cy, Server.together.try_choice(quiz, 0, 1, 0)),
    ])

    shown = room.bo.send(Server.taking.quiz(quiz))
    expect accepted[0] != accepted[1] and shown.phase == :alone and shown.try_count == 0
    expect shown.team_name == if accepted[0] { "Herons" } else { "Otters" }
  })
}

test "if a first try meets a move off that team, the student stays or never sees the try" {
  is_move_first = each(false, true)
  play(() => {
    Lesson { room, quiz, .. } = ready_otters()
    var sent = [
      (room.tess, room.moving(quiz, "bo", "Herons")),
      (room.ann, Server.together.try_choice(quiz, 0, 0, 0)),
    ]
    if not is_move_first { sent.reverse() }
    accepted = at_once(sent)
    is_moved = accepted[if is_move_first { 0 } else { 1 }]

    shown = room.bo.send(Server.taking.quiz(quiz))
    expect (shown.team_name, shown.try_count)
      == if is_moved { ("Herons", 0) } else { ("Otters", 1) }
    expect room.ann.send(Server.taking.quiz(quiz)).try_count == 1
  })
}

// ## Through the page

fn move_on(desk: BrowserTab, name: Str, team: Str) {
  desk.click("Move {name}")
  desk.click("Move to {team}")
  wait(2s)
}

// Each member's name, and then how far they've got.
fn listed_under(desk: BrowserTab, team: Str) -> List<Text> {
  desk.texts(css("[aria-label={team}] .member > div"))
}

test "a teacher moves a student from Progress, and everyone's page follows" with test_tabs {
  play(() => {
    lesson = Lesson()
    Lesson { room, quiz, .. } = lesson
    hand_in_with(room.ann, quiz, "ACB")
    (ann, bo) = (room.ann.open_tab("/take/{quiz}"), room.bo.open_tab("/take/{quiz}"))
    (desk, home) = (lesson.desk(), room.bo.open_tab("/"))
    bo.click("Whale")
    expect ann.is_visible("Your answers are in") and bo.is_visible("with Otters")
    expect home.count(css(".quiz-rows small")) == 0

    move_on(desk, "bo", "Herons")
    expect ann.is_visible("0 of 3 solved") and ann.is_visible("with Otters")
    expect bo.is_checked("Whale") and bo.is_visible("with Herons")
    expect listed_under(desk, "Otters") == ["ann Handed in"]
    expect listed_under(desk, "Herons")
      == ["cy 0 of 3 answered", "di 0 of 3 answered", "bo 1 of 3 answered"]
    expect desk.texts(css(".team .badge")) == ["Working together", "Waiting for 3", "Waiting for 2"]
    expect desk.is_visible("bo is with Herons for this quiz.") and desk.is_focused("Move bo")
    expect home.texts(css(".quiz-rows small")) == ["with Herons"]
    expect home.is_visible("Your team is Otters: ann, bo")
    expect room.roster().students[1].team_id == room.team_id("Otters")

    bo.click("Spider")
    expect becomes_true(2s, () => listed_under(desk, "Herons")[2] == "bo 2 of 3 answered")

    move_on(desk, "ann", "Foxes")
    expect desk.has_text(role(:alert), "They're the last member of Otters")
    expect listed_under(desk, "Otters") == ["ann Handed in"]
  })
}

test "a move that's made again from a window that's out of date changes nothing" with test_tabs {
  play(() => {
    lesson = Lesson()
    Lesson { room, quiz, .. } = lesson
    for question, choice in [1, 0] { room.bo.send(Server.alone.answer(quiz, question, choice)) }
    room.move(quiz, "bo", "Foxes")
    (desk, stale) = (lesson.desk(), lesson.desk())
    stale.set_network(:late_request(10s))
    move_on(stale, "bo", "Herons")
    move_on(desk, "bo", "Herons")
    wait(20s)
    expect teams_in(room, quiz) == ["ann", "cy di bo", "flo gus"]
    expect own_answers(room.bo, quiz) == [1, 0, none]
    expect listed_under(stale, "Herons").size == 3 and stale.count(role(:alert)) == 0
  })
}

const has_seen_tries = "They've been on a team that has made a try, and would take its answers with them, so they can't be moved."

// Ann has 1 right and Bo all 3, and the Otters' sheet is open.
fn ready_otters() -> Lesson {
  lesson = Lesson()
  hand_in_with(lesson.room.ann, lesson.quiz, "ACB")
  hand_in_with(lesson.room.bo, lesson.quiz, "BCA")
  lesson
}

// Cy, Di and Flo have handed in too, and Gus is excused.
fn ready_teams() -> Lesson {
  lesson = ready_otters()
  Lesson { room, quiz, flo, .. } = lesson
  for (client, letters) in [(room.cy, "BAA"), (room.di, "BCA"), (flo, "BCB")] {
    hand_in_with(client, quiz, letters)
  }

  room.set_excused(quiz, "gus", true)
  lesson
}

// The student tries `letter` on the first question, and then Tess asks for a move. If `is_stale`,
// her window hasn't shown that try yet.
fn Lesson.move_after_try(
  self,
  student: TestClient,
  letter: Str,
  name: Str,
  is_stale: Bool,
) -> BrowserTab {
  desk = @desk()
  if is_stale { desk.set_network(:offline) }
  try_choices(student, @quiz, letter)
  wait(2s)
  move_on(desk, name, "Herons")
  desk.set_network(:ok)
  wait(10s)
  desk
}

test "nobody is moved off a team that has made a try, even from a window that's behind"
    with test_tabs {
  is_stale = each(false, true)
  play(() => {
    lesson = ready_otters()
    Lesson { room, quiz, .. } = lesson
    desk = lesson.move_after_try(room.ann, "A", "bo", is_stale)
    expect teams_in(room, quiz) == ["ann bo", "cy di", "flo gus"]
    expect desk.has_text(role(:alert), has_seen_tries) and desk.count(css("dialog")) == 0

    room.move(quiz, "bo", "Otters")
    expect teams_in(room, quiz) == ["ann bo", "cy di", "flo gus"]
  })
}

test "a move onto a team that has made a try is asked about first, and is final" with test_tabs {
  is_stale = each(false, true)
  play(() => {
    lesson = ready_teams()
    Lesson { room, quiz, flo, .. } = lesson
    desk = lesson.move_after_try(room.cy, "B", "flo", is_stale)
    expect teams_in(room, quiz) == ["ann bo", "cy di", "flo gus"]
    expect desk.has_text(
      css("dialog"),
      "They'll see its answers, may change its verdict, and can't be moved again.",
    )

    desk.click("Cancel")
    wait(2s)
    tab = flo.open_tab("/take/{quiz}")
    expect tab.is_visible("with Foxes") and desk.count(role(:alert)) == 0

    move_on(desk, "flo", "Herons")
    desk.click("Move them")
    wait(2s)
    expect tab.is_visible("with Herons") and tab.is_visible("1 of 3 solved")
    expect desk.is_visible("flo is with Herons for this quiz.") and desk.is_focused("Move flo")

    move_on(desk, "flo", "Foxes")
    expect desk.has_text(role(:alert), has_seen_tries)
    expect teams_in(room, quiz) == ["ann bo", "cy di flo", "gus"]
  })
}

test "a final move is refused if the student's own team makes a try while the teacher is asked"
    with test_tabs {
  play(() => {
    lesson = Lesson()
    Lesson { room, quiz, flo, gus, .. } = lesson
    for client in [room.cy, room.di, flo] { hand_in_with(client, quiz, "BCA") }
    room.set_excused(quiz, "gus", true)
    desk = lesson.move_after_try(room.cy, "B", "flo", is_stale: false)
    expect desk.has_text(css("dialog"), "Move flo to Herons?")

    try_choices(gus, quiz, "A")
    desk.click("Move them")
    wait(2s)
    expect desk.has_text(role(:alert), has_seen_tries)
    expect teams_in(room, quiz) == ["ann bo", "cy di", "flo gus"]
  })
}

test "a refused move leaves a team's verdict alone, and a final one counts there" with test_tabs {
  do_herons_finish = each(false, true)
  play(() => {
    lesson = ready_teams()
    Lesson { room, quiz, .. } = lesson
    try_choices(room.ann, quiz, "A")
    expect refusal_of(room, quiz, "bo", "Herons") == has_seen_tries
    try_choices(room.cy, quiz, "B")
    room.move(quiz, "flo", "Herons", may_be_final: true)
    try_choices(room.ann, quiz, "B C A")
    try_choices(room.cy, quiz, if do_herons_finish { "- C A" } else { "- C" })

    desk = lesson.desk()
    for target in ["Close quiz", "Close it"] { desk.click(target) }
    expect desk.address().ends_with("/progress")
    desk.click("Results")
    expect desk.texts(css(".points"))[0] == "13 of 15 points"
    expect desk.texts(css(".verdict .badge"))[0] == "Trailed its best member"
    expect desk.texts(css(".overruled p"))
      == ["B. Whale", "Otters first chose A. Shark", "bo had it right"]
    if do_herons_finish {
      expect desk.texts(css(".stats dd")) == ["73%", "100%", "83%"]
      expect desk.count(css(".headline p")) == 0
    } else {
      expect desk.texts(css(".stats dd")) == ["67%", "100%", "67%"]
      expect desk.texts(css(".headline p")) == [results.covering(2, 5, 73)]
    }
  })
}

test "a move onto an open sheet that has no try isn't asked about" with test_tabs {
  play(() => {
    lesson = ready_teams()
    move_on(lesson.desk(), "flo", "Herons")
    expect teams_in(lesson.room, lesson.quiz) == ["ann bo", "cy di flo", "gus"]
  })
}

const moved_to_herons =
  "You've been moved to Herons. That was for your old team, so it wasn't saved."

test "a choice that was picked for the old team spends no try of the new one" with test_tabs {
  has_pressed = each(false, true)
  play(() => {
    Lesson { room, quiz, .. } = ready_teams()
    bo = room.bo.open_tab("/take/{quiz}")
    bo.click("Tick")
    if has_pressed {
      bo.set_network(:late_request(2s))
      bo.click("Try B for the team")
    }

    room.move(quiz, "bo", "Herons")
    wait(10s)
    expect bo.is_visible("with Herons") and not bo.is_checked("Tick")
    expect bo.has_text(css("body"), moved_to_herons) == has_pressed
    for client in [room.ann, room.cy] {
      expect client.send(Server.taking.quiz(quiz)).try_count == 0
    }
  })
}

test "an appeal that names the old team isn't sent for the new one" {
  play(() => {
    Lesson { room, quiz, .. } = ready_teams()
    try_choices(room.cy, quiz, "AB")
    room.move(quiz, "bo", "Herons", may_be_final: true)
    expect room.bo.send(Server.appeals.send(quiz, 0, 0, "Why not?", room.team_id("Otters"))) fails e
      and e.message == moved_to_herons
    expect room.tess.send(Server.running.progress(quiz)).appeal_count == 0

    room.bo.send(Server.appeals.send(quiz, 0, 0, "We agree.", room.team_id("Herons")))
    expect room.cy.send(Server.taking.quiz(quiz)).questions[0].appeal?.by == "bo"
  })
}

test "a move is only offered for a student of the class, while the quiz is open" with test_tabs {
  play(() => {
    lesson = Lesson()
    Lesson { room, quiz, .. } = lesson
    room.set_excused(quiz, "gus", true)
    room.tess.send(Server.teams.remove_student(room.id, room.student_id("gus")))
    desk = lesson.desk()
    expect not desk.is_visible("Move gus")
    desk.click("Move flo")
    expect desk.texts(role(:menuitem)) == ["Move to Otters", "Move to Herons"]
    room.tess.send(Server.running.close(quiz))
    expect becomes_true(2s, () => desk.count(css(".member button")) == 0)
  })
}

test "students count with their new team in every result, after a restart too" with test_tabs {
  play(() => {
    lesson = Lesson()
    Lesson { room, quiz, flo, .. } = lesson
    hand_in_with(room.ann, quiz, "ACB")
    room.bo.send(Server.alone.answer(quiz, 0, 1))
    for team in ["Herons", "Foxes", "Herons"] { room.move(quiz, "bo", team) }
    room.set_excused(quiz, "gus", true)
    for (client, letters) in [(room.bo, "BAA"), (room.cy, "BCB"), (room.di, "AAA"), (flo, "BCA")] {
      hand_in_with(client, quiz, letters)
    }

    try_choices(room.cy, quiz, "CAB")
    (desk, tab) = (lesson.desk(), flo.open_tab("/take/{quiz}"))
    move_on(desk, "flo", "Herons")
    desk.click("Move them")
    wait(2s)
    expect listed_under(desk, "Herons").last() == "flo Handed in"
    expect tab.texts(css(".settled small"))
      == ["Wrong on try 2, by cy", "Right on try 3, by cy", "Wrong on try 1, by cy"]
    tab.click("Ant")
    tab.click("Try C for the team")
    try_choices(room.bo, quiz, "- - A")
    try_choices(room.ann, quiz, "B C A")

    room.tess.send(Server.running.close(quiz))
    lesson.check_results()
    expect refusal_of(room, quiz, "gus", "Otters") == "This quiz has been closed."
    kill()
    start([])
    lesson.check_results()
    expect teams_in(room, room.open_quiz()) == ["ann bo", "cy di", "flo gus"]
  })
}

fn Lesson.check_results(self) {
  desk = @desk("results")
  expect desk.texts(css(".points")) == ["15 of 15 points", "12 of 15 points", "0 of 15 points"]
  expect desk.texts(css(".verdict .badge"))
    == ["Beat its best member", "Trailed its best member", "Not compared"]
  expect desk.texts(css(".verdict small"))
    == ["Team 3, best member 1", "Team 2, best member 3", "Nobody has handed in"]
  expect desk.texts(css(".overruled :is(h3, p)")) == [
    "1. Which is a mammal?",
    "B. Whale",
    "Herons first chose C. Trout",
    "cy, bo, flo had it right",
  ]

  desk.click("Scores")
  check_scores(desk, [
    "ann,ann@example.com,Otters,Handed in,1,3,15",
    "bo,bo@example.com,Herons,Handed in,2,2,12",
    "cy,cy@example.com,Herons,Handed in,2,2,12",
    "di,di@example.com,Herons,Handed in,1,2,12",
    "flo,flo@example.com,Herons,Handed in,3,2,12",
    "gus,gus@example.com,Foxes,Excused,,0,0",
  ])
  desk.close()
}

test "on a phone, all five tabs show whole, and a student can be moved" with test_tabs {
  play(() => {
    lesson = Lesson()
    lesson.room.set_excused(lesson.quiz, "gus", true)
    desk = lesson.desk()
    desk.resize(390, 800)
    for label in ["Results", "Scores", "Questions", "Appeals", "Progress"] {
      desk.click(role(:tab, label))
      boxes = desk.bounding_boxes(role(:tab))
      expect boxes.size == 5 and not desk.overflows_horizontally(css("[role=tablist]"))
      expect boxes.all(box => box.x >= 0.0 and box.x + box.width <= 390.0 and box.y == boxes[0].y)
      expect not desk.overflows_horizontally(role(:tab, label))
    }

    move_on(desk, "bo", "Herons")
    expect teams_in(lesson.room, lesson.quiz) == ["ann", "cy di bo", "flo gus"]
    for part in ["html", "[aria-label=Herons]", "[aria-label=Foxes]"] {
      expect not desk.overflows_horizontally(css(part))
    }
  })
}

// ## Moves that an earlier release made

// Nothing marks a student as having seen another team's tries any more. This stands in for the
// release that did, with one route that marks whoever is excused.
fn earlier_release() {
  with saved_state.Store = database.open(state.store_options) {
    http.serve(
      "127.0.0.1",
      scenarios.port,
      routes.config(),
      routes.identify,
      backend.error_response,
      store: database.upkeep(),
      router => router.write("POST /mark", mark_excused),
    )
  }
}

fn mark_excused(teacher: http.SignedIn<Text>) -> http.Response {
  database.change(teacher, (db, _) => {
    for key in db.sheets.all().keys() {
      _ = db.sheets.update(key, saved => {
        saved.saw_other_tries =
          Set.of(saved.members.keys().filter(id => saved.members.get(id) == :excused))
      })
    }
  })

  http.empty(204)
}

fn either_release() -> u8 {
  if Env.get("RELEASE") != "earlier" { return main.main() }
  earlier_release() catch _ { return 1 }
  0
}

test "a student who was moved off a team that had a try keeps their place, and their excuse"
    with test_tabs {
  scenarios.run(either_release, settings: main.test_settings(), () => {
    lesson = Lesson()
    Lesson { room, quiz, .. } = lesson
    hand_in_with(room.ann, quiz, "ACB")
    room.set_excused(quiz, "bo", true)
    room.move(quiz, "bo", "Herons")
    try_choices(room.ann, quiz, "B C A")
    before = room.tess.send(Server.results.of_quiz(quiz))
    kill()
    start(["RELEASE=earlier"])
    expect room.tess.post("/mark", "").status() == 204
    kill()
    start(["RELEASE=this"])

    expect room.tess.send(Server.results.of_quiz(quiz)) == before
    for team in ["Otters", "Foxes"] { expect refusal_of(room, quiz, "bo", team) == has_seen_tries }
    expect room.set_excused(quiz, "bo", false) fails e
      and e.message == "They've seen another team's tries, so it's too late to answer alone."
    desk = lesson.desk()
    expect not desk.is_visible("Wait for bo")
    move_on(desk, "cy", "Foxes")
    expect teams_in(room, quiz) == ["ann", "di bo", "flo gus cy"]
  })
}
