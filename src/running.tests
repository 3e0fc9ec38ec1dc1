import calls { Seen }
import test_tabs { BrowserTab, css, role }
import server/scenarios { wait }
import ./account { signed_in }
import ./alone
import ./classes
import ./classroom {
  Classroom, Lesson, at_once, classroom, hand_in_with, three_questions, try_choices,
}
import ./main { play }
import ./people { id_of }
import ./quizzes
import ./results
import ./studying
import ./writing
import ./taking

with scenarios

test "a quiz needs questions and teams, and is opened and closed once" {
  play(() => {
    room = classroom()
    tess = copy room.tess
    quiz = tess.send(Server.quizzes.create(tess.send(Server.classes.create("Empty")), "Quiz"))
    expect tess.send(Server.running.open(quiz)) fails e and e.message.starts_with("Add a question")
    tess.send(Server.writing.add(quiz, three_questions[0]))
    expect tess.send(Server.running.open(quiz)) fails e
      and e.message.starts_with("Place your students")
    expect tess.send(Server.running.close(quiz)) fails e
      and e.message == "This quiz hasn't been opened yet."

    opened = room.open_quiz()
    tess.send(Server.running.close(opened))
    expect tess.send(Server.running.open(opened)) fails e
      and e.message.contains("already been opened")
    expect room.set_excused(opened, "ann", true) fails e
      and e.message == "This quiz has been closed."
  })
}

test "an open quiz can't be edited or deleted, and keeps its teams" {
  play(() => {
    room = classroom()
    _ = room.tess.send(Server.teams.add(room.id))
    quiz = room.open_quiz()
    expect room.tess.send(Server.writing.add(quiz, three_questions[0])) fails e
      and e.message.contains("can't change")
    expect room.tess.send(Server.quizzes.delete(quiz, Seen.of(:open))) fails e
      and e.message.starts_with("Close this quiz")

    hand_in_with(room.ann, quiz, "BCA")
    room.place("ann", "Herons")
    room.tess.send(Server.teams.delete(room.id, room.team_id("Otters")))
    listed = room.tess.send(Server.running.progress(quiz)).teams
    expect listed.map(team => "{team.name}: {team.members.map(it => it.name).join(" ")}")
      == ["Otters: ann bo", "Herons: cy di"]

    room.tess.send(Server.running.close(quiz))
    expect room.tess.send(Server.quizzes.delete(quiz, Seen.of(:draft))) fails e
      and e.code == "changed_elsewhere"
    room.tess.send(Server.quizzes.delete(quiz, Seen.of(:closed)))
  })
}

test "a latecomer gets one team, which mustn't be full" {
  play(() => {
    room = classroom()
    quiz = room.open_quiz()
    expect room.add_latecomer(quiz, "cy", "Otters") fails e
      and e.message.contains("already has a team")
    for number in 3..=9 { _ = room.newcomer("late{number}") }
    for number in 3..=8 { room.add_latecomer(quiz, "late{number}", "Otters") }
    expect room.add_latecomer(quiz, "late9", "Otters") fails e
      and e.message.starts_with("Otters is full.")
    expect room.tess.send(Server.running.progress(quiz)).left_out.map(it => it.name) == ["late9"]
  })
}

test "a latecomer who is added to two teams at once gets one" {
  play(() => {
    room = classroom()
    (quiz, ed) = (room.open_quiz(), room.newcomer("ed"))
    accepted = at_once(["Otters", "Herons"].map(team => {
      (
        copy room.tess,
        Server.running.add_latecomer(quiz, room.team_id(team), room.student_id("ed"), false),
      )
    }))

    expect accepted[0] != accepted[1]
    expect ed.send(Server.taking.quiz(quiz)).team_name
      == if accepted[0] { "Otters" } else { "Herons" }
  })
}

test "a student isn't removed from the class while their team waits for them" {
  play(() => {
    room = classroom()
    (quiz, removing) =
      (room.open_quiz(), Server.teams.remove_student(room.id, room.student_id("bo")))
    expect room.tess.send(removing) fails e
      and e.message == "Their team is waiting for them in Animals. Excuse them there first."
    room.set_excused(quiz, "bo", true)
    room.tess.send(removing)
  })
}

test "a team isn't made to wait for a student who has been removed from the class" {
  play(() => {
    room = classroom()
    quiz = room.open_quiz()
    room.set_excused(quiz, "bo", true)
    room.tess.send(Server.teams.remove_student(room.id, room.student_id("bo")))
    expect room.set_excused(quiz, "bo", false) fails e
      and e.message == "That student is no longer in this class."
    hand_in_with(room.ann, quiz, "BCA")
    try_choices(room.ann, quiz, "B")
  })
}

test "a removed student who joins again has their place in the quiz, and their answers" {
  play(() => {
    Lesson { room, quiz, .. } = Lesson()
    room.bo.send(Server.alone.answer(quiz, 0, 1))
    room.set_excused(quiz, "bo", true)
    room.tess.send(Server.teams.remove_student(room.id, room.student_id("bo")))
    room.tess.send(Server.classes.change_code(room.id))
    room.bo.send(Server.studying.join(room.code()))
    expect room.bo.send(Server.studying.joined())[0].team is none
    excused = room.bo.send(Server.taking.quiz(quiz))
    expect excused.team_name == "Otters" and excused.standing == :excused

    room.set_excused(quiz, "bo", false)
    answering = room.bo.send(Server.taking.quiz(quiz))
    expect answering.phase == :alone and answering.questions[0].own_answer == 1
  })
}

test "a quiz goes on while its teacher is demoted, and only they close it, once restored" {
  play(() => {
    Lesson { room, quiz, .. } = Lesson()
    admin = signed_in("admin")
    tess_id = id_of(admin, "tess")
    admin.send(Server.people.set_role(tess_id, :student))
    hand_in_with(room.ann, quiz, "ACB")
    hand_in_with(room.bo, quiz, "BCA")
    try_choices(room.ann, quiz, "B C A")
    for client in [room.tess, admin] {
      expect client.send(Server.running.close(quiz)) fails e and e.kind is :not_found
    }

    admin.send(Server.people.set_role(tess_id, :teacher))
    room.tess.send(Server.running.close(quiz))
    otters = copy room.tess.send(Server.results.of_quiz(quiz)).teams[0]
    expect otters.points == 15 and otters.verdict == :matched
  })
}

test "a student can't open or close a quiz, follow it, or excuse or add a teammate" {
  play(() => {
    room = classroom()
    quiz = room.open_quiz()
    excusing = Server.running.set_excused(quiz, room.team_id("Otters"), room.student_id("bo"), true)
    _ = room.newcomer("ed")
    adding =
      Server.running.add_latecomer(quiz, room.team_id("Otters"), room.student_id("ed"), false)
    for call in [Server.running.open(room.draft()), Server.running.close(quiz), excusing, adding] {
      expect room.ann.send(call) fails e and e.kind is :not_found
    }

    expect room.ann.send(Server.running.progress(quiz)) fails e and e.kind is :not_found
  })
}

// ## Through the page

test "a teacher opens a quiz, adds a latecomer, excuses a team and closes it" with test_tabs {
  play(() => {
    room = classroom()
    _ = room.newcomer("ed")
    desk = room.tess.open_tab("/quizzes/{room.draft()}/questions")
    desk.click("Open to students")
    expect desk.has_text(css("dialog"), "1 student has no team")
    desk.click("Open it")
    expect desk.texts(css(".stats dd")) == ["0 of 4", "0 of 2", "0 of 2"]

    desk.click("Add ed")
    desk.click("Add to Otters")
    for name in ["ann", "cy", "di"] { desk.click("Excuse {name}") }
    desk.click("Wait for ann")
    expect desk.texts(css(".team .badge")) == ["Waiting for 3", "Working together"]
    expect desk.texts(css(".stats dd")) == ["0 of 3", "1 of 2", "0 of 2"]

    desk.click("Close quiz")
    expect desk.has_text(css("dialog"), "2 teams haven't finished.")
    expect desk.has_text(css("dialog"), "Closing it also ends appeals.")
    desk.click("Close it")
    expect desk.address().ends_with("/progress")
    expect desk.is_visible("Closed") and not desk.is_visible("Excuse ann")
  })
}

test "a teacher is warned before excusing someone who has begun" with test_tabs {
  play(() => {
    room = classroom()
    quiz = room.open_quiz()
    room.ann.send(Server.alone.answer(quiz, 0, 1))
    desk = room.tess.open_tab("/quizzes/{quiz}/progress")
    desk.click("Excuse ann")
    expect desk.has_text(css("dialog"), "They've answered 1 question, which won't count.")
    desk.click("Excuse them")
    expect room.ann.open_tab("/take/{quiz}").is_visible("You're excused from answering alone")
  })
}

test "a team is finished at its last answer, and can't be made to wait after its first try"
    with test_tabs {
  play(() => {
    room = classroom()
    quiz = room.open_quiz()
    for client in [room.ann, room.bo, room.cy] { hand_in_with(client, quiz, "---") }
    room.set_excused(quiz, "di", true)
    try_choices(room.ann, quiz, "B C A")
    try_choices(room.cy, quiz, "B C B")
    desk = room.tess.open_tab("/quizzes/{quiz}/progress")
    expect desk.texts(css(".team .badge")) == ["Finished", "Working together"]
    expect desk.is_visible("Excused") and not desk.is_visible("Wait for di")
  })
}

test "a teacher isn't offered to wait for a student who has been removed" with test_tabs {
  play(() => {
    room = classroom()
    quiz = room.open_quiz()
    for name in ["ann", "bo"] { room.set_excused(quiz, name, true) }
    room.tess.send(Server.teams.remove_student(room.id, room.student_id("bo")))
    desk = room.tess.open_tab("/quizzes/{quiz}/progress")
    expect desk.is_visible("Wait for ann") and not desk.is_visible("Wait for bo")
  })
}

test "a member has a button just when the server would change their standing" with test_tabs {
  standing: Standing = each(:answering, :finished, :excused)
  play(() => {
    room = classroom()
    (quiz, otters, bo) = (room.open_quiz(), room.team_id("Otters"), room.student_id("bo"))
    hand_in_with(room.ann, quiz, "---")
    if standing == :finished { hand_in_with(room.bo, quiz, "---") }
    if standing == :excused { room.set_excused(quiz, "bo", true) }
    if standing != :answering {
      if each(false, true) { try_choices(room.ann, quiz, "A") }
      if each(false, true) { room.tess.send(Server.teams.remove_student(room.id, bo)) }
    }

    if each(false, true) { room.tess.send(Server.running.close(quiz)) }

    desk = room.tess.open_tab("/quizzes/{quiz}/progress")
    is_offered = desk.is_visible(if standing == :excused { "Wait for bo" } else { "Excuse bo" })
    reply = room.tess.post_call(Server.running.set_excused(quiz, otters, bo, standing != :excused))
    expect is_offered == (reply.status() == 200)
  })
}

// Ann and Bo have handed in, and Ed has no team. Tess has opened the menu that adds him.
fn about_to_add_ed(room: Classroom, quiz: Str) -> BrowserTab {
  for client in [room.ann, room.bo] { hand_in_with(client, quiz, "BAA") }
  desk = room.tess.open_tab("/quizzes/{quiz}/progress")
  desk.click("Add ed")
  desk
}

test "a latecomer isn't excused because the team starts as the teacher adds them" with test_tabs {
  play(() => {
    room = classroom()
    (quiz, ed) = (room.open_quiz(), room.newcomer("ed"))
    desk = about_to_add_ed(room, quiz)
    desk.set_network(:late_request(2s))
    desk.click("Add to Otters")
    try_choices(room.ann, quiz, "A")
    wait(5s)
    expect room.tess.send(Server.running.progress(quiz)).left_out.map(it => it.name) == ["ed"]
    expect desk.has_text(role(:alert), "That team has just started its sheet")
    expect room.ann.send(Server.taking.quiz(quiz)).try_count == 1

    desk.click("Add ed")
    desk.click("Add to Herons")
    hand_in_with(ed, quiz, "BCB")
    herons = copy room.tess.send(Server.results.of_quiz(quiz)).teams[1]
    expect herons.members.any(it => it.name == "ed" and it.standing == :finished and it.right == 2)
  })
}

test "a latecomer is excused just if the menu said so when it opened, whenever the team starts"
    with test_tabs {
  reopens = each(false, true)
  play(() => {
    room = classroom()
    (quiz, ed) = (room.open_quiz(), room.newcomer("ed"))
    desk = about_to_add_ed(room, quiz)
    try_choices(room.ann, quiz, "A")
    wait(each(0s, 100ms, 5s))
    if reopens {
      desk.press("escape")
      wait(1s)
      desk.click("Add ed")
      expect desk.is_visible("Add to Otters, as excused")
    }

    // Tess has already chosen, and doesn't read the item again.
    desk.press_in(css("[role=menuitem]", showing: "Otters"), "enter")
    wait(1s)
    if reopens {
      expect ed.send(Server.taking.quiz(quiz)).standing == :excused
    } else {
      expect ed.send(Server.taking.quiz(quiz)) fails e and e.kind is :not_found
    }
  })
}
