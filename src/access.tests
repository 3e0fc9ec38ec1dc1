import calls { Edit, Seen }
import server/access_test { Customer }
import server/request_search
import server/scenarios { TestClient, anonymous }
import server/two_worlds
import ./account { joined, joined_as, signed_in }
import ./appeal { Reason, Reply }
import ./classroom {
  Classroom, Lesson, accepting, appeal_for, classroom, hand_in_with, played, three_questions,
  try_choices,
}
import ./main { play }
import ./people { invited }
import ./question { QuestionForm }
import ./classes
import ./emails
import ./teams
import ./studying
import ./rulings
import ./running
import ./alone
import ./quizzes
import ./writing
import ./together
import ./taking

with scenarios

// This fails if a user can see or change what belongs to another class, if a student can use what's
// for teachers, or if either can use what's for admins. It finds each export by itself.
test "each route keeps classes and roles apart" {
  set_time_limit(10m)
  access_test.run(play, set_up_class, [
    :shared("/_calls/account/join"),
    :shared("/_calls/reset/*"),
    :shared_input("/_calls/studying/join", "code"),  // A class's code works for whoever has it.
    // The test has its leaver join a second class, which they rightly keep. teams.tests checks that
    // they lose the one that they're removed from.
    :outlives_removal("/_calls/studying/*"),
  ])
}

// Some rules and guards are only checked as the server runs. This looks for a way to trip one.
// All 128 seeds would add over ten minutes to the gate.
test "no request breaks a rule, or panics" {
  set_time_limit(10m)
  request_search.run(play, each(0, 1, 2, 3), set_up_class, except: [
    // These need a live invitation or link, and people.tests and reset.tests try them.
    "POST /_calls/people/withdraw",
    "POST /_calls/reset/set_password",
    // The search can't get this one's three ids to agree. model.tests sends it at random.
    "POST /_calls/running/add_latecomer",
  ])
}

const not_for_students = """
  /_calls/classes/* /_calls/teams/* /_calls/quizzes/* /_calls/writing/* /_calls/running/*
  /_calls/results/* /_calls/rulings/* /_calls/emails/* except /_calls/classes/taught
  """

// This is called for each of two teachers, on one server.
fn set_up_class(name: Str) -> Customer {
  ((teacher, _), signed_out) = (invited(name, :teacher), joined("old-{name}"))
  expect signed_out.post("/_calls/sign_out", "").status() == 204

  class_id = teacher.send(Server.classes.create("{name}'s class"))
  team_id = teacher.send(Server.teams.add(class_id))
  _ = teacher.send(Server.classes.rename(class_id, Edit.of("{name}'s class", "{name}'s course")))
  _ = teacher.send(Server.teams.rename(class_id, team_id, Edit.of("Otters", "{name}'s team")))
  code = teacher.send(Server.classes.one(class_id)).code
  ((student, student_id), (leaver, leaver_id)) = (invited("student-{name}"), invited("left-{name}"))
  (latecomer, latecomer_id) = invited("late-{name}")
  for client in [student, leaver] { client.send(Server.studying.join(code)) }
  teacher.send(Server.teams.deal(class_id, 4))
  latecomer.send(Server.studying.join(code))
  ((rival, rival_id), other_team) =
    (invited("rival-{name}"), teacher.send(Server.teams.add(class_id)))
  rival.send(Server.studying.join(code))
  teacher.send(Server.teams.place(class_id, rival_id, other_team))

  // The first quiz stays a draft. The student is answering the second, and has begun the third's
  // sheet. They have a try to appeal in the fourth and the fifth, which gets closed. The draft is
  // written last, since the test reads the oldest quiz, and a draft has no addresses to show.
  quizzes = List.filled_by(5, _ => write_quiz(teacher, class_id, name)).reversed()
  edit_draft(teacher, quizzes[0])
  _ = teacher.send(Server.quizzes.rename(quizzes[0], Edit.of("{name}'s quiz", "{name}'s draft")))
  for quiz in quizzes[1..] {
    teacher.send(Server.running.open(quiz))
    teacher.send(Server.running.set_excused(quiz, team_id, leaver_id, true))
  }

  student.send(Server.alone.answer(quizzes[1], 0, 1))
  hand_in_with(student, quizzes[2], "A")
  try_choices(student, quizzes[2], "A")
  for quiz in quizzes[3..] {
    hand_in_with(student, quiz, "A")
    try_choices(student, quiz, "AB")
  }

  teacher.send(Server.running.set_excused(quizzes[1], team_id, student_id, false))
  for to in [other_team, team_id] {
    teacher.send(Server.running.move_student(quizzes[1], to, student_id))
  }

  _ = student.send(Server.studying.joined())
  _ = teacher.send(Server.emails.of_student(class_id, student_id))
  teacher.send(Server.writing.add(quizzes[0], three_questions[1]))
  written = teacher.send(Server.writing.questions(quizzes[0]))

  // These only work once, so they come last, when the others can try them first.
  student.send(appeal_for(quizzes[4], "1A", Reason.of("{name}'s reason") else panic("it's short")))
  teacher.send(Server.running.add_latecomer(quizzes[2], team_id, latecomer_id, true))
  teacher.send(Server.running.close(quizzes[4]))
  teacher.send(accepting(quizzes[4], "1C"))
  teacher.send(
    Server.rulings.decline(
      quizzes[4],
      team_id,
      0,
      Reply.of("{name}'s reply") else panic("it's short"),
    )
  )
  teacher.send(Server.writing.remove(quizzes[0], Seen.of(written[2])))

  Customer {
    people: [copy teacher, copy student],
    staff: [signed_in("admin")],
    staff_only: ["/_calls/people/*"],
    refused: [(signed_out, "/_calls/account/me"), (student, not_for_students)],
    leavers: [(leaver, teacher.new_call(Server.teams.remove_student(class_id, leaver_id)))],
  }
}

fn write_quiz(teacher: TestClient, class_id: Str, name: Str) -> Text {
  quiz = teacher.send(Server.quizzes.create(class_id, "{name}'s quiz"))
  teacher.send(Server.writing.paste(quiz, "Who is {name}?\nA. A fish\n*B. A bird\nC. A tree"))
  quiz
}

fn edit_draft(teacher: TestClient, quiz: Str) {
  teacher.send(Server.writing.add(quiz, three_questions[0]))
  [first, second] = teacher.send(Server.writing.questions(quiz)) else panic("it has two questions")
  teacher.send(Server.writing.move(quiz, second.id, first.id))
  _ = teacher.send(Server.writing.update(quiz, second.id, Edit.of(second.typed, second.typed)))
}

// ## Secrets
// Each of these plays a scene twice, changing only a secret, and fails if any route then sends an
// outsider something different.

test "a student can't tell which choice is right, except by spending a try on it" {
  set_time_limit(10m)
  two_worlds.run(
    play,
    worlds => {
      room = classroom()
      quiz = room.tess.send(Server.quizzes.create(room.id, "Animals"))
      _ = worlds.secretly_either(
        owner: room.tess,
        outsiders: [room.ann, room.cy, room.di],
        () => room.tess.post_call(Server.writing.add(quiz, three_questions[0])),
        () => room.tess.post_call(Server.writing.add(quiz, QuestionForm {
          ..three_questions[0],
          right: 2,
          explanation: "",
        })),
      )

      // Ann's team has missed that question once, and has solved and appealed another. Cy has
      // handed in, and Di is still answering.
      room.tess.send(Server.writing.add(quiz, three_questions[2]))
      room.tess.send(Server.running.open(quiz))
      for client in [room.ann, room.bo, room.cy] { hand_in_with(client, quiz, "B-") }
      room.di.send(Server.alone.answer(quiz, 0, 1))
      try_choices(room.ann, quiz, "A BA")
      room.ann.send(appeal_for(quiz, "2B"))

      // Nor does a try or an appeal that's refused tell them anything.
      for client in [room.ann, room.cy, room.di] {
        expect client.send(Server.together.try_choice(quiz, 0, 1, 0)) fails e and e.kind is :invalid
        for name in ["1A", "1B", "1C"] {
          expect client.send(appeal_for(quiz, name)) fails e and e.kind is :invalid
        }

        pose_as_teacher(room, client, quiz)
      }
    },
    except: ["POST /_calls/together/try_choice"],
  )
}

test "a team that has finished gives nothing away to one that's still answering" {
  set_time_limit(10m)
  two_worlds.run(play, worlds => {
    room = classroom()
    (quiz, ed) = (room.draft(), room.newcomer("ed"))
    _ = worlds.secretly_either(
      owner: room.ann,
      outsiders: [room.cy, ed],
      () => played_by_otters(room, quiz, key: "BCA", tries: "B C A"),
      () => played_by_otters(room, quiz, key: "DAB", tries: "ABD A AB"),
    )

    // Of the Herons, Cy has answered and been excused, Di has handed in, and Ed has come late.
    room.add_latecomer(quiz, "ed", "Herons")
    for client in [room.cy, ed] { client.send(Server.alone.answer(quiz, 0, 1)) }
    room.set_excused(quiz, "cy", true)
    hand_in_with(room.di, quiz, "BCA")
    for client in [room.cy, ed] { pose_as_teacher(room, client, quiz) }
  })
}

test "solving one question tells a team nothing about the others, until it spends a try" {
  set_time_limit(10m)
  two_worlds.run(
    play,
    worlds => {
      room = classroom()
      (quiz, ed) = (room.draft(), room.newcomer("ed"))
      _ = worlds.secretly_either(
        owner: room.tess,
        outsiders: [room.cy, ed],
        () => played_by_otters(room, quiz, key: "BCA", tries: "B C A"),
        () => played_by_otters(room, quiz, key: "DCB", tries: "D C B"),
      )

      // The Herons miss the first question and solve the second, and then Ed joins them as excused.
      for client in [room.cy, room.di] { hand_in_with(client, quiz, "BCA") }
      try_choices(room.cy, quiz, "A BC")
      room.add_latecomer(quiz, "ed", "Herons", is_excused: true)
      try_choices(ed, quiz, "C")
      for client in [room.cy, ed] { pose_as_teacher(room, client, quiz) }
    },
    except: ["POST /_calls/together/try_choice"],
  )
}

// Marks the draft's right answers as `key` says and opens it. The Otters hand in, and make `tries`.
fn played_by_otters(room: Classroom, quiz: Str, key: Str, tries: Str) -> scenarios.Reply {
  for at, written in room.tess.send(Server.writing.questions(quiz)) {
    marked = QuestionForm { ..written.typed, right: Int(key[at] - 'A') }
    _ = room.tess.send(Server.writing.update(quiz, written.id, Edit.of(written.typed, marked)))
  }

  room.tess.send(Server.running.open(quiz))
  for client in [room.ann, room.bo] { hand_in_with(client, quiz, "---") }
  try_choices(room.ann, quiz, tries)
  room.ann.post_call(Server.taking.quiz(quiz))
}

test "a student can't tell what a teammate answered alone, even once the quiz is closed" {
  set_time_limit(10m)
  two_worlds.run(play, worlds => {
    room = classroom()
    quiz = room.open_quiz()
    _ = worlds.secretly_either(
      owner: room.tess,
      outsiders: [room.ann],
      () => answering_all(room.bo, quiz, "BCA"),
      () => answering_all(room.bo, quiz, "AAB"),
    )

    hand_in_with(room.ann, quiz, "BAB")
    try_choices(room.ann, quiz, "AB C A")
    room.ann.send(appeal_for(quiz, "1A"))
    pose_as_teacher(room, room.ann, quiz)
    room.tess.send(Server.running.close(quiz))
  })
}

fn answering_all(student: TestClient, quiz: Str, letters: Str) -> scenarios.Reply {
  hand_in_with(student, quiz, letters)
  student.post_call(Server.taking.quiz(quiz))
}

test "a student can't tell what another team has tried" {
  set_time_limit(10m)
  two_worlds.run(play, worlds => {
    room = classroom()
    quiz = room.open_quiz()
    for client in [room.ann, room.bo] { hand_in_with(client, quiz, "---") }
    _ = worlds.secretly_either(
      owner: room.ann,
      outsiders: [room.cy],
      () => room.ann.post_call(Server.together.try_choice(quiz, 0, 0, 0)),
      () => room.ann.post_call(Server.together.try_choice(quiz, 0, 1, 0)),
    )

    pose_as_teacher(room, room.cy, quiz)
  })
}

test "a student who has been moved can't tell what their old team tries next" {
  set_time_limit(10m)
  two_worlds.run(play, worlds => {
    room = classroom()
    quiz = room.open_quiz()
    for client in [room.ann, room.bo] { hand_in_with(client, quiz, "---") }
    room.move(quiz, "bo", "Herons")
    _ = worlds.secretly_either(
      owner: room.ann,
      outsiders: [room.bo],
      () => room.ann.post_call(Server.together.try_choice(quiz, 0, 0, 0)),
      () => room.ann.post_call(Server.together.try_choice(quiz, 0, 1, 0)),
    )

    expect room.bo.send(Server.together.try_choice(quiz, 0, 1, 1, room.team_id("Otters"))) fails e
      and e.message.starts_with("You've been moved")
    pose_as_teacher(room, room.bo, quiz)
  })
}

test "a student can't tell whether another team has appealed" {
  set_time_limit(10m)
  two_worlds.run(play, worlds => {
    Lesson { room, quiz, flo, .. } = played()
    _ = worlds.secretly(
      owner: room.tess,
      outsiders: [room.ann, flo],
      () => room.cy.post_call(appeal_for(quiz, "1A")),
    )

    room.ann.send(appeal_for(quiz, "1A"))
    expect flo.send(appeal_for(quiz, "1A")) fails e and e.kind is :invalid
    for client in [room.ann, flo] {
      pose_as_teacher(room, client, quiz)
      expect client.send(Server.emails.of_student(room.id, room.student_id("cy"))) fails e
        and e.kind is :not_found
    }
  })
}

test "a student can't tell whether another team's appeal was declined" {
  set_time_limit(10m)
  two_worlds.run(play, worlds => {
    Lesson { room, quiz, .. } = played()
    for client in [room.ann, room.cy] { client.send(appeal_for(quiz, "1A")) }
    room.tess.send(Server.running.close(quiz))
    declining = Server.rulings.decline(quiz, room.team_id("Herons"), 0, "See page 12")
    _ = worlds.secretly(owner: room.cy, outsiders: [room.ann], () => room.tess.post_call(declining))
    pose_as_teacher(room, room.ann, quiz)
  })
}

test "only an admin can tell the email address of someone who has joined no class" {
  set_time_limit(5m)
  two_worlds.run(play, worlds => {
    (admin, (bo, _)) = (signed_in("admin"), invited("bo", :teacher))
    _ = worlds.secretly_either(
      owner: admin,
      outsiders: [bo, anonymous()],
      () => admin.post_call(Server.people.invite("Ann", "ann@example.com", :student)),
      () => admin.post_call(Server.people.invite("Ann", "amy@example.com", :student)),
    )

    code = admin.send(Server.classes.one(admin.send(Server.classes.create("Staff")))).code
    bo.send(Server.studying.join(code))
    class_id = bo.send(Server.classes.create("Biology"))
    bo.send(Server.teams.deal(class_id, 4))
    for call in [Server.studying.join(code), Server.teams.deal(class_id, 4)] {
      expect anonymous().post_call(call).status() == 401
    }
  })
}

test "nobody in a class but its teacher can tell what a student's email address is" {
  set_time_limit(10m)

  // An outsider would be handed Sam's own mailed code and password to send to these.
  // account.tests shows that they tell nothing to someone who has neither.
  as_sam: [Str] = ["POST /_calls/account/join", "POST /_calls/account/sign_in"]
  two_worlds.run(play, except: as_sam, worlds => {
    (room, (tom, _)) = (classroom(), invited("tom", :teacher))
    (code, quiz) = (room.code(), room.draft())
    tom.send(Server.studying.join(code))
    _ = tom.send(Server.classes.create("Physics"))
    _ = worlds.secretly_either(
      owner: room.tess,
      outsiders: [room.bo, tom],
      () => joined_as("sam1", "Sam").post_call(Server.studying.join(code)),
      () => joined_as("sam2", "Sam").post_call(Server.studying.join(code)),
    )

    for name in ["tom", "Sam"] { room.place(name, "Otters") }
    room.tess.send(Server.running.open(quiz))
    for name in ["ann", "Sam"] { room.set_excused(quiz, name, true) }
    for client in [room.bo, tom] { hand_in_with(client, quiz, "BCA") }
    for (client, tries) in [(room.bo, "A"), (tom, "B")] {
      try_choices(client, quiz, tries)
      pose_as_teacher(room, client, quiz)
      expect client.send(Server.teams.remove_student(room.id, room.student_id("Sam"))) fails e
        and e.kind is :not_found
    }
  })
}

// Sends the writes for which `two_worlds` can't find arguments by itself.
fn pose_as_teacher(room: Classroom, student: TestClient, quiz: Str) {
  (otters, bo) = (room.team_id("Otters"), room.student_id("bo"))
  var guess = copy room.tess.send(Server.writing.questions(quiz))[0]
  guess.typed.right = 1
  expect student.send(Server.classes.rename(room.id, Edit.of("Biology", "Mine"))) fails e
    and e.kind is :not_found
  expect student.send(
    Server.writing.update(quiz, guess.id, Edit.of(guess.typed, guess.typed))
  ) fails e and e.kind is :not_found
  for call in [
    Server.teams.deal(room.id, 2),
    Server.writing.paste(quiz, "Which is a mammal?\nA. Shark\n*B. Whale"),
    Server.writing.move(quiz, guess.id, none),
    Server.writing.remove(quiz, Seen.of(guess)),
    Server.running.set_excused(quiz, otters, bo, true),
    Server.running.add_latecomer(quiz, otters, bo, true),
    Server.running.move_student(quiz, otters, bo),
    accepting(quiz, "1A"),
    Server.rulings.decline(quiz, otters, 0, ""),
  ] {
    expect student.send(call) fails e and e.kind is :not_found
  }
}
