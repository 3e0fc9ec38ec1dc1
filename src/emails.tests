import test_tabs { css }
import server/scenarios { TestClient, wait }
import ./classes
import ./account { joined_as }
import ./classroom { Classroom, classroom, downloaded_scores, hand_in_with, shown_scores }
import ./main { play }
import ./people { invited }
import ./running
import ./studying
import ./teams

with scenarios, test_tabs

// Someone joins with the address `mailbox`@example.com, and is placed with the Otters.
fn new_otter(room: Classroom, mailbox: Str, name: Str) -> (TestClient, Text) {
  client = joined_as(mailbox, name)
  client.send(Server.studying.join(room.code()))
  id = room.roster().students.first_where(it => it.team_id is none)?.id else panic("they joined")
  room.tess.send(Server.teams.place(room.id, id, room.team_id("Otters")))
  (client, id)
}

test "Scores and the CSV tell namesakes apart, even once one has been removed" {
  play(() => {
    room = classroom()
    (first, _) = new_otter(room, "sam1", "Sam Lee")
    (second, second_id) = new_otter(room, "sam2", "Sam Lee")
    quiz = room.open_quiz()
    hand_in_with(first, quiz, "BCA")
    hand_in_with(second, quiz, "BAB")
    if each(false, true) {
      room.tess.send(Server.running.close(quiz))
      room.tess.send(Server.teams.remove_student(room.id, second_id))
    }

    desk = room.tess.open_tab("/quizzes/{quiz}/scores")
    sams: List<Text> = [
      "Sam Lee,sam1@example.com,Otters,Handed in,3,0,0",
      "Sam Lee,sam2@example.com,Otters,Handed in,1,0,0",
    ]
    expect desk.texts(css("thead th"))[..3] == ["Student", "Email", "Team"]
    expect shown_scores(desk).filter(row => row.starts_with("Sam")).sorted() == sams
    file = downloaded_scores(desk)
    expect file[0]
      == "Student,Email,Team,Status,Right alone (of 3),Team's first tries (of 3),Team's points (of 15)"
    expect file.filter(row => row.starts_with("Sam")).sorted() == sams

    for typed in ["sam2", "sam2@example.com"] {
      desk.type(css("input[type=search]"), typed)
      wait(1s)
      expect shown_scores(desk) == sams[1..]
    }
  })
}

test "a latecomer's address comes to a Scores tab that's already open" {
  play(() => {
    room = classroom()
    (quiz, _) = (room.open_quiz(), room.newcomer("ed"))
    desk = room.tess.open_tab("/quizzes/{quiz}/scores")
    room.add_latecomer(quiz, "ed", "Herons")
    wait(3s)
    expect shown_scores(desk).has("ed,ed@example.com,Herons,Not handed in,0,0,0")
  })
}

test "a long address doesn't push the scores out of sight" {
  play(() => {
    room = classroom()
    _ = new_otter(room, "samuel.alexander.lee.the.second.2027.biology", "Samuel Alexander Lee")
    desk = room.tess.open_tab("/quizzes/{room.open_quiz()}/scores")
    (main, scores) = (desk.bounding_box(css("main")), desk.bounding_box(css("table")))
    expect scores.width <= main.width
    desk.resize(390, 800)
    expect not desk.overflows_horizontally(css("html"))
  })
}

test "an address can't run as a formula, any more than a name" {
  formula: Str = each("=1+1", "+a1", "-a1")
  play(() => {
    room = classroom()
    _ = new_otter(room, formula, formula)
    rows = downloaded_scores(room.tess.open_tab("/quizzes/{room.open_quiz()}/scores"))
    expect rows.has("'{formula},'{formula}@example.com,Otters,Not handed in,0,0,0")
  })
}

test "the form for joining a class says what its teacher will see" {
  play(() => {
    home = joined_as("ann", "Ann").open_tab("/")
    expect home.has_text(
      css("form", showing: "Join class"),
      "The class's teacher will see your name and email address.",
    )
  })
}

test "the board shows an address only while the teacher asks for it, and Progress has none" {
  play(() => {
    room = classroom()
    _ = room.newcomer("ed")
    desk = room.tess.open_tab("/quizzes/{room.open_quiz()}/progress")
    desk.visit("/classes/{room.id}?tab=teams")
    expect not desk.received_text().contains("@example.com")

    for name in ["ann", "ed"] {
      desk.click("More for {name}")
      desk.click("Show email address")
      expect desk.texts(css(".email")) == ["{name}@example.com"]
      desk.click("More for {name}")
      desk.click("Hide email address")
      expect not desk.screen().contains("@example.com")
    }

    expect desk.received_text().contains("ann@example.com")
    expect not desk.received_text().contains("bo@example.com")
  })
}

test "an address on the board stays with its student when the rows move" {
  play(() => {
    room = classroom()
    desk = room.tess.open_tab("/classes/{room.id}?tab=teams")
    desk.click("More for cy")
    desk.click("Show email address")
    room.place("ann", "Herons")
    wait(1s)
    expect desk.texts(css("ul[aria-label='Herons'] :is(.name, .email)"))
      == ["ann", "cy", "cy@example.com", "di"]
  })
}

test "a student's address is refused to everyone but their own teacher" {
  play(() => {
    room = classroom()
    (quiz, ann, (tom, _)) = (room.open_quiz(), room.student_id("ann"), invited("tom", :teacher))
    tom.send(Server.studying.join(room.code()))
    physics = tom.send(Server.classes.create("Physics"))
    expect room.tess.send(Server.emails.of_student(room.id, ann)) == "ann@example.com"
    for outsider in [room.bo, tom] {
      expect outsider.send(Server.emails.in_quiz(quiz)) fails e and e.kind is :not_found
      for class_id in [room.id, physics] {
        expect outsider.send(Server.emails.of_student(class_id, ann)) fails e
          and e.kind is :not_found
      }
    }
  })
}

test "a teacher can't get the address of someone who never joined a class of theirs" {
  play(() => {
    room = classroom()
    (quiz, (_, zed)) = (room.open_quiz(), invited("zed"))
    expect room.tess.send(Server.emails.of_student(room.id, zed)) fails e and e.kind is :not_found

    // Nor by putting them on a team.
    otters = room.team_id("Otters")
    for call in [
      Server.teams.place(room.id, zed, otters),
      Server.running.add_latecomer(quiz, otters, zed, false),
      Server.running.add_latecomer(quiz, otters, zed, true),
      Server.running.set_excused(quiz, otters, zed, true),
    ] {
      expect room.tess.send(call) fails e and e.kind is :not_found
    }

    expect room.tess.send(Server.emails.in_quiz(quiz)).values().sorted()
      == ["ann@example.com", "bo@example.com", "cy@example.com", "di@example.com"]
  })
}
