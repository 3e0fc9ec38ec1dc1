import calls { Seen }
import test_tabs { css }
import server/scenarios { becomes_true, kill, start, wait }
import ./account { signed_in }
import ./appeal { Reason, Status }
import ./classroom { Lesson, accepting, appeal_for, at_once, check_scores, played }
import ./main { play }
import ./people { invited }
import ./quizzes
import ./results
import ./running
import ./taking

with scenarios

// The Otters have appealed A on the first question, and the Herons B on the third.
fn argued() -> Lesson {
  lesson = played()
  lesson.room.cy.send(appeal_for(lesson.quiz, "3B", "Some can't see."))
  lesson.ed.send(appeal_for(lesson.quiz, "1A", "Some sharks\nbear live young."))
  lesson
}

test "Progress counts the appeals, and Appeals lists them by question" with test_tabs {
  play(() => {
    lesson = argued()
    desk = lesson.desk("progress")
    expect desk.is_visible("2 appeals have come in.")
    for secret in ["mammal", "Shark", "live young"] {
      expect not desk.received_text().contains(secret)
    }

    desk.click("Appeals")
    expect desk.has_text(css("main"), "this tab gives answers away")
    lesson.room.di.send(appeal_for(lesson.quiz, "1C", "It's a trap."))
    expect becomes_true(
      2s,
      () => desk.texts(css(".appealed :is(h3, p, strong, small)")) == [
        "1. Which is a mammal?", "B. Whale",
        "Otters appealed A. Shark", "Sent by ed", "Some sharks bear live young.",
        "Herons appealed C. Trout", "Sent by di", "It's a trap.",
        "3. Is a bat blind?", "A. No",
        "Herons appealed B. Yes", "Sent by cy", "Some can't see.",
      ],
    )
  })
}

test "a quiz with no appeals says so, whatever the class's other quizzes have" with test_tabs {
  play(() => {
    room = argued().room
    desk = room.tess.open_tab("/quizzes/{room.open_quiz()}/progress")
    expect desk.is_visible("0 appeals have come in.")
    desk.click("Appeals")
    expect desk.is_visible("No team has appealed.")
  })
}

test "nobody but the class's teacher reads the appeals" {
  play(() => {
    Lesson { room, quiz, .. } = argued()
    for outsider in [room.ann, invited("tom", :teacher).0, signed_in("admin")] {
      expect outsider.send(Server.rulings.appealed(quiz)) fails e and e.kind is :not_found
    }
  })
}

// ## Accepting a choice

fn closed() -> Lesson {
  lesson = argued()
  lesson.room.tess.send(Server.running.close(lesson.quiz))
  lesson
}

fn Lesson.accept(self, name: Str) { @room.tess.send(accepting(@quiz, name)) }
fn Lesson.take_back(self, name: Str) { @room.tess.send(accepting(@quiz, name, false)) }
fn Lesson.results(self) -> results.Results { @room.tess.send(Server.results.of_quiz(@quiz)) }

// A line for each team, and then one for each time that a team overruled someone.
fn Lesson.figures(self) -> List<Text> {
  outcome = @results()
  outcome.teams.map(team => {
    alone = team.members.map(it => "{it.name} {it.right.map(score => "{score}") else "-"}")
    verdict = team.verdict.map(it => Text(it.name)) else "no verdict"
    "{alone.join(" ")}: {team.points} points, {team.right_first_time} first, {verdict}"
  })
    + outcome.questions.flat_map(question => {
      question.overrulings.map(
        it => "{question.position + 1}: {it.team} overruled {it.names.join(" ")}"
      )
    })
}

const as_marked: List<Text> = [
  "ann 1 bo 2 ed -: 13 points, 2 first, matched",
  "cy 2 di 1: 7 points, 1 first, trailed",
  "flo 0: 0 points, 0 first, no verdict",
  "1: Otters overruled bo",
  "1: Herons overruled cy",
  "3: Herons overruled di",
]

test "an accepted choice counts for the whole class, until it's taken back" {
  play(() => {
    lesson = closed()
    at_close = lesson.results()
    expect lesson.figures() == as_marked

    lesson.accept("1A")
    expect lesson.figures() == [
      "ann 2 bo 2 ed -: 15 points, 3 first, beat",
      "cy 2 di 2: 8 points, 1 first, trailed",
      "flo 1: 5 points, 1 first, no verdict",
      "1: Herons overruled cy di",
      "3: Herons overruled di",
    ]

    lesson.accept("3B")
    expect lesson.figures() == [
      "ann 3 bo 2 ed -: 15 points, 3 first, matched",
      "cy 3 di 2: 13 points, 2 first, trailed",
      "flo 1: 5 points, 1 first, no verdict",
      "1: Herons overruled cy di",
    ]

    with_both = lesson.results()
    lesson.accept("1A")
    kill()
    start([])
    expect lesson.results() == with_both

    for name in ["1A", "3B", "3B"] { lesson.take_back(name) }
    expect lesson.results() == at_close
  })
}

test "a choice that nobody appealed can be accepted, and can turn a verdict against a team" {
  play(() => {
    lesson = closed()
    lesson.accept("2A")
    expect lesson.figures()[..2]
      == ["ann 1 bo 3 ed -: 13 points, 2 first, trailed", "cy 2 di 2: 7 points, 1 first, trailed"]
    expect lesson.figures()[2..] == as_marked[2..]
  })
}

test "a choice is only accepted by its teacher, once the quiz is closed, and isn't the marked one" {
  play(() => {
    lesson = argued()
    Lesson { room, quiz, .. } = lesson
    for early in [quiz, room.draft()] {
      expect room.tess.send(accepting(early, "1A")) fails e
        and e.message == "Close the quiz before you rule on it."
    }

    room.tess.send(Server.running.close(quiz))
    outsiders = [room.ann, invited("tom", :teacher).0, signed_in("admin")]
    for is_accepted in [true, false] {
      expect room.tess.send(accepting(quiz, "1B", is_accepted)) fails e
        and e.message.contains("always stays right")
      for name in ["1E", "3C", "4A"] {
        expect room.tess.send(accepting(quiz, name, is_accepted)) fails e
          and e.message == "That isn't one of the choices."
      }

      for outsider in outsiders {
        expect outsider.send(accepting(quiz, "1A", is_accepted)) fails e and e.kind is :not_found
      }
    }

    expect lesson.figures() == as_marked
  })
}

test "rulings on one question that are made at once all stand" {
  play(() => {
    lesson = closed()
    lesson.accept("1A")
    sent = [
      accepting(lesson.quiz, "1D"),
      accepting(lesson.quiz, "1A", false),
      accepting(lesson.quiz, "1C"),
    ]
    expect at_once(sent.map(call => (copy lesson.room.tess, call))) == [true, true, true]
    expect lesson.results().questions[0].accepted == [2, 3]
  })
}

test "a copy has no appeals or rulings, and a quiz that has both can be deleted" {
  play(() => {
    lesson = closed()
    Lesson { room, quiz, .. } = lesson
    lesson.accept("1A")
    again = room.tess.send(Server.quizzes.copy_to(quiz, room.id))
    for step in [Server.running.open(again), Server.running.close(again)] { room.tess.send(step) }
    questions = room.tess.send(Server.results.of_quiz(again)).questions
    expect questions.map(it => it.right) == [1, 2, 0]
      and questions.all(it => it.accepted.is_empty())
    expect room.tess.send(Server.rulings.appealed(again)).is_empty()

    room.tess.send(Server.quizzes.delete(quiz, Seen.of(:closed)))
    expect room.tess.send(Server.rulings.appealed(quiz)) fails e and e.kind is :not_found
  })
}

// ## Declining an appeal

// The team's appeal is on the question that `argued` has it on.
fn Lesson.declining(self, team: Str, reply: Reply) -> calls.ExportCall<()> {
  Server.rulings.decline(@quiz, @room.team_id(team), if team == "Otters" { 0 } else { 2 }, reply)
}

// How the Otters' and the Herons' appeals stand, on which the teams and their teacher have to
// agree.
fn Lesson.statuses(self) -> List<Status> {
  shown = [@room.ann, @room.di].flat_map(student => {
    student.send(Server.taking.quiz(@quiz)).questions.filter_map(it => it.appeal?.status)
  })

  listed = @room.tess.send(Server.rulings.appealed(@quiz)).flat_map(question => question.appeals)
  expect listed.map(it => it.sent.status) == shown
  expect @room.tess.send(Server.quizzes.list(@room.id))[0].waiting_appeals
    == shown.count(status => status is :waiting)
  shown
}

test "an appeal is upheld just while its choice is accepted, and otherwise declined or waiting" {
  play(() => {
    lesson = closed()
    lesson.accept("1C")
    expect lesson.statuses() == [:waiting, :waiting]
    lesson.accept("1A")
    figures = lesson.figures()
    lesson.room.tess.send(lesson.declining("Herons", "See page 12"))
    expect lesson.statuses() == [:upheld, :declined("See page 12")] and lesson.figures() == figures

    lesson.accept("3B")
    kill()
    start([])
    expect lesson.statuses() == [:upheld, :upheld]
    for name in ["1A", "3B"] { lesson.take_back(name) }
    expect lesson.statuses() == [:waiting, :declined("See page 12")]
  })
}

test "only a waiting appeal is declined, by its teacher, once the quiz is closed" {
  play(() => {
    lesson = argued()
    (tess, otters) = (lesson.room.tess, lesson.declining("Otters", ""))
    expect tess.send(otters) fails e and e.message == "Close the quiz before you rule on it."
    tess.send(Server.running.close(lesson.quiz))
    for outsider in [lesson.room.ann, invited("tom", :teacher).0, signed_in("admin")] {
      expect outsider.send(otters) fails e and e.kind is :not_found
    }

    expect tess.send(lesson.declining("Foxes", "")) fails e and e.kind is :not_found
    lesson.accept("1A")
    expect tess.send(otters) fails e and e.message.starts_with("That appeal is upheld.")
    lesson.take_back("1A")
    expect lesson.statuses() == [:waiting, :waiting]

    replies: List<Reply> = ["One", "Two"]
    done = at_once(replies.map(reply => (copy tess, lesson.declining("Otters", reply))))
    expect done[0] != done[1]
    expect lesson.statuses() == [:declined(if done[0] { "One" } else { "Two" }), :waiting]
  })
}

// ## On the page

test "open screens follow a choice that's accepted, and taken back" with test_tabs {
  play(() => {
    lesson = closed()
    (desk, outcome, scores) =
      (lesson.desk("questions"), lesson.desk("results"), lesson.desk("scores"))
    (ann, flo) =
      (lesson.room.ann.open_tab("/take/{lesson.quiz}"), lesson.flo.open_tab("/take/{lesson.quiz}"))
    tabs = [desk, outcome, scores, ann, flo]
    at_close = tabs.map(tab => tab.texts(css("main")))
    expect outcome.texts(css(".stats dd")) == ["50%", "67%", "50%"]
    expect desk.texts(css(".option button")).join(", ")
      == "Accept A, Accept C, Accept D, Accept A, Accept B, Accept B"

    desk.click("Accept A on question 1")
    wait(2s)
    expect desk.texts(css(".right p")) == ["A. Shark Accepted", "B. Whale", "C. Ant", "A. No"]
    expect outcome.is_visible("1 of 2 teams beat their best member")
    expect outcome.texts(css(".stats dd")) == ["67%", "67%", "67%"]
    expect outcome.texts(css(".points")) == ["15 of 15 points", "8 of 15 points", "5 of 15 points"]
    expect outcome.texts(css(".track .dot")) == ["×2", "×2", ""]
    expect outcome.texts(css(".overruled:first-child p"))
      == ["B. Whale", "A. Shark Accepted", "Herons first chose C. Trout", "cy, di had it right"]

    check_scores(scores, [
      "ann,ann@example.com,Otters,Handed in,2,3,15",
      "bo,bo@example.com,Otters,Handed in,2,3,15",
      "cy,cy@example.com,Herons,Handed in,2,1,8",
      "di,di@example.com,Herons,Handed in,2,1,8",
      "ed,ed@example.com,Otters,Excused,,3,15",
      "flo,flo@example.com,Foxes,Handed in,1,1,5",
    ])

    expect ann.texts(css(".stats dd")) == ["2 of 3", "3 of 3", "15 of 15"]
    expect ann.texts(css(".choice:has(.accepted) :is(.text, .accepted)")) == ["Shark", "Accepted"]
    expect ann.texts(css(".choice small"))[..2]
      == ["Right on try 1, by ann", "Right on try 2, by ann"]
    expect ann.count(css(".wrong")) == 0
    expect flo.texts(css(".stats dd")) == ["1 of 3", "1 of 3", "5 of 15"]
    expect flo.texts(css(".worth")) == ["Earned 5 points", "Not solved", "Not solved"]

    desk.click("Take back A on question 1")
    wait(2s)
    expect tabs.map(tab => tab.texts(css("main"))) == at_close
  })
}

test "a teacher rules on the Appeals tab, and each team sees how its own appeal stands"
    with test_tabs {
  play(() => {
    lesson = closed()
    room = lesson.room
    (desk, listed) = (lesson.desk("appeals"), room.tess.open_tab("/classes/{room.id}"))
    (ann, di) = (room.ann.open_tab("/take/{lesson.quiz}"), room.di.open_tab("/take/{lesson.quiz}"))
    stands = css(".appeal :is(.badge, .reply)")
    expect listed.is_visible("2 appeals waiting") and desk.texts(stands) == ["Waiting", "Waiting"]

    desk.click("Accept A on question 1")
    wait(2s)
    expect desk.texts(css(".right")) == ["B. Whale", "A. Shark Accepted", "A. No"]
    expect listed.is_visible("1 appeal waiting")

    desk.click("Decline the appeal from Herons on question 3")
    desk.type("Reply", "x".repeat(1_001))
    desk.click("Decline it")
    expect desk.is_visible("Keep your reply to 1,000 characters.")
    desk.type("Reply", "See page 12")
    desk.click("Decline it")
    wait(2s)
    expect desk.texts(stands) == ["Upheld", "Declined", "See page 12"]
    expect desk.texts(css("article button")) == ["Take back A", "Accept B"]
    expect di.texts(stands) == ["Declined", "See page 12"] and ann.texts(stands) == ["Upheld"]
    expect not ann.received_text().contains("See page")
      and not listed.has_text(css("main"), "waiting")

    desk.click("Accept B on question 3")
    desk.click("Take back A on question 1")
    wait(2s)
    expect di.texts(stands) == ["Upheld"] and ann.texts(stands) == ["Waiting"]

    desk.click("Decline the appeal from Otters on question 1")
    desk.click("Decline it")
    expect becomes_true(2s, () => ann.texts(stands) == ["Declined"])
  })
}

test "the longest reasons and replies keep their lines, and fit a phone" with test_tabs {
  play(() => {
    lesson = played()
    Lesson { room, quiz, .. } = lesson
    (word, lines) = ("w".repeat(1_000), "w\n".repeat(499) + "ww")
    room.ann.send(appeal_for(quiz, "1A", Reason.of(word) else panic("it fits")))
    room.cy.send(appeal_for(quiz, "3B", Reason.of(lines) else panic("it fits")))
    room.tess.send(Server.running.close(quiz))
    room.tess.send(lesson.declining("Otters", Reply.of(lines) else panic("it fits")))
    room.tess.send(lesson.declining("Herons", Reply.of(word) else panic("it fits")))
    for tab in [
      lesson.desk("appeals"),
      room.ann.open_tab("/take/{quiz}"),
      room.cy.open_tab("/take/{quiz}"),
    ] {
      tab.resize(390, 800)
      expect not tab.overflows_horizontally(css("html"))
      heights = tab.bounding_boxes(css(".reason, .reply")).map(box => box.height)
      expect not heights.is_empty() and heights.count(it => it > 500.0 * 16.0) * 2 == heights.size
    }
  })
}

test "an open quiz offers no ruling" with test_tabs {
  play(() => {
    desk = argued().desk(each("questions", "appeals"))
    expect desk.count(css("article")) > 0 and desk.count(css("article button")) == 0
  })
}
