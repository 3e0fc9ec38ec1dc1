import test_tabs { BrowserTab, css }
import server/scenarios { becomes_true }
import ./account { signed_in }
import ./classroom { Played, appeal_for, played }
import ./main { play }
import ./people { invited }

with scenarios

// The Otters have appealed A on the first question, and the Herons B on the third.
fn argued() -> Played {
  lesson = played()
  lesson.room.cy.send(appeal_for(lesson.quiz, "3B", "Some can't see."))
  lesson.ed.send(appeal_for(lesson.quiz, "1A", "Some sharks\nbear live young."))
  lesson
}

fn Played.desk(self, tab: Str) -> BrowserTab { @room.tess.open_tab("/quizzes/{@quiz}/{tab}") }

test "Progress counts the appeals, and Appeals lists them by question" with test_tabs {
  play(() => {
    lesson = argued()
    desk = lesson.desk("progress")
    expect desk.is_visible("2 appeals have come in.")
    for secret in ["mammal", "Shark", "live young"] {
      expect not desk.received_text().contains(secret)
    }

    desk.click("Appeals")
    expect desk.has_text(css("main"), "this tab gives answers away")
    lesson.room.di.send(appeal_for(lesson.quiz, "1C", "It's a trap."))
    expect becomes_true(
      2s,
      () => desk.texts(css(".appealed :is(h3, p, strong, small)")) == [
        "1. Which is a mammal?", "B. Whale",
        "Otters appealed A. Shark", "Some sharks bear live young.", "Sent by ed",
        "Herons appealed C. Trout", "It's a trap.", "Sent by di",
        "3. Is a bat blind?", "A. No",
        "Herons appealed B. Yes", "Some can't see.", "Sent by cy",
      ],
    )
  })
}

test "a quiz with no appeals says so, whatever the class's other quizzes have" with test_tabs {
  play(() => {
    room = argued().room
    desk = room.tess.open_tab("/quizzes/{room.open_quiz()}/progress")
    expect desk.is_visible("0 appeals have come in.")
    desk.click("Appeals")
    expect desk.is_visible("No team has appealed.")
  })
}

test "nobody but the class's teacher reads the appeals" {
  play(() => {
    Played { room, quiz, .. } = argued()
    for outsider in [room.ann, invited("tom", :teacher).0, signed_in("admin")] {
      expect outsider.send(Server.rulings.appealed(quiz)) fails e and e.kind is :not_found
    }
  })
}
