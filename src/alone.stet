// A student answers by themselves. Nothing here depends on which choices are right.
import calls { Seen }
import server/backend { User }
import server/private_rows { Private }
import ./access { Seat }
import ./facts
import ./state { State }

export mutation answer(user: User, edit db: State, quiz_id: Text, question: Size, choice: Size) {
  claim succeeds == any team_id: Text {
    may_answer(old db, quiz_id, team_id, user.id)
      and facts.has_choice(old db, quiz_id, question, choice)
  }

  // That answer is saved as it was given, and every other answer stays, whoever's it is.
  claim every paper: (Text, Text) {
    every at: Size {
      facts.answer_of(db, paper, at)
        == if succeeds and at == question and paper.0 == quiz_id and paper.1 == user.id {
          some(choice)
        } else {
          facts.answer_of(old db, paper, at)
        }
    }
  }

  claim identical(db, State { ..old db, answers: db.answers })

  seat = answering_seat(db, user, quiz_id)
  seat.check_has_choice(db, question, choice)
  var answers = seat.own_answers(db)
  answers[question] = choice
  db.answers.put((quiz_id, user.id), Private(user.id, answers))
}

// `seen` has the answer that the screen showed for each question. They may have been changed on
// another device since, and handing in is final.
export mutation hand_in(user: User, edit db: State, quiz_id: Text, seen: Seen<List<Size?>>) {
  claim succeeds == any team_id: Text {
    may_answer(old db, quiz_id, team_id, user.id)
      and shows_paper(old db, (quiz_id, user.id), seen.value)
  }

  claim every team_id: Text {
    if succeeds and may_answer(old db, quiz_id, team_id, user.id) {
      facts.only_sets_standing(old db, db, (quiz_id, team_id), user.id, :finished)
    }
  }

  seat = answering_seat(db, user, quiz_id)
  answers = seat.own_answers(db)
  seen.check_unchanged(
    List.filled_by(seat.questions(db).size, question => answers.get(question)),
    "Your saved answers aren't the ones that this screen showed. Check them, and hand in again.",
  )

  var sheet = copy seat.sheet
  sheet.members[user.id] = :finished
  db.sheets.put((quiz_id, seat.team_id), sheet)
}

fn answering_seat(db: State, user: User, quiz_id: Str) -> Seat {
  seat = access.seat(db, user, quiz_id)
  seat.quiz.check_is_open()
  match seat.standing {
    :answering => seat
    :finished => fail calls.invalid("You've already handed in your answers.")
    :excused => fail calls.invalid("Your teacher has excused you from answering alone.")
  }
}

// ## For proofs

spec fn may_answer(db: State, quiz_id: Str, team_id: Str, student_id: Str) -> Bool {
  facts.is_running(db, quiz_id)
    and facts.standing_of(db, quiz_id, team_id, student_id) == :answering
}

spec fn shows_paper(db: State, paper: (Text, Text), shown: [Size?]) -> Bool {
  shown.size == facts.questions_of(db, paper.0).size
    and every at, choice in shown { choice == facts.answer_of(db, paper, at) }
}
