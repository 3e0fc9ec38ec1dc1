// A student answers by themselves. Nothing here depends on which choices are right.
import calls { Seen }
import server/backend { User }
import server/private_rows { Private }
import ./access { Seat }
import ./state { State }

export mutation answer(user: User, edit db: State, quiz_id: Text, question: Size, choice: Size) {
  seat = answering_seat(db, user, quiz_id)
  seat.check_has_choice(db, question, choice)
  var answers = seat.own_answers(db)
  answers[question] = choice
  db.answers.put((quiz_id, seat.team_id, user.id), Private(user.id, answers))
}

// `seen` has the answer that the screen showed for each question. They may have been changed on
// another device since, and handing in is final.
export mutation hand_in(user: User, edit db: State, quiz_id: Text, seen: Seen<List<Size?>>) {
  seat = answering_seat(db, user, quiz_id)
  answers = seat.own_answers(db)
  seen.check_unchanged(
    List.filled_by(seat.questions(db).size, question => answers.get(question)),
    "Your saved answers aren't the ones that this screen showed. Check them, and hand in again.",
  )

  var sheet = copy seat.sheet
  sheet.members[user.id] = :finished
  db.sheets.put((quiz_id, seat.team_id), sheet)
}

fn answering_seat(db: State, user: User, quiz_id: Str) -> Seat {
  seat = access.seat(db, user, quiz_id)
  seat.quiz.check_is_open()
  match seat.standing {
    :answering => seat
    :finished => fail calls.invalid("You've already handed in your answers.")
    :excused => fail calls.invalid("Your teacher has excused you from answering alone.")
  }
}
