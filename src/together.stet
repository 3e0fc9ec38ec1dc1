// A team tries choices on its shared sheet.
import calls
import server/backend { User }
import ../share/letters { letter }
import ./access
import ./account
import ./sheet { Refusal, Sheet }
import ./state { State }

// `tries_seen` is how many tries the whole sheet showed when the student picked this choice.
export mutation try_choice(
  user: User,
  edit db: State,
  quiz_id: Text,
  question: Size,
  choice: Size,
  tries_seen: Size,
) {
  seat = access.seat(db, user, quiz_id)
  seat.quiz.check_is_open()
  seat.check_has_choice(db, question, choice)
  seat.spend_try(edit db, question, choice, tries_seen) catch refusal {
    fail calls.invalid(explain(db, seat.sheet, refusal))
  }
}

fn explain(db: State, team: Sheet, refusal: Refusal) -> Text {
  match refusal {
    :not_open => "Your team's sheet opens when everyone has finished or been excused."
    :already_solved => "Your team has already found the answer to that question."
    :already_tried => "Your team has already tried that choice."
    :overtaken => {
      last = team.tries.last() else return "The sheet has changed. Look at it again."
      name = account.name_of(db, last.student_id)
      "{name} pressed first, and tried {letter(last.choice)} on question {last.question + 1}. Your press didn't spend a try."
    }
  }
}
