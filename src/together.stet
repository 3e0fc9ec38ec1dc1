// A team tries choices on its shared sheet.
import calls
import server/backend { User }
import ../share/letters { letter }
import ./access
import ./account
import ./sheet { Refusal, Sheet }
import ./state { State }

// `tries_seen` is how many tries the whole sheet showed when the student picked this choice.
export mutation try_choice(
  user: User,
  edit db: State,
  quiz_id: Text,
  question: Size,
  choice: Size,
  tries_seen: Size,
) {
  // No saved sheet changes unless it had just the tries that the student saw, and then it gains
  // one. So of two presses that saw the same sheet, the second changes nothing.
  claim every key: (Text, Text) {
    identical(db.sheets.row(key), (old db).sheets.row(key))
      or (has_tries(old db, key, tries_seen) and has_tries(db, key, tries_seen + 1))
  }

  seat = access.seat(db, user, quiz_id)
  seat.quiz.check_is_open()
  seat.check_has_choice(db, question, choice)
  seat.spend_try(edit db, question, choice, tries_seen) catch refusal {
    fail calls.invalid(explain(db, seat.sheet, refusal))
  }
}

spec fn has_tries(db: State, key: (Text, Text), count: Int) -> Bool {
  db.sheets.row(key) is some(saved) and saved.tries.size == count
}

fn explain(db: State, team: Sheet, refusal: Refusal) -> Text {
  match refusal {
    :not_open => "Your team's sheet opens when everyone has finished or been excused."
    :already_solved => "Your team has already found the answer to that question."
    :already_tried => "Your team has already tried that choice."
    :overtaken => {
      last = team.tries.last() else return "The sheet has changed. Look at it again."
      name = account.name_of(db, last.student_id)
      "{name} pressed first, and tried {letter(last.choice)} on question {last.question + 1}. Your press didn't spend a try."
    }
  }
}
