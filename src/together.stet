// A team tries choices on its shared sheet.
import calls
import server/backend { User }
import ../share/letters { letter }
import ./access
import ./account
import ./facts
import ./sheet { Refusal, Sheet, Try }
import ./state { State }

// `tries_seen` is how many tries the whole sheet showed when the student picked this choice, and
// `team_seen` is whose sheet that was.
export mutation try_choice(
  user: User,
  edit db: State,
  quiz_id: Text,
  question: Size,
  choice: Size,
  tries_seen: Size,
  team_seen: Text? = none,
) {
  // No saved sheet changes unless it had just the tries that the student saw, and then it gains
  // one. So of two presses that saw the same sheet, the second changes nothing.
  claim every key: (Text, Text) {
    identical(db.sheets.row(key), (old db).sheets.row(key))
      or (has_tries(old db, key, tries_seen) and has_tries(db, key, tries_seen + 1))
  }

  claim succeeds == any team_id: Text {
    facts.standing_of(old db, quiz_id, team_id, user.id) is not none
      and facts.is_meant_for(team_seen, team_id)
      and may_try(old db, quiz_id, team_id, question, choice, tries_seen)
  }

  // The try that's saved is the one that was pressed, on the student's own sheet.
  claim every team_id: Text {
    if succeeds and facts.standing_of(old db, quiz_id, team_id, user.id) is not none {
      gains(old db, db, (quiz_id, team_id), Try {
        question,
        choice,
        is_right: facts.questions_of(old db, quiz_id).get(question)?.right == choice,
        student_id: user.id,
      })
    }
  }

  claim if fails { identical(db, old db) }

  seat = access.seat(db, user, quiz_id)
  seat.quiz.check_is_open()
  seat.check_still_on(team_seen)
  seat.check_has_choice(db, question, choice)
  seat.spend_try(edit db, question, choice, tries_seen) catch refusal {
    fail calls.invalid(explain(db, seat.sheet, refusal))
  }
}

fn explain(db: State, team: Sheet, refusal: Refusal) -> Text {
  match refusal {
    :not_open => "Your team's sheet opens when everyone has finished or been excused."
    :already_solved => "Your team has already found the answer to that question."
    :already_tried => "Your team has already tried that choice."
    :overtaken => {
      last = team.tries.last() else return "The sheet has changed. Look at it again."
      name = account.name_of(db, last.student_id)
      "{name} pressed first, and tried {letter(last.choice)} on question {last.question + 1}. Your press didn't spend a try."
    }
  }
}

// ## For proofs

spec fn has_tries(db: State, key: (Text, Text), count: Int) -> Bool {
  db.sheets.row(key) is some(saved) and saved.tries.size == count
}

spec fn may_try(
  db: State,
  quiz_id: Str,
  team_id: Str,
  question: Size,
  choice: Size,
  tries_seen: Size,
) -> Bool {
  facts.is_running(db, quiz_id)
    and facts.has_choice(db, quiz_id, question, choice)
    and db.sheets.row((quiz_id, team_id)) is some(saved)
    and saved.tries.size == tries_seen
    and every _, standing in saved.members { standing is :finished | :excused }
    and every made in saved.tries {
      if made.question == question { made.choice != choice and not made.is_right }
    }
}

// Whether all that changes is that this sheet gets this try.
spec fn gains(before: State, after: State, key: (Text, Text), added: Try) -> Bool {
  before.sheets.row(key) is some(was)
    and after.sheets.row(key) is some(now)
    and now.tries == was.tries + [added]
    and identical(now.members, was.members)
    and identical(now.saw_other_tries, was.saw_other_tries)
    and now.team_name == was.team_name
    and facts.only_changes_sheet(before, after, key)
}
