// A team appeals one of its wrong tries.
import calls
import server/backend { User }
import server/private_rows { Private }
import ./access
import ./account
import ./appeal { Appeal }
import ./facts
import ./state { State }

pub type Reason = appeal.Reason
pub type ShownAppeal = appeal.ShownAppeal

// This goes by the team's own sheet and never by the key, so a refusal gives no answer away.
export mutation send(
  user: User,
  edit db: State,
  quiz_id: Text,
  question: Size,
  choice: Size,
  reason: Reason,
  team_seen: Text? = none,
) {
  claim succeeds == any team_id: Text {
    facts.standing_of(old db, quiz_id, team_id, user.id) is not none
      and facts.is_meant_for(team_seen, team_id)
      and may_appeal(old db, (quiz_id, team_id, question), choice)
  }

  // It's saved as it was given, for the student's own team, and nothing else changes.
  claim every team_id: Text {
    if succeeds and facts.standing_of(old db, quiz_id, team_id, user.id) is not none {
      facts.only_sets_appeal(old db, db, (quiz_id, team_id, question), Appeal {
        choice,
        student_id: user.id,
        reason,
      })
    }
  }

  seat = access.seat(db, user, quiz_id)
  seat.quiz.check_is_open()
  seat.check_still_on(team_seen)
  if not seat.sheet.is_solved(question) {
    fail calls.invalid("Your team can appeal once it has found the answer to that question.")
  }

  if seat.appeal(db, question) is some(sent) {
    name = account.name_of(db, sent.student_id)
    fail calls.invalid(
      "{name} has already appealed on this question, and a team has only one appeal for each. This one wasn't sent."
    )
  }

  if not seat.sheet.has_missed(question, choice) {
    fail calls.invalid("You can only appeal one of your team's wrong tries.")
  }

  db.appeals.insert((quiz_id, seat.team_id, question), Private(seat.team_id, Appeal {
    choice,
    student_id: user.id,
    reason,
  }))
}

// ## For proofs

spec fn may_appeal(db: State, key: (Text, Text, Size), choice: Size) -> Bool {
  facts.is_running(db, key.0)
    and db.appeals.row(key) is none
    and db.sheets.row((key.0, key.1)) is some(saved)
    and any made in saved.tries { made.question == key.2 and made.is_right }
    and any made in saved.tries {
      made.question == key.2 and made.choice == choice and not made.is_right
    }
}
