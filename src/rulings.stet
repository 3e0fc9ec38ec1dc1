// A teacher reads a quiz's appeals, and rules on them once it's closed.
import calls
import server/backend { User }
import ./access { Teaching }
import ./account
import ./appeal { ShownAppeal }
import ./facts
import ./state { State }

pub data ListedAppeal { key team_id: Text, team: Text, sent: ShownAppeal }

pub data AppealedQuestion {
  key position: Size,
  prompt: Text,
  choices: List<Text>,
  right: Size,
  accepted: List<Size>,
  appeals: List<ListedAppeal>,
}

// This leaves out the questions that nobody has appealed.
export query appealed(user: User, db: State, quiz_id: Text) -> List<AppealedQuestion> {
  claim succeeds == facts.teaches_quiz(db, user, quiz_id)

  teaching = access.teaching(db, user, quiz_id)
  (questions, sheets) = (teaching.questions(db), teaching.sheets(db))
  var listed = List<AppealedQuestion>()
  for position, question in questions {
    var appeals = List<ListedAppeal>()
    for team_id, sheet in sheets {
      saved = teaching.appeal(db, team_id, position) else continue
      sent = saved.shown(account.name_of(db, saved.student_id))
      appeals.push(ListedAppeal { team_id, team: sheet.team_name, sent })
    }

    if appeals.is_empty() { continue }
    listed.push(AppealedQuestion {
      position,
      prompt: question.prompt,
      choices: question.choices.map(choice => Text(choice)),
      right: question.right,
      accepted: db.accepted_at(quiz_id, position),
      appeals,
    })
  }

  listed
}

// Accepts a choice as right for the whole class, or takes that back. Scores aren't saved, so they
// all follow from this.
export mutation set_accepted(
  user: User,
  edit db: State,
  quiz_id: Text,
  question: Size,
  choice: Size,
  is_accepted: Bool,
) {
  claim succeeds
    == (may_rule(old db, user, quiz_id)
      and facts.has_choice(old db, quiz_id, question, choice)
      and facts.questions_of(old db, quiz_id).get(question)?.right != choice)
  claim if succeeds {
    every other: Size {
      facts.accepted_of(db, quiz_id, question).has(other)
        == if other == choice {
          is_accepted
        } else {
          facts.accepted_of(old db, quiz_id, question).has(other)
        }
    }
  }

  claim if succeeds {
    db.accepted.differs_only_at((old db).accepted, (quiz_id, question))
  }

  claim identical(db, State { ..old db, accepted: db.accepted })

  questions = closed_quiz(db, user, quiz_id).questions(db)
  if question >= questions.size or choice >= questions[question].choices.size {
    fail calls.invalid("That isn't one of the choices.")
  }

  if choice == questions[question].right {
    fail calls.invalid("That's the choice that you marked, and it always stays right.")
  }

  var accepted = db.accepted_at(quiz_id, question).filter(other => other != choice)
  if is_accepted { accepted.push(choice) }
  db.accepted.put((quiz_id, question), accepted.sorted())
}

fn closed_quiz(db: State, user: User, quiz_id: Str) -> Teaching {
  teaching = access.teaching(db, user, quiz_id)
  if teaching.quiz.stage != :closed { fail calls.invalid("Close the quiz before you rule on it.") }
  teaching
}

// ## For proofs

spec fn may_rule(db: State, user: User, quiz_id: Str) -> Bool {
  facts.teaches_quiz(db, user, quiz_id) and db.quizzes.row(quiz_id)?.stage == :closed
}
