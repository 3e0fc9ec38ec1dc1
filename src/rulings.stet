// A teacher reads a quiz's appeals, and rules on them once it's closed.
import calls
import server/backend { User }
import server/private_rows { Private }
import ./access { Teaching }
import ./account
import ./appeal { Appeal, ShownAppeal }
import ./facts
import ./state { State }

pub type Reply = appeal.Reply

pub data ListedAppeal { key team_id: Text, team: Text, sent: ShownAppeal }

pub data AppealedQuestion {
  key position: Size,
  prompt: Text,
  choices: List<Text>,
  right: Size,  // The marked choice.
  accepted: List<Size>,
  appeals: List<ListedAppeal>,
}

// This leaves out the questions that nobody has appealed.
export query appealed(user: User, db: State, quiz_id: Text) -> List<AppealedQuestion> {
  claim succeeds == facts.teaches_quiz(db, user, quiz_id)

  teaching = access.teaching(db, user, quiz_id)
  (questions, sheets) = (teaching.questions(db), teaching.sheets(db))
  var listed = List<AppealedQuestion>()
  for position, question in questions {
    accepted = db.accepted_at(quiz_id, position)
    var appeals = List<ListedAppeal>()
    for team_id, sheet in sheets {
      saved = teaching.appeal(db, team_id, position) else continue
      sent = saved.shown(account.name_of(db, saved.student_id), accepted)
      appeals.push(ListedAppeal { team_id, team: sheet.team_name, sent })
    }

    if appeals.is_empty() { continue }
    listed.push(AppealedQuestion {
      position,
      prompt: question.prompt,
      choices: question.choices.map(choice => Text(choice)),
      right: question.right,
      accepted,
      appeals,
    })
  }

  listed
}

pub fn waiting_count(db: State, teaching: Teaching) -> Int {
  db.appeals.all().under(teaching.quiz_id).keys().count(((quiz_id, team_id, question)) => {
    teaching.appeal(db, team_id, question) is some(saved)
      and saved.status(db.accepted_at(quiz_id, question)) is :waiting
  })
}

// Accepts a choice as right for the whole class, or takes that back. Scores aren't saved, so they
// all follow from this.
export mutation set_accepted(
  user: User,
  edit db: State,
  quiz_id: Text,
  question: Size,
  choice: Size,
  is_accepted: Bool,
) {
  claim succeeds
    == (may_rule(old db, user, quiz_id)
      and facts.has_choice(old db, quiz_id, question, choice)
      and facts.questions_of(old db, quiz_id).get(question)?.right != choice)
  claim if succeeds {
    every other: Size {
      facts.accepted_of(db, quiz_id, question).has(other)
        == if other == choice {
          is_accepted
        } else {
          facts.accepted_of(old db, quiz_id, question).has(other)
        }
    }
  }

  claim if succeeds {
    db.accepted.differs_only_at((old db).accepted, (quiz_id, question))
  }

  claim identical(db, State { ..old db, accepted: db.accepted })

  questions = closed_quiz(db, user, quiz_id).questions(db)
  if question >= questions.size or choice >= questions[question].choices.size {
    fail calls.invalid("That isn't one of the choices.")
  }

  if choice == questions[question].right {
    fail calls.invalid("That's the choice that you marked, and it always stays right.")
  }

  var accepted = db.accepted_at(quiz_id, question).filter(other => other != choice)
  if is_accepted { accepted.push(choice) }
  db.accepted.put((quiz_id, question), accepted.sorted())
}

export mutation decline(
  user: User,
  edit db: State,
  quiz_id: Text,
  team_id: Text,
  question: Size,
  reply: Reply,
) {
  claim succeeds
    == (may_rule(old db, user, quiz_id)
      and facts.appeal_of(old db, (quiz_id, team_id, question)) is some(sent)
      and sent.declined_with is none
      and not facts.accepted_of(old db, quiz_id, question).has(sent.choice))
  claim if succeeds and facts.appeal_of(old db, (quiz_id, team_id, question)) is some(sent) {
    facts.only_sets_appeal(old db, db, (quiz_id, team_id, question), Appeal {
      ..sent,
      declined_with: reply,
    })
  }

  saved = closed_quiz(db, user, quiz_id).appeal(db, team_id, question)
    else fail calls.not_found("That team hasn't appealed on that question.")
  match saved.status(db.accepted_at(quiz_id, question)) {
    :upheld =>
      fail calls.invalid("That appeal is upheld. To decline it, take its choice back first.")
    :declined(_) => fail calls.invalid("That appeal has already been declined.")
    :waiting => db.appeals.put((quiz_id, team_id, question), Private(team_id, Appeal {
      ..saved,
      declined_with: reply,
    }))
  }
}

fn closed_quiz(db: State, user: User, quiz_id: Str) -> Teaching {
  teaching = access.teaching(db, user, quiz_id)
  if teaching.quiz.stage != :closed { fail calls.invalid("Close the quiz before you rule on it.") }
  teaching
}

// ## For proofs

spec fn may_rule(db: State, user: User, quiz_id: Str) -> Bool {
  facts.teaches_quiz(db, user, quiz_id) and db.quizzes.row(quiz_id)?.stage == :closed
}
