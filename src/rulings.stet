// A teacher reads a quiz's appeals.
import server/backend { User }
import ./access
import ./account
import ./appeal { ShownAppeal }
import ./facts
import ./state { State }

pub data ListedAppeal { key team_id: Text, team: Text, sent: ShownAppeal }

pub data AppealedQuestion {
  key position: Size,
  prompt: Text,
  choices: List<Text>,
  right: Size,
  appeals: List<ListedAppeal>,
}

// This leaves out the questions that nobody has appealed.
export query appealed(user: User, db: State, quiz_id: Text) -> List<AppealedQuestion> {
  claim succeeds == facts.teaches_quiz(db, user, quiz_id)

  teaching = access.teaching(db, user, quiz_id)
  (questions, sheets) = (teaching.questions(db), teaching.sheets(db))
  var listed = List<AppealedQuestion>()
  for position, question in questions {
    var appeals = List<ListedAppeal>()
    for team_id, sheet in sheets {
      saved = teaching.appeal(db, team_id, position) else continue
      sent = saved.shown(account.name_of(db, saved.student_id))
      appeals.push(ListedAppeal { team_id, team: sheet.team_name, sent })
    }

    if appeals.is_empty() { continue }
    listed.push(AppealedQuestion {
      position,
      prompt: question.prompt,
      choices: question.choices.map(choice => Text(choice)),
      right: question.right,
      appeals,
    })
  }

  listed
}
