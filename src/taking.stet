// A quiz as one student sees it.
import server/backend { User }
import ./access { Seat }
import ./account
import ./running { Standing }
import ./state { State }

pub type Phase = alone | waiting | together | over

pub data Teammate { key id: Text, name: Text, standing: Standing }

// `own_answer` is what the student chose alone.
pub data ShownQuestion { key position: Size, prompt: Text, choices: List<Text>, own_answer: Size? }

pub data ShownQuiz {
  key id: Text,
  title: Text,
  phase: Phase,
  standing: Standing,
  team_name: Text,
  team: List<Teammate>,
  questions: List<ShownQuestion>,
}

export query quiz(user: User, db: State, quiz_id: Text) -> ShownQuiz {
  seat = access.seat(db, user, quiz_id)
  ShownQuiz {
    id: quiz_id,
    title: seat.quiz.title,
    phase: phase_of(db, seat),
    standing: seat.standing,
    team_name: seat.sheet.team_name,
    team: seat.sheet.members.map((id, standing) => Teammate {
      id,
      name: account.name_of(db, id),
      standing,
    }),
    questions: shown_questions(db, seat),
  }
}

pub fn phase_of(db: State, seat: Seat) -> Phase {
  if seat.quiz.stage == :closed { return :over }
  if seat.standing == :answering { return :alone }
  if not seat.sheet.is_open() { return :waiting }
  if seat.sheet.solved_count() < seat.questions(db).size { :together } else { :over }
}

fn shown_questions(db: State, seat: Seat) -> List<ShownQuestion> {
  answers = seat.own_answers(db)
  var shown = List<ShownQuestion>()
  for position, asked in seat.questions(db) {
    shown.push(ShownQuestion {
      position,
      prompt: asked.prompt,
      choices: asked.choices,
      own_answer: answers.get(position),
    })
  }

  shown
}
