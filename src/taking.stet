// A quiz as one student sees it.
import server/backend { User }
import ./access { Seat }
import ./account
import ./appeal { ShownAppeal }
import ./facts
import ./question { Asked, Solution }
import ./scoring { RightChoices }
import ./sheet { Standing }
import ./state { Answers, State }

pub type Phase = alone | waiting | together | over

pub data Teammate { key id: Text, name: Text, standing: Standing }

pub data ShownTry { choice: Size, by: Text }

pub data ShownQuestion {
  key position: Size,
  prompt: Text,
  choices: List<Text>,
  own_answer: Size?,
  tries: List<ShownTry>,
  points: Int?,  // None until one of the team's tries counts as right.
  solution: Solution?,
  appeal: ShownAppeal?,
}

// `alone` is none for a student who was excused.
pub data OwnScore { alone: Int?, first_tries: Int }

pub data ShownQuiz {
  key id: Text,
  title: Text,
  is_open: Bool,
  phase: Phase,
  standing: Standing,
  team_id: Text,
  team_name: Text,
  team: List<Teammate>,
  questions: List<ShownQuestion>,
  try_count: Size,
  score: OwnScore?,
}

export query quiz(user: User, db: State, quiz_id: Text) -> ShownQuiz {
  claim succeeds
    == any team_id: Text { facts.standing_of(db, quiz_id, team_id, user.id) is not none }

  // There are no results of any kind while the student or a teammate is still answering alone.
  claim every team_id: Text {
    if succeeds
        and facts.is_running(db, quiz_id)
        and db.sheets.row((quiz_id, team_id)) is some(saved)
        and saved.members.has(user.id)
        and any _, standing in saved.members { standing == :answering } {
      result.phase is :alone | :waiting and every shown in result.questions {
        shown.solution is none and shown.points is none and shown.tries.is_empty()
      }
    }
  }

  claim if succeeds {
    (result.score is not none) == every shown in result.questions { shown.solution is not none }
  }

  seat = access.seat(db, user, quiz_id)
  (questions, answers) = (seat.questions(db), seat.own_answers(db))
  ShownQuiz {
    id: quiz_id,
    title: seat.quiz.title,
    is_open: seat.quiz.stage == :open,
    phase: phase_of(db, seat),
    standing: seat.standing,
    team_id: seat.team_id,
    team_name: seat.sheet.team_name,
    team: seat.sheet.members.map((id, standing) => Teammate {
      id,
      name: account.name_of(db, id),
      standing,
    }),
    questions: List.filled_by(
      questions.size,
      at => shown_question(db, seat, at, questions[at], answers.get(at)),
    ),
    try_count: seat.sheet.tries.size,
    score: own_score(seat, questions, answers),
  }
}

// This goes by the solutions that the student may see, so there's no score until that's all of
// them.
fn own_score(seat: Seat, questions: [Asked], answers: Answers) -> OwnScore? {
  var key = List<RightChoices>()
  for asked in questions {
    solution = try asked.solution
    key.push(RightChoices { marked: solution.right, accepted: solution.accepted })
  }

  OwnScore {
    alone: if seat.standing == :excused { none } else { scoring.right_alone(key, answers) },
    first_tries: scoring.right_first_time(key, seat.sheet),
  }
}

pub fn phase_of(db: State, seat: Seat) -> Phase {
  if seat.quiz.stage == :closed { return :over }
  if seat.standing == :answering { return :alone }
  if not seat.sheet.is_open() { return :waiting }
  if seat.sheet.solved_count() < seat.questions(db).size { :together } else { :over }
}

fn shown_question(
  db: State,
  seat: Seat,
  position: Size,
  asked: Asked,
  own_answer: Size?,
) -> ShownQuestion {
  tries = seat.sheet.tries.filter(it => it.question == position)
  accepted = asked.solution?.accepted else []
  ShownQuestion {
    position,
    prompt: asked.prompt,
    choices: asked.choices,
    own_answer,
    tries: tries.map(it => ShownTry { choice: it.choice, by: account.name_of(db, it.student_id) }),
    points: seat.sheet.points(position, asked.choices.size, accepted),
    solution: asked.solution,
    appeal: seat.appeal(db, position)
      .map(sent => sent.shown(account.name_of(db, sent.student_id), accepted)),
  }
}
