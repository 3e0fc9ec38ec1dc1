// A quiz's results, which only its teacher sees. scoring.stet has the rules behind them.
import server/backend { User }
import ./access { Teaching }
import ./account
import ./facts
import ./question { Question }
import ./results_spec
import ./scoring { Paper, RightChoices }
import ./sheet { Sheet, Standing }
import ./state { State }

pub type Verdict = scoring.Verdict

// `right` is a score: how many of their answers are marked or accepted. It's none for a student who
// was excused.
pub data MemberResult { key id: Text, name: Text, standing: Standing, right: Int? }

pub data TeamResult {
  key id: Text,
  name: Text,
  members: List<MemberResult>,
  best_alone: Int?,
  right_first_time: Int,  // How many of its first tries are marked or accepted.
  verdict: Verdict?,
  points: Int,
}

// How many students handed a choice in, and how many teams tried it first.
pub data ChoiceResult { text: Text, students: Int, teams: Int }

// A team that first chose a wrong answer, though the members in `names` had a right one.
pub data Overruling { key team_id: Text, team: Text, first_choice: Size, names: List<Text> }

pub data QuestionResult {
  key position: Size,
  prompt: Text,
  choices: List<ChoiceResult>,
  right: Size,  // The marked choice.
  accepted: List<Size>,
  overrulings: List<Overruling>,
  worked_out_by: List<Text>,
}

pub data Results { teams: List<TeamResult>, questions: List<QuestionResult> }

export query of_quiz(user: User, db: State, quiz_id: Text) -> Results {
  claim succeeds == facts.teaches_quiz(db, user, quiz_id)
  claim if succeeds { results_spec.lists_each_team(db, quiz_id, result.teams) }
  claim if succeeds {
    every team in result.teams { results_spec.is_true_of_team(db, quiz_id, team) }
  }

  claim if succeeds {
    result.questions.size == facts.questions_of(db, quiz_id).size
      and every at, listed in result.questions {
        results_spec.is_true_of_question(db, quiz_id, at, listed)
      }
  }

  teaching = access.teaching(db, user, quiz_id)
  (questions, teams) = (teaching.questions(db), team_work(db, teaching))
  key = List.filled_by(questions.size, at => RightChoices {
    marked: questions[at].right,
    accepted: db.accepted_at(quiz_id, at),
  })

  Results {
    teams: teams.map(team => team_result(db, team, questions, key)),
    questions: List.filled_by(
      questions.size,
      at => question_result(db, teams, at, questions[at], key[at]),
    ),
  }
}

// All that one team did, alone and together.
data TeamWork { id: Text, sheet: Sheet, papers: List<Paper> }

fn team_work(db: State, teaching: Teaching) -> List<TeamWork> {
  claim every team in result { is_saved_work(db, teaching.quiz_id, team) }
  claim result.all_distinct(team => team.id)
  claim every id: Text {
    if db.sheets.row((teaching.quiz_id, id)) is not none {
      any team in result { team.id == id }
    }
  }

  teaching.sheets(db).map((id, sheet) => TeamWork {
    id,
    sheet,
    papers: sheet.members.map((student_id, standing) => Paper {
      student_id,
      standing,
      answers: teaching.answers(db, student_id),
    }),
  })
}

fn team_result(
  db: State,
  team: TeamWork,
  questions: [Question],
  key: [RightChoices],
) -> TeamResult {
  require key.size == questions.size
  claim result.id == team.id
  claim every quiz_id: Text {
    if is_saved_work(db, quiz_id, team)
        and identical(questions, facts.questions_of(db, quiz_id))
        and every at, right_choices in key { is_saved_key(db, quiz_id, at, right_choices) } {
      results_spec.is_true_of_team(db, quiz_id, result)
    }
  }

  prove every quiz_id: Text {
    if is_saved_work(db, quiz_id, team)
        and identical(questions, facts.questions_of(db, quiz_id))
        and every at, right_choices in key { is_saved_key(db, quiz_id, at, right_choices) } {
      scoring.right_first_time(key, team.sheet) == results_spec.first_tries(db, quiz_id, team.sheet)
        and every paper in team.papers {
          scoring.right_alone(key, paper.answers)
            == results_spec.own_score(db, (quiz_id, paper.student_id))
        }
    }
  } by {
    counts_by_saved_key(db, quiz_id, team, key)
  }

  TeamResult {
    id: team.id,
    name: team.sheet.team_name,
    members: team.papers.map(paper => MemberResult {
      id: paper.student_id,
      name: account.name_of(db, paper.student_id),
      standing: paper.standing,
      right: if paper.standing == :excused {
        none
      } else {
        scoring.right_alone(key, paper.answers)
      },
    }),
    best_alone: scoring.best_alone(key, team.papers),
    right_first_time: scoring.right_first_time(key, team.sheet),
    verdict: scoring.verdict(key, team.sheet, team.papers),
    points: total_points(team.sheet, questions, key),
  }
}

fn total_points(saved: Sheet, questions: [Question], key: [RightChoices]) -> Int {
  require key.size == questions.size
  claim result == range_list(0, questions.size)
    .sum(at => results_spec.earned(saved, at, questions[at], key[at].accepted))

  var points = 0
  for at, question in questions {
    invariant points == range_list(0, at)
      .sum(done => results_spec.earned(saved, done, questions[done], key[done].accepted))

    points += saved.points(at, question.choices.size, accepted: key[at].accepted) else 0
  }

  points
}

fn question_result(
  db: State,
  teams: [TeamWork],
  position: Size,
  question: Question,
  right_choices: RightChoices,
) -> QuestionResult {
  QuestionResult {
    position,
    prompt: question.prompt,
    choices: List.filled_by(question.choices.size, choice => ChoiceResult {
      text: question.choices[choice],
      students: teams.sum(team => scoring.who_had(team.papers, position, choice).size),
      teams: teams.count(team => team.sheet.first_try(position)?.choice == choice),
    }),
    right: right_choices.marked,
    accepted: right_choices.accepted,
    overrulings: teams.filter_map(team => overruling(db, team, position, right_choices)),
    worked_out_by: teams
      .filter(team => scoring.worked_out(team.sheet, team.papers, position, right_choices))
      .map(team => team.sheet.team_name),
  }
}

fn overruling(
  db: State,
  team: TeamWork,
  question: Size,
  right_choices: RightChoices,
) -> Overruling? {
  claim every quiz_id: Text {
    if is_saved_work(db, quiz_id, team) and is_saved_key(db, quiz_id, question, right_choices) {
      if result is some(case) {
        case.team_id == team.id and results_spec.is_overruling(db, quiz_id, question, case)
      } else {
        not results_spec.overruled_someone(db, (quiz_id, team.id), question)
      }
    }
  }

  papers = scoring.overruled(team.sheet, team.papers, question, right_choices)
  if papers.is_empty() { return none }
  Overruling {
    team_id: team.id,
    team: team.sheet.team_name,
    first_choice: (try team.sheet.first_try(question)).choice,
    names: papers.map(paper => account.name_of(db, paper.student_id)),
  }
}

// ## For proofs

spec fn is_saved_key(db: State, quiz_id: Str, at: Size, right_choices: RightChoices) -> Bool {
  facts.questions_of(db, quiz_id).get(at)?.right == right_choices.marked
    and right_choices.accepted == facts.accepted_of(db, quiz_id, at)
}

spec fn is_saved_work(db: State, quiz_id: Str, team: TeamWork) -> Bool {
  identical(db.sheets.row((quiz_id, team.id)), some(team.sheet))
    and team.papers.map(paper => paper.student_id) == team.sheet.members.keys()
    and every paper in team.papers {
      team.sheet.members.get(paper.student_id) == paper.standing and every at: Size {
        paper.answers.get(at) == facts.answer_of(db, (quiz_id, paper.student_id), at)
      }
    }
}

proof fn counts_by_saved_key(db: State, quiz_id: Str, team: TeamWork, key: [RightChoices]) {
  require is_saved_work(db, quiz_id, team) and key.size == facts.questions_of(db, quiz_id).size
  require every at, right_choices in key { is_saved_key(db, quiz_id, at, right_choices) }
  claim scoring.right_first_time(key, team.sheet)
    == results_spec.first_tries(db, quiz_id, team.sheet)
  claim every paper in team.papers {
    scoring.right_alone(key, paper.answers)
      == results_spec.own_score(db, (quiz_id, paper.student_id))
  }

  // The code's key agrees with the saved rows, and both counts follow from that.
  prove every at, right_choices in key {
    every choice: Size {
      right_choices.has(choice) == facts.counts(db, quiz_id, at, choice)
    }
  }

  prove every at in 0..key.size {
    scoring.first_chose_one_of(team.sheet, at, key[at])
      == results_spec.began_right(db, quiz_id, team.sheet, at)
  }

  prove every paper in team.papers {
    every at in 0..key.size {
      key[at].has(paper.answers.get(at))
        == results_spec.answered_right(db, (quiz_id, paper.student_id), at)
    }
  }
}
