// What a teacher's results have to say, given the saved rows. results.stet claims that they do.
import ../share/points { points_after }
import ./facts
import ./question { Question }
import ./results { MemberResult, Overruling, QuestionResult, TeamResult, Verdict }
import ./scoring { first_chose }
import ./sheet { Sheet }
import ./state { Answers, State }

// ## Teams

pub spec fn lists_each_team(db: State, quiz_id: Str, teams: [TeamResult]) -> Bool {
  teams.all_distinct(team => team.id) and every id: Text {
    if db.sheets.row((quiz_id, id)) is not none {
      any team in teams { team.id == id }
    }
  }
}

pub spec fn is_true_of_team(db: State, quiz_id: Str, team: TeamResult) -> Bool {
  questions = facts.questions_of(db, quiz_id)
  saved = db.sheets.row((quiz_id, team.id)) else return false
  team.name == saved.team_name
    and team.members.map(member => member.id) == saved.members.keys()
    and every member in team.members {
      member.name == name_of(db, member.id)
        and saved.members.get(member.id) == member.standing
        and if member.standing == :excused {
          member.right is none
        } else {
          member.right is some(score) and score == own_score(db, (quiz_id, member.id))
        }
    }
    and team.right_first_time == first_tries(db, quiz_id, saved)
    and is_best(team.best_alone, team.members)
    and team.verdict == verdict_on(team, saved, questions.size)
    and team.points == total_earned(db, quiz_id, saved)
}

pub spec fn own_score(db: State, paper: (Text, Text)) -> Int {
  range_list(0, facts.questions_of(db, paper.0).size).count(at => answered_right(db, paper, at))
}

pub spec fn answered_right(db: State, paper: (Text, Text), at: Int) -> Bool {
  0 <= at < facts.questions_of(db, paper.0).size
    and facts.answer_of(db, paper, at) is some(choice)
    and facts.counts(db, paper.0, at, choice)
}

pub spec fn first_tries(db: State, quiz_id: Str, saved: Sheet) -> Int {
  range_list(0, facts.questions_of(db, quiz_id).size)
    .count(at => began_right(db, quiz_id, saved, at))
}

pub spec fn began_right(db: State, quiz_id: Str, saved: Sheet, at: Int) -> Bool {
  0 <= at < facts.questions_of(db, quiz_id).size and any choice: Size {
    facts.counts(db, quiz_id, at, choice) and first_chose(saved, at, choice)
  }
}

spec fn is_best(best: Int?, members: [MemberResult]) -> Bool {
  score = best else return every member in members { member.standing != :finished }
  any member in members { member.standing == :finished and member.right == score }
    and every member in members {
      if member.standing == :finished { member.right is some(own) and own <= score }
    }
}

spec fn verdict_on(team: TeamResult, saved: Sheet, question_count: Int) -> Verdict? {
  best = try team.best_alone
  if any at in 0..question_count {
    every made in saved.tries { made.question != at }
  } {
    return none
  }

  if team.right_first_time == best { return :matched }
  if team.right_first_time > best { :beat } else { :trailed }
}

pub spec fn total_earned(db: State, quiz_id: Str, saved: Sheet) -> Int {
  questions = facts.questions_of(db, quiz_id)
  range_list(0, questions.size)
    .sum(at => earned(saved, at, questions[at], facts.accepted_of(db, quiz_id, at)))
}

pub spec fn earned(saved: Sheet, at: Int, question: Question, accepted: [Size]) -> Int {
  tries = saved.tries.filter(made => made.question == at)
  earliest = tries.find_where(made => made.is_right or accepted.has(made.choice)) else return 0
  points_after(earliest, question.choices.size)
}

// ## Questions

pub spec fn is_true_of_question(db: State, quiz_id: Str, at: Size, listed: QuestionResult) -> Bool {
  question = facts.questions_of(db, quiz_id).get(at) else return false
  listed.position == at
    and listed.prompt == question.prompt
    and listed.right == question.right
    and listed.accepted == facts.accepted_of(db, quiz_id, at)
    and every case in listed.overrulings { is_overruling(db, quiz_id, at, case) }
    and every id: Text {
      if overruled_someone(db, (quiz_id, id), at) {
        any case in listed.overrulings { case.team_id == id }
      }
    }
}

pub spec fn overruled_someone(db: State, key: (Text, Text), at: Size) -> Bool {
  db.sheets.row(key) is some(saved)
    and any choice: Size {
      not facts.counts(db, key.0, at, choice) and first_chose(saved, at, choice)
    }
    and any id, _ in saved.members { handed_in_right(db, key, id, at) }
}

// It has what the team first chose, and names just the members who had handed in a right answer.
pub spec fn is_overruling(db: State, quiz_id: Str, at: Size, case: Overruling) -> Bool {
  key: (Text, Text) = (quiz_id, case.team_id)
  saved = db.sheets.row(key) else return false
  case.team == saved.team_name
    and first_chose(saved, at, case.first_choice)
    and not facts.counts(db, quiz_id, at, case.first_choice)
    and not case.names.is_empty()
    and every name in case.names {
      any id, _ in saved.members { handed_in_right(db, key, id, at) and name == name_of(db, id) }
    }
    and every id, _ in saved.members {
      if handed_in_right(db, key, id, at) { case.names.has(name_of(db, id)) }
    }
}

spec fn handed_in_right(db: State, key: (Text, Text), student_id: Str, at: Size) -> Bool {
  db.sheets.row(key) is some(saved)
    and saved.members.get(student_id) == :finished
    and answered_right(db, (key.0, student_id), at)
}

spec fn name_of(db: State, user_id: Str) -> Text { db.names.row(user_id) else "" }
