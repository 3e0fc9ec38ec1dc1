// What a teacher's results have to say, given the saved rows. results.stet claims that they do.
import ../share/points { points_after }
import ./facts
import ./question { Question }
import ./results { MemberResult, TeamResult, Verdict }
import ./scoring { first_chose }
import ./sheet { Sheet }
import ./state { Answers, State }

// ## Teams

pub spec fn lists_each_team(db: State, quiz_id: Str, teams: [TeamResult]) -> Bool {
  teams.all_distinct(team => team.id) and every id: Text {
    if db.sheets.row((quiz_id, id)) is not none {
      any team in teams { team.id == id }
    }
  }
}

pub spec fn is_true_of_team(db: State, quiz_id: Str, team: TeamResult) -> Bool {
  questions = facts.questions_of(db, quiz_id)
  saved = db.sheets.row((quiz_id, team.id)) else return false
  team.name == saved.team_name
    and team.members.map(member => member.id) == saved.members.keys()
    and every member in team.members {
      member.name == (db.names.row(member.id) else "")
        and saved.members.get(member.id) == member.standing
        and if member.standing == :excused {
          member.right is none
        } else {
          member.right is some(score) and score == own_score(db, (quiz_id, team.id, member.id))
        }
    }
    and team.right_first_time
      == range_list(0, questions.size).count(at => first_chose(saved, at, questions[at].right))
    and is_best(team.best_alone, team.members)
    and team.verdict == verdict_on(team, saved, questions.size)
    and if saved.wastes_no_try() { team.points == total_earned(saved, questions) }
}

spec fn own_score(db: State, paper: (Text, Text, Text)) -> Int {
  range_list(0, facts.questions_of(db, paper.0).size).count(at => is_right(db, paper, at))
}

spec fn is_right(db: State, paper: (Text, Text, Text), at: Int) -> Bool {
  questions = facts.questions_of(db, paper.0)
  0 <= at < questions.size and facts.answer_of(db, paper, at) == questions[at].right
}

spec fn is_best(best: Int?, members: [MemberResult]) -> Bool {
  score = best else return every member in members { member.standing != :finished }
  any member in members { member.standing == :finished and member.right == score }
    and every member in members {
      if member.standing == :finished { member.right is some(own) and own <= score }
    }
}

spec fn verdict_on(team: TeamResult, saved: Sheet, question_count: Int) -> Verdict? {
  best = try team.best_alone
  if any at in 0..question_count {
    every made in saved.tries { made.question != at }
  } {
    return none
  }

  if team.right_first_time == best { return :matched }
  if team.right_first_time > best { :beat } else { :trailed }
}

pub spec fn total_earned(saved: Sheet, questions: [Question]) -> Int {
  range_list(0, questions.size).sum(at => earned(saved, at, questions[at]))
}

pub spec fn earned(saved: Sheet, at: Int, question: Question) -> Int {
  if any made in saved.tries { made.question == at and made.is_right } {
    points_after(saved.tries_at(at) - 1, question.choices.size)
  } else {
    0
  }
}
