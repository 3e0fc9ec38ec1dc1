// Compares a team with its members. `key` is always the right choice for each question, in order.
import ./sheet { Sheet, Standing, Try }
import ./state { Answers }

// What one member did alone. Only a paper that was handed in is compared with the team.
pub data Paper { student_id: Text, standing: Standing, answers: Answers }

// How a team's first tries compare with its best member.
pub type Verdict = beat | matched | trailed

fn positions(key: [Size]) -> List<Size> { List.filled_by(key.size, at => Size(at)) }

pub fn right_alone(key: [Size], answers: Answers) -> Int {
  claim result == range_list(0, key.size)
    .count(at => answers.get(at) is some(choice) and key.get(at) == choice)

  positions(key).count(at => answers.get(at) == key[at])
}

pub fn right_first_time(key: [Size], sheet: Sheet) -> Int {
  claim result == range_list(0, key.size).count(at => first_chose(sheet, at, key[at]))

  positions(key).count(at => sheet.first_try(at)?.choice == key[at])
}

// Returns none if nobody handed in.
pub fn best_alone(key: [Size], papers: [Paper]) -> Int? {
  claim every paper in papers {
    if paper.standing == :finished {
      result is some(best) and right_alone(key, paper.answers) <= best
    }
  }

  claim if result is some(best) {
    any paper in papers {
      paper.standing == :finished and right_alone(key, paper.answers) == best
    }
  }

  papers
    .filter(paper => paper.standing == :finished)
    .map(paper => right_alone(key, paper.answers))
    .max()
}

// There's no verdict until the team has tried every question, or if nobody handed in.
pub fn verdict(key: [Size], sheet: Sheet, papers: [Paper]) -> Verdict? {
  spec together = right_first_time(key, sheet)
  spec has_tried_all = every at in 0..key.size {
    any made in sheet.tries { made.question == at }
  }

  claim (result is not none)
    == (has_tried_all and any paper in papers { paper.standing == :finished })
  claim if result is some(given) {
    (given == :beat) == every paper in papers {
      if paper.standing == :finished { right_alone(key, paper.answers) < together }
    }
  }

  claim if result is some(given) {
    (given == :trailed) == any paper in papers {
      paper.standing == :finished and right_alone(key, paper.answers) > together
    }
  }

  if positions(key).any(at => sheet.first_try(at) is none) { return none }
  best = try best_alone(key, papers)
  team = right_first_time(key, sheet)
  if team > best { :beat } else if team == best { :matched } else { :trailed }
}

// The members who had a question right, if their team first chose something else.
pub fn overruled(sheet: Sheet, papers: [Paper], question: Size, right: Size) -> List<Paper> {
  spec chose_another = any choice: Size { choice != right and first_chose(sheet, question, choice) }
  claim if chose_another {
    result == papers.filter(
      paper => paper.standing == :finished and paper.answers.get(question) == right
    )
  } else {
    result.is_empty()
  }

  first = sheet.first_try(question) else return []
  if first.choice == right { [] } else { who_had(papers, question, right) }
}

// Whether the team's first try was right though none of its members had been.
pub fn worked_out(sheet: Sheet, papers: [Paper], question: Size, right: Size) -> Bool {
  sheet.first_try(question)?.choice == right
    and papers.any(paper => paper.standing == :finished)
    and who_had(papers, question, right).is_empty()
}

pub fn who_had(papers: [Paper], question: Size, choice: Size) -> List<Paper> {
  papers.filter(paper => paper.standing == :finished and paper.answers.get(question) == choice)
}

// ## For proofs

pub spec fn first_chose(sheet: Sheet, question: Int, choice: Int) -> Bool {
  any at in 0..sheet.tries.size {
    sheet.tries[at].question == question
      and sheet.tries[at].choice == choice
      and every earlier in 0..at { sheet.tries[earlier].question != question }
  }
}

// A team can't improve on its best member by trying again, even if that finds the right answer.
pub proof fn later_tries_never_count(
  key: [Size],
  papers: [Paper],
  before: Sheet,
  after: Sheet,
  again: Try,
) {
  require after.tries == before.tries + [again]
  require any earlier in before.tries { earlier.question == again.question }
  claim right_first_time(key, after) == right_first_time(key, before)
  claim verdict(key, after, papers) == verdict(key, before, papers)
}
