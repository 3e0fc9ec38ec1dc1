// Compares a team with its members. `key` is always the right choices for each question, in order.
//
// A question has one marked choice, and its teacher may accept others. Here, a choice is right if
// it's either. A saved or sent field that's just called `right` is older than that, so each says
// whether it's the marked choice or a score.
import ./sheet { Sheet, Standing, Try }
import ./state { Answers }

// What counts as right on one question.
pub data RightChoices { marked: Size, accepted: List<Size> }

// A blank is none, and is never right.
pub fn RightChoices.has(self, choice: Size?) -> Bool {
  claim result == (choice == @marked or any other in @accepted { choice == other })

  choice is some(chosen) and (chosen == @marked or @accepted.has(chosen))
}

// What one member did alone. Only a paper that was handed in is compared with the team.
pub data Paper { student_id: Text, standing: Standing, answers: Answers }

// How a team's first tries compare with its best member.
pub type Verdict = beat | matched | trailed

fn positions(key: [RightChoices]) -> List<Size> { List.filled_by(key.size, at => Size(at)) }

pub fn right_alone(key: [RightChoices], answers: Answers) -> Int {
  claim result == range_list(0, key.size)
    .count(at => key.get(at) is some(right_choices) and right_choices.has(answers.get(at)))

  positions(key).count(at => key[at].has(answers.get(at)))
}

pub fn right_first_time(key: [RightChoices], sheet: Sheet) -> Int {
  claim result == range_list(0, key.size).count(at => first_chose_one_of(sheet, at, key[at]))

  prove every at in 0..key.size {
    key[at].has(sheet.first_try(at)?.choice) == first_chose_one_of(sheet, at, key[at])
  }

  positions(key).count(at => key[at].has(sheet.first_try(at)?.choice))
}

// Returns none if nobody handed in.
pub fn best_alone(key: [RightChoices], papers: [Paper]) -> Int? {
  claim every paper in papers {
    if paper.standing == :finished {
      result is some(best) and right_alone(key, paper.answers) <= best
    }
  }

  claim if result is some(best) {
    any paper in papers {
      paper.standing == :finished and right_alone(key, paper.answers) == best
    }
  }

  papers
    .filter(paper => paper.standing == :finished)
    .map(paper => right_alone(key, paper.answers))
    .max()
}

// There's no verdict until the team has tried every question, or if nobody handed in.
pub fn verdict(key: [RightChoices], sheet: Sheet, papers: [Paper]) -> Verdict? {
  spec together = right_first_time(key, sheet)
  spec has_tried_all = every at in 0..key.size {
    any made in sheet.tries { made.question == at }
  }

  claim (result is not none)
    == (has_tried_all and any paper in papers { paper.standing == :finished })
  claim if result is some(given) {
    (given == :beat) == every paper in papers {
      if paper.standing == :finished { right_alone(key, paper.answers) < together }
    }
  }

  claim if result is some(given) {
    (given == :trailed) == any paper in papers {
      paper.standing == :finished and right_alone(key, paper.answers) > together
    }
  }

  if positions(key).any(at => sheet.first_try(at) is none) { return none }
  best = try best_alone(key, papers)
  team = right_first_time(key, sheet)
  if team > best { :beat } else if team == best { :matched } else { :trailed }
}

// The members who had a question right, if their team first chose a wrong answer.
pub fn overruled(
  sheet: Sheet,
  papers: [Paper],
  question: Size,
  right_choices: RightChoices,
) -> List<Paper> {
  spec chose_another = any choice: Size {
    not right_choices.has(choice) and first_chose(sheet, question, choice)
  }

  claim if chose_another {
    result == papers.filter(
      paper => paper.standing == :finished and right_choices.has(paper.answers.get(question))
    )
  } else {
    result.is_empty()
  }

  first = sheet.first_try(question) else return []
  if right_choices.has(first.choice) { [] } else { who_was_right(papers, question, right_choices) }
}

// Whether the team's first try was right though none of its members had been.
pub fn worked_out(
  sheet: Sheet,
  papers: [Paper],
  question: Size,
  right_choices: RightChoices,
) -> Bool {
  right_choices.has(sheet.first_try(question)?.choice)
    and papers.any(paper => paper.standing == :finished)
    and who_was_right(papers, question, right_choices).is_empty()
}

fn who_was_right(papers: [Paper], question: Size, right_choices: RightChoices) -> List<Paper> {
  papers.filter(
    paper => paper.standing == :finished and right_choices.has(paper.answers.get(question))
  )
}

pub fn who_had(papers: [Paper], question: Size, choice: Size) -> List<Paper> {
  papers.filter(paper => paper.standing == :finished and paper.answers.get(question) == choice)
}

// ## For proofs

pub spec fn first_chose(sheet: Sheet, question: Int, choice: Int) -> Bool {
  any at in 0..sheet.tries.size {
    sheet.tries[at].question == question
      and sheet.tries[at].choice == choice
      and every earlier in 0..at { sheet.tries[earlier].question != question }
  }
}

pub spec fn first_chose_one_of(sheet: Sheet, question: Int, right_choices: RightChoices) -> Bool {
  any choice: Size {
    right_choices.has(choice) and first_chose(sheet, question, choice)
  }
}

// A team can't improve on its best member by trying again, even if that finds the right answer.
pub proof fn later_tries_never_count(
  key: [RightChoices],
  papers: [Paper],
  before: Sheet,
  after: Sheet,
  again: Try,
) {
  require after.tries == before.tries + [again]
  require any earlier in before.tries { earlier.question == again.question }
  claim right_first_time(key, after) == right_first_time(key, before)
  claim verdict(key, after, papers) == verdict(key, before, papers)
}
