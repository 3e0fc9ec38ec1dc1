// One team's shared sheet for one quiz: who is on the team, and what they've tried together.
import ../share/limits { max_choices }
import ../share/points { points_after }

// How far a member has got by themselves.
pub type Standing = answering | finished | excused

// A question and a choice are known by their positions, which can't change once a quiz is open.
// `is_right` was named before there were appeals, and only says that this is the marked choice.
pub data Try { question: Size, choice: Size, is_right: Bool, student_id: Text }

// Only the marked choice solves a question, whatever the teacher accepts later.
fn Try.is_marked(self) -> Bool { @is_right }

fn Try.counts_as_right(self, accepted: [Size]) -> Bool { @is_marked() or accepted.has(@choice) }

// `members` is by user id, and `tries` is in the order that they were made.
pub data Sheet {
  team_name: Text,
  members: Map<Text, Standing>,
  tries: List<Try> = [],

  // Only for old data, and empty on every new sheet. An earlier release could move a student off a
  // team that had made a try, and listed them here, on the sheet that they joined.
  saw_other_tries: Set<Text> = Set(),
}
  where tries.is_empty() or members.all((_, standing) => standing != :answering),
    members.all((id, standing) => standing != :answering or not saw_other_tries.has(id))

pub type Refusal = not_open | overtaken | already_solved | already_tried

pub fn Sheet.new(team_name: Str, student_ids: [Text]) -> Sheet {
  claim every id: Text {
    result.members.get(id) == if student_ids.has(id) { some(Standing.answering) } else { none }
  }

  Sheet { team_name, members: Map.of(student_ids, id => (id, Standing.answering)) }
}

pub fn Sheet.is_open(self) -> Bool {
  claim result == every _, standing in @members { standing is :finished | :excused }

  @members.all((_, standing) => standing != :answering)
}

pub fn Sheet.has_tried(self) -> Bool { not @tries.is_empty() }

// A try gives answers away to the whole team. So a member who has seen one can't answer alone, or
// be moved to another team.
pub fn Sheet.has_seen_tries(self, member_id: Str) -> Bool {
  @has_tried() or @saw_other_tries.has(member_id)  // The second is only true of old data.
}

pub fn Sheet.is_solved(self, question: Int) -> Bool {
  @tries.any(it => it.question == question and it.is_marked())
}

pub fn Sheet.has_missed(self, question: Int, choice: Int) -> Bool {
  @tries.any(it => it.question == question and it.choice == choice and not it.is_marked())
}

pub fn Sheet.solved_count(self) -> Int { @tries.count(it => it.is_marked()) }

pub fn Sheet.first_try(self, question: Int) -> Try? {
  @tries.first_where(it => it.question == question)
}

// The points for the earliest try that's marked or accepted, or none if there isn't one. `accepted`
// has the other choices that the teacher has accepted on this question.
pub fn Sheet.points(self, question: Int, choice_count: Size, accepted: [Size]) -> Int? {
  claim (result is not none) == any made in @tries {
    made.question == question and (made.is_right or accepted.has(made.choice))
  }

  claim if result is some(earned) and accepted.is_empty() and @wastes_no_try() {
    earned == points_after(@tries_at(question) - 1, choice_count)
  }

  tries = @tries.filter(it => it.question == question)
  points_after(try tries.find_where(it => it.counts_as_right(accepted)), choice_count)
}

// `tries_seen` is how many tries the sheet showed when the student chose. If there are more by now,
// a teammate has pressed meanwhile, and this press is refused.
pub fn Sheet.spend(edit self, attempt: Try, tries_seen: Int) {
  spec is_wasted = any earlier in old @tries {
    earlier.question == attempt.question and (earlier.is_right or earlier.choice == attempt.choice)
  }

  claim succeeds == (old @is_open() and tries_seen == old @tries.size and not is_wasted)
  claim if fails { identical(self, old self) } else { @tries == old @tries + [attempt] }
  claim identical(@members, old @members) and @team_name == old @team_name

  if not @is_open() { fail Refusal.not_open }
  if tries_seen != @tries.size { fail Refusal.overtaken }
  if @is_solved(attempt.question) { fail Refusal.already_solved }
  if @tries.any(it => it.question == attempt.question and it.choice == attempt.choice) {
    fail Refusal.already_tried
  }

  @tries.push(attempt)
}

// ## For proofs

pub spec fn Sheet.tries_at(self, question: Int) -> Int {
  @tries.count(it => it.question == question)
}

// No try repeats a choice, or comes after the one that solved its question.
pub spec fn Sheet.wastes_no_try(self) -> Bool {
  every at, made in @tries {
    every before in 0..at {
      if @tries[before].question == made.question {
        @tries[before].choice != made.choice and not @tries[before].is_right
      }
    }
  }
}

// With no choice accepted, of two teams that solved a question, the one that took more tries earns
// less.
pub proof fn more_tries_earn_less(quick: Sheet, slow: Sheet, question: Size, choice_count: Size) {
  require quick.wastes_no_try() and slow.wastes_no_try() and choice_count <= max_choices
  require every made in slow.tries {
    if made.question == question { made.choice < choice_count }
  }

  require quick.tries_at(question) < slow.tries_at(question)
  claim if quick.points(question, choice_count, accepted: []) is some(more)
      and slow.points(question, choice_count, accepted: []) is some(less) {
    less < more
  }

  pigeonhole_in_range(
    slow.tries.filter(it => it.question == question),
    it => it.choice,
    0,
    choice_count,
  )
}

// Of two teammates who press while looking at the same sheet, at most one spends a try, whatever
// they choose. Nothing calls this, since it's only here to be proved.
pub fn press_at_once(edit sheet: Sheet, first: Try, second: Try, tries_seen: Int) {
  claim sheet.tries.size <= old sheet.tries.size + 1

  sheet.spend(first, tries_seen) catch _ {}
  sheet.spend(second, tries_seen) catch _ {}
}
