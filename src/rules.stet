// How each kind of row may change. `State.rules` asks these about every row that a change touches,
// whichever mutation made it. `was` is none for a new row, and `now` for one that's removed.
// The headings and their order are those of `State.rules`.
import ../share/limits { max_team_size }
import ./access
import ./appeal { Appeal }
import ./facts
import ./sheet { Sheet, Standing, Try }
import ./state { Class, Quiz, State, Student }

// ## Names and classes

pub fn teaches(db: State, user_id: Str, class_id: Str) -> Bool {
  db.classes.get(class_id) is some(class) and class.teacher_id == user_id
}

// ## A class's students

// A student adds themselves, with no team. Any other change is their teacher's.
pub fn may_change_student(
  db: State,
  user_id: Str,
  key: (Text, Text),
  was: Student?,
  now: Student?,
) -> Bool {
  if was is none { key.1 == user_id and now?.team_id is none } else { teaches(db, user_id, key.0) }
}

pub fn is_small(db: State, team_id: Text?) -> Bool {
  id = team_id else return true
  db.students.count_by(it => it.team, id) <= max_team_size
}

// Whoever is removed from a class is barred from it, and nobody who is barred joins it.
pub fn respects_bar(db: State, key: (Text, Text), was: Student?, now: Student?) -> Bool {
  class = db.classes.get(key.0) else return true
  if now is none { class.barred.has(key.1) } else { was is not none or not class.barred.has(key.1) }
}

pub fn keeps_bars(was: Class?, now: Class?) -> Bool {
  (some(earlier), some(later)) = (was, now) else return true
  later.code != earlier.code or earlier.barred.all(id => later.barred.has(id))
}

// ## Quizzes and their questions

pub fn may_change_quiz(db: State, user_id: Str, was: Quiz?, now: Quiz?) -> Bool {
  match (was, now) {
    (some(earlier), some(later)) => teaches(db, user_id, earlier.class_id)
      and later.class_id == earlier.class_id
      and Int(later.stage) >= Int(earlier.stage)
    (none, some(added)) => teaches(db, user_id, added.class_id) and added.stage == :draft
    (some(removed), none) => teaches(db, user_id, removed.class_id)
    (none, none) => true
  }
}

pub fn has_no_rows(db: State, quiz_id: Str) -> Bool {
  not db.questions.has(quiz_id)
    and db.sheets.count_under(quiz_id) == 0
    and db.answers.count_under(quiz_id) == 0
    and db.appeals.count_under(quiz_id) == 0
    and db.accepted.count_under(quiz_id) == 0
}

pub fn is_own_draft(db: State, user_id: Str, quiz_id: Str) -> Bool {
  teaches_quiz(db, user_id, quiz_id) and db.quizzes.get(quiz_id)?.stage == :draft
}

fn teaches_quiz(db: State, user_id: Str, quiz_id: Str) -> Bool {
  db.quizzes.get(quiz_id) is some(quiz) and teaches(db, user_id, quiz.class_id)
}

// What students have done is only removed along with its whole quiz.
pub fn is_running_or_gone(db: State, quiz_id: Str, is_removed: Bool) -> Bool {
  if is_removed { not db.quizzes.has(quiz_id) } else { db.quizzes.get(quiz_id)?.stage == :open }
}

// ## Who is on a quiz's teams

pub fn may_change_standings(
  db: State,
  user_id: Str,
  quiz_id: Str,
  was: Sheet?,
  now: Sheet?,
) -> Bool {
  later = now else return true
  is_teacher = teaches_quiz(db, user_id, quiz_id)
  earlier =
    was else return is_teacher and later.members.all((_, standing) => standing == :answering)
  later.members.all((id, standing) => {
    earlier.members.get(id) == standing
      or may_become(earlier.members.get(id), standing, id == user_id, is_teacher)
      or (is_teacher and db.standing_of(quiz_id, id) == standing)  // They've been moved here.
  })
}

fn may_become(from: Standing?, to: Standing, is_self: Bool, is_teacher: Bool) -> Bool {
  if to == :finished { is_self and from == :answering } else { is_teacher and from != :finished }
}

// Whether whoever leaves the team has been moved to another by their teacher, just as they were.
pub fn only_loses_to_moves(
  db: State,
  user_id: Str,
  quiz_id: Str,
  was: Sheet?,
  now: Sheet?,
) -> Bool {
  (some(earlier), some(later)) = (was, now) else return true
  earlier.members.all((id, standing) => {
    later.members.has(id)
      or (teaches_quiz(db, user_id, quiz_id) and db.standing_of(quiz_id, id) == standing)
  })
}

// Whether everyone for whom the team begins to wait is in the quiz's class.
pub fn only_awaits_students(db: State, quiz_id: Str, was: Sheet?, now: Sheet?) -> Bool {
  later = now else return true
  quiz = db.quizzes.get(quiz_id) else return false
  later.members.all((id, standing) => {
    standing != :answering
      or (was is some(earlier) and earlier.members.get(id) == :answering)
      or db.students.has((quiz.class_id, id))
  })
}

pub fn is_awaited(db: State, class_id: Str, student_id: Str) -> Bool {
  claim result == any key: (Text, Text) { facts.awaits(db, class_id, key, student_id) }

  db.quizzes.all_with_key(it => it.class, class_id).to_list().any(((quiz_id, quiz)) => {
    quiz.stage == :open
      and db.sheet_of(quiz_id, student_id) is some((_, sheet))
      and sheet.members.get(student_id) == :answering
  })
}

pub fn only_adds_students(db: State, quiz_id: Str, was: Sheet?, now: Sheet?) -> Bool {
  later = now else return true
  quiz = db.quizzes.get(quiz_id) else return false
  later.members.all((id, _) => {
    (was is some(earlier) and earlier.members.has(id)) or db.students.has((quiz.class_id, id))
  })
}

// ## Who has seen a try

// A try gives answers away, so its team's members mustn't take them to another team.
pub fn keeps_members_after_a_try(was: Sheet?, now: Sheet?) -> Bool {
  (some(earlier), some(later)) = (was, now) else return true
  later.tries.is_empty() or earlier.members.all((id, _) => later.members.has(id))
}

// Nor may they use them on a paper of their own.
pub fn awaits_nobody_after_a_try(was: Sheet?, now: Sheet?) -> Bool {
  (some(earlier), some(later)) = (was, now) else return true
  earlier.tries.is_empty() or later.members.all((_, standing) => standing != :answering)
}

// ## Who has seen a try, only for old data
// An earlier release could move a student off a team that had made a try, and listed them in
// `Sheet.saw_other_tries`. These hold such a student to the same two rules.

pub fn keeps_members_from_old_moves(was: Sheet?, now: Sheet?) -> Bool {
  (some(earlier), some(later)) = (was, now) else return true
  earlier.members.all((id, _) => not earlier.saw_other_tries.has(id) or later.members.has(id))
}

// They also have to stay listed, or else a later change could set them answering.
pub fn awaits_nobody_from_old_moves(was: Sheet?, now: Sheet?) -> Bool {
  (some(earlier), some(later)) = (was, now) else return true
  later.members.all((id, standing) => {
    not (earlier.members.has(id) and earlier.saw_other_tries.has(id))
      or (standing != :answering and (later.saw_other_tries.has(id) or not later.tries.is_empty()))
  })
}

// ## Answers and tries

// Whether these are the user's answers, and they're still answering. `key` is the quiz and student.
pub fn is_own_paper(db: State, user_id: Str, key: (Text, Text)) -> Bool {
  key.1 == user_id and db.standing_of(key.0, key.1) == :answering
}

pub fn may_change_tries(user_id: Str, was: Sheet?, now: Sheet?) -> Bool {
  later = now else return true
  earlier = was else return later.tries.is_empty()
  if later.tries == earlier.tries { return true }

  count = earlier.tries.size
  earlier.is_open()
    and earlier.members.has(user_id)
    and later.tries.size == count + 1
    and later.tries[..count] == earlier.tries
    and later.tries[count].student_id == user_id
}

// The try that a change adds. `may_change_tries` allows at most one, at the end.
fn added_try(was: Sheet?, now: Sheet?) -> Try? {
  (earlier, later) = (try was, try now)
  later.tries.get(earlier.tries.size)
}

pub fn wastes_no_try(was: Sheet?, now: Sheet?) -> Bool {
  added = added_try(was, now) else return true
  was is some(earlier)
    and not earlier.tries.any(
      it => it.question == added.question and (it.is_right or it.choice == added.choice)
    )
}

// Points and solutions go by a try's own mark, and the comparison goes by the key.
pub fn marks_by_key(db: State, quiz_id: Str, was: Sheet?, now: Sheet?) -> Bool {
  added = added_try(was, now) else return true
  access.read_questions(db, quiz_id).get(added.question) is some(question)
    and added.choice < question.choices.size
    and added.is_right == (added.choice == question.right)
}

// ## Appeals and rulings

// Whether the saved appeal is in the user's name, and is for a wrong try at a question that their
// team has solved.
pub fn is_fair_appeal(db: State, user_id: Str, key: (Text, Text, Size)) -> Bool {
  (quiz_id, team_id, question) = key
  sent = access.read_appeal(db, quiz_id, team_id, question) else return false
  sheet = db.sheets.get((quiz_id, team_id)) else return false
  db.quizzes.get(quiz_id)?.stage == :open
    and sent.declined_with is none
    and sent.student_id == user_id
    and sheet.members.has(user_id)
    and sheet.tries.any(it => it.question == question and it.is_right)
    and sheet.tries.any(
      it => it.question == question and it.choice == sent.choice and not it.is_right
    )
}

pub fn may_rule(db: State, user_id: Str, quiz_id: Str) -> Bool {
  teaches_quiz(db, user_id, quiz_id) and db.quizzes.get(quiz_id)?.stage == :closed
}

pub fn only_declines(before: State, after: State, key: (Text, Text, Size)) -> Bool {
  (quiz_id, team_id, question) = key
  was = access.read_appeal(before, quiz_id, team_id, question) else return false
  now = access.read_appeal(after, quiz_id, team_id, question) else return false
  Appeal { ..now, declined_with: none } == was
}
