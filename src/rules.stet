// How each kind of row may change. `State.rules` asks these about every row that a change touches,
// whichever mutation made it. `was` is none for a new row, and `now` for one that's removed.
import ../share/limits { max_team_size }
import ./state { Quiz, State }

pub fn teaches(db: State, user_id: Str, class_id: Str) -> Bool {
  db.classes.get(class_id) is some(class) and class.teacher_id == user_id
}

pub fn is_small(db: State, team_id: Text?) -> Bool {
  id = team_id else return true
  db.students.count_by(it => it.team, id) <= max_team_size
}

pub fn may_change_quiz(db: State, user_id: Str, was: Quiz?, now: Quiz?) -> Bool {
  match (was, now) {
    (some(earlier), some(later)) => teaches(db, user_id, earlier.class_id)
      and later.class_id == earlier.class_id
      and Int(later.stage) >= Int(earlier.stage)
    (none, some(added)) => teaches(db, user_id, added.class_id) and added.stage == :draft
    (some(removed), none) => teaches(db, user_id, removed.class_id)
    (none, none) => true
  }
}

pub fn is_own_draft(db: State, user_id: Str, quiz_id: Str) -> Bool {
  db.quizzes.get(quiz_id) is some(quiz)
    and quiz.stage == :draft
    and teaches(db, user_id, quiz.class_id)
}
