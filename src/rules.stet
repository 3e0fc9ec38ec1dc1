// How each kind of row may change. `State.rules` asks these about every row that a change touches,
// whichever mutation made it. `was` is none for a new row, and `now` for one that's removed.
import ../share/limits { max_team_size }
import ./state { State, Student }

pub fn teaches(db: State, user_id: Str, class_id: Str) -> Bool {
  db.classes.get(class_id) is some(class) and class.teacher_id == user_id
}

pub fn is_small(db: State, team_id: Text?) -> Bool {
  id = team_id else return true
  db.students.count_by(it => it.team, id) <= max_team_size
}
