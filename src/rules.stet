// The rules that every change to the saved data has to follow, whichever mutation makes it.
// `State.rules` names each one. A mutation still checks first, so that it can say why not.
import ./state { State }

pub fn only_own_name(before: State, after: State, user_id: Str) -> Bool {
  after.names.all_changes(before.names, (id, _, _) => id == user_id)
}

pub fn classes_by_teacher(before: State, after: State, user_id: Str) -> Bool {
  after.classes.all_old_rows(before.classes, class => class.teacher_id == user_id)
    and after.classes.all_new_values(before.classes, class => class.teacher_id, id => id == user_id)
}

pub fn students_by_teacher(before: State, after: State, user_id: Str) -> Bool {
  after.students.all_changes(before.students, (key, was, now) => {
    (class_id, student_id) = key
    if was is none {
      student_id == user_id and now?.team_id is none
    } else {
      teaches(before, user_id, class_id)
    }
  })
}

fn teaches(db: State, user_id: Str, class_id: Str) -> Bool {
  db.classes.get(class_id) is some(class) and class.teacher_id == user_id
}
