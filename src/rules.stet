// The rules that every change to the saved data has to follow, whichever mutation makes it.
// `State.rules` names each one. A mutation still checks first, so that it can say why not.
import ./state { State }

pub fn only_own_name(before: State, after: State, user_id: Str) -> Bool {
  after.names.all_changes(before.names, (id, _, _) => id == user_id)
}

pub fn classes_by_teacher(before: State, after: State, user_id: Str) -> Bool {
  after.classes.all_old_rows(before.classes, class => class.teacher_id == user_id)
    and after.classes.all_new_values(before.classes, class => class.teacher_id, id => id == user_id)
}
