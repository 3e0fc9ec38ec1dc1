// Who may see and do what. Queries and mutations get their rows from these functions, and don't
// test the user themselves.
import calls
import server/backend { User }
import ./roles
import ./state { Class, State }

// ## Classes

pub fn check_may_teach(user: User) {
  if not roles.may_teach(user.role) {
    fail calls.forbidden("Only a teacher can do that. An admin can make you one.")
  }
}

// The classes that the user teaches, by id.
pub fn taught_classes(db: State, user: User) -> Map<Text, Class> {
  if not roles.may_teach(user.role) { return Map() }
  db.classes.all_with_key(it => it.teacher, user.id).to_map()
}
