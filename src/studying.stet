// The classes that a student is in.
import server/backend { User }
import ./access
import ./account
import ./join_code
import ./state { State, Student }

pub data JoinedClass { key id: Text, name: Text, teacher: Text }

export query joined(user: User, db: State) -> List<JoinedClass> {
  access.joined_classes(db, user).map((id, class) => JoinedClass {
    id,
    name: class.name,
    teacher: account.name_of(db, class.teacher_id),
  })
}

// Joining again changes nothing, so a student who opens the link twice keeps their team.
export mutation join(user: User, edit db: State, code: Text) {
  key = (access.class_to_join(db, user, join_code.read(code)), user.id)
  if not db.students.has(key) { db.students.insert(key, Student {}) }
}
