// A teacher's classes.
import server/backend { Tx, User }
import ./access
import ./state { Class, State, Title }

pub data TaughtClass { key id: Text, name: Title }

export query taught(user: User, db: State) -> List<TaughtClass> {
  access.taught_classes(db, user).map((id, class) => TaughtClass { id, name: class.name })
}

export mutation create(user: User, edit db: State, edit tx: Tx, name: Title) -> Text {
  access.check_may_teach(user)
  id = tx.new_id()
  db.classes.insert(id, Class { name, teacher_id: user.id })
  id
}
