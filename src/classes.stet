// A teacher's classes.
import calls { Edit }
import server/backend { After, Tx, User }
import ./access
import ./join_code
import ./state { Class, State }

pub type Title = state.Title

pub data TaughtClass { key id: Text, name: Title, code: Text, student_count: Int }

fn describe(db: State, id: Str, class: Class) -> TaughtClass {
  TaughtClass { id, name: class.name, code: class.code, student_count: db.students.count_under(id) }
}

export query taught(user: User, db: State) -> List<TaughtClass> {
  access.taught_classes(db, user).map((id, class) => describe(db, id, class))
}

export query one(user: User, db: State, class_id: Text) -> TaughtClass {
  describe(db, class_id, access.taught_class(db, user, class_id))
}

// A transaction can't draw a random code, so that's done first. The page gets the class's id.
export mutation create(_user: User, name: Title) -> After<NewClass, Text> {
  After(NewClass { name, code: join_code.new() })
}

data NewClass { name: Title, code: Text }

NewClass is backend.Change {
  fn save(self, user: User, edit db: State, edit tx: Tx) -> Text {
    access.check_may_teach(user)
    id = tx.new_id()
    db.classes.insert(id, Class { name: @name, teacher_id: user.id, code: @code })
    id
  }
}

// The old code stops working, and those who have joined stay.
export mutation change_code(_user: User, class_id: Text) -> After<NewCode, ()> {
  After(NewCode { class_id, code: join_code.new() })
}

data NewCode { class_id: Text, code: Text }

NewCode is backend.Change {
  fn save(self, user: User, edit db: State, edit _tx: Tx) {
    class = access.taught_class(db, user, @class_id)
    if @code == class.code {
      fail calls.invalid("The same code came up again. Try once more.")
    }

    db.classes.put(@class_id, Class { ..class, code: @code, barred: [] })
  }
}

export mutation rename(user: User, edit db: State, class_id: Text, change: Edit<Title>) -> Title {
  class = access.taught_class(db, user, class_id)
  name = change.over(class.name)
  db.classes.put(class_id, Class { ..class, name })
  name
}

export mutation delete(user: User, edit db: State, class_id: Text) {
  _ = access.taught_class(db, user, class_id)
  if db.quizzes.count_by(it => it.class, class_id) > 0 {
    fail calls.invalid("This class still has quizzes. Delete those first.")
  }

  for key in db.students.all().under(class_id).keys() { db.students.remove(key) }
  for key in db.teams.all().under(class_id).keys() { db.teams.remove(key) }
  db.classes.remove(class_id)
}
