// What the server saves. rules.stet has the rules that every change has to follow, and access.stet
// says who may see and do what.
import server/members
import server/saved_state
import server/store
import ./roles { Role }
import ./rules

// A form shows the message that follows each `where`.
pub type UserName = Text
  where not it.is_blank() and it.char_count() <= 100, "Enter a name of up to 100 characters."

pub type Title = Text
  where not it.is_blank() and it.char_count() <= 80, "Enter a name of up to 80 characters."

pub data Class { name: Title, teacher_id: Text, code: Text }

pub data ClassIndexes { teacher: store.Index<Text>, code: store.Index<Text> }

pub ClassIndexes is store.Indexes<Text, Class> {
  fn add_keys(edit self, _id: Text, class: Class) {
    @teacher.add(class.teacher_id)
    @code.add_unique(class.code)
  }
}

// Someone who has joined a class.
pub data Student { team_id: Text? = none }

pub data StudentIndexes { user: store.Index<Text> }

pub StudentIndexes is store.Indexes<(Text, Text), Student> {
  fn add_keys(edit self, key: (Text, Text), _student: Student) { @user.add(key.1) }
}

pub type State {
  // By user id. Others are shown these, and not email addresses.
  pub names: store.Table<Text, UserName> = store.Table(),
  pub classes: store.Table<Text, Class, store.InMemory, ClassIndexes> = store.Table(),

  // By class and user.
  pub students: store.Table<(Text, Text), Student, store.InMemory, StudentIndexes> = store.Table(),
}

pub State is store.Tables

pub const database = saved_state.Database<State>.new()

// Users sign in with an email address that they've shown is theirs. Their session is in a cookie.
pub const store_options: saved_state.Options = saved_state.Options {
  members: members.Options {
    token_transport: :cookie,
    names: :confirmed_emails,
    // This lets an admin who leaves be removed by another.
    top_role: Role.admin.rank(),
  },
}

pub State is saved_state.Stored {
  keeps_members = true
  keeps_jobs = true
  staff_role = Role.admin.rank()  // The lowest rank for an export that takes `Staff`.

  // This runs after every change, and nothing is saved if a rule is broken.
  fn rules(before: State, after: State, edit tx: saved_state.Tx) {
    // A new table won't compile until it's listed here, as a reminder to give it rules.
    State { names: _, classes: _, students: _ } = after

    names_by_owner = rules.only_own_name(before, after, tx.user_id) or tx.role >= Role.admin.rank()
    tx.guard_rule("only an admin can set someone else's name", names_by_owner)

    kept_classes = tx.keeps_rule(
      "only its own teacher changes a class",
      rules.classes_by_teacher(before, after, tx.user_id),
    )
    proved require kept_classes

    kept_students = tx.keeps_rule(
      "students join by themselves, and only their teacher places or removes them",
      rules.students_by_teacher(before, after, tx.user_id),
    )
    proved require kept_students
  }
}
