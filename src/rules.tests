// These tests break each rule on purpose. The mutations never do, so nothing else would notice if
// one were weakened.
import server/saved_state
import ./roles { Role }
import ./state { Class, Stage, Student, Team }

// Tess teaches biology to Ann, and has a quiz at this stage.
fn school(stage: Stage = :draft) -> State {
  var db = State {}
  db.classes.insert("bio", class_of("tess"))
  db.students.insert(("bio", "ann"), Student {})
  db.quizzes.insert("quiz", quiz_at(stage))
  db
}

fn quiz_at(stage: Stage) -> Quiz { Quiz { class_id: "bio", title: "Cells", stage } }

fn class_of(teacher_id: Str) -> Class { Class { name: "Biology", teacher_id, code: "CODE" } }

// Returns the name of the rule that this change breaks, if there is one.
fn broken_by(before: State, user_id: Str, role: Role = :student, change: fn(edit State)) -> Text? {
  var after = copy before, tx = saved_state.fake_tx(user_id, Moment.epoch(), role.rank())
  change(edit after)
  saved_state.run_rules(before, after, edit tx)
  tx.broken_rule.map(rule => "{rule.text()}")
}

test "only an admin can set someone else's name" {
  expect broken_by(school(), "ann", db => db.names.put("ann", "Ann")) is none
  expect broken_by(school(), "bo", :admin, db => db.names.put("ann", "Ann")) is none
  expect broken_by(school(), "tess", :teacher, db => db.names.put("ann", "Ann"))
    == "only an admin can set someone else's name"
}

test "only its own teacher changes a class" {
  rule = "only its own teacher changes a class"
  expect broken_by(school(), "tess", db => db.classes.remove("bio")) is none
  expect broken_by(school(), "mal", db => db.classes.remove("bio")) == rule
  expect broken_by(school(), "ann", db => db.teams.put(("bio", "owls"), Team { name: "Owls" }))
    == rule
  expect broken_by(school(), each("mal", "tess"), db => db.classes.put("bio", class_of("mal")))
    == rule
}

test "students join, and only their teacher places them" {
  rule = "students join, and only their teacher places them"
  placed = Student { team_id: "owls" }
  expect broken_by(school(), "bo", db => db.students.put(("bio", "bo"), Student {})) is none
  expect broken_by(school(), "tess", db => db.students.put(("bio", "ann"), placed)) is none
  expect broken_by(school(), "tess", db => db.students.put(("bio", "bo"), Student {})) == rule
  expect broken_by(school(), "bo", db => db.students.put(("bio", "bo"), placed)) == rule
  expect broken_by(school(), "ann", db => db.students.put(("bio", "ann"), placed)) == rule
  expect broken_by(school(), "bo", db => db.students.remove(("bio", "ann"))) == rule
}

test "teams are small" {
  placed = Student { team_id: "owls" }
  var crowded = school()
  for number in 1..=7 { crowded.students.insert(("bio", "{number}"), placed) }
  expect broken_by(crowded, "tess", db => db.students.put(("bio", "ann"), placed)) is none
  crowded.students.insert(("bio", "8"), placed)
  expect broken_by(crowded, "tess", db => db.students.put(("bio", "ann"), placed))
    == "teams are small"
}

test "only its teacher moves a quiz on, and never back" {
  rule = "only its teacher moves a quiz on, and never back"
  expect broken_by(school(), "tess", db => db.quizzes.put("quiz", quiz_at(:open))) is none
  expect broken_by(school(), "ann", db => db.quizzes.put("quiz", quiz_at(:open))) == rule
  expect broken_by(school(), "ann", db => db.quizzes.put("new", quiz_at(:draft))) == rule
  expect broken_by(school(), "ann", db => db.quizzes.remove("quiz")) == rule
  expect broken_by(school(:open), "tess", db => db.quizzes.put("quiz", quiz_at(:draft))) == rule
  expect broken_by(school(:closed), "tess", db => db.quizzes.put("quiz", quiz_at(:open))) == rule
}

test "questions only change in their teacher's draft" {
  rule = "questions only change in their teacher's draft"
  expect broken_by(school(), "tess", db => db.set_questions("quiz", [])) is none
  expect broken_by(school(), "ann", db => db.set_questions("quiz", [])) == rule
  expect broken_by(school(each(:open, :closed)), "tess", db => db.set_questions("quiz", [])) == rule
}
