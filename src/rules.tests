// These tests break each rule on purpose. The mutations never do, so nothing else would notice if
// one were weakened. The headings and their order are those of `State.rules`.
import server/private_rows { Private }
import server/saved_state
import ./appeal { Appeal }
import ./question { Question }
import ./roles { Role }
import ./sheet { Try }
import ./state { Class, Stage, Student, Team }

// Tess teaches biology to Ann, and has a quiz at this stage.
fn school(stage: Stage = :draft) -> State {
  var db = State {}
  db.classes.insert("bio", class_of("tess"))
  db.students.insert(("bio", "ann"), Student {})
  db.quizzes.insert("quiz", quiz_at(stage))
  db
}

fn quiz_at(stage: Stage) -> Quiz { Quiz { class_id: "bio", title: "Cells", stage } }

fn class_of(teacher_id: Str) -> Class { Class { name: "Biology", teacher_id, code: "CODE" } }

fn class_barring(student_id: Str) -> Class { Class { ..class_of("tess"), barred: [student_id] } }

// Returns the name of the rule that this change breaks, if there is one.
fn broken_by(before: State, user_id: Str, role: Role = :student, change: fn(edit State)) -> Text? {
  var after = copy before, tx = saved_state.fake_tx(user_id, Moment.epoch(), role.rank())
  change(edit after)
  saved_state.run_rules(before, after, edit tx)
  tx.broken_rule.map(rule => "{rule.text()}")
}

const owls: (Text, Text) = ("quiz", "owls")
const larks: (Text, Text) = ("quiz", "larks")

// Ann's team of one, on whose sheet each of `tried_by` has tried another wrong choice.
fn sheet_with(ann: Standing, tried_by: [Str] = []) -> Sheet {
  var members = Map<Text, Standing>()
  members["ann"] = ann
  tries = List.filled_by(tried_by.size, choice => Try {
    question: 0,
    choice,
    is_right: false,
    student_id: tried_by[choice],
  })

  Sheet { team_name: "Owls", members, tries }
}

// The quiz has two questions of three choices, and its marked choices are C and A.
fn taking(sheet: Sheet, stage: Stage = :open) -> State {
  var db = school(stage)
  db.set_questions("quiz", [
    Question { id: "1", prompt: "Last?", choices: ["A", "B", "C"], right: 2 },
    Question { id: "2", prompt: "First?", choices: ["A", "B", "C"], right: 0 },
  ])
  db.sheets.insert(owls, sheet)
  db
}

fn replacing(was: Sheet, user_id: Str, now: Sheet) -> Text? {
  broken_by(taking(was), user_id, db => db.sheets.put(owls, now))
}

// ## Names and classes

test "only an admin can set someone else's name" {
  expect broken_by(school(), "ann", db => db.names.put("ann", "Ann")) is none
  expect broken_by(school(), "bo", :admin, db => db.names.put("ann", "Ann")) is none
  expect broken_by(school(), "tess", :teacher, db => db.names.put("ann", "Ann"))
    == "only an admin can set someone else's name"
}

test "only its own teacher changes a class" {
  rule = "only its own teacher changes a class"
  expect broken_by(school(), "tess", db => {
    db.quizzes.remove("quiz")
    db.classes.remove("bio")
  }) is none

  expect broken_by(school(), "mal", db => db.classes.remove("bio")) == rule
  expect broken_by(school(), "ann", db => db.teams.put(("bio", "owls"), Team { name: "Owls" }))
    == rule
  expect broken_by(school(), each("mal", "tess"), db => db.classes.put("bio", class_of("mal")))
    == rule
}

test "a class that has quizzes isn't deleted" {
  expect broken_by(school(each(:draft, :open, :closed)), "tess", db => db.classes.remove("bio"))
    == "a class that has quizzes isn't deleted"
}

// ## A class's students

test "students join, and only their teacher places them" {
  rule = "students join, and only their teacher places them"
  placed = Student { team_id: "owls" }
  expect broken_by(school(), "bo", db => db.students.put(("bio", "bo"), Student {})) is none
  expect broken_by(school(), "tess", db => db.students.put(("bio", "ann"), placed)) is none
  expect broken_by(school(), "tess", db => db.students.put(("bio", "bo"), Student {})) == rule
  expect broken_by(school(), "bo", db => db.students.put(("bio", "bo"), placed)) == rule
  expect broken_by(school(), "ann", db => db.students.put(("bio", "ann"), placed)) == rule
  expect broken_by(school(), "bo", db => db.students.remove(("bio", "ann"))) == rule
}

test "teams are small" {
  placed = Student { team_id: "owls" }
  var crowded = school()
  for number in 1..=7 { crowded.students.insert(("bio", "{number}"), placed) }
  expect broken_by(crowded, "tess", db => db.students.put(("bio", "ann"), placed)) is none
  crowded.students.insert(("bio", "8"), placed)
  expect broken_by(crowded, "tess", db => db.students.put(("bio", "ann"), placed))
    == "teams are small"
}

test "a removed student stays out until the code changes" {
  rule = "a removed student stays out until the code changes"
  expect removing_ann(school()) is none
  expect broken_by(school(), "tess", db => db.students.remove(("bio", "ann"))) == rule

  var without_bo = school()
  without_bo.classes.put("bio", class_barring("bo"))
  expect broken_by(without_bo, "bo", db => db.students.put(("bio", "bo"), Student {})) == rule
  expect broken_by(without_bo, "tess", db => db.classes.put("bio", class_of("tess"))) == rule
  recoded = Class { ..class_of("tess"), code: "NEW" }
  expect broken_by(without_bo, "tess", db => db.classes.put("bio", recoded)) is none
}

fn removing_ann(before: State) -> Text? {
  broken_by(before, "tess", db => {
    db.students.remove(("bio", "ann"))
    db.classes.put("bio", class_barring("ann"))
  })
}

// ## Quizzes and their questions

test "only its teacher moves a quiz on, and never back" {
  rule = "only its teacher moves a quiz on, and never back"
  expect broken_by(school(), "tess", db => db.quizzes.put("quiz", quiz_at(:open))) is none
  expect broken_by(school(), "ann", db => db.quizzes.put("quiz", quiz_at(:open))) == rule
  expect broken_by(school(), "ann", db => db.quizzes.put("new", quiz_at(:draft))) == rule
  expect broken_by(school(), "ann", db => db.quizzes.remove("quiz")) == rule
  expect broken_by(school(:open), "tess", db => db.quizzes.put("quiz", quiz_at(:draft))) == rule
  expect broken_by(school(:closed), "tess", db => db.quizzes.put("quiz", quiz_at(:open))) == rule
}

test "an open quiz isn't deleted" {
  expect broken_by(school(each(:draft, :closed)), "tess", db => db.quizzes.remove("quiz")) is none
  expect broken_by(school(:open), "tess", db => db.quizzes.remove("quiz"))
    == "an open quiz isn't deleted"
}

test "a deleted quiz leaves nothing behind" {
  var answered = school(:closed), appealed = school(:closed), ruled = school(:closed)
  ruled.accepted.put(("quiz", 0), [0])
  answered.answers.put(("quiz", "ann"), Private("ann", Map()))
  put_appeal(edit appealed, anns_appeal)
  expect broken_by(each(answered, appealed, ruled), "tess", db => db.quizzes.remove("quiz"))
    == "a deleted quiz leaves nothing behind"
}

test "questions only change in their teacher's draft" {
  rule = "questions only change in their teacher's draft"
  expect broken_by(school(), "tess", db => db.set_questions("quiz", [])) is none
  expect broken_by(school(), "ann", db => db.set_questions("quiz", [])) == rule
  expect broken_by(school(each(:open, :closed)), "tess", db => db.set_questions("quiz", [])) == rule
}

test "a sheet only changes while its quiz is open" {
  rule = "a sheet only changes while its quiz is open"
  closed = taking(sheet_with(:finished), :closed)
  expect broken_by(closed, "ann", db => db.sheets.put(owls, sheet_with(:finished, ["ann"]))) == rule
  expect broken_by(taking(sheet_with(:finished)), "tess", db => db.sheets.remove(owls)) == rule
}

// ## Who is on a quiz's teams

test "students hand in for good, and only teachers excuse" {
  rule = "students hand in for good, and only teachers excuse"
  expect replacing(sheet_with(:answering), "ann", sheet_with(:finished)) is none
  expect replacing(sheet_with(:answering), "tess", sheet_with(:excused)) is none
  expect replacing(sheet_with(:answering), "tess", sheet_with(:finished)) == rule
  expect replacing(sheet_with(:answering), "ann", sheet_with(:excused)) == rule
  expect replacing(sheet_with(:excused), "ann", sheet_with(:finished)) == rule
  expect replacing(
    sheet_with(:finished),
    each("ann", "tess"),
    sheet_with(each(:answering, :excused)),
  ) == rule
}

// Ann leaves the Owls' sheet `from`, where Bo stays. She joins Cy on the Larks as `now`, or no team
// if that's none. If `is_listed`, the Larks' sheet says that she has seen tries, as old data may.
fn moving_ann(user_id: Str, from: Sheet, now: Standing?, is_listed: Bool = false) -> Text? {
  var with_bo = copy from, with_cy = Sheet("Larks", ["cy"])
  with_bo.members["bo"] = :finished
  var before = taking(with_bo)
  before.sheets.insert(larks, with_cy)
  _ = with_bo.members.swap_remove("ann")
  if now is some(standing) { with_cy.members["ann"] = standing }
  if is_listed { with_cy.saw_other_tries.add("ann") }
  broken_by(before, user_id, db => {
    db.sheets.put(owls, with_bo)
    db.sheets.put(larks, with_cy)
  })
}

test "a move hands in for nobody, and no student makes one" {
  rule = "students hand in for good, and only teachers excuse"
  expect moving_ann("tess", sheet_with(each(:answering, :excused)), :finished) == rule
  for standing in Standing.all {
    expect moving_ann(each("ann", "cy"), sheet_with(standing), standing) == rule
  }
}

test "a student only leaves a team when their teacher moves them" {
  rule = "a student only leaves a team when their teacher moves them"
  was = each(Standing.all)
  expect moving_ann("tess", sheet_with(was), was) is none
  expect moving_ann(each("ann", "tess"), sheet_with(was), none) == rule
  for now in [Standing.answering, :excused] {
    if now != was { expect moving_ann("tess", sheet_with(was), now) == rule }
  }

  expect replacing(sheet_with(:answering), "tess", Sheet("Owls", [])) == rule
}

test "a team only waits for students of its class" {
  rule = "a team only waits for students of its class"
  expect removing_ann(taking(sheet_with(each(:finished, :excused)))) is none
  expect removing_ann(taking(sheet_with(:answering), :closed)) is none
  expect removing_ann(taking(sheet_with(:answering))) == rule
  expect replacing(Sheet("Owls", ["ann"]), "tess", Sheet("Owls", ["ann", "mal"])) == rule

  var without_ann = taking(sheet_with(:excused))
  without_ann.students.remove(("bio", "ann"))
  expect broken_by(without_ann, "tess", db => db.sheets.put(owls, sheet_with(:answering))) == rule
  expect replacing(sheet_with(:excused), "tess", sheet_with(:answering)) is none
}

test "only a class's students are put on its quizzes' teams" {
  rule = "only a class's students are put on its quizzes' teams"
  var with_mal = sheet_with(:excused)
  with_mal.members["mal"] = :excused
  expect replacing(Sheet("Owls", []), "tess", sheet_with(:excused)) is none
  expect replacing(sheet_with(:excused), "tess", with_mal) == rule
}

test "a quiz's teams are small" {
  rule = "a quiz's teams are small"
  var crowded = each(school(:open), taking(team_of(7)), taking(team_of(8)))
  for id, _ in team_of(9).members { crowded.students.insert(("bio", id), Student {}) }
  expect broken_by(crowded, "tess", db => db.sheets.put(owls, team_of(8))) is none
  expect broken_by(crowded, "tess", db => db.sheets.put(owls, team_of(9))) == rule
}

fn team_of(size: Size) -> Sheet { Sheet("Owls", List.filled_by(size, number => "{number}")) }

test "a quiz's team keeps a member" {
  expect broken_by(taking(sheet_with(:answering)), "tess", db => {
    db.sheets.put(owls, Sheet("Owls", []))
    db.sheets.put(larks, Sheet("Larks", ["ann"]))
  }) == "a quiz's team keeps a member"
}

// ## Who has seen a try

test "nobody who has seen a try leaves their team" {
  standing = each(Standing.finished, :excused)
  expect moving_ann("tess", sheet_with(standing), standing) is none
  for seen in [sheet_with(standing, ["ann"]), from_old_move(standing)] {
    for is_listed in [false, true] {
      expect moving_ann("tess", seen, standing, is_listed)
        == "nobody who has seen a try leaves their team"
    }
  }
}

test "nobody who has seen a try answers alone" {
  rule = "nobody who has seen a try answers alone"
  expect replacing(sheet_with(:excused, ["ann"]), "tess", sheet_with(:answering)) == rule
  expect replacing(from_old_move(:excused), "tess", sheet_with(each(:answering, :excused))) == rule
}

// Old data, in which Ann was moved to this sheet after she had seen another team's tries.
fn from_old_move(ann: Standing) -> Sheet {
  Sheet { ..sheet_with(ann), saw_other_tries: Set.of([Text("ann")]) }
}

// ## Answers and tries

test "answers are a student's own, until they hand in" {
  rule = "answers are a student's own, until they hand in"
  expect answering(taking(sheet_with(:answering)), "ann") is none
  expect answering(taking(sheet_with(:answering), :closed), "ann") == rule
  expect answering(taking(sheet_with(:answering)), each("bo", "tess")) == rule
  expect answering(taking(sheet_with(each(:finished, :excused))), "ann") == rule
}

fn answering(before: State, user_id: Str) -> Text? {
  broken_by(before, user_id, db => db.answers.put(("quiz", "ann"), Private("ann", Map())))
}

test "a member adds one try at a time to an open sheet" {
  rule = "a member adds one try at a time to an open sheet"
  (ready, tried) = (sheet_with(:finished), sheet_with(:finished, ["ann"]))
  expect replacing(ready, "ann", tried) is none
  expect replacing(sheet_with(:answering), "ann", tried) == rule
  expect replacing(ready, "tess", sheet_with(:finished, ["tess"])) == rule
  expect replacing(ready, "ann", sheet_with(:finished, ["bo"])) == rule
  expect replacing(ready, "ann", sheet_with(:finished, ["ann", "ann"])) == rule
  expect replacing(sheet_with(:finished, ["bo"]), "ann", sheet_with(:finished, ["ann", "ann"]))
    == rule
  expect replacing(tried, each("ann", "tess"), ready) == rule
}

test "no try repeats a choice or follows a right one" {
  rule = "no try repeats a choice or follows a right one"
  expect adding(wrong(0, 1), after: [wrong(0, 0), wrong(1, 1), marked(1, 0)]) is none
  expect adding(wrong(0, 0), after: [wrong(0, 0), wrong(1, 1)]) == rule
  expect adding(wrong(0, 0), after: [marked(0, 2), wrong(1, 1)]) == rule
}

test "a try is a real choice, marked by the quiz's key" {
  rule = "a try is a real choice, marked by the quiz's key"
  expect adding(each(marked(0, 2), marked(1, 0), wrong(0, 0), wrong(1, 2))) is none
  for added in [marked(0, 0), wrong(0, 2), marked(1, 2), wrong(0, 3), wrong(2, 0)] {
    expect adding(added) == rule
  }
}

fn marked(question: Size, choice: Size) -> Try {
  Try { question, choice, is_right: true, student_id: "ann" }
}

fn wrong(question: Size, choice: Size) -> Try {
  Try { ..marked(question, choice), is_right: false }
}

fn adding(added: Try, after: [Try] = []) -> Text? {
  was = Sheet { ..sheet_with(:finished), tries: after }
  replacing(was, "ann", Sheet { ..was, tries: was.tries + [added] })
}

// ## Appeals and rulings

// The Owls missed the first question with A and then solved it, and have only missed the second.
fn argued(stage: Stage = :open) -> State {
  taking(Sheet { ..sheet_with(:excused), tries: [wrong(0, 0), marked(0, 2), wrong(1, 1)] }, stage)
}

const anns_appeal = Appeal { choice: 0, student_id: "ann", reason: "It's ambiguous." }

fn put_appeal(edit db: State, sent: Appeal, question: Size = 0) {
  db.appeals.put(("quiz", "owls", question), Private("owls", sent))
}

test "a member appeals a wrong try, while the quiz is open" {
  rule = "a member appeals a wrong try, while the quiz is open"
  expect broken_by(argued(), "ann", db => put_appeal(edit db, anns_appeal)) is none
  expect broken_by(argued(:closed), "ann", db => put_appeal(edit db, anns_appeal)) == rule
  for (user_id, question, sent) in [
    ("ann", 0, Appeal { ..anns_appeal, choice: 1 }),
    ("ann", 0, Appeal { ..anns_appeal, choice: 2 }),
    ("ann", 1, Appeal { ..anns_appeal, choice: 1 }),
    ("ann", 0, Appeal { ..anns_appeal, student_id: "bo" }),
    ("ann", 0, Appeal { ..anns_appeal, declined_with: "" }),
    ("bo", 0, Appeal { ..anns_appeal, student_id: "bo" }),
  ] {
    expect broken_by(argued(), user_id, db => put_appeal(edit db, sent, question)) == rule
  }
}

// `now` is none to remove it.
fn changing_appeal(stage: Stage, user_id: Str, was: Appeal, now: Appeal?) -> Text? {
  var before = argued(stage)
  put_appeal(edit before, was)
  broken_by(before, user_id, db => {
    if now is some(changed) {
      put_appeal(edit db, changed)
    } else {
      db.appeals.remove(("quiz", "owls", 0))
    }
  })
}

test "an appeal only changes when its teacher declines it" {
  rule = "an appeal only changes when its teacher declines it"
  declined = Appeal { ..anns_appeal, declined_with: "No." }
  expect changing_appeal(:closed, "tess", anns_appeal, declined) is none
  expect changing_appeal(:open, "tess", anns_appeal, declined) == rule
  expect changing_appeal(:closed, "ann", anns_appeal, declined) == rule
  expect changing_appeal(:closed, "tess", anns_appeal, Appeal { ..declined, choice: 1 }) == rule
  expect changing_appeal(:closed, "tess", declined, anns_appeal) == rule
  for now in [some(Appeal { ..anns_appeal, reason: "It's unfair." }), none] {
    expect changing_appeal(each(:open, :closed), each("ann", "tess"), anns_appeal, now) == rule
  }
}

fn accepting(before: State, user_id: Str) -> Text? {
  broken_by(before, user_id, db => db.accepted.put(("quiz", 0), [0]))
}

test "only its teacher accepts choices, once a quiz is closed" {
  rule = "only its teacher accepts choices, once a quiz is closed"
  expect accepting(argued(:closed), "tess") is none
  expect accepting(argued(:closed), each("ann", "tom")) == rule
  expect accepting(argued(each(:draft, :open)), "tess") == rule

  var ruled = argued(:closed)
  ruled.accepted.put(("quiz", 0), [0])
  expect broken_by(ruled, "ann", db => db.accepted.remove(("quiz", 0))) == rule
}
