// Who may see and do what. Queries and mutations get their rows from these functions, and don't
// test the user themselves.
import calls
import server/backend { User }
import server/members { Members }
import server/private_rows
import ./appeal { Appeal }
import ./facts
import ./question { Asked, Question }
import ./roles
import ./sheet { Sheet, Standing, Try }
import ./state { Answers, Class, Quiz, State, Student, Team }

// ## Classes

pub fn check_may_teach(user: User) {
  if not roles.may_teach(user.role) {
    fail calls.forbidden("Only a teacher can do that. An admin can make you one.")
  }
}

// The classes that the user teaches, by id.
pub fn taught_classes(db: State, user: User) -> Map<Text, Class> {
  if not roles.may_teach(user.role) { return Map() }
  db.classes.all_with_key(it => it.teacher, user.id).to_map()
}

// Anyone else is told that there's no such class, so that they can't tell which ones exist.
pub fn taught_class(db: State, user: User, id: Str) -> Class {
  claim succeeds == facts.teaches_class(db, user, id)

  if db.classes.get(id) is some(class) and teaches(user, class) { return class }
  fail calls.not_found("That class has been deleted, or it isn't one of yours.")
}

fn teaches(user: User, class: Class) -> Bool {
  class.teacher_id == user.id and roles.may_teach(user.role)
}

pub fn taught_team(db: State, user: User, class_id: Str, team_id: Str) -> Team {
  _ = taught_class(db, user, class_id)
  db.teams.get((class_id, team_id)) else fail calls.not_found("That team has been deleted.")
}

pub fn taught_student(db: State, user: User, class_id: Str, student_id: Str) -> Student {
  _ = taught_class(db, user, class_id)
  student_in(db, class_id, student_id)
}

fn student_in(db: State, class_id: Str, student_id: Str) -> Student {
  db.students.get((class_id, student_id))
    else fail calls.not_found("That student is no longer in this class.")
}

// The classes that the user is a student in, by id.
pub fn joined_classes(db: State, user: User) -> Map<Text, Class> {
  ids = db.students.all_with_key(it => it.user, user.id).keys().map(key => key.0)
  Map.of(db.classes.get_all(ids), entry => entry)
}

// Returns the id of the class that has this code.
pub fn class_to_join(db: State, user: User, code: Str) -> Text {
  (id, class) = db.classes.find(it => it.code, code)
    else fail calls.invalid("No class has that code. Check it with your teacher.", field: "code")
  if class.teacher_id == user.id {
    fail calls.invalid("That's the code of your own class.", field: "code")
  }

  if class.barred.has(user.id) {
    fail calls.invalid(
      "You were removed from that class. To come back, ask your teacher for a new code.",
      field: "code",
    )
  }

  id
}

// ## A quiz, for its teacher

// Shows that the user teaches this quiz's class. Only this module can make one.
pub check Teaching { pub readonly quiz_id: Text, pub readonly quiz: Quiz }

pub fn teaching(db: State, user: User, quiz_id: Str) -> Teaching {
  claim succeeds == facts.teaches_quiz(db, user, quiz_id)
  claim if succeeds {
    result.quiz_id == quiz_id
      and db.quizzes.get(quiz_id) is some(saved)
      and db.classes.get(saved.class_id)?.teacher_id == user.id
  }

  if db.quizzes.get(quiz_id) is some(quiz)
      and db.classes.get(quiz.class_id) is some(class)
      and teaches(user, class) {
    return Teaching { quiz_id, quiz }
  }

  fail no_such_quiz()
}

fn no_such_quiz() -> calls.CallError {
  calls.not_found("That quiz has been deleted, or it isn't one of yours.")
}

pub fn Teaching.check_in_class(self, db: State, student_id: Str) {
  _ = student_in(db, @quiz.class_id, student_id)
}

pub fn Teaching.questions(self, db: State) -> List<Question> { read_questions(db, @quiz_id) }

// Every team's sheet, by the team's id.
pub fn Teaching.sheets(self, db: State) -> Map<Text, Sheet> {
  claim every id: Text { identical(result.get(id), db.sheets.row((@quiz_id, id))) }

  Map.of(db.sheets.all().under(@quiz_id).to_list(), ((key, sheet)) => (key.1, sheet))
}

pub fn Teaching.answers(self, db: State, student_id: Str) -> Answers {
  read_answers(db, @quiz_id, student_id)
}

pub fn Teaching.appeal(self, db: State, team_id: Str, question: Size) -> Appeal? {
  read_appeal(db, @quiz_id, team_id, question)
}

// ## A quiz, for a student

// The user's place on a team in a quiz that has been opened. Only this module can make one.
pub check Seat {
  pub readonly quiz_id: Text,
  pub readonly quiz: Quiz,
  pub readonly team_id: Text,
  pub readonly sheet: Sheet,
  pub readonly student_id: Text,
  pub readonly standing: Standing,
}

pub fn seat(db: State, user: User, quiz_id: Str) -> Seat {
  find_seat(db, user, quiz_id) else fail no_such_quiz()
}

pub fn find_seat(db: State, user: User, quiz_id: Str) -> Seat? {
  claim if result is some(found) {
    found.quiz_id == quiz_id
      and found.student_id == user.id
      and found.sheet.members.has(user.id)
      and identical(db.quizzes.row(quiz_id), some(found.quiz))
      and identical(db.sheets.row((quiz_id, found.team_id)), some(found.sheet))
  }

  // Everyone who has a place gets it, and they have only the one.
  claim every team_id: Text {
    facts.standing_of(db, quiz_id, team_id, user.id)
      == if result?.team_id == team_id { result?.standing } else { none }
  }

  quiz = try db.quizzes.get(quiz_id)
  if not db.students.has((quiz.class_id, user.id)) { return none }
  ((_, team_id), _) = try db.sheet_of(quiz_id, user.id)
  sheet = try db.sheets.get((quiz_id, team_id))
  standing = try sheet.members.get(user.id)
  Seat { quiz_id, quiz, team_id, sheet, student_id: user.id, standing }
}

pub fn Seat.own_answers(self, db: State) -> Answers { read_answers(db, @quiz_id, @student_id) }

pub fn Seat.appeal(self, db: State, question: Size) -> Appeal? {
  read_appeal(db, @quiz_id, @team_id, question)
}

pub fn Seat.questions(self, db: State) -> List<Asked> {
  // A student is given a solution just when their team has found it, or the quiz is closed.
  claim every at, asked in result {
    (asked.solution is not none)
      == (@quiz.stage == :closed
        or any made in @sheet.tries { made.question == at and made.is_right })
  }

  claim result.size == facts.questions_of(db, @quiz_id).size
  claim every at, written in facts.questions_of(db, @quiz_id) {
    result[at].prompt == written.prompt
      and result[at].choices == written.choices
      and if result[at].solution is some(given) {
        given.right == written.right
          and given.accepted == facts.accepted_of(db, @quiz_id, at)
          and given.explanation == written.explanation
      }
  }

  saved = read_questions(db, @quiz_id)
  List.filled_by(saved.size, at => {
    saved[at].asked(@quiz.stage == :closed or @sheet.is_solved(at), db.accepted_at(@quiz_id, at))
  })
}

// The only way for a student to learn whether a choice is the marked one is to spend a try on it.
pub fn Seat.spend_try(self, edit db: State, question: Size, choice: Size, tries_seen: Size) {
  is_marked = read_questions(db, @quiz_id).get(question)?.right == choice
  var sheet = copy @sheet
  sheet.spend(Try { question, choice, is_right: is_marked, student_id: @student_id }, tries_seen)
  db.sheets.put((@quiz_id, @team_id), sheet)
}

pub fn Seat.check_has_choice(self, db: State, question: Size, choice: Size) {
  if @questions(db).get(question) is some(asked) and choice < asked.choices.size { return }
  fail calls.invalid("That isn't one of the choices.")
}

// A student may be moved while a try or an appeal is on its way, and it mustn't go to their new
// team. A page that was loaded before there were moves doesn't say which team it showed.
pub fn Seat.check_still_on(self, team_seen: Text?) {
  if team_seen is none or team_seen == @team_id { return }
  fail calls.invalid(
    "You've been moved to {@sheet.team_name}. That was for your old team, so it wasn't saved."
  )
}

// ## Email addresses

pub fn student_email(
  db: State,
  accounts: Members,
  user: User,
  class_id: Str,
  student_id: Str,
) -> Text {
  claim succeeds
    == (facts.teaches_class(db, user, class_id)
      and db.students.row((class_id, student_id)) is not none)
  claim if succeeds { accounts.get(student_id)?.name == result }

  _ = taught_student(db, user, class_id, student_id)
  email_of(accounts, student_id)
}

// A student stays on a quiz's team after they're removed from its class, and so is still listed.
pub fn quiz_emails(db: State, accounts: Members, user: User, quiz_id: Str) -> Map<Text, Text> {
  claim succeeds == facts.teaches_quiz(db, user, quiz_id)
  claim if succeeds {
    every id: Text { result.has(id) == facts.is_on_a_team(db, quiz_id, id) }
  }

  claim if succeeds {
    every id, email in result { accounts.get(id)?.name == email }
  }

  sheets = teaching(db, user, quiz_id).sheets(db)
  var emails = Map<Text, Text>()
  for _, sheet in sheets {
    invariant every id: Text {
      emails.has(id)
        == any team_id, done in sheets { not _rest.has(team_id) and done.members.has(id) }
    }

    spec earlier = emails
    for student_id, _ in sheet.members {
      invariant every id: Text {
        emails.has(id) == (earlier.has(id) or (sheet.members.has(id) and not _rest.has(id)))
      }

      emails[student_id] = email_of(accounts, student_id)
    }
  }

  emails
}

fn email_of(accounts: Members, user_id: Str) -> Text {
  accounts.get(user_id)?.name else panic("an account that has been used is never removed")
}

// ## Private rows
// main.stet lists the only functions that may reach these.

pub fn read_questions(db: State, quiz_id: Str) -> List<Question> {
  stored = db.questions.get(quiz_id) else return []
  stored.read(private_rows.read_as(quiz_id)) else panic("a quiz owns its questions")
}

fn read_answers(db: State, quiz_id: Str, student_id: Str) -> Answers {
  claim every at: Size {
    result.get(at) == facts.answer_of(db, (quiz_id, student_id), at)
  }

  stored = db.answers.get((quiz_id, student_id)) else return Map()
  stored.read(private_rows.read_as(student_id)) else panic("a student owns their answers")
}

pub fn read_appeal(db: State, quiz_id: Str, team_id: Str, question: Size) -> Appeal? {
  claim result == facts.appeal_of(db, (quiz_id, team_id, question))

  stored = try db.appeals.get((quiz_id, team_id, question))
  some(stored.read(private_rows.read_as(team_id)) else panic("a team owns its appeals"))
}
