// What the saved rows say, in the terms that claims use. None of this is built, and it calls none
// of the code that it judges, so that one slip can't change both.
import server/backend { User }
import server/private_rows
import ./appeal { Appeal }
import ./question { Question }
import ./roles { Role }
import ./sheet { Sheet, Standing }
import ./state { State }

pub spec fn teaches_class(db: State, user: User, class_id: Str) -> Bool {
  user.role >= Role.teacher.rank() and db.classes.row(class_id)?.teacher_id == user.id
}

pub spec fn teaches_quiz(db: State, user: User, quiz_id: Str) -> Bool {
  db.quizzes.row(quiz_id) is some(quiz) and teaches_class(db, user, quiz.class_id)
}

pub spec fn questions_of(db: State, quiz_id: Str) -> [Question] {
  stored = db.questions.row(quiz_id) else return []
  stored.read(private_rows.read_as(stored.owner)) else []
}

pub spec fn has_choice(db: State, quiz_id: Str, question: Size, choice: Size) -> Bool {
  questions_of(db, quiz_id).get(question) is some(asked) and choice < asked.choices.size
}

pub spec fn accepted_of(db: State, quiz_id: Str, question: Size) -> [Size] {
  db.accepted.row((quiz_id, question)) else []
}

// Whether the choice is marked or accepted.
pub spec fn counts(db: State, quiz_id: Str, question: Size, choice: Size) -> Bool {
  questions_of(db, quiz_id).get(question)?.right == choice
    or accepted_of(db, quiz_id, question).has(choice)
}

pub spec fn is_running(db: State, quiz_id: Str) -> Bool { db.quizzes.row(quiz_id)?.stage == :open }

// Returns none unless the student is on this team in the quiz, and is still in its class.
pub spec fn standing_of(db: State, quiz_id: Str, team_id: Str, student_id: Str) -> Standing? {
  quiz = try db.quizzes.row(quiz_id)
  _ = try db.students.row((quiz.class_id, student_id))
  (try db.sheets.row((quiz_id, team_id))).members.get(student_id)
}

// Like `standing_of`, but a student keeps this once they're removed from the class.
pub spec fn place_on(db: State, key: (Text, Text), student_id: Str) -> Standing? {
  (try db.sheets.row(key)).members.get(student_id)
}

// Whether a call is meant for this team, given the one that it names, if any.
pub spec fn is_meant_for(team_seen: Text?, team_id: Str) -> Bool {
  if team_seen is some(named) { named == team_id } else { true }
}

pub spec fn is_on_a_team(db: State, quiz_id: Str, student_id: Str) -> Bool {
  any team_id: Text {
    db.sheets.row((quiz_id, team_id)) is some(saved) and saved.members.has(student_id)
  }
}

// Whether this sheet, in one of the class's open quizzes, is waiting for the student.
pub spec fn awaits(db: State, class_id: Str, key: (Text, Text), student_id: Str) -> Bool {
  db.quizzes.row(key.0) is some(quiz)
    and quiz.class_id == class_id
    and quiz.stage == :open
    and db.sheets.row(key) is some(saved)
    and saved.members.get(student_id) == :answering
}

// Whether the student is a member who has seen a try: this team's, or in old data another's. It's
// what claims say for `Sheet.has_seen_tries`.
pub spec fn knows_tries(saved: Sheet, student_id: Str) -> Bool {
  saved.members.has(student_id) and (saved.tries.size > 0 or saved.saw_other_tries.has(student_id))
}

// What a student chose alone, or none for a blank. `paper` is the quiz and the student.
pub spec fn answer_of(db: State, paper: (Text, Text), question: Size) -> Size? {
  stored = try db.answers.row(paper)
  (try stored.read(private_rows.read_as(stored.owner))).get(question)
}

// `key` is the quiz, the team and the question.
pub spec fn appeal_of(db: State, key: (Text, Text, Size)) -> Appeal? {
  stored = try db.appeals.row(key)
  stored.read(private_rows.read_as(stored.owner))
}

pub spec fn only_sets_appeal(
  before: State,
  after: State,
  key: (Text, Text, Size),
  saved: Appeal,
) -> Bool {
  appeal_of(after, key) == saved
    and after.appeals.differs_only_at(before.appeals, key)
    and identical(after, State { ..before, appeals: after.appeals })
}

// Whether all that changes is this student's standing on this sheet.
pub spec fn only_sets_standing(
  before: State,
  after: State,
  key: (Text, Text),
  student_id: Str,
  standing: Standing,
) -> Bool {
  before.sheets.row(key) is some(was)
    and after.sheets.row(key) is some(now)
    and every id: Text {
      now.members.get(id) == if id == student_id { some(standing) } else { was.members.get(id) }
    }
    and now.tries == was.tries
    and identical(now.saw_other_tries, was.saw_other_tries)
    and now.team_name == was.team_name
    and only_changes_sheet(before, after, key)
}

// Whether everyone who is excused afterward, in any quiz, already was.
pub spec fn excuses_nobody(before: State, after: State) -> Bool {
  every key: (Text, Text) {
    every id: Text {
      if after.sheets.row(key) is some(now) and now.members.get(id) == :excused {
        before.sheets.row(key) is some(was) and was.members.get(id) == :excused
      }
    }
  }
}

// Whether there are the same sheets, with the same names and tries, and no other table changes.
pub spec fn only_changes_members(before: State, after: State) -> Bool {
  identical(after, State { ..before, sheets: after.sheets }) and every key: (Text, Text) {
    if before.sheets.row(key) is some(was) {
      after.sheets.row(key) is some(now)
        and now.tries == was.tries
        and now.team_name == was.team_name
    } else {
      after.sheets.row(key) is none
    }
  }
}

pub spec fn only_changes_sheet(before: State, after: State, key: (Text, Text)) -> Bool {
  after.sheets.differs_only_at(before.sheets, key)
    and identical(after, State { ..before, sheets: after.sheets })
}

// Every sheet belongs to a quiz that has been opened. Each of its tries is one of a question's
// choices, is marked as the key says, and wasn't wasted.
pub spec fn has_sound_sheets(db: State) -> Bool {
  every key: (Text, Text) {
    if db.sheets.row(key) is some(saved) {
      db.quizzes.row(key.0)?.stage is some(:open | :closed)
        and saved.wastes_no_try()
        and follows_key(saved, questions_of(db, key.0))
    }
  }
}

pub spec fn follows_key(saved: Sheet, questions: [Question]) -> Bool {
  every made in saved.tries {
    questions.get(made.question) is some(asked)
      and made.choice < asked.choices.size
      and made.is_right == (made.choice == asked.right)
  }
}

pub proof fn new_server_has_sound_sheets() { claim has_sound_sheets(State {}) }
