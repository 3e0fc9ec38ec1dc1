// What the server saves, and the rules that every change has to follow. access.stet says who may
// see and do what.
import calls
import server/members
import server/private_rows { Private }
import server/saved_state
import server/store
import ../share/limits { max_team_size }
import ./appeal { Appeal }
import ./facts
import ./question { Question }
import ./roles { Role }
import ./rules
import ./sheet { Sheet, Standing }

// A form shows the message that follows each `where`.
pub type UserName = Text
  where not it.is_blank() and it.char_count() <= 100, "Enter a name of up to 100 characters."

pub type Title = Text
  where not it.is_blank() and it.char_count() <= 80, "Enter a name of up to 80 characters."

// `barred` has the students who have been removed since the code was last changed.
pub data Class { name: Title, teacher_id: Text, code: Text, barred: List<Text> = [] }

pub data ClassIndexes { teacher: store.Index<Text>, code: store.Index<Text> }

pub ClassIndexes is store.Indexes<Text, Class> {
  fn add_keys(edit self, _id: Text, class: Class) {
    @teacher.add(class.teacher_id)
    @code.add_unique(class.code)
  }
}

pub data Team { name: Title }

// Someone who has joined a class.
pub data Student { team_id: Text? = none }

pub data StudentIndexes { user: store.Index<Text>, team: store.Index<Text> }

pub StudentIndexes is store.Indexes<(Text, Text), Student> {
  fn add_keys(edit self, key: (Text, Text), student: Student) {
    @user.add(key.1)
    if student.team_id is some(id) { @team.add(id) }
  }
}

pub type Stage = draft | open | closed

pub data Quiz { class_id: Text, title: Title, stage: Stage = :draft }

pub fn Quiz.check_is_open(self) {
  match @stage {
    :draft => fail calls.invalid("This quiz hasn't been opened yet.")
    :open => {}
    :closed => fail calls.invalid("This quiz has been closed.")
  }
}

pub data QuizIndexes { class: store.Index<Text> }

pub QuizIndexes is store.Indexes<Text, Quiz> {
  fn add_keys(edit self, _id: Text, quiz: Quiz) { @class.add(quiz.class_id) }
}

pub data SheetIndexes { member: store.Index<(Text, Text)> }

pub SheetIndexes is store.Indexes<(Text, Text), Sheet> {
  // The keys are unique, so no student is on two teams in one quiz.
  fn add_keys(edit self, key: (Text, Text), sheet: Sheet) {
    claim every place: (Text, Text) {
      @member.has(place)
        == (old @member.has(place) or (place.0 == key.0 and sheet.members.has(place.1)))
    }

    for student_id, _ in sheet.members { @member.add_unique((key.0, student_id)) }
  }
}

// What a student has chosen alone: a choice's position for each question's.
pub type Answers = Map<Size, Size>

pub type State {
  // By user id. These can repeat, so a student's teacher can also see their email address.
  pub names: store.Table<Text, UserName> = store.Table(),
  pub classes: store.Table<Text, Class, store.InMemory, ClassIndexes> = store.Table(),

  // By class and team.
  pub teams: store.Table<(Text, Text), Team> = store.Table(),

  // By class and user.
  pub students: store.Table<(Text, Text), Student, store.InMemory, StudentIndexes> = store.Table(),

  pub quizzes: store.Table<Text, Quiz, store.InMemory, QuizIndexes> = store.Table(),

  // By quiz, which is also the row's owner.
  pub questions: store.Table<Text, Private<List<Question>>> = store.Table(),

  // By quiz and team.
  pub sheets: store.Table<(Text, Text), Sheet, store.InMemory, SheetIndexes> = store.Table(),

  // By quiz and student, who is the row's owner.
  pub answers: store.Table<(Text, Text), Private<Answers>> = store.Table(),

  // By quiz, team and question. The team is the row's owner.
  pub appeals: store.Table<(Text, Text, Size), Private<Appeal>> = store.Table(),

  // By quiz and question: the choices that count as right beside the marked one.
  pub accepted: store.Table<(Text, Size), List<Size>> = store.Table(),
}

pub State is store.Tables { answers as store.key_version(2, by: without_team) }

// Answers used to be saved by quiz, team and student, when nobody could change teams.
fn without_team(key: (Text, Text, Text)) -> (Text, Text)? { (key.0, key.2) }

expect without_team(("quiz", "otters", "ann")) == some(("quiz", "ann"))

pub fn State.set_questions(edit self, quiz_id: Str, take questions: List<Question>) {
  @questions.put(quiz_id, Private(quiz_id, questions))
}

pub fn State.accepted_at(self, quiz_id: Str, question: Size) -> List<Size> {
  claim result == facts.accepted_of(self, quiz_id, question)

  @accepted.get((quiz_id, question)) else []
}

// Finds the sheet that a student is on in a quiz, with its key.
pub fn State.sheet_of(self, quiz_id: Str, student_id: Str) -> ((Text, Text), Sheet)? {
  claim every team_id: Text {
    if @sheets.row((quiz_id, team_id)) is some(saved) and saved.members.has(student_id) {
      result is some((key, found)) and key.1 == team_id and identical(found, saved)
    }
  }

  claim if result is some((key, found)) {
    key.0 == quiz_id and identical(@sheets.row(key), some(found)) and found.members.has(student_id)
  }

  @sheets.find(it => it.member, (quiz_id, student_id))
}

// Returns none if the student is on none of the quiz's teams.
pub fn State.standing_of(self, quiz_id: Str, student_id: Str) -> Standing? {
  (_, sheet) = try @sheet_of(quiz_id, student_id)
  sheet.members.get(student_id)
}

pub const database = saved_state.Database<State>.new()

// Users sign in with an email address that they've shown is theirs. Their session is in a cookie.
pub const store_options: saved_state.Options = saved_state.Options {
  members: members.Options {
    token_transport: :cookie,
    names: :confirmed_emails,
    // This lets an admin who leaves be removed by another.
    top_role: Role.admin.rank(),
  },
}

pub State is saved_state.Stored {
  keeps_members = true
  keeps_jobs = true
  staff_role = Role.admin.rank()  // The lowest rank for an export that takes `Staff`.

  // This runs after every change, and nothing is saved if a rule is broken. A mutation still checks
  // first, so that it can say why not. `proved require` shows that no mutation leaves that out, and
  // a `guard_rule` is only checked as the server runs.
  //
  // The rules follow a quiz's life, from its class to its rulings. rules.stet has their tests of
  // one row, under the same headings. The `all_changes` calls have to stay here, or the prover
  // can't follow a mutation's loops.
  fn rules(before: State, after: State, edit tx: saved_state.Tx) {
    State {
      names,
      classes,
      teams,
      students,
      quizzes,
      questions,
      sheets,
      answers,
      appeals,
      accepted,
    } = after

    user_id = tx.user_id

    // ## Names and classes

    tx.guard_rule(
      "only an admin can set someone else's name",
      names.all_changes(before.names, (id, _, _) => id == user_id) or tx.role >= Role.admin.rank(),
    )

    only_teacher_changes_class = tx.keeps_rule(
      "only its own teacher changes a class",
      classes.all_old_rows(before.classes, class => class.teacher_id == user_id)
        and classes.all_new_values(before.classes, class => class.teacher_id, id => id == user_id)
        and teams.all_changes(before.teams, (key, _, _) => rules.teaches(before, user_id, key.0)),
    )
    proved require only_teacher_changes_class

    class_with_quizzes_is_kept = tx.keeps_rule(
      "a class that has quizzes isn't deleted",
      classes.all_changes(before.classes, (id, _, now) => {
        now is not none or quizzes.count_by(it => it.class, id) == 0
      }),
    )
    proved require class_with_quizzes_is_kept

    // ## A class's students

    only_teacher_places_students = tx.keeps_rule(
      "students join, and only their teacher places them",
      students.all_changes(before.students, (key, was, now) => {
        rules.may_change_student(before, user_id, key, was, now)
      }),
    )
    proved require only_teacher_places_students

    tx.guard_rule(
      "teams are small",
      students.all_new_values(before.students, it => it.team_id, id => rules.is_small(after, id)),
    )

    removed_students_stay_out = tx.keeps_rule(
      "a removed student stays out until the code changes",
      students.all_changes(before.students, (key, was, now) => {
        rules.respects_bar(after, key, was, now)
      }) and classes.all_changes(before.classes, (_, was, now) => rules.keeps_bars(was, now)),
    )
    proved require removed_students_stay_out

    // ## Quizzes and their questions

    quiz_only_goes_forward = tx.keeps_rule(
      "only its teacher moves a quiz on, and never back",
      quizzes.all_changes(before.quizzes, (_, was, now) => {
        rules.may_change_quiz(before, user_id, was, now)
      }),
    )
    proved require quiz_only_goes_forward

    open_quiz_is_kept = tx.keeps_rule(
      "an open quiz isn't deleted",
      quizzes.all_changes(before.quizzes, (_, was, now) => now is not none or was?.stage != :open),
    )
    proved require open_quiz_is_kept

    deleted_quiz_leaves_nothing = tx.keeps_rule(
      "a deleted quiz leaves nothing behind",
      quizzes.all_changes(before.quizzes, (id, _, now) => {
        now is not none or rules.has_no_rows(after, id)
      }),
    )
    proved require deleted_quiz_leaves_nothing

    questions_change_in_draft = tx.keeps_rule(
      "questions only change in their teacher's draft",
      questions.all_changes(before.questions, (quiz_id, _, _) => {
        rules.is_own_draft(after, user_id, quiz_id) or not quizzes.has(quiz_id)
      }),
    )
    proved require questions_change_in_draft

    sheets_change_while_open = tx.keeps_rule(
      "a sheet only changes while its quiz is open",
      sheets.all_changes(before.sheets, (key, _, now) => {
        rules.is_running_or_gone(after, key.0, now is none)
      }),
    )
    proved require sheets_change_while_open

    // ## Who is on a quiz's teams

    only_teacher_excuses = tx.keeps_rule(
      "students hand in for good, and only teachers excuse",
      sheets.all_changes(before.sheets, (key, was, now) => {
        rules.may_change_standings(before, user_id, key.0, was, now)
      }),
    )
    proved require only_teacher_excuses

    members_only_leave_by_moves = tx.keeps_rule(
      "a student only leaves a team when their teacher moves them",
      sheets.all_changes(before.sheets, (key, was, now) => {
        rules.only_loses_to_moves(after, user_id, key.0, was, now)
      }),
    )
    proved require members_only_leave_by_moves

    // A class that has been deleted has no quizzes, so none of its students is awaited.
    teams_only_await_students = tx.keeps_rule(
      "a team only waits for students of its class",
      sheets.all_changes(before.sheets, (key, was, now) => {
        rules.only_awaits_students(after, key.0, was, now)
      })
        and students.all_changes(before.students, (key, _, now) => {
          now is not none or not (classes.has(key.0) and rules.is_awaited(after, key.0, key.1))
        }),
    )
    proved require teams_only_await_students

    // A teacher is shown the address of everyone on a quiz's teams.
    teams_only_add_students = tx.keeps_rule(
      "only a class's students are put on its quizzes' teams",
      sheets.all_changes(before.sheets, (key, was, now) => {
        rules.only_adds_students(after, key.0, was, now)
      }),
    )
    proved require teams_only_add_students

    quiz_teams_are_small = tx.keeps_rule(
      "a quiz's teams are small",
      sheets.all_new_values(before.sheets, it => it.members.size, size => size <= max_team_size),
    )
    proved require quiz_teams_are_small

    quiz_teams_keep_a_member = tx.keeps_rule(
      "a quiz's team keeps a member",
      sheets.all_new_values(before.sheets, it => it.members.size, size => size > 0),
    )
    proved require quiz_teams_keep_a_member

    // ## Who has seen a try

    // A student is on only one team, so this also keeps them from seeing a second team's tries.
    nobody_leaves_after_a_try = tx.keeps_rule(
      "nobody who has seen a try leaves their team",
      sheets.all_changes(before.sheets, (_, was, now) => {
        rules.keeps_members_after_a_try(was, now) and rules.keeps_members_from_old_moves(was, now)
      }),
    )
    proved require nobody_leaves_after_a_try

    // They can't leave the sheet on which they saw it, so it's enough to look at that one.
    nobody_answers_after_a_try = tx.keeps_rule(
      "nobody who has seen a try answers alone",
      sheets.all_changes(before.sheets, (_, was, now) => {
        rules.awaits_nobody_after_a_try(was, now) and rules.awaits_nobody_from_old_moves(was, now)
      }),
    )
    proved require nobody_answers_after_a_try

    // ## Answers and tries

    answers_are_their_own = tx.keeps_rule(
      "answers are a student's own, until they hand in",
      answers.all_changes(before.answers, (key, _, now) => {
        rules.is_running_or_gone(after, key.0, now is none)
          and (now is none or rules.is_own_paper(before, user_id, key))
      }),
    )
    proved require answers_are_their_own

    tries_come_one_at_a_time = tx.keeps_rule(
      "a member adds one try at a time to an open sheet",
      sheets.all_changes(before.sheets, (_, was, now) => rules.may_change_tries(user_id, was, now)),
    )
    proved require tries_come_one_at_a_time

    no_try_is_wasted = tx.keeps_rule(
      "no try repeats a choice or follows a right one",
      sheets.all_changes(before.sheets, (_, was, now) => rules.wastes_no_try(was, now)),
    )
    proved require no_try_is_wasted

    tries_follow_the_key = tx.keeps_rule(
      "a try is a real choice, marked by the quiz's key",
      sheets.all_changes(before.sheets, (key, was, now) => {
        rules.marks_by_key(after, key.0, was, now)
      }),
    )
    proved require tries_follow_the_key

    // ## Appeals and rulings

    appeals_are_for_wrong_tries = tx.keeps_rule(
      "a member appeals a wrong try, while the quiz is open",
      appeals.all_changes(before.appeals, (key, was, _) => {
        was is not none or rules.is_fair_appeal(after, user_id, key)
      }),
    )
    proved require appeals_are_for_wrong_tries

    appeals_are_only_declined = tx.keeps_rule(
      "an appeal only changes when its teacher declines it",
      appeals.all_changes(before.appeals, (key, was, now) => {
        if now is none {
          not quizzes.has(key.0)
        } else {
          was is none
            or (rules.may_rule(after, user_id, key.0) and rules.only_declines(before, after, key))
        }
      }),
    )
    proved require appeals_are_only_declined

    only_teacher_accepts_choices = tx.keeps_rule(
      "only its teacher accepts choices, once a quiz is closed",
      accepted.all_changes(before.accepted, (key, _, now) => {
        if now is none { not quizzes.has(key.0) } else { rules.may_rule(after, user_id, key.0) }
      }),
    )
    proved require only_teacher_accepts_choices

    // ## What they add up to

    // The rules above are each about one change, and this is about all the saved sheets.
    if not tx.skips_proof {
      proved require if facts.has_sound_sheets(before) { facts.has_sound_sheets(after) }
    }
  }
}
