// What the server saves, and the rules that every change has to follow. access.stet says who may
// see and do what.
import calls
import server/members
import server/private_rows { Private }
import server/saved_state
import server/store
import ../share/limits { max_team_size }
import ./appeal { Appeal }
import ./facts
import ./question { Question }
import ./roles { Role }
import ./rules
import ./sheet { Sheet, Standing }

// A form shows the message that follows each `where`.
pub type UserName = Text
  where not it.is_blank() and it.char_count() <= 100, "Enter a name of up to 100 characters."

pub type Title = Text
  where not it.is_blank() and it.char_count() <= 80, "Enter a name of up to 80 characters."

// `barred` has the students who have been removed since the code was last changed.
pub data Class { name: Title, teacher_id: Text, code: Text, barred: List<Text> = [] }

pub data ClassIndexes { teacher: store.Index<Text>, code: store.Index<Text> }

pub ClassIndexes is store.Indexes<Text, Class> {
  fn add_keys(edit self, _id: Text, class: Class) {
    @teacher.add(class.teacher_id)
    @code.add_unique(class.code)
  }
}

pub data Team { name: Title }

// Someone who has joined a class.
pub data Student { team_id: Text? = none }

pub data StudentIndexes { user: store.Index<Text>, team: store.Index<Text> }

pub StudentIndexes is store.Indexes<(Text, Text), Student> {
  fn add_keys(edit self, key: (Text, Text), student: Student) {
    @user.add(key.1)
    if student.team_id is some(id) { @team.add(id) }
  }
}

pub type Stage = draft | open | closed

pub data Quiz { class_id: Text, title: Title, stage: Stage = :draft }

pub fn Quiz.check_is_open(self) {
  match @stage {
    :draft => fail calls.invalid("This quiz hasn't been opened yet.")
    :open => {}
    :closed => fail calls.invalid("This quiz has been closed.")
  }
}

pub data QuizIndexes { class: store.Index<Text> }

pub QuizIndexes is store.Indexes<Text, Quiz> {
  fn add_keys(edit self, _id: Text, quiz: Quiz) { @class.add(quiz.class_id) }
}

pub data SheetIndexes { member: store.Index<(Text, Text)> }

pub SheetIndexes is store.Indexes<(Text, Text), Sheet> {
  // The keys are unique, so no student is on two teams in one quiz.
  fn add_keys(edit self, key: (Text, Text), sheet: Sheet) {
    claim every place: (Text, Text) {
      @member.has(place)
        == (old @member.has(place) or (place.0 == key.0 and sheet.members.has(place.1)))
    }

    for student_id, _ in sheet.members { @member.add_unique((key.0, student_id)) }
  }
}

// What a student has chosen alone: a choice's position for each question's.
pub type Answers = Map<Size, Size>

pub type State {
  // By user id. These can repeat, so a student's teacher can also see their email address.
  pub names: store.Table<Text, UserName> = store.Table(),
  pub classes: store.Table<Text, Class, store.InMemory, ClassIndexes> = store.Table(),

  // By class and team.
  pub teams: store.Table<(Text, Text), Team> = store.Table(),

  // By class and user.
  pub students: store.Table<(Text, Text), Student, store.InMemory, StudentIndexes> = store.Table(),

  pub quizzes: store.Table<Text, Quiz, store.InMemory, QuizIndexes> = store.Table(),

  // By quiz, which is also the row's owner.
  pub questions: store.Table<Text, Private<List<Question>>> = store.Table(),

  // By quiz and team.
  pub sheets: store.Table<(Text, Text), Sheet, store.InMemory, SheetIndexes> = store.Table(),

  // By quiz and student, who is the row's owner.
  pub answers: store.Table<(Text, Text), Private<Answers>> = store.Table(),

  // By quiz, team and question. The team is the row's owner.
  pub appeals: store.Table<(Text, Text, Size), Private<Appeal>> = store.Table(),

  // By quiz and question: the choices that count as right beside the marked one.
  pub accepted: store.Table<(Text, Size), List<Size>> = store.Table(),
}

pub State is store.Tables { answers as store.key_version(2, by: without_team) }

// Answers used to be saved by quiz, team and student, when nobody could change teams.
fn without_team(key: (Text, Text, Text)) -> (Text, Text)? { (key.0, key.2) }

expect without_team(("quiz", "otters", "ann")) == some(("quiz", "ann"))

pub fn State.set_questions(edit self, quiz_id: Str, take questions: List<Question>) {
  @questions.put(quiz_id, Private(quiz_id, questions))
}

pub fn State.accepted_at(self, quiz_id: Str, question: Size) -> List<Size> {
  claim result == facts.accepted_of(self, quiz_id, question)

  @accepted.get((quiz_id, question)) else []
}

// Finds the sheet that a student is on in a quiz, with its key.
pub fn State.sheet_of(self, quiz_id: Str, student_id: Str) -> ((Text, Text), Sheet)? {
  claim every team_id: Text {
    if @sheets.row((quiz_id, team_id)) is some(saved) and saved.members.has(student_id) {
      result is some((key, found)) and key.1 == team_id and identical(found, saved)
    }
  }

  claim if result is some((key, found)) {
    key.0 == quiz_id and identical(@sheets.row(key), some(found)) and found.members.has(student_id)
  }

  @sheets.find(it => it.member, (quiz_id, student_id))
}

// Returns none if the student is on none of the quiz's teams.
pub fn State.standing_of(self, quiz_id: Str, student_id: Str) -> Standing? {
  (_, sheet) = try @sheet_of(quiz_id, student_id)
  sheet.members.get(student_id)
}

pub const database = saved_state.Database<State>.new()

// Users sign in with an email address that they've shown is theirs. Their session is in a cookie.
pub const store_options: saved_state.Options = saved_state.Options {
  members: members.Options {
    token_transport: :cookie,
    names: :confirmed_emails,
    // This lets an admin who leaves be removed by another.
    top_role: Role.admin.rank(),
  },
}

pub State is saved_state.Stored {
  keeps_members = true
  keeps_jobs = true
  staff_role = Role.admin.rank()  // The lowest rank for an export that takes `Staff`.

  // This runs after every change, and nothing is saved if a rule is broken. A mutation still checks
  // first, so that it can say why not. `proved require` shows that no mutation leaves that out.
  fn rules(before: State, after: State, edit tx: saved_state.Tx) {
    State {
      names,
      classes,
      teams,
      students,
      quizzes,
      questions,
      sheets,
      answers,
      appeals,
      accepted,
    } = after

    user_id = tx.user_id

    own_name = names.all_changes(before.names, (id, _, _) => id == user_id)
    tx.guard_rule(
      "only an admin can set someone else's name",
      own_name or tx.role >= Role.admin.rank(),
    )

    own_class = classes.all_old_rows(before.classes, class => class.teacher_id == user_id)
      and classes.all_new_values(before.classes, class => class.teacher_id, id => id == user_id)
      and teams.all_changes(before.teams, (key, _, _) => rules.teaches(before, user_id, key.0))
    kept_own_class = tx.keeps_rule("only its own teacher changes a class", own_class)
    proved require kept_own_class

    placed = students.all_changes(before.students, (key, was, now) => {
      if was is none {
        key.1 == user_id and now?.team_id is none
      } else {
        rules.teaches(before, user_id, key.0)
      }
    })

    kept_placed = tx.keeps_rule("students join, and only their teacher places them", placed)
    proved require kept_placed

    small =
      students.all_new_values(before.students, it => it.team_id, id => rules.is_small(after, id))
    tx.guard_rule("teams are small", small)

    in_order = quizzes.all_changes(
      before.quizzes,
      (_, was, now) => rules.may_change_quiz(before, user_id, was, now),
    )
    kept_in_order = tx.keeps_rule("only its teacher moves a quiz on, and never back", in_order)
    proved require kept_in_order

    not_cut_short =
      quizzes.all_changes(before.quizzes, (_, was, now) => now is not none or was?.stage != :open)
    kept_not_cut_short = tx.keeps_rule("an open quiz isn't deleted", not_cut_short)
    proved require kept_not_cut_short

    emptied = classes.all_changes(
      before.classes,
      (id, _, now) => now is not none or quizzes.count_by(it => it.class, id) == 0,
    )
    kept_emptied = tx.keeps_rule("a class that has quizzes isn't deleted", emptied)
    proved require kept_emptied

    fixed = questions.all_changes(before.questions, (quiz_id, _, _) => {
      rules.is_own_draft(after, user_id, quiz_id) or not quizzes.has(quiz_id)
    })

    kept_fixed = tx.keeps_rule("questions only change in their teacher's draft", fixed)
    proved require kept_fixed

    while_open = sheets.all_changes(
      before.sheets,
      (key, _, now) => rules.is_running_or_gone(after, key.0, now is none),
    )
    kept_while_open = tx.keeps_rule("a sheet only changes while its quiz is open", while_open)
    proved require kept_while_open

    standings = sheets.all_changes(
      before.sheets,
      (key, was, now) => rules.may_change_members(before, user_id, key.0, was, now),
    )
    kept_standings = tx.keeps_rule("students hand in for good, and only teachers excuse", standings)
    proved require kept_standings

    moved = sheets.all_changes(
      before.sheets,
      (key, was, now) => rules.only_loses_to_moves(after, user_id, key.0, was, now),
    )
    kept_moved = tx.keeps_rule("a student only leaves a team when their teacher moves them", moved)
    proved require kept_moved

    // A class that has been deleted has no quizzes, so none of its students is awaited.
    reachable = sheets.all_changes(
      before.sheets,
      (key, was, now) => rules.only_awaits_students(after, key.0, was, now),
    )
      and students.all_changes(
        before.students,
        (key, _, now) => now is not none
          or not (classes.has(key.0) and rules.is_awaited(after, key.0, key.1)),
      )
    kept_reachable = tx.keeps_rule("a team only waits for students of its class", reachable)
    proved require kept_reachable

    // A teacher is shown the address of everyone on a quiz's teams.
    enrolled = sheets.all_changes(
      before.sheets,
      (key, was, now) => rules.only_adds_students(after, key.0, was, now),
    )
    kept_enrolled = tx.keeps_rule("only a class's students are put on its quizzes' teams", enrolled)
    proved require kept_enrolled

    stays_out = students.all_changes(
      before.students,
      (key, was, now) => rules.respects_bar(after, key, was, now),
    ) and classes.all_changes(before.classes, (_, was, now) => rules.keeps_bars(was, now))
    kept_stays_out = tx.keeps_rule("a removed student stays out until the code changes", stays_out)
    proved require kept_stays_out

    has_room = sheets.all_new_values(
      before.sheets,
      sheet => sheet.members.size,
      size => size <= max_team_size,
    )
    kept_has_room = tx.keeps_rule("a quiz's teams are small", has_room)
    proved require kept_has_room

    has_member = sheets.all_new_values(before.sheets, sheet => sheet.members.size, size => size > 0)
    kept_has_member = tx.keeps_rule("a quiz's team keeps a member", has_member)
    proved require kept_has_member

    // A student is on only one team, so this also keeps them from seeing a second team's tries.
    stays = sheets.all_changes(before.sheets, (_, was, now) => {
      rules.keeps_members_after_a_try(was, now) and rules.keeps_members_from_old_moves(was, now)
    })

    kept_stays = tx.keeps_rule("nobody who has seen a try leaves their team", stays)
    proved require kept_stays

    // Because of that, it's enough to look at the sheet on which they saw it.
    unaided = sheets.all_changes(before.sheets, (_, was, now) => {
      rules.awaits_nobody_after_a_try(was, now) and rules.awaits_nobody_from_old_moves(was, now)
    })

    kept_unaided = tx.keeps_rule("nobody who has seen a try answers alone", unaided)
    proved require kept_unaided

    tries =
      sheets.all_changes(before.sheets, (_, was, now) => rules.may_change_tries(user_id, was, now))
    kept_tries = tx.keeps_rule("a member adds one try at a time to an open sheet", tries)
    proved require kept_tries

    not_wasted = sheets.all_changes(before.sheets, (_, was, now) => rules.wastes_no_try(was, now))
    kept_not_wasted = tx.keeps_rule("no try repeats a choice or follows a right one", not_wasted)
    proved require kept_not_wasted

    marked = sheets.all_changes(
      before.sheets,
      (key, was, now) => rules.marks_by_key(after, key.0, was, now),
    )
    kept_marked = tx.keeps_rule("a try is a real choice, marked by the quiz's key", marked)
    proved require kept_marked

    own_answers = answers.all_changes(before.answers, (key, _, now) => {
      rules.is_running_or_gone(after, key.0, now is none)
        and (now is none or (key.1 == user_id and before.standing_of(key.0, key.1) == :answering))
    })

    kept_own_answers = tx.keeps_rule("answers are a student's own, until they hand in", own_answers)
    proved require kept_own_answers

    appealed = appeals.all_changes(
      before.appeals,
      (key, was, _) => was is not none or rules.is_fair_appeal(after, user_id, key),
    )
    kept_appealed = tx.keeps_rule("a member appeals a wrong try, while the quiz is open", appealed)
    proved require kept_appealed

    declined = appeals.all_changes(before.appeals, (key, was, now) => {
      if now is none {
        not quizzes.has(key.0)
      } else {
        was is none
          or (rules.may_rule(after, user_id, key.0) and rules.only_declines(before, after, key))
      }
    })

    kept_declined = tx.keeps_rule("an appeal only changes when its teacher declines it", declined)
    proved require kept_declined

    ruled = accepted.all_changes(before.accepted, (key, _, now) => {
      if now is none { not quizzes.has(key.0) } else { rules.may_rule(after, user_id, key.0) }
    })

    kept_ruled = tx.keeps_rule("only its teacher accepts choices, once a quiz is closed", ruled)
    proved require kept_ruled

    nothing_left = quizzes.all_changes(
      before.quizzes,
      (id, _, now) => now is not none or rules.has_no_rows(after, id),
    )
    kept_nothing_left = tx.keeps_rule("a deleted quiz leaves nothing behind", nothing_left)
    proved require kept_nothing_left

    // The rules above are about one change. This is what they add up to.
    if not tx.skips_proof {
      proved require if facts.has_sound_sheets(before) { facts.has_sound_sheets(after) }
    }
  }
}
