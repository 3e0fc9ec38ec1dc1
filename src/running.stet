// The calls by which a teacher follows a quiz, opens and closes it, and changes who is on its
// teams. A call is named after its file, so they're all here, with their claims. progress.stet
// works out what Progress shows, and membership.stet makes the changes to teams.
import calls
import server/backend { User }
import ../share/limits { max_team_size }
import ./access
import ./facts
import ./membership
import ./progress { Progress }
import ./sheet { Sheet, Standing }
import ./state { Quiz, State }
import ./teams

// ## Following it

export query progress(user: User, db: State, quiz_id: Text) -> Progress {
  Progress(db, access.teaching(db, user, quiz_id))
}

// ## Opening and closing

// Each team that has members gets a sheet, which keeps those members whatever happens to the class.
export mutation open(user: User, edit db: State, quiz_id: Text) {
  // A team starts by waiting for everyone who is on it in the class, and has nobody else.
  claim if succeeds {
    facts.is_running(db, quiz_id) and every team_id: Text {
      every student_id: Text {
        facts.standing_of(db, quiz_id, team_id, student_id)
          == if is_placed(old db, quiz_id, team_id, student_id) {
            some(Standing.answering)
          } else {
            facts.standing_of(old db, quiz_id, team_id, student_id)
          }
      }
    }
  }

  teaching = access.teaching(db, user, quiz_id)
  quiz = teaching.quiz
  if quiz.stage != :draft { fail calls.invalid("This quiz has already been opened.") }
  if teaching.questions(db).is_empty() {
    fail calls.invalid("Add a question before you open the quiz.")
  }

  students = teams.students_of(db, quiz.class_id)
  if students.all(student => student.team_id is none) {
    fail calls.invalid("Place your students in teams before you open the quiz.")
  }

  db.quizzes.put(quiz_id, Quiz { ..quiz, stage: :open })
  class_teams = teams.teams_of(db, quiz.class_id)
  for done, team in class_teams {
    invariant every key: (Text, Text) {
      if (old db).sheets.row(key) is some(saved) { identical(db.sheets.row(key), some(saved)) }
    }

    invariant every team_id: Text {
      every student_id: Text {
        facts.standing_of(db, quiz_id, team_id, student_id)
          == if is_placed(old db, quiz_id, team_id, student_id)
              and any at in 0..done { class_teams[at].id == team_id } {
                some(Standing.answering)
              } else {
                facts.standing_of(old db, quiz_id, team_id, student_id)
              }
      }
    }

    ids = students.filter(student => student.team_id == team.id).map(student => student.id)
    prove every id: Text { ids.has(id) == is_placed(old db, quiz_id, team.id, id) }
    if ids.size > max_team_size { fail teams.full_team(team.name) }
    if not ids.is_empty() { db.sheets.insert((quiz_id, team.id), Sheet(team.name, ids)) }
  }
}

export mutation close(user: User, edit db: State, quiz_id: Text) {
  claim succeeds == is_in_charge(old db, user, quiz_id)
  claim if succeeds { db.quizzes.row(quiz_id)?.stage == :closed }

  quiz = access.teaching(db, user, quiz_id).quiz
  quiz.check_is_open()
  db.quizzes.put(quiz_id, Quiz { ..quiz, stage: :closed })
}

// ## Changing a team's members

// An excused student's team doesn't wait for them.
export mutation set_excused(
  user: User,
  edit db: State,
  quiz_id: Text,
  team_id: Text,
  student_id: Text,
  is_excused: Bool,
) {
  claim succeeds
    == (is_in_charge(old db, user, quiz_id)
      and (old db).sheets.row((quiz_id, team_id)) is some(saved)
      and saved.members.get(student_id) is some(:answering | :excused)
      and (is_excused
        or (not facts.knows_tries(saved, student_id) and is_in_class(old db, quiz_id, student_id))))
  claim if succeeds {
    facts.only_sets_standing(
      old db,
      db,
      (quiz_id, team_id),
      student_id,
      if is_excused { :excused } else { :answering },
    )
  }

  claim if succeeds and not is_excused { facts.excuses_nobody(old db, db) }

  teaching = access.teaching(db, user, quiz_id)
  membership.set_excused(edit db, teaching, team_id, student_id, is_excused)
}

// Adds a student who had no team when the quiz was opened, to answer alone or else as excused.
export mutation add_latecomer(
  user: User,
  edit db: State,
  quiz_id: Text,
  team_id: Text,
  student_id: Text,
  is_excused: Bool,
) {
  claim succeeds
    == (is_in_charge(old db, user, quiz_id)
      and is_in_class(old db, quiz_id, student_id)
      and every other: Text {
        facts.standing_of(old db, quiz_id, other, student_id) is none
      }
      and (old db).sheets.row((quiz_id, team_id)) is some(saved)
      and saved.members.size < max_team_size
      and (is_excused or saved.tries.is_empty()))
  claim if succeeds {
    facts.only_sets_standing(
      old db,
      db,
      (quiz_id, team_id),
      student_id,
      if is_excused { :excused } else { :answering },
    )
  }

  claim if succeeds and not is_excused { facts.excuses_nobody(old db, db) }

  teaching = access.teaching(db, user, quiz_id)
  membership.add_latecomer(edit db, teaching, team_id, student_id, is_excused)
}

// Moves a student to another of this quiz's teams, or does nothing if they're already on it.
// A move onto a team that has made a try is final, so it's refused unless `may_be_final` is set.
export mutation move_student(
  user: User,
  edit db: State,
  quiz_id: Text,
  team_id: Text,
  student_id: Text,
  may_be_final: Bool = false,
) {
  claim succeeds
    == (is_in_charge(old db, user, quiz_id)
      and is_in_class(old db, quiz_id, student_id)
      and any from_id: Text {
        may_move(old db, quiz_id, student_id, from_id, team_id, may_be_final)
      })

  claim keeps_teams_that_tried(old db, db, may_be_final)
  claim if succeeds { moves_just_them(old db, db, quiz_id, student_id, team_id) }
  claim facts.only_changes_members(old db, db)
  claim if facts.place_on(old db, (quiz_id, team_id), student_id) is not none {
    identical(db, old db)
  }

  teaching = access.teaching(db, user, quiz_id)
  membership.move_student(edit db, teaching, team_id, student_id, may_be_final)
}

// ## For proofs

spec fn is_in_charge(db: State, user: User, quiz_id: Str) -> Bool {
  facts.teaches_quiz(db, user, quiz_id) and facts.is_running(db, quiz_id)
}

spec fn is_in_class(db: State, quiz_id: Str, student_id: Str) -> Bool {
  db.quizzes.row(quiz_id) is some(quiz) and db.students.row((quiz.class_id, student_id)) is not none
}

spec fn may_move(
  db: State,
  quiz_id: Str,
  student_id: Str,
  from_id: Str,
  to_id: Str,
  may_be_final: Bool,
) -> Bool {
  db.sheets.row((quiz_id, from_id)) is some(former)
    and former.members.get(student_id) is some(standing)
    and db.sheets.row((quiz_id, to_id)) is some(joined)
    and (from_id == to_id
      or (not facts.knows_tries(former, student_id)
        and former.members.size > 1
        and joined.members.size < max_team_size
        and (joined.tries.is_empty() or (may_be_final and standing != :answering))))
}

// A team that has made a try loses nobody, and gains nobody unless the teacher has agreed.
spec fn keeps_teams_that_tried(before: State, after: State, has_agreed: Bool) -> Bool {
  every key: (Text, Text) {
    if before.sheets.row(key) is some(was) and was.tries.size > 0 {
      every id: Text {
        facts.place_on(after, key, id) == was.members.get(id)
          or (has_agreed and not was.members.has(id))
      }
    }
  }
}

// The student is on the team `to_id` alone, just as they were, and nobody else's place changes in
// any quiz.
spec fn moves_just_them(
  before: State,
  after: State,
  quiz_id: Str,
  student_id: Str,
  to_id: Str,
) -> Bool {
  every from_id: Text {
    if facts.place_on(before, (quiz_id, from_id), student_id) is some(was) {
      every key: (Text, Text) {
        every id: Text {
          facts.place_on(after, key, id)
            == if key.0 != quiz_id or id != student_id {
              facts.place_on(before, key, id)
            } else if key.1 == to_id {
              some(was)
            } else {
              none
            }
        }
      }
    }
  }
}

spec fn is_placed(db: State, quiz_id: Str, team_id: Str, student_id: Str) -> Bool {
  db.quizzes.row(quiz_id) is some(quiz)
    and db.teams.row((quiz.class_id, team_id)) is not none
    and db.students.row((quiz.class_id, student_id))?.team_id == team_id
}
