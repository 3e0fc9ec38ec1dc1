// A teacher places a class's students in teams.
import calls { Edit }
import random
import unicode
import extra/text_order
import server/backend { After, Tx, User }
import ../share/limits { max_team_size }
import ./access
import ./account
import ./classes { Title }
import ./facts
import ./state { State, Student, Team }

pub type TeamSize = Int where 2 <= it <= max_team_size, "Choose a size from 2 to 8."

pub data ListedTeam { key id: Text, name: Title }
pub data ListedStudent { key id: Text, name: Text, team_id: Text? }
pub data Roster { teams: List<ListedTeam>, students: List<ListedStudent> }

export query roster(user: User, db: State, class_id: Text) -> Roster {
  _ = access.taught_class(db, user, class_id)
  Roster { teams: teams_of(db, class_id), students: students_of(db, class_id) }
}

pub fn teams_of(db: State, class_id: Str) -> List<ListedTeam> {
  claim every id: Text {
    (db.teams.row((class_id, id)) is not none) == any listed in result { listed.id == id }
  }

  db.teams.all()
    .under(class_id)
    .to_list()
    .map(((key, saved)) => ListedTeam { id: key.1, name: saved.name })
}

pub fn students_of(db: State, class_id: Str) -> List<ListedStudent> {
  claim every listed in result {
    db.students.row((class_id, listed.id)) is some(saved) and saved.team_id == listed.team_id
  }

  claim every id: Text {
    if db.students.row((class_id, id)) is not none {
      any listed in result { listed.id == id }
    }
  }

  var students = db.students.all().under(class_id).to_list().map(((key, saved)) => {
    ListedStudent { id: key.1, name: account.name_of(db, key.1), team_id: saved.team_id }
  })

  text_order.sort_by(edit students, student => student.name)
  students
}

export mutation add(user: User, edit db: State, edit tx: Tx, class_id: Text) -> Text {
  _ = access.taught_class(db, user, class_id)
  add_team(edit db, edit tx, class_id)
}

export mutation rename(
  user: User,
  edit db: State,
  class_id: Text,
  team_id: Text,
  change: Edit<Title>,
) -> Title {
  name = change.over(access.taught_team(db, user, class_id, team_id).name)
  if teams_of(db, class_id).any(other => other.id != team_id and has_name(other, name)) {
    fail calls.invalid("Another team already has that name.")
  }

  db.teams.put((class_id, team_id), Team { name })
  name
}

// Its members stay in the class, with no team.
export mutation delete(user: User, edit db: State, class_id: Text, team_id: Text) {
  _ = access.taught_team(db, user, class_id, team_id)
  for key in db.students.all().under(class_id).keys() {
    if db.students.get(key)?.team_id == team_id { db.students.put(key, Student {}) }
  }

  db.teams.remove((class_id, team_id))
}

export mutation place(
  user: User,
  edit db: State,
  class_id: Text,
  student_id: Text,
  team_id: Text?,
) {
  student = access.taught_student(db, user, class_id, student_id)
  if team_id is some(id) and student.team_id != id {
    team = access.taught_team(db, user, class_id, id)
    if size_of(db, id) >= max_team_size { fail full_team(team.name) }
  }

  db.students.put((class_id, student_id), Student { team_id })
}

pub fn full_team(name: Str) -> calls.CallError {
  calls.invalid("{name} is full. A team has at most {max_team_size} students.")
}

export mutation remove_student(user: User, edit db: State, class_id: Text, student_id: Text) {
  var class = access.taught_class(db, user, class_id)
  _ = access.taught_student(db, user, class_id, student_id)
  check_not_awaited(db, class_id, student_id)
  db.students.remove((class_id, student_id))
  class.barred.push(student_id)
  db.classes.put(class_id, class)
}

fn check_not_awaited(db: State, class_id: Str, student_id: Str) {
  claim fails == any key: (Text, Text) { facts.awaits(db, class_id, key, student_id) }

  quizzes = db.quizzes.all_with_key(it => it.class, class_id).to_list()
  for done, (quiz_id, quiz) in quizzes {
    invariant every key: (Text, Text) {
      every at in 0..done {
        key.0 != quizzes[at].0 or not facts.awaits(db, class_id, key, student_id)
      }
    }

    (_, sheet) = db.sheet_of(quiz_id, student_id) else continue
    if quiz.stage == :open and sheet.members.get(student_id) == :answering {
      fail calls.invalid("Their team is waiting for them in {quiz.title}. Excuse them there first.")
    }
  }
}

// Deals out everyone who has no team, at random, and adds teams to keep them at about `size`.
// Nobody who already has a team is moved.
export mutation deal(_user: User, class_id: Text, size: TeamSize) -> After<Deal, ()> {
  After(Deal { class_id, size, seed: Random.below(1 << 50) })
}

data Deal { class_id: Text, size: TeamSize, seed: Int }

Deal is backend.Change {
  fn save(self, user: User, edit db: State, edit tx: Tx) {
    _ = access.taught_class(db, user, @class_id)
    @place_students(edit db, edit tx)
  }
}

fn Deal.place_students(self, edit db: State, edit tx: Tx) {
  var unplaced = students_of(db, @class_id).filter(student => student.team_id is none)
  headcounts = teams_of(db, @class_id).map(team => size_of(db, team.id))
  for _ in 0..teams_to_add(headcounts, unplaced.size, @size) {
    _ = add_team(edit db, edit tx, @class_id)
  }

  var rng = random.new(@seed)
  rng.shuffle(edit unplaced)
  teams = teams_of(db, @class_id)
  for student in unplaced {
    smallest = teams.min_by(team => size_of(db, team.id)) else panic("a team was added for them")
    _ = db.students.update((@class_id, student.id), saved => { saved.team_id = smallest.id })
  }
}

// A team isn't added for just one student, unless there's no room for them elsewhere.
fn teams_to_add(headcounts: [Int], unplaced: Size, size: TeamSize) -> Int {
  // With one team fewer, someone would be left over once every team had been filled to `size`.
  claim result == 0
    or (result - 1) * size + headcounts.sum(count => max(size - count, 0)) < unplaced

  wanted = left_over(headcounts, unplaced, size).ceil_div(size)
  pairs = left_over(headcounts, unplaced, 2) / 2
  unavoidable = left_over(headcounts, unplaced, max_team_size).ceil_div(max_team_size)
  max(min(wanted, pairs), unavoidable)
}

// How many still have no team, once each smaller team has been filled to `size`.
fn left_over(headcounts: [Int], unplaced: Size, size: Int) -> Int {
  max(unplaced - headcounts.sum(count => max(size - count, 0)), 0)
}

fn size_of(db: State, team_id: Str) -> Int { db.students.count_by(it => it.team, team_id) }

const animals: [Title] = [
  "Otters", "Herons", "Foxes", "Badgers", "Lynxes", "Ravens", "Dolphins", "Wolves",
  "Puffins", "Geckos", "Bison", "Kestrels", "Meerkats", "Narwhals", "Ibexes", "Tapirs",
]

fn add_team(edit db: State, edit tx: Tx, class_id: Str) -> Text {
  id = tx.new_id()
  db.teams.insert((class_id, id), Team { name: unused_name(teams_of(db, class_id)) })
  id
}

fn unused_name(teams: [ListedTeam]) -> Title {
  for animal in animals {
    if not teams.any(team => has_name(team, animal)) { return animal }
  }

  var number = teams.size + 1
  while teams.any(team => has_name(team, "Team {number}")) { number += 1 }
  Title.of("Team {number}") else panic("a number is short enough")
}

fn has_name(team: ListedTeam, name: Str) -> Bool {
  unicode.name_key(team.name) == unicode.name_key(name)
}
