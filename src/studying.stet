// The classes that a student is in.
import extra/text_order
import server/backend { User }
import ./access
import ./account
import ./join_code
import ./state { State, Student }
import ./taking { Phase }

pub data OwnTeam { name: Text, members: List<Text> }

// `other_team` names the student's team in this quiz, unless that's their team in the class.
pub data OwnQuiz { key id: Text, title: Text, phase: Phase, other_team: Text? }

pub data JoinedClass {
  key id: Text,
  name: Text,
  teacher: Text,
  team: OwnTeam?,
  quizzes: List<OwnQuiz>,
}

export query joined(user: User, db: State) -> List<JoinedClass> {
  access.joined_classes(db, user).map((id, class) => JoinedClass {
    id,
    name: class.name,
    teacher: account.name_of(db, class.teacher_id),
    team: own_team(db, id, user.id),
    quizzes: own_quizzes(db, user, id),
  })
}

// The newest comes first.
fn own_quizzes(db: State, user: User, class_id: Str) -> List<OwnQuiz> {
  ids = db.quizzes.all_with_key(it => it.class, class_id).reversed().keys()
  team_id = db.students.get((class_id, user.id))?.team_id
  ids.filter_map(id => {
    seat = try access.find_seat(db, user, id)
    some(OwnQuiz {
      id,
      title: seat.quiz.title,
      phase: taking.phase_of(db, seat),
      other_team: if seat.team_id == team_id { none } else { seat.sheet.team_name },
    })
  })
}

fn own_team(db: State, class_id: Str, student_id: Str) -> OwnTeam? {
  team_id = try db.students.get((class_id, student_id))?.team_id
  team = try db.teams.get((class_id, team_id))
  var members =
    db.students.all_with_key(it => it.team, team_id).map(row => account.name_of(db, row.key().1))
  text_order.sort_by(edit members, name => name)
  OwnTeam { name: team.name, members }
}

// Joining again changes nothing, so a student who enters the code twice keeps their team.
export mutation join(user: User, edit db: State, code: Text) {
  // It only lets them into the class that has this code, and not if they were removed from it.
  claim every place: (Text, Text) {
    identical(db.students.row(place), (old db).students.row(place))
      or (db.classes.row(place.0) is some(class)
        and class.code == join_code.read(code)
        and not class.barred.has(place.1))
  }

  key = (access.class_to_join(db, user, join_code.read(code)), user.id)
  if not db.students.has(key) { db.students.insert(key, Student {}) }
}
