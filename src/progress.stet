// How far each student and team has got in a quiz, as its teacher follows it.
import ./access { Teaching }
import ./account
import ./sheet { Standing }
import ./state { State }
import ./teams { ListedStudent }

pub data MemberProgress {
  key id: Text,
  name: Text,
  standing: Standing,
  answered: Int,
  is_in_class: Bool,
  has_seen_tries: Bool,
}

pub data TeamProgress {
  key id: Text,
  name: Text,
  members: List<MemberProgress>,
  has_tried: Bool,
  solved: Int,
}

// This has no answers or scores, so that it can be shown to the room. `left_out` are the students
// who are on none of the quiz's teams, or for a draft, those who would be if it were opened now.
pub data Progress { teams: List<TeamProgress>, left_out: List<ListedStudent>, appeal_count: Int }

pub fn Progress.new(db: State, teaching: Teaching) -> Progress {
  students = teams.students_of(db, teaching.quiz.class_id)
  Progress {
    teams: teaching.sheets(db).map((id, team) => TeamProgress {
      id,
      name: team.team_name,
      members: team.members.map((student_id, standing) => MemberProgress {
        id: student_id,
        name: account.name_of(db, student_id),
        standing,
        answered: teaching.answers(db, student_id).size,
        is_in_class: db.students.has((teaching.quiz.class_id, student_id)),
        has_seen_tries: team.has_seen_tries(student_id),
      }),
      has_tried: team.has_tried(),
      solved: team.solved_count(),
    }),
    left_out: students.filter(student => if teaching.quiz.stage == :draft {
      student.team_id is none
    } else {
      db.sheet_of(teaching.quiz_id, student.id) is none
    }),
    appeal_count: db.appeals.count_under(teaching.quiz_id),
  }
}
