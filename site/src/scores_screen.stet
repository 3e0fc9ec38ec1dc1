// Every student's score beside their team's, to sort, search and download.
import browser
import csv
import fields
import icons { Icon }
import extra/data_table { DataTable }
import ../../share/points { full_points }
import ../../src/emails
import ../../src/quizzes
import ../../src/results { TeamResult }
import ../../src/sheet { Standing }
import ./quiz_layout { QuizLayout }

pub data ScoreRow {
  id: Text,
  student: Text,
  email: Text,
  team: Text,
  status: Text,
  alone: Int?,
  first_tries: Int,
  points: Int,
}

pub ScoreRow is fields.Fields

view ScoresScreen(quiz_id: Text) at "/quizzes/{quiz_id}/scores" in QuizLayout {
  live quiz = await Server.quizzes.one(quiz_id)
  live outcome = await Server.results.of_quiz(quiz_id)
  live addresses = await Server.emails.in_quiz(quiz_id)
  live rows = @outcome.teams.flat_map(team => score_rows(team, @addresses))
  live columns = score_columns(@quiz.question_count)
  live table = data_table.table(@rows, row => row.id, @columns, default_sort: "student")

  <DataTable
    table={@table}
    class="scores"
    label="Scores"
    empty="Scores will appear once the quiz is open."
  >
    view buttons() {
      <button on.click={Files.download(File([as_csv(@columns, @rows)], "{@quiz.title}.csv"))}>
        <Icon name={icons.download}/>"Download CSV"
      </button>
    }
  </DataTable>
}

fn score_columns(question_count: Int) -> List<data_table.Column> {
  [
    data_table.column("student", "Student"),
    data_table.column("email", "Email", cell_class: "email"),
    data_table.column("team", "Team", filter: true),
    data_table.column("status", "Status"),
    data_table.column("alone", "Right alone (of {question_count})"),
    data_table.column("first_tries", "Team's first tries (of {question_count})"),
    data_table.column("points", "Team's points (of {full_points * question_count})"),
  ]
}

fn score_rows(team: TeamResult, addresses: Map<Text, Text>) -> List<ScoreRow> {
  team.members.map(member => ScoreRow {
    id: member.id,
    student: member.name,
    email: addresses.get(member.id) else "",  // A latecomer's can come a moment after their row.
    team: team.name,
    status: status_of(member.standing),
    alone: member.right,
    first_tries: team.right_first_time,
    points: team.points,
  })
}

table status_of(standing: Standing) -> Str {
  :answering => "Not handed in"
  :finished  => "Handed in"
  :excused   => "Excused"
}

// Students choose their own names and addresses, so this uses the writer that keeps one from
// running as a formula.
fn as_csv(columns: [data_table.Column], rows: [ScoreRow]) -> Text {
  var file = csv.Writer.for_people(',', [:words, :words, :words])
  file.write_row(columns.map(column => column.label))
  for row in rows {
    alone = row.alone.map(score => "{score}") else ""
    file.write_row([
      row.student,
      row.email,
      row.team,
      row.status,
      alone,
      "{row.first_tries}",
      "{row.points}",
    ])
  }

  "\u{feff}{file.take_text()}"  // Excel needs this mark to read accents.
}
