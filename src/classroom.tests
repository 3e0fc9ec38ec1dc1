// The class that most scenes start from. Tess teaches it, Ann and Bo are the Otters, and Cy and Di
// are the Herons.
import calls { Seen }
import tasks
import test_tabs { BrowserTab, css }
import server/scenarios { TestClient }
import ./account { joined }
import ./alone
import ./appeal { Reason }
import ./appeals
import ./classes
import ./people { invited }
import ./question { QuestionForm }
import ./quizzes
import ./rulings
import ./running
import ./studying
import ./taking
import ./teams
import ./together
import ./writing

pub data Classroom {
  id: Text,
  tess: TestClient,
  ann: TestClient,
  bo: TestClient,
  cy: TestClient,
  di: TestClient,
}

pub fn classroom() -> Classroom {
  (tess, _) = invited("tess", :teacher)
  id = tess.send(Server.classes.create("Biology"))
  code = tess.send(Server.classes.one(id)).code
  room = Classroom {
    id,
    tess,
    ann: student("ann", code),
    bo: student("bo", code),
    cy: student("cy", code),
    di: student("di", code),
  }

  for _ in 0..2 { _ = tess.send(Server.teams.add(id)) }
  for name in ["ann", "bo"] { room.place(name, "Otters") }
  for name in ["cy", "di"] { room.place(name, "Herons") }
  room
}

fn student(name: Str, code: Str) -> TestClient {
  client = joined(name)
  client.send(Server.studying.join(code))
  client
}

pub fn Classroom.code(self) -> Text { @tess.send(Server.classes.one(@id)).code }

// Someone who has joined the class, and has no team.
pub fn Classroom.newcomer(self, name: Str) -> TestClient { student(name, @code()) }

pub fn Classroom.roster(self) -> teams.Roster { @tess.send(Server.teams.roster(@id)) }

pub fn Classroom.student_id(self, name: Str) -> Text {
  @roster().students.first_where(it => it.name == name)?.id else panic("no such student")
}

pub fn Classroom.team_id(self, name: Str) -> Text {
  @roster().teams.first_where(it => it.name == name)?.id else panic("no such team")
}

pub fn Classroom.place(self, name: Str, team: Str) {
  @tess.send(Server.teams.place(@id, @student_id(name), @team_id(team)))
}

// The right answers are B, C and A.
pub const three_questions: List<QuestionForm> = [
  QuestionForm {
    prompt: "Which is a mammal?",
    choices: ["Shark", "Whale", "Trout", "Squid"],
    right: 1,
    explanation: "Whales nurse their young.",
  },
  QuestionForm { prompt: "Which is an insect?", choices: ["Spider", "Tick", "Ant"], right: 2 },
  QuestionForm { prompt: "Is a bat blind?", choices: ["No", "Yes"], right: 0 },
]

// Writes a quiz that has those questions, and returns its id.
pub fn Classroom.draft(self) -> Text {
  quiz = @tess.send(Server.quizzes.create(@id, "Animals"))
  for typed in three_questions { @tess.send(Server.writing.add(quiz, typed)) }
  quiz
}

pub fn Classroom.open_quiz(self) -> Text {
  quiz = @draft()
  @tess.send(Server.running.open(quiz))
  quiz
}

pub fn Classroom.set_excused(self, quiz: Str, name: Str, is_excused: Bool) {
  for team in @tess.send(Server.running.progress(quiz)).teams {
    member = team.members.first_where(it => it.name == name) else continue
    @tess.send(Server.running.set_excused(quiz, team.id, member.id, is_excused))
  }
}

pub fn Classroom.add_latecomer(self, quiz: Str, name: Str, team: Str, is_excused: Bool = false) {
  @tess.send(Server.running.add_latecomer(quiz, @team_id(team), @student_id(name), is_excused))
}

pub fn Classroom.moving(
  self,
  quiz: Str,
  name: Str,
  team: Str,
  may_be_final: Bool = false,
) -> calls.ExportCall<()> {
  Server.running.move_student(quiz, @team_id(team), @student_id(name), may_be_final)
}

pub fn Classroom.move(self, quiz: Str, name: Str, team: Str, may_be_final: Bool = false) {
  @tess.send(@moving(quiz, name, team, may_be_final))
}

// `letters` has an answer for each question, or a hyphen to leave it blank.
pub fn hand_in_with(client: TestClient, quiz: Str, letters: Str) {
  answers = letters.bytes.map(letter => "ABCDE".bytes.find(letter).map(at => Size(at)))
  for position, answer in answers {
    if answer is some(choice) { client.send(Server.alone.answer(quiz, position, choice)) }
  }

  client.send(Server.alone.hand_in(quiz, Seen.of(answers)))
}

// `words` has a word for each question, whose letters are tried in turn. A hyphen skips one.
pub fn try_choices(client: TestClient, quiz: Str, words: Str) {
  for position, word in words.split(' ').list() {
    for letter in word.bytes {
      choice = "ABCDE".bytes.find(letter) else continue
      seen = client.send(Server.taking.quiz(quiz)).try_count
      client.send(Server.together.try_choice(quiz, position, choice, seen))
    }
  }
}

// Reads a name such as "1A" as the positions of a question and one of its choices.
pub fn choice_at(name: Str) -> (Size, Size) { (Size(name[0] - '1'), Size(name[1] - 'A')) }

pub fn appeal_for(quiz: Str, name: Str, reason: Reason = "We disagree.") -> calls.ExportCall<()> {
  (question, choice) = choice_at(name)
  Server.appeals.send(quiz, question, choice, reason)
}

pub fn accepting(quiz: Str, name: Str, is_accepted: Bool = true) -> calls.ExportCall<()> {
  (question, choice) = choice_at(name)
  Server.rulings.set_accepted(quiz, question, choice, is_accepted)
}

// Sends the calls all at the same time, and returns whether each was accepted.
pub fn at_once(sent: [(TestClient, calls.ExportCall<()>)]) -> List<Bool> {
  replies =
    simulate(only: [], () => tasks.map_index(sent.size, i => sent[i].0.post_call(sent[i].1)))
  expect replies.all(reply => reply.status() is 200 | 400)
  replies.map(reply => reply.status() == 200)
}

// ## A quiz of three teams

pub data Lesson { room: Classroom, quiz: Text, ed: TestClient, flo: TestClient, gus: TestClient }

// Ed, Flo and Gus join the class, and then a quiz is opened. The two lists say which of them join
// the Otters and which are the Foxes. Anyone else has no team.
pub fn Lesson.new(more_otters: [Str] = [], foxes: [Str] = ["flo", "gus"]) -> Lesson {
  room = classroom()
  (ed, flo, gus) = (room.newcomer("ed"), room.newcomer("flo"), room.newcomer("gus"))
  _ = room.tess.send(Server.teams.add(room.id))
  for name in more_otters { room.place(name, "Otters") }
  for name in foxes { room.place(name, "Foxes") }
  Lesson { quiz: room.open_quiz(), room, ed, flo, gus }
}

// Opens one of the quiz's screens for Tess.
pub fn Lesson.desk(self, screen: Str = "progress") -> BrowserTab {
  @room.tess.open_tab("/quizzes/{@quiz}/{screen}")
}

// Each team has missed the first question, and the Herons the third too. Ed is an excused Otter,
// and Flo is the only Fox.
pub fn played() -> Lesson {
  lesson = Lesson(more_otters: ["ed"], foxes: ["flo"])
  Lesson { room, quiz, flo, .. } = lesson
  room.set_excused(quiz, "ed", true)
  hand_in_with(room.ann, quiz, "ACB")
  hand_in_with(room.bo, quiz, "BAA")
  hand_in_with(room.cy, quiz, "BCB")
  hand_in_with(room.di, quiz, "AAA")
  hand_in_with(flo, quiz, "A--")
  try_choices(room.ann, quiz, "AB C A")
  try_choices(room.cy, quiz, "CAB C BA")
  try_choices(flo, quiz, "A")
  lesson
}

// ## Scores and the CSV
// A row is its cells with commas between them, as in "ann,ann@example.com,Otters,Handed in,1,2,10".

pub fn shown_scores(desk: BrowserTab) -> List<Text> {
  desk.texts(css("tbody :is(th, td)")).chunks(7).map(cells => cells.join(","))
}

// The first row has the columns' titles.
pub fn downloaded_scores(desk: BrowserTab) -> List<Text> {
  desk.click("Download CSV")
  file = desk.downloads().last() else panic("it was downloaded")
  file.text().replace("\"", "").lines().map(line => Text(line))
}

// Checks that Scores shows just these rows, and that its download has them too.
pub fn check_scores(desk: BrowserTab, rows: [Text]) {
  expect shown_scores(desk) == rows
  expect downloaded_scores(desk)[1..].sorted() == rows
}
