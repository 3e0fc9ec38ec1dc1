// Plays generated lessons on the server and on a plain model of NOTES.md, and compares what
// everyone is shown. That covers the figures that no claim does.
import calls { Seen }
import sim
import server/scenarios { TestClient, kill, start }
import ./alone
import ./appeal { Status }
import ./appeals
import ./classroom { Classroom, classroom }
import ./main { play }
import ./quizzes
import ./results
import ./rulings
import ./running
import ./sheet { Standing }
import ./taking { Phase }
import ./together

with scenarios

// Ed has no team when the quiz opens.
type Who = ann | bo | cy | di | ed

table Side | title: Str {
  otters   | "Otters"
  herons   | "Herons"
}

type Position = Int where 0 <= it < 3
type Choice = Int where 0 <= it < 4

// These describe classroom.three_questions.
const key = [1, 2, 0]
const choice_counts = [4, 3, 2]

type Step =
  | answer(Who, Position, Choice)
  | hand_in(Who)
  | set_excused(Who, Bool)
  | add_ed(Side, Bool)
  | move(Who, Side, Bool)
  | press(Who, Position, Choice)
  | appeal(Who, Position, Choice)
  | close
  | set_accepted(Position, Choice, Bool)
  | decline(Side, Position)

// ## The model

// A team lists its members in the order of `arrival`.
data Member {
  who: Who,
  side: Side,
  arrival: Int,
  standing: Standing = :answering,
  answers: List<Size?> = [none, none, none],
}

data Press { by: Who, side: Side, question: Int, choice: Int }
data Plea { by: Who, side: Side, question: Int, choice: Int, is_declined: Bool = false }

data Model {
  members: List<Member>,
  arrivals: Int = 4,
  presses: List<Press> = [],
  pleas: List<Plea> = [],
  is_closed: Bool = false,
  accepted: List<(Int, Int)> = [],
}

fn Model.counts(self, question: Int, choice: Int?) -> Bool {
  choice is some(chosen) and (chosen == key[question] or @accepted.has((question, chosen)))
}

fn Model.was_right(self, member: Member, question: Int) -> Bool {
  @counts(question, member.answers[question].map(choice => Int(choice)))
}

fn Model.began_right(self, side: Side, question: Int) -> Bool {
  @counts(question, @first_choice(side, question))
}

fn Model.find_plea(self, side: Side, question: Int) -> Int? {
  @pleas.find_where(it => it.side == side and it.question == question)
}

fn Model.status(self, plea: Plea) -> Status {
  if @accepted.has((plea.question, plea.choice)) { return :upheld }
  if plea.is_declined { :declined("No.") } else { :waiting }
}

fn Model.team(self, side: Side) -> List<Member> {
  @members.filter(it => it.side == side).sorted_by(it => it.arrival)
}

fn Model.tried(self, side: Side, question: Int) -> List<Press> {
  @presses.filter(it => it.side == side and it.question == question)
}

fn Model.first_choice(self, side: Side, question: Int) -> Int? {
  @tried(side, question).first()?.choice
}

fn Model.has_solved(self, side: Side, question: Int) -> Bool {
  @tried(side, question).any(it => it.choice == key[question])
}

fn Model.has_begun(self, side: Side) -> Bool { @presses.any(it => it.side == side) }

fn Model.points(self, side: Side, question: Int) -> Int? {
  count = 1 + (try @tried(side, question).find_where(it => @counts(question, it.choice)))
  if count == choice_counts[question] { 0 } else { [5, 3, 2, 1][count - 1] }
}

fn Model.phase(self, member: Member) -> Phase {
  if @is_closed or [0, 1, 2].all(at => @has_solved(member.side, at)) { return :over }
  if member.standing == :answering { return :alone }
  if @team(member.side).any(it => it.standing == :answering) { :waiting } else { :together }
}

// Returns false if the step isn't allowed.
fn Model.apply(edit self, step: Step) -> Bool {
  if @is_closed != (step is :set_accepted(_, _, _) | :decline(_, _)) { return false }
  match step {
    :answer(who, question, choice) => {
      if @members.get(Int(who))?.standing != :answering { return false }
      if choice >= choice_counts[question] { return false }
      @members[Int(who)].answers[question] = choice
    }
    :hand_in(who) => {
      if @members.get(Int(who))?.standing != :answering { return false }
      @members[Int(who)].standing = :finished
    }
    :set_excused(who, is_excused) => {
      member = @members.get(Int(who)) else return false
      if member.standing == :finished or (not is_excused and @has_begun(member.side)) {
        return false
      }

      @members[Int(who)].standing = if is_excused { :excused } else { :answering }
    }
    :add_ed(side, is_excused) => {
      if @members.any(it => it.who == :ed) or (not is_excused and @has_begun(side)) { return false }
      @members.push(Member {
        who: :ed,
        side,
        arrival: @arrivals,
        standing: if is_excused { :excused } else { :answering },
      })

      @arrivals += 1
    }
    :move(who, side, has_agreed) => {
      member = copy @members.get(Int(who)) else return false
      if member.side == side { return true }
      if @has_begun(member.side) or @team(member.side).size == 1 { return false }
      if @has_begun(side) and (member.standing == :answering or not has_agreed) { return false }
      @members[Int(who)] = Member { ..member, side, arrival: @arrivals }
      @arrivals += 1
    }
    :press(who, question, choice) => {
      member = @members.get(Int(who)) else return false
      if @phase(member) != :together or choice >= choice_counts[question] { return false }
      if @has_solved(member.side, question) { return false }
      if @tried(member.side, question).any(it => it.choice == choice) { return false }
      @presses.push(Press { by: who, side: member.side, question, choice })
    }
    :appeal(who, question, choice) => {
      side = @members.get(Int(who))?.side else return false
      if not @has_solved(side, question) or @find_plea(side, question) is not none { return false }
      if choice == key[question] or not @tried(side, question).any(it => it.choice == choice) {
        return false
      }

      @pleas.push(Plea { by: who, side, question, choice })
    }
    :close => @is_closed = true
    :set_accepted(question, choice, is_accepted) => {
      if choice == key[question] or choice >= choice_counts[question] { return false }
      @accepted.retain(it => it.0 != question or it.1 != choice)
      if is_accepted { @accepted.push((question, choice)) }
    }
    :decline(side, question) => {
      at = @find_plea(side, question) else return false
      if @status(@pleas[at]) != :waiting { return false }
      @pleas[at].is_declined = true
    }
  }

  true
}

// ## The server beside it

// `clients` is in the order of `Who`.
data Lesson { room: Classroom, quiz: Text, clients: List<TestClient>, model: Model }

fn Lesson.new() -> Lesson {
  room = classroom()
  Lesson {
    quiz: room.open_quiz(),
    clients: [room.ann, room.bo, room.cy, room.di, room.newcomer("ed")],
    room,
    model: Model {
      members: Who.all[..4].map(who => Member {
        who,
        side: Side.all[Int(who) / 2],
        arrival: Int(who),
      }),
    },
  }
}

fn Lesson.run(edit self, step: Step) {
  reply = @send(step)
  if @model.apply(step) { expect reply.status() == 200 } else { expect 400 <= reply.status() < 500 }
}

fn Lesson.send(self, step: Step) -> scenarios.Reply {
  match step {
    :answer(who, question, choice) =>
      @clients[Int(who)].post_call(Server.alone.answer(@quiz, question, choice))
    :hand_in(who) => {
      answers = @model.members.get(Int(who))?.answers else [none, none, none]
      @clients[Int(who)].post_call(Server.alone.hand_in(@quiz, Seen.of(answers)))
    }
    :set_excused(who, is_excused) => {
      team_id = @room.team_id((@model.members.get(Int(who))?.side else :otters).title)
      @room.tess.post_call(
        Server.running.set_excused(@quiz, team_id, @room.student_id(who.name), is_excused)
      )
    }
    :add_ed(side, is_excused) => @room.tess.post_call(
      Server.running.add_latecomer(
        @quiz,
        @room.team_id(side.title),
        @room.student_id("ed"),
        is_excused,
      )
    )
    :move(who, side, has_agreed) =>
      @room.tess.post_call(@room.moving(@quiz, who.name, side.title, has_agreed))
    :press(who, question, choice) => {
      seen = @model.presses.count(it => @model.members.get(Int(who))?.side == it.side)
      @clients[Int(who)].post_call(Server.together.try_choice(@quiz, question, choice, seen))
    }
    :appeal(who, question, choice) =>
      @clients[Int(who)].post_call(Server.appeals.send(@quiz, question, choice, "Why not?"))
    :close => @room.tess.post_call(Server.running.close(@quiz))
    :set_accepted(question, choice, is_accepted) =>
      @room.tess.post_call(Server.rulings.set_accepted(@quiz, question, choice, is_accepted))
    :decline(side, question) => @room.tess.post_call(
      Server.rulings.decline(@quiz, @room.team_id(side.title), question, "No.")
    )
  }
}

fn Lesson.check_student(self, member: Member) {
  (shown, side) = (@clients[Int(member.who)].send(Server.taking.quiz(@quiz)), member.side)
  expect shown.team_name == side.title
  expect shown.phase == @model.phase(member) and shown.standing == member.standing
  expect shown.team.map(it => (it.name, it.standing))
    == @model.team(side).map(it => (Text(it.who.name), it.standing))
  expect shown.questions.map(it => it.own_answer) == member.answers
  for at, question in shown.questions {
    expect question.tries.map(it => "{it.by} {it.choice}")
      == @model.tried(side, at).map(it => "{it.by.name} {it.choice}")
    expect question.points == @model.points(side, at)
    expect (question.solution?.right == key[at])
      == (@model.is_closed or @model.has_solved(side, at))
    expect (question.solution?.accepted else []).map(choice => Int(choice))
      == @model.accepted.filter(it => it.0 == at).map(it => it.1).sorted()
    expect question.appeal.map(it => (it.by, Int(it.choice), it.status))
      == @model.find_plea(side, at).map(found => {
        plea = @model.pleas[found]
        (Text(plea.by.name), plea.choice, @model.status(plea))
      })
  }

  expect (shown.score is not none) == (shown.phase == :over)
  score = shown.score else return
  own_score = [0, 1, 2].count(at => @model.was_right(member, at))
  expect score.alone == if member.standing == :excused { none } else { some(Int(own_score)) }
  expect score.first_tries == [0, 1, 2].count(at => @model.began_right(side, at))
}

fn Lesson.check_progress(self, side: Side) {
  team = copy @room.tess.send(Server.running.progress(@quiz)).teams[Int(side)]
  expect team.has_tried == @model.has_begun(side)
  expect team.solved == [0, 1, 2].count(at => @model.has_solved(side, at))
  expect team.members.map(it => (it.standing, it.answered)) == @model.team(side)
    .map(it => (it.standing, Int(it.answers.count(answer => answer is not none))))
}

fn Lesson.check_breakdown(self) {
  handed_in = @model.members.filter(it => it.standing == :finished)
  for at, question in @room.tess.send(Server.results.of_quiz(@quiz)).questions {
    for choice, counted in question.choices {
      expect counted.students == handed_in.count(it => it.answers[at] == choice)
      expect counted.teams == Side.all.count(side => @model.first_choice(side, at) == choice)
    }

    for side in Side.all {
      papers = handed_in.filter(it => it.side == side)
      were_all_wrong = not papers.is_empty() and not papers.any(it => @model.was_right(it, at))
      expect question.worked_out_by.has(side.title)
        == (were_all_wrong and @model.began_right(side, at))
    }
  }
}

fn Lesson.check_appeals(self) {
  listed = @room.tess.send(Server.rulings.appealed(@quiz)).flat_map(question => {
    question.appeals.map(
      it => (Int(question.position), it.team, it.sent.by, Int(it.sent.choice), it.sent.status)
    )
  })

  expect listed == @model.pleas
    .sorted_by(it => (it.question, Int(it.side)))
    .map(it => (it.question, Text(it.side.title), Text(it.by.name), it.choice, @model.status(it)))
  expect @room.tess.send(Server.running.progress(@quiz)).appeal_count == @model.pleas.size
  expect @room.tess.send(Server.quizzes.list(@room.id))[0].waiting_appeals
    == @model.pleas.count(it => @model.status(it) == :waiting)
}

fn Lesson.check_screens(self) {
  for member in @model.members { @check_student(member) }
  for side in Side.all { @check_progress(side) }
  @check_breakdown()
  @check_appeals()
}

// Steps that were all equally likely would seldom open a sheet, let alone finish it. So answers are
// likelier early in the lesson, and presses later.
fn any_step(minute: Int) -> Step {
  who = sim.one_of(Who.all)
  (question, choice) = (Position(Sim.below(3)), Choice(Sim.below(4)))
  match Sim.below(10 + minute) {
    0..=9 => :answer(who, question, choice)
    10 => :add_ed(sim.one_of(Side.all), Sim.below(2) == 0)
    11..=13 => :set_excused(who, Sim.below(3) > 0)
    25..=36 => :hand_in(who)
    else => :press(who, question, choice)
  }
}

fn any_move() -> Step {
  :move(sim.one_of(Who.all), sim.one_of(Side.all), Sim.below(2) == 0)
}

// An appeal or a ruling, whether or not the quiz is at the stage for it.
fn any_argument() -> Step {
  (question, choice) = (Position(Sim.below(3)), Choice(Sim.below(4)))
  match Sim.below(6) {
    0..=2 => :appeal(sim.one_of(Who.all), question, choice)
    3..=4 => :set_accepted(question, choice, Sim.below(3) > 0)
    else => :decline(sim.one_of(Side.all), question)
  }
}

test "everyone is shown what a plain model of the lesson says" (_seed: sim.Seed) {
  set_time_limit(5m)
  play(() => {
    var lesson = Lesson()
    for minute in 0..20 + Sim.below(120) {
      lesson.run(any_step(minute))
      if Sim.below(8) == 0 { lesson.run(any_move()) }
      if minute > 40 { lesson.run(any_argument()) }
      if minute % 10 == 0 { lesson.check_screens() }
    }

    lesson.run(:close)
    for minute in 0..40 {
      lesson.run(any_argument())
      if minute % 10 == 0 { lesson.check_screens() }
    }

    kill()
    start([])
    for _ in 0..10 { lesson.run(any_step(40)) }
    lesson.run(any_move())
    lesson.check_screens()
  })
}
