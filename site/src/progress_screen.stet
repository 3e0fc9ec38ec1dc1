// How far each student and team has got. It has no answers or scores, so it can be projected.
import avatar { Avatar }
import icons { Icon }
import widgets/dialog
import widgets/menus
import widgets/toasts
import ../../src/progress { MemberProgress, Progress, TeamProgress }
import ../../src/quizzes { TaughtQuiz }
import ../../src/running
import ./quiz_layout { QuizLayout }

data Move { member: MemberProgress, to: TeamProgress }

view ProgressScreen(quiz_id: Text) at "/quizzes/{quiz_id}/progress" in QuizLayout {
  live quiz = await Server.quizzes.one(quiz_id)
  live progress = await Server.running.progress(quiz_id)

  // This is here because a move takes the member's row away.
  action move(chosen: Move) {
    overlap if running

    Move { member, to } = chosen

    // The server says when to ask, since this page may not have shown the team's first try yet.
    await Server.running.move_student(quiz_id, to.id, member.id) catch refusal {
      if refusal.code != "final_move" { fail refusal }
      detail = "That team has made a try, so this is final. They'll see its answers, may change its verdict, and can't be moved again."
      if not await dialog.confirm("Move {member.name} to {to.name}?", detail, accept: "Move them") {
        return
      }

      await Server.running.move_student(quiz_id, to.id, member.id, may_be_final: true)
    }

    toasts.show("{member.name} is with {to.name} for this quiz.")
    Window.focus("move-{member.id}")
  }

  <Totals teams={@progress.teams} question_count={@quiz.question_count}/>
  <p class="muted">"{@progress.appeal_count.with_noun("appeal has", "appeals have")} come in."</p>
  if @quiz.stage == :open and not @progress.left_out.is_empty() {
    <Latecomers quiz_id={quiz_id} progress={@progress}/>
  }
  <ul class="tiles teams">
    for team in @progress.teams {
      <TeamCard quiz={@quiz} team={team} teams={@progress.teams} on.move={move(value)}/>
    }
  </ul>
}

view Totals(teams: List<TeamProgress>, question_count: Int) {
  live expected = teams.flat_map(team => team.members).filter(member => member.standing != :excused)

  <dl class="stats">
    <div>
      <dt>"Students handed in"</dt>
      <dd>"{@expected.count(member => member.standing == :finished)} of {@expected.size}"</dd>
    </div>
    <div>
      <dt>"Team sheets opened"</dt>
      <dd>"{teams.count(team => waiting_count(team) == 0)} of {teams.size}"</dd>
    </div>
    <div>
      <dt>"Teams finished"</dt>
      <dd>"{teams.count(team => team.solved == question_count)} of {teams.size}"</dd>
    </div>
  </dl>
}

fn waiting_count(team: TeamProgress) -> Int { team.members.count(it => it.standing == :answering) }

view Latecomers(quiz_id: Text, progress: Progress) {
  <div class="alert warning row latecomers">
    <span>"Not on a team in this quiz:"</span>
    for student in progress.left_out {
      <menus.Menu aria-label="Add {student.name}" class="small">
        view label() { <Icon name={icons.user_plus}/> {student.name} }
        for team in progress.teams {
          <AddToTeam quiz_id={quiz_id} team={team} student_id={student.id}/>
        }
      </menus.Menu>
    }
  </div>
}

view AddToTeam(quiz_id: Text, team: TeamProgress, student_id: Text) {
  // The offer is fixed when its menu opens, so that it can't turn into an excuse under a finger.
  var is_excused = team.has_tried

  <menus.MenuItem
    on.click={Server.running.add_latecomer(quiz_id, team.id, student_id, @is_excused)}
  >
    if @is_excused { "Add to {team.name}, as excused" } else { "Add to {team.name}" }
  </menus.MenuItem>
}

view TeamCard(quiz: TaughtQuiz, team: TeamProgress, teams: List<TeamProgress>, on.move: Move) {
  live others = teams.filter(other => other.id != team.id)

  <li class="card team" aria-label={team.name}>
    <header>
      <h2>{team.name}</h2>
      if team.solved == quiz.question_count {
        <span class="badge success">"Finished"</span>
      } else if quiz.stage == :closed {
        <span class="badge">"Didn't finish"</span>
      } else if waiting_count(team) > 0 {
        <span class="badge warning">"Waiting for {waiting_count(team)}"</span>
      } else {
        <span class="badge primary">"Working together"</span>
      }
    </header>
    <ul>
      for member in team.members {
        <MemberRow quiz={quiz} team={team} member={member}>
          if quiz.stage == :open and member.is_in_class and not @others.is_empty() {
            <MoveMenu member={member} others={@others} on.move={on.move(value)}/>
          }
        </MemberRow>
      }
    </ul>
    <footer>
      <progress
        value={team.solved}
        max={quiz.question_count}
        aria-label="Solved by {team.name}"
      ></progress>
      <small>"{team.solved} of {quiz.question_count} solved"</small>
    </footer>
  </li>
}

view MemberRow(quiz: TaughtQuiz, team: TeamProgress, member: MemberProgress, children: view()) {
  live is_excused = member.standing == :excused
  live verb = if @is_excused { "Wait for" } else { "Excuse" }
  live may_change = quiz.stage == :open
    and member.is_in_class
    and member.standing != :finished
    and not member.has_seen_tries

  action set_excused(to: Bool) {
    skip if running

    if to and member.answered > 0 {
      detail = "They've answered {member.answered.with_noun("question")}, which won't count. For a score of their own, they have to hand in."
      if not await dialog.confirm("Excuse {member.name}?", detail, accept: "Excuse them") { return }
    }

    await Server.running.set_excused(quiz.id, team.id, member.id, to)
  }

  <li class="member">
    <Avatar name={member.name}/>
    <div>
      {member.name}
      match member.standing {
        :answering => <small class="answering">
          "{member.answered} of {quiz.question_count} answered"
        </small>
        :finished => <small class="finished">"Handed in"</small>
        :excused => <small>"Excused"</small>
      }
    </div>
    if @may_change {
      <button
        class="small"
        aria-label="{@verb} {member.name}"
        on.click={set_excused(not @is_excused)}
      >
        if @is_excused { "Wait for them" } else { "Excuse" }
      </button>
    }
    children()
  </li>
}

// Every other team is offered, and the server says why if the move can't be made.
view MoveMenu(member: MemberProgress, others: List<TeamProgress>, on.move: Move) {
  <menus.Menu
    id="move-{member.id}"
    aria-label="Move {member.name}"
    data-tip="Move to another team"
    class="icon small"
  >
    view label() { <Icon name={icons.arrow_right_left}/> }
    for to in others {
      <menus.MenuItem on.click={on.move(Move { member, to })}>"Move to {to.name}"</menus.MenuItem>
    }
  </menus.Menu>
}
