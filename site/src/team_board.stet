// The board on which a teacher drags students into teams.
import avatar { Avatar }
import icons { Icon }
import extra/sortable
import widgets/dialog
import widgets/menus
import ../../share/limits { max_team_size }
import ../../src/emails
import ../../src/teams { ListedStudent, ListedTeam, Roster }
import ./parts { RenameDialog }

pub view TeamBoard(class_id: Text, roster: Roster) {
  // A move shows at once, and goes back if the server refuses it.
  live students = roster.students.map(student => {
    match Server.teams.place.pending.last_where(call => call.args.student_id == student.id) {
      some(call) => ListedStudent { ..student, team_id: call.args.team_id }
      none => student
    }
  })

  // The board's first list has those who aren't on a team.
  live unplaced = @students.filter(student => student.team_id is none)
  live lists = [@unplaced] + roster.teams.map(team => @students.filter(it => it.team_id == team.id))
  live board = sortable.board(
    @lists,
    student => student.id,
    student => student.name,
    on.move: Server.teams.place(class_id, value.id, roster.teams.get(value.to.list - 1)?.id),
  )

  <div class="row">
    if not @unplaced.is_empty() { <DealForm class_id={class_id} count={@unplaced.size}/> }
    <button on.click={_ = await Server.teams.add(class_id)}>
      <Icon name={icons.plus}/>"Add a team"
    </button>
  </div>
  <div class="board">
    <div class="card unplaced">
      <header><h3>"No team yet"</h3></header>
      <sortable.Column board={@board} index={0} label="No team yet" class="members">
        view row(student) {
          <StudentRow class_id={class_id} student={student} teams={roster.teams}/>
        }
      </sortable.Column>
      if roster.students.is_empty() {
        <small class="muted">"Students appear here when they join with the class code."</small>
      } else if @unplaced.is_empty() {
        <small class="muted">"Everyone has a team."</small>
      }
    </div>
    for i, team in roster.teams {
      <div class="card team">
        <TeamHeader class_id={class_id} team={team} size={@lists[i + 1].size}/>
        <sortable.Column board={@board} index={i + 1} label={team.name} class="members">
          view row(student) {
            <StudentRow class_id={class_id} student={student} teams={roster.teams}/>
          }
        </sortable.Column>
      </div>
    }
  </div>
  <p class="muted">
    "Drag a student to move them. To move them in a quiz that's already open, use its Progress tab."
  </p>
}

view DealForm(class_id: Text, count: Int) {
  <form class="row deal" on.submit={await Server.teams.deal(class_id, form)}>
    <button class="primary"><Icon name={icons.shuffle}/>"Place {count} at random"</button>
    <select name="size" value="4" aria-label="Team size">
      for size in 2..=max_team_size { <option value="{size}">"in teams of about {size}"</option> }
    </select>
  </form>
}

view TeamHeader(class_id: Text, team: ListedTeam, size: Int) {
  var is_renaming = false

  action delete() {
    skip if running

    detail = "Its members stay in the class, with no team."
    if await dialog.confirm("Delete {team.name}?", detail, accept: "Delete", is_destructive: true) {
      await Server.teams.delete(class_id, team.id)
    }
  }

  <header>
    <h3>{team.name}</h3>
    <span class="badge">"{size}"</span>
    <menus.Menu aria-label="More for {team.name}" class="icon ghost small end">
      view label() { <Icon name={icons.ellipsis}/> }
      <menus.MenuItem on.click={@is_renaming = true}>"Rename"</menus.MenuItem>
      <menus.MenuItem on.click={delete()}>"Delete team"</menus.MenuItem>
    </menus.Menu>
  </header>
  if @is_renaming {
    <RenameDialog
      heading="Rename this team"
      name={team.name}
      on.save={await Server.teams.rename(class_id, team.id, value)}
      on.close={@is_renaming = false}
    />
  }
}

view StudentRow(class_id: Text, student: ListedStudent, teams: List<ListedTeam>) {
  // The board is projected, so an address is only fetched when the teacher asks for it.
  var email: Text? = none

  action remove() {
    skip if running

    detail =
      "Their past scores are kept. They can't join again unless you give them a new class code."
    if await dialog.confirm(
      "Remove {student.name}?",
      detail,
      accept: "Remove",
      is_destructive: true,
    ) {
      await Server.teams.remove_student(class_id, student.id)
    }
  }

  <div class="student">
    <Avatar name={student.name}/>
    <div>
      <span class="name">{student.name}</span>
      if @email is some(address) { <small class="muted email">{address}</small> }
    </div>
    <menus.Menu aria-label="More for {student.name}" class="icon ghost small">
      view label() { <Icon name={icons.chevron_down}/> }
      for team in teams if team.id != student.team_id {
        <menus.MenuItem on.click={Server.teams.place(class_id, student.id, team.id)}>
          "Move to {team.name}"
        </menus.MenuItem>
      }
      if @email is none {
        <menus.MenuItem on.click={@email = await Server.emails.of_student(class_id, student.id)}>
          "Show email address"
        </menus.MenuItem>
      } else {
        <menus.MenuItem on.click={@email = none}>"Hide email address"</menus.MenuItem>
      }
      <menus.MenuItem on.click={remove()}>"Remove from class"</menus.MenuItem>
    </menus.Menu>
  </div>
}
