import test_tabs { BrowserTab, css }
import server/saved_state
import server/scenarios { wait }
import ./classroom { classroom }
import ./main { play }
import ./studying

with scenarios

fn members(tab: BrowserTab, team: Str) -> List<Text> {
  tab.texts(css("ul[aria-label='{team}'] .name"))
}

test "a teacher moves students, and renames and deletes a team" with test_tabs {
  play(() => {
    room = classroom()
    desk = room.tess.open_tab("/classes/{room.id}?tab=teams")
    desk.click("More for bo")
    desk.click("Move to Herons")
    expect members(desk, "Otters") == ["ann"] and members(desk, "Herons") == ["bo", "cy", "di"]
    expect desk.texts(css(".team .badge")) == ["1", "3"]

    desk.click("More for Herons")
    desk.click("Rename")
    desk.type("Name", "OTTERS")
    desk.click("Save")
    expect desk.is_visible("Another team already has that name.")
    desk.type("Name", "Owls")
    desk.click("Save")
    expect room.bo.open_tab("/").is_visible("Your team is Owls: bo, cy, di")

    desk.click("More for Owls")
    desk.click("Delete team")
    desk.click("Delete")
    expect members(desk, "No team yet") == ["bo", "cy", "di"]

    desk.click("More for cy")
    desk.click("Remove from class")
    desk.click("Remove")
    expect members(desk, "No team yet") == ["bo", "di"]
    expect room.cy.send(Server.studying.joined()).is_empty()
  })
}

test "dealing evens out the teams, and moves nobody who has one" with test_tabs {
  play(() => {
    room = classroom()
    for number in 1..=5 { _ = room.newcomer("new{number}") }
    desk = room.tess.open_tab("/classes/{room.id}?tab=teams")
    desk.type("Team size", "in teams of about 4")
    desk.click("Place 5 at random")
    expect desk.texts(css(".team .badge")) == ["3", "3", "3"]
    expect members(desk, "Otters")[..2] == ["ann", "bo"]
      and members(desk, "Herons")[..2] == ["cy", "di"]
  })
}

test "dealing doesn't leave a newcomer on a team of one, unless the others are full" {
  expect dealt([8], 1, 8) == [8, 1]
  play(() => {
    room = classroom()
    _ = room.newcomer("ed")
    room.tess.send(Server.teams.deal(room.id, 2))
    expect room.roster().teams.size == 2
      and room.roster().students.all(it => it.team_id is not none)
  })
}

test "dealing doesn't add a team for one student, when another team is short of members" {
  play(() => {
    room = classroom()
    room.tess.send(Server.teams.place(room.id, room.student_id("di"), none))
    _ = room.newcomer("ed")
    room.tess.send(Server.teams.deal(room.id, 2))
    roster = room.roster()
    sizes = roster.teams.map(team => roster.students.count(it => it.team_id == team.id))
    expect sizes.sorted() == [2, 3]
  })
}

// Bio has a team for each of `headcounts`, and `newcomers` who have none.
fn class_with(headcounts: [Int], newcomers: Int, edit tx: Tx) -> State {
  var db = State {}
  for headcount in headcounts {
    team_id = add_team(edit db, edit tx, "bio")
    for seat in 0..headcount {
      db.students.insert(("bio", "{team_id} {seat}"), Student { team_id })
    }
  }

  for number in 0..newcomers { db.students.insert(("bio", "new {number}"), Student {}) }
  db
}

// The teams' sizes after a deal, largest first.
fn dealt(headcounts: [Int], newcomers: Int, size: TeamSize) -> List<Int> {
  var tx = saved_state.fake_tx("tess", Moment.epoch())
  var db = class_with(headcounts, newcomers, edit tx)
  Deal { class_id: "bio", size, seed: 1 }.place_students(edit db, edit tx)
  teams_of(db, "bio").map(team => size_of(db, team.id)).sorted().reversed()
}

test "teams that are larger than the chosen size don't make the new ones smaller" {
  expect dealt([6, 6, 6, 6], 8, 4) == [6, 6, 6, 6, 4, 4]
  expect dealt([5, 5, 5, 5, 5], 6, 4) == [5, 5, 5, 5, 5, 3, 3]
  expect dealt([8, 8, 8], 4, 4) == [8, 8, 8, 4]
  expect dealt([2, 2, 2, 2], 8, 4) == [4, 4, 4, 4]
  expect dealt([4, 4, 4, 4], 1, 4) == [5, 4, 4, 4]
}

type Headcount = Int where 0 <= it <= 8
type Newcomers = Int where 0 <= it <= 30

test "a deal places everyone, moves nobody, and neither overfills a team nor adds a lonely one" (
  headcounts: List<Headcount>,
  newcomers: Newcomers,
  size: TeamSize,
  seed: u8,
) {
  var tx = saved_state.fake_tx("tess", Moment.epoch())
  var db = class_with(
    headcounts[..min(headcounts.size, each(1, 2, 10))].map(it => Int(it)),
    newcomers,
    edit tx,
  )
  earlier = teams_of(db, "bio")
  placed = students_of(db, "bio").filter(student => student.team_id is not none)
  Deal { class_id: "bio", size, seed }.place_students(edit db, edit tx)

  (teams, students) = (teams_of(db, "bio"), students_of(db, "bio"))
  expect placed.all(student => students.has(student))
  expect students.all(student => teams.any(team => student.team_id == team.id))
  has_no_partner = newcomers == 1 and placed.size == 8 * earlier.size
  for team in teams {
    count = students.count(student => student.team_id == team.id)
    expect count <= 8 and (count >= 2 or earlier.has(team) or has_no_partner)
  }
}

test "a deal adds the fewest teams that hold the newcomers, or fewer to leave nobody alone" (
  drawn: List<Headcount>,
  newcomers: Newcomers,
  size: TeamSize,
) {
  headcounts = drawn[..min(drawn.size, each(1, 3, 10))].map(it => Int(it))
  sizes = dealt(headcounts, newcomers, size)

  // This seats them one at a time, and only adds a team when none is below the size.
  var seated = copy headcounts
  for _ in 0..newcomers {
    if seated.find_where(it => it < size) is some(at) { seated[at] += 1 } else { seated.push(1) }
  }

  expect sizes.size <= seated.size
  if sizes.size < seated.size {
    to_pair_everyone = headcounts.sum(it => max(2 - it, 0)) + 2 * (seated.size - headcounts.size)
    expect newcomers < to_pair_everyone
  }
}

test "a ninth student is refused a place on a team" {
  play(() => {
    room = classroom()
    for number in 3..=8 {
      _ = room.newcomer("otter{number}")
      room.place("otter{number}", "Otters")
    }

    room.place("ann", "Otters")
    expect room.place("cy", "Otters") fails e and e.message.starts_with("Otters is full.")
  })
}

test "a student can't choose a team, or lose theirs by joining again" {
  play(() => {
    room = classroom()
    moving = Server.teams.place(room.id, room.student_id("ann"), room.team_id("Herons"))
    expect room.ann.send(moving) fails e and e.kind is :not_found
    room.ann.send(Server.studying.join(room.code()))
    expect room.roster().students[0].team_id == room.team_id("Otters")
  })
}

test "a student who was removed needs a new code to come back" {
  play(() => {
    room = classroom()
    room.tess.send(Server.teams.remove_student(room.id, room.student_id("ann")))
    expect room.ann.send(Server.studying.join(room.code())) fails e
      and e.message.starts_with("You were removed")
    room.tess.send(Server.classes.change_code(room.id))
    room.ann.send(Server.studying.join(room.code()))
  })
}

test "new teams get different names, even after the animals run out" {
  var teams = List<ListedTeam>()
  for number in 1..=20 {
    teams.push(ListedTeam { id: "{number}", name: unused_name(teams) })
  }

  expect Set.of(teams.map(team => team.name)).size == 20
  _ = teams.remove(17)
  expect unused_name(teams) == "Team 21"
}

test "a student is dragged onto another team, and off it" with test_tabs {
  play(() => {
    room = classroom()
    desk = room.tess.open_tab("/classes/{room.id}?tab=teams")
    desk.drag("Move bo", css("ul[aria-label='Herons']"))
    wait(1s)
    expect room.roster().students[1].team_id == room.team_id("Herons")
    desk.drag("Move bo", css("ul[aria-label='No team yet']"))
    wait(1s)
    expect room.roster().students[1].team_id is none
  })
}
