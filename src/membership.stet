// The three ways to change a team's members in an open quiz: an excuse, a latecomer and a move.
// running.stet has their calls, and the claims about them.
import calls
import ../share/limits { max_team_size }
import ./access { Teaching }
import ./sheet { Sheet, Standing }
import ./state { State }
import ./teams

fn running_sheet(db: State, teaching: Teaching, team_id: Str) -> Sheet {
  teaching.quiz.check_is_open()
  db.sheets.get((teaching.quiz_id, team_id))
    else fail calls.not_found("That team isn't in this quiz.")
}

fn check_has_room(team: Sheet) {
  if team.members.size >= max_team_size { fail teams.full_team(team.team_name) }
}

// ## Excuses

pub fn set_excused(
  edit db: State,
  teaching: Teaching,
  team_id: Str,
  student_id: Str,
  is_excused: Bool,
) {
  var team = running_sheet(db, teaching, team_id)
  standing =
    team.members.get(student_id) else fail calls.not_found("That student isn't on this team.")
  if standing == :finished {
    fail calls.invalid("They've already handed in their answers.")
  }

  if not is_excused {
    if team.has_seen_tries(student_id) { fail too_late_to_answer(team) }
    teaching.check_in_class(db, student_id)
  }

  team.members[student_id] = if is_excused { :excused } else { :answering }
  db.sheets.put((teaching.quiz_id, team_id), team)
}

// Only in old data can a member have seen a try though their own team hasn't made one.
fn too_late_to_answer(team: Sheet) -> calls.CallError {
  if team.has_tried() {
    calls.invalid("The team has started its sheet, so it's too late to answer alone.")
  } else {
    calls.invalid("They've seen another team's tries, so it's too late to answer alone.")
  }
}

// ## Latecomers

pub fn add_latecomer(
  edit db: State,
  teaching: Teaching,
  team_id: Str,
  student_id: Str,
  is_excused: Bool,
) {
  var team = running_sheet(db, teaching, team_id)
  teaching.check_in_class(db, student_id)
  if db.sheet_of(teaching.quiz_id, student_id) is not none {
    fail calls.invalid("That student already has a team in this quiz.")
  }

  check_has_room(team)
  if not is_excused and team.has_tried() {
    fail calls.invalid(
      "That team has just started its sheet, so it's too late to answer alone there. Choose another team, or add them as excused."
    )
  }

  team.members[student_id] = if is_excused { :excused } else { :answering }
  db.sheets.put((teaching.quiz_id, team_id), team)
}

// ## Moves

pub fn move_student(
  edit db: State,
  teaching: Teaching,
  team_id: Str,
  student_id: Str,
  may_be_final: Bool,
) {
  var team = running_sheet(db, teaching, team_id)
  teaching.check_in_class(db, student_id)
  (former_key, saved) = db.sheet_of(teaching.quiz_id, student_id)
    else fail calls.invalid("That student has no team in this quiz yet. Add them to one.")
  if former_key.1 == team_id { return }

  var former = copy saved
  standing = former.members.get(student_id) else panic("the sheet was found by its member")
  check_may_leave(former, student_id)
  check_may_join(team, standing, may_be_final)

  team.members[student_id] = standing
  former.members.retain((id, _) => id != student_id)
  db.sheets.put(former_key, former)
  db.sheets.put((teaching.quiz_id, team_id), team)
}

fn check_may_leave(team: Sheet, student_id: Str) {
  // `State.rules` never lets a larger team be saved, but its proof starts from any rows at all. It
  // needs this to know that the team is still small enough once the student has left.
  if team.members.size > max_team_size { panic("a quiz's teams are small") }

  if team.has_seen_tries(student_id) {
    fail calls.invalid(
      "They've been on a team that has made a try, and would take its answers with them, so they can't be moved."
    )
  }

  if team.members.size == 1 {
    fail calls.invalid(
      "They're the last member of {team.team_name}, and a team keeps at least one."
    )
  }
}

fn check_may_join(team: Sheet, standing: Standing, may_be_final: Bool) {
  check_has_room(team)
  if standing == :answering and team.has_tried() {
    fail calls.invalid(
      "That team has started its sheet, so it's too late to answer alone there. Move them once they've handed in or been excused."
    )
  }

  // The page asks the teacher when it gets this code. It comes last, so that they aren't asked
  // about a move that would be refused anyway.
  if team.has_tried() and not may_be_final {
    fail calls.invalid("That team has made a try, so the move would be final. It wasn't made.")
      .with_code("final_move")
  }
}
