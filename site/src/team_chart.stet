// A line for each team, with a dot for each member's score and a diamond for the team's first
// tries.
import ../../share/points { full_points }
import ../../src/results { TeamResult }

pub view TeamChart(teams: List<TeamResult>, question_count: Int) {
  <div class="card chart">
    <p class="legend">
      <strong>"Right answers out of {question_count}"</strong>
      <span><i class="dot"></i>"A member, alone"</span>
      <span><i class="diamond"></i>"The team's first tries"</span>
    </p>
    for team in teams { <TeamLine team={team} question_count={question_count}/> }
    <div class="line axis" aria-hidden="true">
      <div class="track">
        for score in 0..=question_count by question_count.ceil_div(10) {
          <small style.left="{along(score, question_count)}%">"{score}"</small>
        }
      </div>
    </div>
  </div>
}

fn along(score: Int, question_count: Int) -> Int { 100 * score / question_count }

view TeamLine(team: TeamResult, question_count: Int) {
  live handed_in = team.members.filter(member => member.standing == :finished)

  <div class="line team-line">
    <div>
      <h3>{team.name}</h3>
      <small class="points">"{team.points} of {full_points * question_count} points"</small>
    </div>
    <div class="track" aria-hidden="true">
      for score in 0..=question_count {
        names = @handed_in.filter(member => member.right == score).map(member => member.name)
        if names.is_empty() { continue }
        <span
          class="dot"
          style.left="{along(score, question_count)}%"
          data-tip="{names.join(", ")}: {score}"
        >
          if names.size > 1 { "×{names.size}" }
        </span>
      }
      if team.verdict is not none {
        <span class="diamond" style.left="{along(team.right_first_time, question_count)}%"></span>
      }
    </div>
    <div class="verdict">
      match team.verdict {
        some(:beat) => <span class="badge success">"Beat its best member"</span>
        some(:matched) => <span class="badge primary">"Matched its best member"</span>
        some(:trailed) => <span class="badge warning">"Trailed its best member"</span>
        none => <span class="badge">"Not compared"</span>
      }
      <small>
        match (team.verdict, team.best_alone) {
          (_, none) => "Nobody has handed in"
          (none, _) => "Some questions are untried"
          (_, some(best)) => "Team {team.right_first_time}, best member {best}"
        }
      </small>
    </div>
  </div>
}
