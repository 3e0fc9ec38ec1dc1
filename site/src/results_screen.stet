// Whether the teams did better than their best members, and where they didn't listen.
import ../../share/letters { letter }
import ../../src/results { QuestionResult, TeamResult }
import ./accepted { RightAnswers }
import ./parts { NumberedPrompt }
import ./quiz_layout { QuizLayout }
import ./team_chart { TeamChart }

view ResultsScreen(quiz_id: Text) at "/quizzes/{quiz_id}/results" in QuizLayout {
  live outcome = await Server.results.of_quiz(quiz_id)
  live compared = @outcome.teams.filter(team => team.verdict is not none)
  live overruled = @outcome.questions.filter(question => not question.overrulings.is_empty())

  if @compared.is_empty() {
    <p class="empty">"A team is compared with its best member once it has tried every question."</p>
  } else {
    <Headline teams={@outcome.teams} compared={@compared} question_count={@outcome.questions.size}/>
  }
  if not @outcome.teams.is_empty() {
    <TeamChart teams={@outcome.teams} question_count={@outcome.questions.size}/>
  }
  <hgroup>
    <h2>"Right alone, overruled together"</h2>
    <p>"Questions where a member had the right answer, but the team first chose another."</p>
  </hgroup>
  if @overruled.is_empty() {
    <p class="empty">"No team has passed over a member's right answer."</p>
  }
  <div class="stack">
    for question in @overruled { <OverruledQuestion question={question}/> }
  </div>
}

// The three averages are all over the same teams, so that they can be compared.
view Headline(teams: List<TeamResult>, compared: List<TeamResult>, question_count: Int) {
  live winners = compared.count(team => team.verdict == :beat)
  live alone = handed_in_scores(compared)
  live everyone = handed_in_scores(teams)

  <div class="headline">
    <h2>"{@winners} of {compared.size.with_noun("team")} beat their best member"</h2>
    <dl class="stats">
      <div class="alone"><dt>"Average student"</dt><dd>{average(@alone, question_count)}</dd></div>
      <div class="alone">
        <dt>"Average best member"</dt>
        <dd>{average(compared.filter_map(team => team.best_alone), question_count)}</dd>
      </div>
      <div class="together">
        <dt>"Average team, on first tries"</dt>
        <dd>{average(compared.map(team => team.right_first_time), question_count)}</dd>
      </div>
    </dl>
    if @alone.size < @everyone.size {
      <p>
        "These averages cover {@alone.size} of the {@everyone.size} students who handed in. "
        "All {@everyone.size} averaged {average(@everyone, question_count)}."
      </p>
    }
  </div>
}

fn handed_in_scores(teams: [TeamResult]) -> List<Int> {
  teams
    .flat_map(team => team.members)
    .filter(member => member.standing == :finished)
    .filter_map(member => member.right)
}

fn average(scores: [Int], out_of: Int) -> Text {
  "{(100.0 * F64(scores.sum()) / F64(scores.size * out_of)).round().to_fixed(0)}%"
}

view OverruledQuestion(question: QuestionResult) {
  <article class="card overruled">
    <div>
      <NumberedPrompt number={question.position + 1} text={question.prompt}/>
      <RightAnswers
        choices={question.choices.map(choice => choice.text)}
        marked={question.right}
        accepted={question.accepted}
      />
    </div>
    <ul>
      for case in question.overrulings {
        <li>
          <p>
            <strong>{case.team}</strong>
            " first chose {letter(case.first_choice)}. {question.choices[case.first_choice].text}"
          </p>
          <p class="names">"{case.names.join(", ")} had it right"</p>
        </li>
      }
    </ul>
  </article>
}
