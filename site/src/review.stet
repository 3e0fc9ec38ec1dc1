// What a student sees once their team has found every answer, or the quiz is closed.
import ../../share/points { full_points }
import ../../src/taking { OwnScore, ShownQuiz }
import ./team_appeal { TeamAppeal, WrongTry }
import ./team_sheet { SheetQuestion }

pub view Review(quiz: ShownQuiz, score: OwnScore, on.appeal: WrongTry) {
  live count = quiz.questions.size

  <dl class="stats">
    <div class="alone">
      <dt>"You, alone"</dt>
      <dd>
        if score.alone is some(alone) { "{alone} of {@count}" } else { "Excused" }
      </dd>
    </div>
    <div class="together">
      <dt>"{quiz.team_name}, first tries"</dt><dd>"{score.first_tries} of {@count}"</dd>
    </div>
    <div>
      <dt>"Team points"</dt>
      <dd>"{quiz.questions.sum(question => question.points else 0)} of {full_points * @count}"</dd>
    </div>
  </dl>
  for question in quiz.questions {
    <SheetQuestion question={question}>
      <TeamAppeal question={question} quiz={quiz} on.appeal={on.appeal(value)}/>
    </SheetQuestion>
  }
}
