// The teams' appeals, by question.
import ../../share/letters { letter }
import ../../src/rulings { AppealedQuestion }
import ./accepted { RightAnswers }
import ./appeal_text { AppealText }
import ./parts { NumberedPrompt }
import ./quiz_layout { QuizLayout }

view AppealsScreen(quiz_id: Text) at "/quizzes/{quiz_id}/appeals" in QuizLayout {
  live questions = await Server.rulings.appealed(quiz_id)

  if @questions.is_empty() { <p class="empty">"No team has appealed."</p> }
  <div class="stack">
    for question in @questions { <QuestionCard question={question}/> }
  </div>
}

view QuestionCard(question: AppealedQuestion) {
  <article class="card appealed">
    <div>
      <NumberedPrompt number={question.position + 1} text={question.prompt}/>
      <RightAnswers choices={question.choices} marked={question.right} accepted={question.accepted}/>
    </div>
    <ul>
      for listed in question.appeals {
        choice = listed.sent.choice
        <li>
          <AppealText
            heading="{listed.team} appealed {letter(choice)}. {question.choices[choice]}"
            appeal={listed.sent}
          />
        </li>
      }
    </ul>
  </article>
}
