// A class's quizzes, as its teacher sees them.
import icons { Icon }
import router
import ../../src/quizzes { TaughtQuiz }
import ./parts { StageBadge }
import ./quiz_layout { first_tab }

pub view QuizList(class_id: Text, listed: List<TaughtQuiz>) {
  <form
    class="row"
    on.submit={
      id = await Server.quizzes.create(class_id, form)
      router.push("/quizzes/{id}/questions")
    }
  >
    <div>
      <input
        name="title"
        aria-label="Title of a new quiz"
        placeholder="Title of a new quiz"
        required
      />
    </div>
    <button class="primary"><Icon name={icons.plus}/>"Write a quiz"</button>
  </form>
  if listed.is_empty() {
    <p class="empty">
      "There are no quizzes yet. Write one while your students join with the class code."
    </p>
  }
  <ul class="quiz-rows">
    for quiz in listed {
      <li>
        <div>
          <h3><a href="/quizzes/{quiz.id}/{first_tab(quiz.stage).name}">{quiz.title}</a></h3>
          <small>{quiz.question_count.with_noun("question", "questions")}</small>
        </div>
        if quiz.waiting_appeals > 0 {
          <span class="badge warning">"{quiz.waiting_appeals.with_noun("appeal")} waiting"</span>
        }
        <StageBadge stage={quiz.stage}/>
        <Icon name={icons.chevron_right}/>
      </li>
    }
  </ul>
}
