// The first screen has the classes that someone teaches, and those that they've joined.
import icons { Icon }
import router
import ../../src/account
import ../../src/classes { TaughtClass }
import ../../src/studying { JoinedClass, OwnQuiz }
import ./layout { Field, Shell }

view Home() at "/" in Shell {
  live me = await Server.account.me()
  live taught = await Server.classes.taught()
  live joined = await Server.studying.joined()

  <title>"Your classes"</title>
  <header>
    <h1>"Your classes"</h1>
    if @me.is_admin { <a class="button" href="/people">"Add teachers"</a> }
  </header>
  if not @me.may_teach and @joined.is_empty() {
    <p class="muted">
      "To join a class, enter the code that your teacher gave you. If you're a teacher, ask this site's admin to make you one."
    </p>
  }
  for joined_class in @joined { <JoinedCard joined={joined_class}/> }
  <ul class="tiles">
    for taught_class in @taught { <li><TaughtCard taught={taught_class}/></li> }
    if @me.may_teach { <li><NewClassForm/></li> }
    <li><JoinForm is_main={not @me.may_teach and @joined.is_empty()}/></li>
  </ul>
}

view TaughtCard(taught: TaughtClass) {
  <a class="card class-card" href="/classes/{taught.id}" aria-label={taught.name}>
    <h2>{taught.name}</h2>
    <p class="muted">{taught.student_count.with_noun("student", "students")}</p>
  </a>
}

view JoinedCard(joined: JoinedClass) {
  <article class="card stack joined">
    <hgroup>
      <h2>{joined.name}</h2>
      <p>"with {joined.teacher}"</p>
    </hgroup>
    if joined.team is some(team) {
      <p>"Your team is " <strong>{team.name}</strong> ": {team.members.join(", ")}"</p>
    } else {
      <p class="muted">"Your teacher hasn't placed you on a team yet."</p>
    }
    if joined.quizzes.is_empty() {
      <p class="empty">"A quiz will appear here as soon as your teacher opens it."</p>
    } else {
      <ul class="quiz-rows">
        for quiz in joined.quizzes { <OwnQuizRow quiz={quiz}/> }
      </ul>
    }
  </article>
}

view OwnQuizRow(quiz: OwnQuiz) {
  <li>
    <div>
      <h3><a href="/take/{quiz.id}">{quiz.title}</a></h3>
      if quiz.other_team is some(name) { <small>"with {name}"</small> }
    </div>
    match quiz.phase {
      :alone => <span class="badge warning">"Answer alone"</span>
      :waiting => <span class="badge">"Waiting for your team"</span>
      :together => <span class="badge primary">"Team sheet open"</span>
      :over => <span class="badge success">"See results"</span>
    }
    <Icon name={icons.chevron_right}/>
  </li>
}

view NewClassForm() {
  <form
    class="card new-tile"
    on.submit={
      id = await Server.classes.create(form)
      router.push("/classes/{id}")
    }
  >
    <Field label="Name of a new class" name="name" placeholder="Biology 101" required/>
    <button class="primary">"Create class"</button>
  </form>
}

view JoinForm(is_main: Bool) {
  <form
    class="card new-tile"
    on.submit={
      await Server.studying.join(form)
      form.reset()
    }
  >
    <Field
      label="Code from your teacher"
      name="code"
      placeholder="ABCD-2345"
      autocomplete="off"
      required
    />
    <small class="muted">"The class's teacher will see your name and email address."</small>
    <button class.primary={is_main}>"Join class"</button>
  </form>
}
