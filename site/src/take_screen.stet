// A student's screen for a quiz, which moves on by itself as they and their team do.
import avatar { Avatar }
import icons { Icon }
import ../../src/taking { Phase, ShownQuiz }
import ./alone_paper { AlonePaper }
import ./layout { Shell }
import ./parts { BackLink }
import ./review { Review }
import ./team_appeal { AppealDialog, WrongTry }
import ./team_sheet { TeamSheet }

view TakeScreen(quiz_id: Text) at "/take/{quiz_id}" in Shell {
  live quiz = await Server.taking.quiz(quiz_id)
  live phase = @quiz.phase

  // The form is kept here, so that what's typed outlasts a teammate's appeal, the last question
  // being solved, and the quiz being closed.
  var appealing: WrongTry? = none

  // Each phase is read from its top, wherever the last one was left.
  task show_top {
    restart on @phase

    Window.focus("quiz-title")
  }

  <title>{@quiz.title}</title>
  <div class="stack roomy taking">
    <BackLink href="/" label="Your classes"/>
    <hgroup>
      <h1 id="quiz-title" tabindex="-1">{@quiz.title}</h1>
      <p aria-live="polite">"with {@quiz.team_name}"</p>
    </hgroup>
    <Steps phase={@phase}/>
    match @phase {
      :alone => <AlonePaper quiz={@quiz}/>
      :waiting => <WaitingRoom quiz={@quiz}/>
      :together => <TeamSheet quiz={@quiz} on.appeal={@appealing = value}/>
      :over => if @quiz.score is some(score) {
        <Review quiz={@quiz} score={score} on.appeal={@appealing = value}/>
      }
    }
  </div>
  if @appealing is some(tried) {
    <AppealDialog quiz={@quiz} tried={tried} on.close={@appealing = none}/>
  }
}

view Steps(phase: Phase) {
  <ol class="steps">
    <li class="alone" aria-current={if phase is :alone | :waiting { "step" }}>
      <Icon name={icons.user}/>"Alone"
    </li>
    <li class="together" aria-current={if phase is :together { "step" }}>
      <Icon name={icons.users}/>"Together"
    </li>
    <li aria-current={if phase is :over { "step" }}>
      <Icon name={icons.flag}/>"Results"
    </li>
  </ol>
}

view WaitingRoom(quiz: ShownQuiz) {
  <div class="card stack waiting">
    <h2>
      if quiz.standing == :excused {
        "You're excused from answering alone"
      } else {
        "Your answers are in"
      }
    </h2>
    <p class="muted">
      "The sheet for {quiz.team_name} will open here when everyone has finished or been excused. Don't discuss the questions yet."
    </p>
    <ul>
      for member in quiz.team {
        <li>
          <Avatar name={member.name}/>
          <span class="name">{member.name}</span>
          match member.standing {
            :answering => <span class="badge warning">"Still answering"</span>
            :finished => <span class="badge success">"Ready"</span>
            :excused => <span class="badge">"Excused"</span>
          }
        </li>
      }
    </ul>
  </div>
}
