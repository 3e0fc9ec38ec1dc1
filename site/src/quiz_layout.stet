// What a teacher's screens for one quiz share.
import calls
import icons { Icon }
import router
import widgets/dialog
import widgets/menus
import widgets/tabs
import widgets/toasts
import ../../src/classes
import ../../src/quizzes { Stage, TaughtQuiz }
import ../../src/running
import ./layout { Shell }
import ./parts { BackLink, RenameDialog, StageBadge }
import ./stage_button { StageButton }

// Each tab is a screen, whose address ends in the tab's name.
pub table QuizTab | label: Str {
  progress        | "Progress"
  results         | "Results"
  scores          | "Scores"
  questions       | "Questions"
  appeals         | "Appeals"
}

pub table first_tab(stage: Stage) -> QuizTab {
  :draft  => :questions
  :open   => :progress
  :closed => :results
}

pub view QuizLayout(quiz_id: Text, children: view()) at "/quizzes/{quiz_id}" in Shell {
  live quiz = await Server.quizzes.one(quiz_id)
  live progress = await Server.running.progress(quiz_id)
  live tab = QuizTab.from_name(router.segments().last() else "") else :progress

  <title>{@quiz.title}</title>
  <BackLink href="/classes/{@quiz.class_id}" label={@quiz.class_name}/>
  <header>
    <hgroup>
      <h1>{@quiz.title}</h1>
      <p class="row">
        <StageBadge stage={@quiz.stage}/> <span>
          {@quiz.question_count.with_noun("question", "questions")}
        </span>
      </p>
    </hgroup>
    <StageButton quiz={@quiz} progress={@progress}/>
    <QuizMenu quiz={@quiz}/>
  </header>
  if @quiz.stage == :draft {
    children()
  } else {
    <tabs.Tabs
      id="quiz"
      class="quiz-tabs"
      aria-label="This quiz"
      items={QuizTab.all}
      selected={@tab}
      on.select={router.push("/quizzes/{quiz_id}/{value.name}")}
    >
      view label(item) { {item.label} }
    </tabs.Tabs>
    <tabs.Panel id="quiz" class="stack roomy">
      if @quiz.stage == :open and @tab != :progress {
        <div class="alert warning">
          "The quiz is still open, and this tab gives answers away. Progress is the one to show the room."
        </div>
      }
      children()
    </tabs.Panel>
  }
}

view QuizMenu(quiz: TaughtQuiz) {
  live taught = Server.classes.taught()
  live decision = calls.deciding_on(quiz.stage)
  var is_renaming = false

  action copy_to(class_id: Text) {
    skip if running

    id = await Server.quizzes.copy_to(quiz.id, class_id)
    toasts.show("This is the copy.")
    router.push("/quizzes/{id}/questions")
  }

  action delete() {
    skip if running

    detail = "Its questions, and any answers, scores and appeals, will be gone for good."
    if await dialog.confirm(
      "Delete {quiz.title}?",
      detail,
      accept: "Delete",
      is_destructive: true,
    ) {
      await Server.quizzes.delete(quiz.id, @decision.seen)
      router.replace("/classes/{quiz.class_id}")
    }
  }

  <menus.Menu aria-label="More for this quiz" class="icon">
    view label() { <Icon name={icons.ellipsis}/> }
    <menus.MenuItem on.click={@is_renaming = true}>"Rename"</menus.MenuItem>
    for target in @taught else [] {
      <menus.MenuItem on.click={copy_to(target.id)}>"Copy to {target.name}"</menus.MenuItem>
    }
    if quiz.stage != :open {
      <menus.MenuItem on.click={delete()}>"Delete quiz"</menus.MenuItem>
    }
  </menus.Menu>
  if @is_renaming {
    <RenameDialog
      heading="Rename this quiz"
      name={quiz.title}
      on.save={await Server.quizzes.rename(quiz.id, value)}
      on.close={@is_renaming = false}
    />
  }
}
