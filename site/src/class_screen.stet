// A teacher's screen for one class.
import icons { Icon }
import router
import widgets/dialog
import widgets/menus
import widgets/tabs
import widgets/toasts
import ../../src/classes { TaughtClass }
import ../../src/quizzes
import ../../src/teams
import ./layout { Shell }
import ./parts { BackLink, RenameDialog }
import ./quiz_list { QuizList }
import ./team_board { TeamBoard }

table Tab | label: Str {
  quizzes | "Quizzes"
  teams   | "Teams"
}

view ClassScreen(class_id: Text, edit tab: Tab = :quizzes) at "/classes/{class_id}" in Shell {
  live taught = await Server.classes.one(class_id)
  live listed = await Server.quizzes.list(class_id)
  live roster = await Server.teams.roster(class_id)

  <title>{@taught.name}</title>
  <BackLink href="/" label="Your classes"/>
  <header>
    <hgroup>
      <h1>{@taught.name}</h1>
      <p>{@taught.student_count.with_noun("student", "students")}</p>
    </hgroup>
    <JoinCode code={@taught.code}/>
    <ClassMenu taught={@taught}/>
  </header>
  <tabs.Tabs
    id="class"
    aria-label="This class"
    items={Tab.all}
    selected={@tab}
    on.select={@tab = value}
  >
    view label(item) { {item.label} }
  </tabs.Tabs>
  <tabs.Panel id="class" class="stack">
    match @tab {
      :quizzes => <QuizList class_id={class_id} listed={@listed}/>
      :teams => <TeamBoard class_id={class_id} roster={@roster}/>
    }
  </tabs.Panel>
}

view JoinCode(code: Str) {
  <button
    class="join-code"
    aria-label="Copy the class code"
    data-tip="Copy"
    on.click={if await Clipboard.write(code) { toasts.show("The code has been copied.") }}
  >
    <small>"Class code"</small>
    <strong>{code}</strong>
    <Icon name={icons.clipboard_copy}/>
  </button>
}

view ClassMenu(taught: TaughtClass) {
  var is_renaming = false

  action change_code() {
    skip if running

    detail = "The old code will stop working. Students who have already joined stay in the class."
    if await dialog.confirm("Change the class code?", detail, accept: "Change it") {
      await Server.classes.change_code(taught.id)
    }
  }

  action delete() {
    skip if running

    detail = "Its list of students and its teams go with it."
    if await dialog.confirm(
      "Delete {taught.name}?",
      detail,
      accept: "Delete",
      is_destructive: true,
    ) {
      await Server.classes.delete(taught.id)
      router.replace("/")
    }
  }

  <menus.Menu aria-label="More for this class" class="icon">
    view label() { <Icon name={icons.ellipsis}/> }
    <menus.MenuItem on.click={@is_renaming = true}>"Rename"</menus.MenuItem>
    <menus.MenuItem on.click={change_code()}>"Change the code"</menus.MenuItem>
    <menus.MenuItem on.click={delete()}>"Delete class"</menus.MenuItem>
  </menus.Menu>
  if @is_renaming {
    <RenameDialog
      heading="Rename this class"
      name={taught.name}
      on.save={await Server.classes.rename(taught.id, value)}
      on.close={@is_renaming = false}
    />
  }
}
