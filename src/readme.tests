// Follows "Try a quiz" in README.md, press by press, and checks each figure that it gives.
import test_tabs { BrowserTab, css, open_tab }
import server/scenarios { checkpoint, wait }
import ./account { mailed_code, sign_in_by_form }
import ./main { play }

with scenarios, test_tabs

const animals = """
  1. Which is a mammal?
  A. Shark
  *B. Whale
  C. Trout
  D. Squid
  Explanation: Whales nurse their young.

  2. Which is an insect?
  A. Spider
  B. Tick
  *C. Ant

  3. Is a bat blind?
  *A. No
  B. Yes
  """

fn press(tab: BrowserTab, targets: [Str]) {
  for target in targets {
    tab.click(target)
    wait(1s)
  }
}

fn join_class(tab: BrowserTab, name: Str, class_code: Str) {
  tab.click("Create an account")
  tab.type("Email", "{name.lower_ascii()}@example.com")
  tab.type("Name", name)
  tab.type("Password", "a-long-password")
  since = checkpoint()
  tab.click("Join")
  tab.type("Code", mailed_code(name, since))
  tab.click("Join")
  tab.type("Code from your teacher", class_code)
  press(tab, ["Join class"])
}

test "README.md's example runs as shown" {
  play(() => {
    (desk, students) = (open_tab("/"), open_tab("/", browser: "private"))
    sign_in_by_form(desk, "admin", "a-password")
    desk.type("Name of a new class", "Biology")
    desk.click("Create class")
    class_code = copy desk.texts(css(".join-code strong"))[0]

    join_class(students, "Ann", class_code)
    press(students, ["Your account", "Sign out"])
    join_class(students, "Bo", class_code)
    press(desk, ["Teams", "Place 2 at random", "Quizzes"])
    expect students.is_visible("Your team is Otters: Ann, Bo")

    desk.type("Title of a new quiz", "Animals")
    press(desk, ["Write a quiz", "Paste from a document"])
    desk.paste("Your questions", animals)
    press(desk, ["Add them", "Open to students", "Open it"])

    press(students, ["Animals", "Whale", "Spider", "Yes", "Hand in", "Hand them in"])
    press(students, ["Your account", "Sign out"])
    sign_in_by_form(students, "ann", "a-long-password")
    press(students, ["Animals", "Shark", "Ant", "Yes", "Hand in", "Hand them in"])
    for (choice, letter) in [("Shark", "A"), ("Whale", "B"), ("Ant", "C"), ("No", "A")] {
      press(students, [choice, "Try {letter} for the team"])
    }

    expect students.texts(css(".stats dd")) == ["1 of 3", "2 of 3", "13 of 15"]

    press(desk, ["Close quiz", "Close it", "Results"])
    expect desk.is_visible("1 of 1 team beat their best member")
    expect desk.texts(css(".verdict small")) == ["Team 2, best member 1"]
    expect desk.texts(css(".stats dd")) == ["33%", "33%", "67%"]
    expect desk.texts(css(".overruled :is(h3, p)"))
      == ["1. Which is a mammal?", "B. Whale", "Otters first chose A. Shark", "Bo had it right"]
  })
}
