import test_tabs { css }
import server/scenarios
import ./classes
import ./classroom { classroom, three_questions }
import ./main { play }
import ./people { invited }
import ./quizzes
import ./running
import ./taking

with scenarios

test "questions can be moved, but not removed from a screen that's behind" {
  play(() => {
    room = classroom()
    quiz = room.draft()
    seen = room.tess.send(Server.writing.questions(quiz))
    room.tess.send(Server.writing.move(quiz, seen[2].id, seen[1].id))
    room.tess.send(Server.writing.move(quiz, seen[0].id, none))
    expect room.tess.send(Server.writing.questions(quiz)) == seen.reversed()

    change = Edit.of(seen[0].typed, seen[1].typed)
    _ = room.tess.send(Server.writing.update(quiz, seen[0].id, change))
    expect room.tess.send(Server.writing.remove(quiz, Seen.of(seen[0]))) fails e
      and e.code == "changed_elsewhere"
  })
}

test "a quiz takes 50 questions and no more" {
  play(() => {
    room = classroom()
    adding = Server.writing.add(room.draft(), three_questions[0])
    for _ in 4..=50 { room.tess.send(adding) }
    expect room.tess.send(adding) fails e and e.message == "A quiz can have at most 50 questions."
  })
}

test "a paste that would go past 50 questions saves none of them" {
  play(() => {
    room = classroom()
    (quiz, question) = (room.draft(), "Which?\n*A. This\nB. That\n\n")
    room.tess.send(Server.writing.paste(quiz, question.repeat(46)))
    expect room.tess.send(Server.writing.paste(quiz, question.repeat(2))) fails e
      and e.message == "A quiz can have at most 50 questions."
    expect room.tess.send(Server.writing.questions(quiz)).size == 49
    room.tess.send(Server.writing.paste(quiz, question))
    expect room.tess.send(Server.writing.questions(quiz)).size == 50
  })
}

test "neither a student nor another teacher can read, change or copy a draft" {
  play(() => {
    (room, (tom, _)) = (classroom(), invited("tom", :teacher))
    (quiz, toms_class) = (room.draft(), tom.send(Server.classes.create("Physics")))
    first = copy room.tess.send(Server.writing.questions(quiz))[0]
    editing = Server.writing.update(quiz, first.id, Edit.of(first.typed, three_questions[1]))
    for outsider in [copy room.ann, tom] {
      expect outsider.send(editing) fails e and e.kind is :not_found
      expect outsider.send(Server.writing.questions(quiz)) fails e and e.kind is :not_found
      expect outsider.send(Server.writing.add(quiz, three_questions[0])) fails e
        and e.kind is :not_found
      expect outsider.send(Server.quizzes.copy_to(quiz, toms_class)) fails e
        and e.kind is :not_found
    }

    expect room.tess.send(Server.quizzes.copy_to(quiz, toms_class)) fails e and e.kind is :not_found
  })
}

test "a class isn't deleted while it has a quiz" {
  play(() => {
    room = classroom()
    quiz = room.draft()
    expect room.tess.send(Server.classes.delete(room.id)) fails e
      and e.message.contains("Delete those first")
    room.tess.send(Server.quizzes.delete(quiz, Seen.of(:draft)))
    room.tess.send(Server.classes.delete(room.id))
  })
}

// ## Through the page

test "a teacher writes a question, corrects it and removes it" with test_tabs {
  play(() => {
    room = classroom()
    desk = room.tess.open_tab("/classes/{room.id}")
    desk.type("Title of a new quiz", "Trees")
    desk.click("Write a quiz")
    desk.type("Question", "Which has acorns?")
    desk.type("Choice A", "Ash")
    desk.type("Choice C", "Oak")
    desk.click("Add question")
    expect desk.is_visible("Mark one of the choices as right.") and desk.value("Choice C") == "Oak"

    desk.click("A is right")
    desk.click("Add question")
    expect desk.texts(css(".summary li span")) == ["Ash", "Oak"]
    expect desk.is_visible("1 question")
      and desk.value("Question") == ""
      and not desk.is_checked("A is right")

    desk.click("Edit Which has acorns?")
    desk.click(css("dialog [aria-label='B is right']"))
    desk.click("Save")
    expect desk.texts(css(".summary .right span")) == ["Oak"]

    desk.click("Remove Which has acorns?")
    desk.click("Remove")
    expect desk.is_visible("0 questions")
  })
}

test "a teacher copies a quiz, renames the copy and deletes the original" with test_tabs {
  play(() => {
    room = classroom()
    original = "/quizzes/{room.draft()}/questions"
    desk = room.tess.open_tab(original)
    desk.click("More for this quiz")
    desk.click("Copy to Biology")
    desk.click("More for this quiz")
    desk.click("Rename")
    desk.type("Name", "Animals again")
    desk.click("Save")

    desk.visit(original)
    desk.click("More for this quiz")
    desk.click("Delete quiz")
    desk.click("Delete")
    expect desk.texts(css(".quiz-rows a")) == ["Animals again"] and desk.is_visible("3 questions")
  })
}

test "pasted questions are added all together, or not at all" with test_tabs {
  play(() => {
    room = classroom()
    desk = room.tess.open_tab("/quizzes/{room.draft()}/questions")
    desk.click("Paste from a document")
    text = "Which?\n*A. This\nB. That\n\nWho?\nA. Me\nB. You"
    desk.type("Your questions", text)
    desk.click("Add them")
    expect desk.is_visible("Question 2: Mark one of the choices as right.")

    desk.type("Your questions", "{text}\nAnswer: B")
    desk.click("Add them")
    expect desk.texts(css(".summary .right span")) == ["Whale", "Ant", "No", "This", "You"]
  })
}

test "a paste that breaks a rule saves nothing, and a soft line break reaches students as a line"
    with test_tabs {
  soft: Str = each("\u{2028}", "\u{b}")
  play(() => {
    room = classroom()
    quiz = room.tess.send(Server.quizzes.create(room.id, "Loops"))
    desk = room.tess.open_tab("/quizzes/{quiz}/questions")
    desk.click("Paste from a document")
    text = "1. What prints?{soft}x = 1{soft}print(x)\n*A. 1\nB. x{soft}Explanation: It's a name."
    desk.paste("Your questions", "{text}\n\n2. Which?\n*A. This\nB. That\n\nC. elegans shows it.")
    desk.click("Add them")
    expect desk.is_visible(
      "Line 12 doesn't fit. A question's choices have blank lines between them all, or between none."
    )
    expect room.tess.send(Server.writing.questions(quiz)).is_empty()

    desk.type("Your questions", text)
    desk.click("Add them")
    room.tess.send(Server.running.open(quiz))
    expect room.ann.send(Server.taking.quiz(quiz)).questions.map(it => (it.prompt, it.choices))
      == [("What prints?\nx = 1\nprint(x)", ["1", "x"])]
  })
}

test "a question is moved with the keys, and the numbers follow" with test_tabs {
  play(() => {
    room = classroom()
    desk = room.tess.open_tab("/quizzes/{room.draft()}/questions")
    desk.focus("Move Is a bat blind?")
    for key in ["enter", "up", "enter"] { desk.press(key) }
    desk.reload()
    expect desk.texts(css(".summary h3"))
      == ["1. Which is a mammal?", "2. Is a bat blind?", "3. Which is an insect?"]
  })
}
