import test_tabs { css }
import server/scenarios { kill, start, wait }
import ./account { signed_in }
import ./alone
import ./classroom {
  Lesson, appeal_for, check_scores, classroom, hand_in_with, shown_scores, try_choices,
}
import ./main { play }
import ./people { invited }
import ./running
import ./taking { OwnScore }

with scenarios

// The right answers are B, C and A.
// - The Otters get 2 on first tries, where Ann had 1 and Bo none.
// - The Herons get 1, where Cy had 3 and Di 1.
// - Ed, who is an Otter too, had all three right but was excused.
// - Flo is the only Fox. She has one right, and hasn't handed in.
fn one_beat_one_trailed() -> Lesson {
  lesson = Lesson(more_otters: ["ed"], foxes: ["flo"])
  Lesson { room, quiz, ed, flo, .. } = lesson
  for position, choice in [1, 2, 0] { ed.send(Server.alone.answer(quiz, position, choice)) }
  flo.send(Server.alone.answer(quiz, 0, 1))
  room.set_excused(quiz, "ed", true)
  hand_in_with(room.ann, quiz, "BAB")
  hand_in_with(room.bo, quiz, "A-B")
  hand_in_with(room.cy, quiz, "BCA")
  hand_in_with(room.di, quiz, "BAB")
  try_choices(room.ann, quiz, "B C BA")
  try_choices(room.di, quiz, "CAB ABC A")
  lesson
}

test "the teacher sees how each team compares, and who was overruled, after a restart too"
    with test_tabs {
  play(() => {
    lesson = one_beat_one_trailed()
    kill()
    start([])
    desk = lesson.desk("results")
    expect desk.is_visible("1 of 2 teams beat their best member")
    expect desk.texts(css(".stats dd")) == ["42%", "67%", "50%"]
    expect desk.texts(css(".team-line h3")) == ["Otters", "Herons", "Foxes"]
    expect desk.texts(css(".points")) == ["10 of 15 points", "7 of 15 points", "0 of 15 points"]
    expect desk.texts(css(".verdict .badge"))
      == ["Beat its best member", "Trailed its best member", "Not compared"]
    expect desk.texts(css(".verdict small"))
      == ["Team 2, best member 1", "Team 1, best member 3", "Nobody has handed in"]

    expect desk.texts(css(".overruled :is(h3, p)")) == [
      "1. Which is a mammal?", "B. Whale", "Herons first chose C. Trout", "cy, di had it right",
      "2. Which is an insect?", "C. Ant", "Herons first chose A. Spider", "cy had it right",
    ]
  })
}

test "the chart has each member and team at their score" with test_tabs {
  play(() => {
    desk = one_beat_one_trailed().desk("results")
    track = desk.bounding_boxes(css(".track"))[0]
    for (mark, scores) in [(".dot", "0 1 1 3"), (".diamond", "2 1"), ("small", "0 1 2 3")] {
      middles = desk.bounding_boxes(css(".track {mark}")).map(box => box.x + box.width / 2.0)
      expect middles.map(x => (3.0 * (x - track.x) / track.width).abs().to_fixed(0)).join(" ")
        == scores
    }
  })
}

test "a team that's level with its best member hasn't beaten them" with test_tabs {
  play(() => {
    room = classroom()
    quiz = room.open_quiz()
    for client in [room.ann, room.bo, room.cy, room.di] { hand_in_with(client, quiz, "BCB") }
    try_choices(room.ann, quiz, "B C B")
    try_choices(room.cy, quiz, "B C")
    desk = room.tess.open_tab("/quizzes/{quiz}/results")
    expect desk.is_visible("0 of 1 team beat their best member")
    expect desk.texts(css(".verdict .badge")) == ["Matched its best member", "Not compared"]
    expect desk.texts(css(".track .dot")) == ["×2", "×2"]
      and desk.is_visible("Some questions are untried")
    expect desk.is_visible("No team has passed over a member's right answer.")
  })
}

test "a team whose members are all excused earns points, but has no best member or verdict" {
  play(() => {
    Lesson { room, quiz, flo, gus, .. } = Lesson()
    for name in ["flo", "gus"] { room.set_excused(quiz, name, true) }
    try_choices(flo, quiz, "AB C A")
    foxes = copy room.tess.send(Server.results.of_quiz(quiz)).teams[2]
    expect foxes.points == 13 and foxes.best_alone is none and foxes.verdict is none
    expect gus.send(Server.taking.quiz(quiz)).score == OwnScore { alone: none, first_tries: 2 }
  })
}

// ## Whom the averages cover

test "the averages say whom they leave out, and give everyone's" with test_tabs {
  play(() => {
    room = classroom()
    quiz = room.open_quiz()
    hand_in_with(room.ann, quiz, "ACB")
    for client in [room.bo, room.cy, room.di] { hand_in_with(client, quiz, "BCA") }
    try_choices(room.ann, quiz, "B C A")
    try_choices(room.cy, quiz, "B C")
    desk = room.tess.open_tab("/quizzes/{quiz}/results")
    expect desk.texts(css(".stats dd")) == ["67%", "100%", "100%"]
    expect desk.texts(css(".headline p")) == [covering(2, 4, 83)]
  })
}

// Ann, Bo, Cy and Di have 1, 0, 3 and 2 right. Bo and Di may not hand in.
test "wherever a class has got to, the averages account for everyone who handed in" with test_tabs {
  standings = [each(Standing.finished, :excused), each(Standing.all)]
  tries = [each("B C A", "B C"), if standings[1] == :answering { "" } else { each("A A B", "A") }]
  play(() => {
    room = classroom()
    quiz = room.open_quiz()
    hand_in_with(room.ann, quiz, "BAB")
    hand_in_with(room.cy, quiz, "BCA")
    var scores: List<List<Int>> = [[1], [3]]
    for team, (client, name, letters, score) in [
      (room.bo, "bo", "AAB", 0),
      (room.di, "di", "BCB", 2),
    ] {
      client.send(Server.alone.answer(quiz, 0, Size(letters[0] - 'A')))
      if standings[team] == :excused { room.set_excused(quiz, name, true) }
      if standings[team] == :finished {
        hand_in_with(client, quiz, letters)
        scores[team].push(score)
      }
    }

    try_choices(room.ann, quiz, tries[0])
    try_choices(room.cy, quiz, tries[1])
    compared = [0, 1].filter(team => tries[team].words().list().size == 3)
    (covered, everyone) = (compared.flat_map(team => scores[team]), scores[0] + scores[1])

    desk = room.tess.open_tab("/quizzes/{quiz}/results")
    if covered.is_empty() {
      expect desk.count(css(".headline")) == 0
      return
    }

    expect desk.texts(css(".stats dd"))[0] == "{percent_of(covered)}%"
    expect desk.texts(css(".headline p"))
      == if covered.size == everyone.size {
        []
      } else {
        [covering(covered.size, everyone.size, percent_of(everyone))]
      }
  })
}

// The average of scores out of 3, to the nearest percent.
fn percent_of(scores: [Int]) -> Int { (200 * scores.sum() + 3 * scores.size) / (6 * scores.size) }

pub fn covering(covered: Int, handed_in: Int, percent: Int) -> Text {
  "These averages cover {covered} of the {handed_in} students who handed in. All {handed_in} averaged {percent}%."
}

// ## Scores, and the breakdown by question

test "the scores have a row for each student, and so does their download" with test_tabs {
  play(() => {
    desk = one_beat_one_trailed().desk("results")
    desk.click("Scores")
    check_scores(desk, [
      "ann,ann@example.com,Otters,Handed in,1,2,10",
      "bo,bo@example.com,Otters,Handed in,0,2,10",
      "cy,cy@example.com,Herons,Handed in,3,1,7",
      "di,di@example.com,Herons,Handed in,1,1,7",
      "ed,ed@example.com,Otters,Excused,,2,10",
      "flo,flo@example.com,Foxes,Not handed in,1,0,0",
    ])
  })
}

test "each choice shows how many students handed it in, and how many teams tried it first"
    with test_tabs {
  play(() => {
    desk = one_beat_one_trailed().desk("questions")
    expect desk.texts(css(".right p")) == ["B. Whale", "C. Ant", "A. No"]
    expect desk.texts(css(".alone .count")).join("") == "1300" + "201" + "13"
    expect desk.texts(css(".together .count")).join("") == "0110" + "101" + "11"
    expect desk.texts(css(".worked-out"))
      == ["Otters got it first time, though no member had it alone."]
    for (bar, width) in [(".alone", "75%"), (".together", "50%")] {
      style = desk.attribute(css(".breakdown:first-child .right {bar} .trough span"), "style")
      expect style is some(text) and text.contains(width)
    }
  })
}

// ## Who sees what

test "nobody but the class's teacher gets the results" {
  play(() => {
    Lesson { room, quiz, .. } = one_beat_one_trailed()
    room.tess.send(Server.running.close(quiz))
    for outsider in [room.ann, invited("tom", :teacher).0, signed_in("admin")] {
      expect outsider.send(Server.results.of_quiz(quiz)) fails e and e.kind is :not_found
    }
  })
}

test "the teacher is warned not to show the scores while students are answering" with test_tabs {
  play(() => {
    room = classroom()
    quiz = room.open_quiz()
    room.ann.send(Server.alone.answer(quiz, 0, 1))
    desk = room.tess.open_tab("/quizzes/{quiz}/scores")
    expect shown_scores(desk)[0] == "ann,ann@example.com,Otters,Not handed in,1,0,0"
    expect desk.has_text(css("main"), "this tab gives answers away")
  })
}

test "every tab of an open quiz either hides who is right, or warns that it doesn't"
    with test_tabs {
  play(() => {
    room = classroom()
    desks = [(1, "BCA", "A"), (0, "AAB", "C")].map(((choice, answers, tries)) => {
      quiz = room.open_quiz()
      room.cy.send(Server.alone.answer(quiz, 0, choice))
      for client in [room.ann, room.bo] { hand_in_with(client, quiz, answers) }
      try_choices(room.ann, quiz, "{tries}B")
      room.ann.send(appeal_for(quiz, "1{tries}"))
      room.tess.open_tab("/quizzes/{quiz}/progress")
    })

    labels = desks[0].texts(css("[role=tab]"))
    expect labels.has("Progress")
    for label in labels {
      for desk in desks { desk.click(label) }
      differs = desks[0].texts(css("main")) != desks[1].texts(css("main"))
      expect desks[0].has_text(css("main"), "this tab gives answers away") == differs
    }
  })
}

test "closing a quiz leaves each tab showing, and Progress still hides who was right"
    with test_tabs {
  label: Str = each("Progress", "Results", "Scores", "Questions", "Appeals")
  play(() => {
    room = classroom()
    screens = [("BCA", "AAB", "AB"), ("AAB", "ACB", "CB")].map(((anns, bos, tries)) => {
      quiz = room.open_quiz()
      hand_in_with(room.ann, quiz, anns)
      hand_in_with(room.bo, quiz, bos)
      try_choices(room.ann, quiz, "{tries} C A")
      desk = room.tess.open_tab("/quizzes/{quiz}/progress")
      expect desk.count(css("[role=tab]")) == 5
      desk.click(label)
      address = desk.address()
      for target in ["Close quiz", "Close it"] { desk.click(target) }
      wait(2s)
      expect desk.is_visible("Closed") and desk.address() == address
      desk.screen().replace(quiz, "")
    })

    if label == "Progress" { expect screens[0] == screens[1] }
  })
}
