fn otters(bo: Standing) -> Sheet {
  var members = Map<Text, Standing>()
  members["ann"] = :finished
  members["bo"] = bo
  Sheet { team_name: "Otters", members }
}

// The marked choice is always the last of four.
fn choosing(question: Size, choice: Size) -> Try {
  Try { question, choice, is_right: choice == 3, student_id: "ann" }
}

test "a sheet waits for everyone who hasn't been excused" {
  var waiting = otters(:answering), ready = otters(each(:finished, :excused))
  expect waiting.spend(choosing(0, 0), 0) fails Refusal.not_open
  ready.spend(choosing(0, 0), 0)
  expect ready.tries.size == 1
}

test "no try is spent by a late press, a repeated choice or a solved question" {
  var sheet = otters(:finished)
  sheet.spend(choosing(0, 0), 0)
  expect sheet.spend(choosing(each(0, 1), 1), 0) fails Refusal.overtaken
  expect sheet.spend(choosing(0, 0), 1) fails Refusal.already_tried
  sheet.spend(choosing(0, 3), 1)
  expect sheet.spend(choosing(0, 1), 2) fails Refusal.already_solved
}

test "a question's points go by its own tries, and only come when it's solved" {
  var sheet = otters(:finished)
  for seen, attempt in [
    choosing(0, 1), choosing(2, 0), choosing(1, 3), choosing(0, 2), choosing(0, 3),
  ] {
    sheet.spend(attempt, seen)
  }

  expect [0, 1, 2].map(question => sheet.points(question, 4, accepted: [])) == [2, 5, none]
  expect sheet.first_try(0)?.choice == 1 and sheet.solved_count() == 2
}

test "a team earns the points of its earliest try that's marked or accepted" {
  var sheet = otters(:finished)
  for seen, attempt in [choosing(0, 2), choosing(1, 0), choosing(0, 0), choosing(0, 3)] {
    sheet.spend(attempt, seen)
  }

  expect sheet.points(0, 4, [1]) == 2 and sheet.points(0, 4, [0]) == 3
  expect sheet.points(0, 4, [0, 2]) == 5
  expect sheet.points(1, 4, [0]) == 5 and sheet.points(1, 4, [2]) is none
}
