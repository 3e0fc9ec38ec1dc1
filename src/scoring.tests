// The marked choices are B, C and A.
const key: List<RightChoices> =
  [1, 2, 0].map(marked => RightChoices { marked: Size(marked), accepted: [] })

fn paper(letters: Str, standing: Standing = :finished) -> Paper {
  var answers: Answers = Map()
  for question, letter in letters.bytes {
    if "ABC".bytes.find(letter) is some(choice) { answers[question] = choice }
  }

  Paper { student_id: letters, standing, answers }
}

// `words` has the letters that were tried for each question.
fn tried(words: [Str]) -> Sheet {
  var tries = List<Try>()
  for question, word in words {
    for letter in word.bytes {
      choice = Size(letter - 'A')
      tries.push(Try { question, choice, is_right: choice == key[question].marked, student_id: "" })
    }
  }

  Sheet { team_name: "Otters", members: Map(), tries }
}

test "a team that finds every answer is still compared on its first tries" {
  sheet = tried(["B", "AC", "A"])
  expect right_first_time(key, sheet) == 2
  expect verdict(key, sheet, [paper("BAB"), paper("-C-")]) == :beat
  expect verdict(key, sheet, [paper("AAB"), paper("BCB")]) == :matched
  expect verdict(key, sheet, [paper("AAB"), paper("BCA"), paper("BCA")]) == :trailed
}

test "an excused member is never the best, and is never overruled" {
  (sheet, papers) = (tried(["B", "AC", "A"]), [paper("BCA", :excused), paper("BAB")])
  expect best_alone(key, papers) == 1 and verdict(key, sheet, papers) == :beat
  expect overruled(sheet, papers, 1, key[1]).is_empty()
}

test "there's no verdict if a question wasn't tried, or nobody handed in" {
  expect verdict(key, tried(["B", "", "A"]), [paper("---")]) is none
  expect verdict(key, tried(["B", "C", "A"]), [paper("BCA", :excused)]) is none
  expect verdict(key, tried(["A", "A", "B"]), [paper("---")]) == :matched
}

test "a member is overruled only by a wrong first try" {
  (sheet, papers) = (tried(["B", "AC", ""]), [paper("BCA"), paper("BAA"), paper("ACB")])
  expect overruled(sheet, papers, 0, key[0]).is_empty()
    and overruled(sheet, papers, 2, key[2]).is_empty()
  expect overruled(sheet, papers, 1, key[1]).map(it => it.student_id) == ["BCA", "ACB"]
}

test "a team works an answer out when its first try is right and no member was" {
  (sheet, papers) = (tried(["B", "AC", "A"]), [paper("AAA")])
  expect positions(key).map(at => worked_out(sheet, papers, at, key[at])) == [true, false, false]
  expect not worked_out(sheet, [paper("AAA", :excused)], 0, key[0])
}

test "an accepted choice is as right as the marked one, for the team and for its members" {
  a_or_b = RightChoices { marked: 1, accepted: [0] }
  papers = [paper("A"), paper("B"), paper("C"), paper("-")]
  expect papers.map(it => right_alone([a_or_b], it.answers)) == [1, 1, 0, 0]
  expect overruled(tried(["CB"]), papers, 0, a_or_b).map(it => it.student_id) == ["A", "B"]
  for sheet in [tried(["A"]), tried(["B"])] {
    expect right_first_time([a_or_b], sheet) == 1 and overruled(sheet, papers, 0, a_or_b).is_empty()
    expect papers.map(it => worked_out(sheet, [it], 0, a_or_b)) == [false, false, true, true]
  }
}
