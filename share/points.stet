// What a team earns for finding a question's right answer.
import ./limits { max_choices }

pub const full_points = 5

// `misses` is how many wrong choices the team tried first. The last choice left earns nothing,
// since there's nothing left to decide.
pub fn points_after(misses: Size, choice_count: Size) -> Int {
  claim 0 <= result <= full_points
  claim if misses + 1 >= choice_count {
    result == 0
  } else if misses < 4 {
    result == [5, 3, 2, 1][misses]
  }

  if misses + 1 >= choice_count { return 0 }
  match misses {
    0 => full_points
    1 => 3
    2 => 2
    else => 1
  }
}

pub proof fn each_try_is_worth_less(misses: Size, choice_count: Size) {
  require misses + 1 < choice_count <= max_choices
  claim points_after(misses + 1, choice_count) < points_after(misses, choice_count)
}

expect [0, 1, 2, 3, 4].map(misses => points_after(misses, 5)) == [5, 3, 2, 1, 0]
expect [0, 1, 2].map(misses => points_after(misses, 3)) == [5, 3, 0]
