// Choices are counted from 0, and shown as A, B, C and so on.
pub table letter(choice: Int) -> Str {
  0    => "A"
  1    => "B"
  2    => "C"
  3    => "D"
  else => "E"
}
