// The code that lets a student into a class, such as K7QM-2X9D.

// This leaves out 0, O, 1, I and L, which are easy to misread from the back of a room.
const alphabet = "23456789ABCDEFGHJKMNPQRSTUVWXYZ"

pub fn new() -> Text {
  var code = ""
  for byte in Random.bytes(8) { code.push_char(Char(alphabet[Int(byte) % alphabet.size])) }
  read(code)
}

// Returns the code as it's saved, whatever case, spaces and hyphens it was typed with.
pub fn read(typed: Str) -> Text {
  var code = ""
  for character in typed.upper_ascii().chars {
    if character == '-' or character.is_space() { continue }
    if code.size == 4 { code.push('-') }
    code.push_char(character)
  }

  code
}

expect read(each("K7QM-2X9D", "k7qm2x9d", " k7 qm-2X 9d ")) == "K7QM-2X9D"
