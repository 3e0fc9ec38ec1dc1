// A team's appeal against one of its wrong tries, as it's saved and as it's shown.

pub type Reason = Text
  where not it.is_blank() and it.char_count() <= 1_000, "Give a reason of up to 1,000 characters."

pub data Appeal { choice: Size, student_id: Text, reason: Reason }

pub data ShownAppeal { choice: Size, by: Text, reason: Text }

pub fn Appeal.shown(self, sender_name: Str) -> ShownAppeal {
  ShownAppeal { choice: @choice, by: sender_name, reason: @reason }
}
