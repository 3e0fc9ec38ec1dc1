// A team's appeal against one of its wrong tries, as it's saved and as it's shown.

pub type Reason = Text
  where not it.is_blank() and it.char_count() <= 1_000, "Give a reason of up to 1,000 characters."

pub type Reply = Text where it.char_count() <= 1_000, "Keep your reply to 1,000 characters."

// `declined_with` is none unless the teacher has declined it, and is blank if they gave no reply.
pub data Appeal { choice: Size, student_id: Text, reason: Reason, declined_with: Reply? = none }

pub type Status = waiting | upheld | declined(reply: Text)

// This isn't saved, so taking back an accepted choice leaves its appeals as they were before.
pub fn Appeal.status(self, accepted: [Size]) -> Status {
  claim (result is :upheld) == accepted.has(@choice)
  claim (result is :waiting) == (not accepted.has(@choice) and @declined_with is none)
  claim if result is :declined(reply) { @declined_with == reply }

  if accepted.has(@choice) { return :upheld }
  if @declined_with is some(reply) { :declined(reply) } else { :waiting }
}

pub data ShownAppeal { choice: Size, by: Text, reason: Text, status: Status }

pub fn Appeal.shown(self, sender_name: Str, accepted: [Size]) -> ShownAppeal {
  ShownAppeal { choice: @choice, by: sender_name, reason: @reason, status: @status(accepted) }
}
