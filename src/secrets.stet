// Proves that a student's quiz doesn't depend on what's kept from them. Each function asks for it,
// changes a secret, and asks again. Nothing calls them. access.tests tries the other routes.
import calls { Seen }
import server/backend { User }
import server/private_rows { Private }
import ./access
import ./alone
import ./appeal { Appeal, Reason }
import ./appeals
import ./facts
import ./question { Question }
import ./sheet { Sheet }
import ./state { Answers, State }
import ./taking
import ./together

// A refusal could give a secret away too.
type Outcome<T, E> = replied(T) | refused(E)

fn outcome<T, E>(call: fn() -> T fails E) -> Outcome<T, E> {
  :replied(call() catch refusal { return :refused(refusal) })
}

// Until a quiz is closed, any question that the user's team hasn't solved could have another right
// answer and explanation.
pub fn hides_the_key(
  edit db: State,
  user: User,
  asked_id: Str,
  quiz_id: Str,
  others: List<Question>,
) -> ProofOnly<Bool> fails nothing {
  proved require differs_in_secrets(db, user.id, quiz_id, others)
  claim result

  before = outcome(() => taking.quiz(user, db, asked_id))
  seat = access.find_seat(db, user, asked_id)
  asked_before = seat.map(found => found.questions(db))
  db.set_questions(quiz_id, others)
  asked_after = seat.map(found => found.questions(db))
  prove identical(facts.questions_of(db, quiz_id), others)
  prove if asked_before is some(was) and asked_after is some(now) {
    was.size == now.size and every at in 0..was.size {
      was[at].prompt == now[at].prompt
        and was[at].choices == now[at].choices
        and was[at].solution == now[at].solution
    }
  }

  prove identical(asked_before, asked_after)
  after = outcome(() => taking.quiz(user, db, asked_id))
  proof_only(identical(before, after))
}

pub type Write =
  | answer(question: Size, choice: Size)
  | hand_in(Seen<List<Size?>>)
  | try_choice(question: Size, choice: Size, tries_seen: Size, team_seen: Text?)
  | appeal(question: Size, choice: Size, reason: Reason, team_seen: Text?)

// Nor does the key decide whether a write is refused, or in what words. So a student can't test a
// choice without spending a try on it.
pub fn writes_hide_the_key(
  edit db: State,
  user: User,
  asked_id: Str,
  write: Write,
  quiz_id: Str,
  others: List<Question>,
) -> ProofOnly<Bool> fails nothing {
  proved require differs_in_secrets(db, user.id, quiz_id, others)
  claim result

  before = outcome(() => dry_run(copy db, user, asked_id, write))
  db.set_questions(quiz_id, others)
  after = outcome(() => dry_run(copy db, user, asked_id, write))
  prove identical(facts.questions_of(db, quiz_id), others)
  prove every question: Size {
    every choice: Size {
      facts.has_choice(db, asked_id, question, choice)
        == facts.has_choice(old db, asked_id, question, choice)
    }
  }

  prove identical(access.find_seat(db, user, asked_id), access.find_seat(old db, user, asked_id))
  prove (before is :replied(_)) == (after is :replied(_))
  prove identical(before, after) by { cases write }
  proof_only(identical(before, after))
}

fn dry_run(take db: State, user: User, quiz_id: Str, write: Write) {
  match write {
    // allow(lost-edit): only the reply is compared
    :answer(question, choice) => alone.answer(user, edit db, quiz_id, question, choice)
    :hand_in(seen) => alone.hand_in(user, edit db, quiz_id, seen)
    :try_choice(question, choice, tries_seen, team_seen) =>
      together.try_choice(user, edit db, quiz_id, question, choice, tries_seen, team_seen)
    :appeal(question, choice, reason, team_seen) =>
      appeals.send(user, edit db, quiz_id, question, choice, reason, team_seen)
  }
}

spec fn differs_in_secrets(db: State, user_id: Str, quiz_id: Str, others: [Question]) -> Bool {
  saved = facts.questions_of(db, quiz_id)
  db.quizzes.row(quiz_id)?.stage != :closed
    and others.size == saved.size
    and every at, other in others {
      other.prompt == saved[at].prompt
        and other.choices == saved[at].choices
        and (other == saved[at] or not has_solved(db, user_id, quiz_id, at))
    }
}

spec fn has_solved(db: State, user_id: Str, quiz_id: Str, question: Int) -> Bool {
  any team_id: Text {
    db.sheets.row((quiz_id, team_id)) is some(saved)
      and saved.members.has(user_id)
      and any made in saved.tries { made.question == question and made.is_right }
  }
}

// Anyone else could have answered anything, even once the quiz is closed.
pub fn hides_others_answers(
  edit db: State,
  user: User,
  asked_id: Str,
  paper: (Text, Text),
  others: Answers,
) -> ProofOnly<Bool> fails nothing {
  claim result

  if paper.1 == user.id { return proof_only(true) }
  before = outcome(() => taking.quiz(user, db, asked_id))
  db.answers.put(paper, Private(paper.1, others))
  after = outcome(() => taking.quiz(user, db, asked_id))
  proof_only(identical(before, after))
}

// A team that the user isn't on could have any sheet.
pub fn hides_others_sheets(
  edit db: State,
  user: User,
  asked_id: Str,
  key: (Text, Text),
  other: Sheet,
) -> ProofOnly<Bool> fails nothing {
  claim result

  if other.members.has(user.id)
      or (db.sheets.get(key) is some(saved) and saved.members.has(user.id)) {
    return proof_only(true)
  }

  before = outcome(() => taking.quiz(user, db, asked_id))
  db.sheets.put(key, other)
  after = outcome(() => taking.quiz(user, db, asked_id))
  proof_only(identical(before, after))
}

// A team that the user isn't on could have any appeal, with any reply. Nor does that decide whether
// the user's own appeal is refused, or in what words.
pub fn hides_others_appeals(
  edit db: State,
  user: User,
  asked_id: Str,
  write: Write,
  key: (Text, Text, Size),
  other: Appeal,
) -> ProofOnly<Bool> fails nothing {
  claim result

  if db.sheets.get((key.0, key.1)) is some(saved) and saved.members.has(user.id) {
    return proof_only(true)
  }

  before = outcome(() => taking.quiz(user, db, asked_id))
  reply_before = outcome(() => dry_run(copy db, user, asked_id, write))
  db.appeals.put(key, Private(key.1, other))
  after = outcome(() => taking.quiz(user, db, asked_id))
  reply_after = outcome(() => dry_run(copy db, user, asked_id, write))
  prove identical(access.find_seat(db, user, asked_id), access.find_seat(old db, user, asked_id))
  prove identical(before, after)
  prove identical(reply_before, reply_after) by { cases write }
  proof_only(identical(before, after) and identical(reply_before, reply_after))
}
