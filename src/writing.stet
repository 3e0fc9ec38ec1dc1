// A teacher writes a draft's questions.
import calls { Edit, Seen }
import server/backend { Tx, User }
import ../share/limits { max_questions }
import ./access
import ./pasted
import ./question { Question }
import ./state { State }

pub type QuestionForm = question.QuestionForm

pub data Written { key id: Text, typed: QuestionForm }

fn Written.new(saved: Question) -> Written { Written { id: saved.id, typed: saved.to_form() } }

export query questions(user: User, db: State, quiz_id: Text) -> List<Written> {
  access.teaching(db, user, quiz_id).questions(db).map(saved => Written(saved))
}

export mutation add(user: User, edit db: State, edit tx: Tx, quiz_id: Text, typed: QuestionForm) {
  var all = draft_questions(db, user, quiz_id)
  all.push(typed.to_question(tx.new_id()))
  check_count(all)
  db.set_questions(quiz_id, all)
}

export mutation paste(user: User, edit db: State, edit tx: Tx, quiz_id: Text, text: Text) {
  var all = draft_questions(db, user, quiz_id)
  for typed in pasted.read_questions(text) { all.push(typed.to_question(tx.new_id())) }
  check_count(all)
  db.set_questions(quiz_id, all)
}

export mutation update(
  user: User,
  edit db: State,
  quiz_id: Text,
  id: Text,
  change: Edit<QuestionForm>,
) -> QuestionForm {
  var all = draft_questions(db, user, quiz_id)
  at = position_of(all, id)
  all[at] = change.over(all[at].to_form()).to_question(id)
  db.set_questions(quiz_id, all)
  all[at].to_form()
}

// Puts a question just before another, or last.
export mutation move(user: User, edit db: State, quiz_id: Text, id: Text, before_id: Text?) {
  var all = draft_questions(db, user, quiz_id)
  moved = all.remove(position_of(all, id))
  at = if before_id is some(next) { position_of(all, next) } else { all.size }
  all.insert(at, moved)
  db.set_questions(quiz_id, all)
}

export mutation remove(user: User, edit db: State, quiz_id: Text, seen: Seen<Written>) {
  var all = draft_questions(db, user, quiz_id)
  removed = all.remove(position_of(all, seen.value.id))
  seen.check_unchanged(Written(removed))
  db.set_questions(quiz_id, all)
}

fn draft_questions(db: State, user: User, quiz_id: Str) -> List<Question> {
  teaching = access.teaching(db, user, quiz_id)
  if teaching.quiz.stage != :draft {
    fail calls.invalid(
      "This quiz has been opened, so its questions can't change. You can edit a copy."
    )
  }

  teaching.questions(db)
}

fn position_of(all: [Question], id: Str) -> Size {
  all.find_where(it => it.id == id) else fail calls.not_found("That question has been removed.")
}

fn check_count(all: [Question]) {
  if all.size > max_questions {
    fail calls.invalid("A quiz can have at most {max_questions} questions.")
  }
}
