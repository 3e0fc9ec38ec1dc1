// A teacher's quizzes. writing.stet has their questions.
import calls { Edit }
import server/backend { Tx, User }
import ./access
import ./classes { Title }
import ./facts
import ./rulings
import ./state { Quiz, State }

pub type Stage = state.Stage

pub data TaughtQuiz {
  key id: Text,
  class_id: Text,
  class_name: Text,
  title: Title,
  stage: Stage,
  question_count: Int,
  waiting_appeals: Int,
}

// The newest comes first.
export query list(user: User, db: State, class_id: Text) -> List<TaughtQuiz> {
  _ = access.taught_class(db, user, class_id)
  db.quizzes
    .all_with_key(it => it.class, class_id)
    .reversed()
    .keys()
    .map(id => describe(db, user, id))
}

export query one(user: User, db: State, quiz_id: Text) -> TaughtQuiz { describe(db, user, quiz_id) }

fn describe(db: State, user: User, id: Str) -> TaughtQuiz {
  teaching = access.teaching(db, user, id)
  Quiz { class_id, title, stage } = teaching.quiz
  TaughtQuiz {
    id,
    class_id,
    class_name: access.taught_class(db, user, class_id).name,
    title,
    stage,
    question_count: teaching.questions(db).size,
    waiting_appeals: rulings.waiting_count(db, teaching),
  }
}

export mutation create(
  user: User,
  edit db: State,
  edit tx: Tx,
  class_id: Text,
  title: Title,
) -> Text {
  _ = access.taught_class(db, user, class_id)
  id = tx.new_id()
  db.quizzes.insert(id, Quiz { class_id, title })
  id
}

// Makes a draft with the same questions, in any of the teacher's classes.
export mutation copy_to(
  user: User,
  edit db: State,
  edit tx: Tx,
  quiz_id: Text,
  class_id: Text,
) -> Text {
  claim succeeds
    == (facts.teaches_quiz(old db, user, quiz_id) and facts.teaches_class(old db, user, class_id))
  claim if succeeds {
    db.quizzes.row(result)?.class_id == class_id
      and facts.questions_of(db, result) == facts.questions_of(old db, quiz_id)
  }

  claim identical(db.appeals, (old db).appeals) and identical(db.accepted, (old db).accepted)

  original = access.teaching(db, user, quiz_id)
  questions = original.questions(db)
  _ = access.taught_class(db, user, class_id)
  id = tx.new_id()
  db.quizzes.insert(id, Quiz { class_id, title: original.quiz.title })
  db.set_questions(id, questions)
  id
}

export mutation rename(user: User, edit db: State, quiz_id: Text, change: Edit<Title>) -> Title {
  quiz = access.teaching(db, user, quiz_id).quiz
  title = change.over(quiz.title)
  db.quizzes.put(quiz_id, Quiz { ..quiz, title })
  title
}

// `seen_stage` keeps someone who means to delete a draft from deleting a class's scores.
export mutation delete(user: User, edit db: State, quiz_id: Text, seen_stage: calls.Seen<Stage>) {
  stage = access.teaching(db, user, quiz_id).quiz.stage
  if stage == :open { fail calls.invalid("Close this quiz before you delete it.") }
  seen_stage.check_unchanged(stage)

  _ = db.accepted.remove_range(:under(quiz_id))
  _ = db.appeals.remove_range(:under(quiz_id))
  _ = db.answers.remove_range(:under(quiz_id))
  _ = db.sheets.remove_range(:under(quiz_id))
  db.questions.remove(quiz_id)
  db.quizzes.remove(quiz_id)
}
