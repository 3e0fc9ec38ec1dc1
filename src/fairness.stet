// Proves that appeals and rulings harm nobody's score. Each function asks for the results, makes a
// change, and asks again. Nothing calls them.
import server/backend { User }
import server/private_rows { Private }
import ./appeal { Appeal }
import ./facts
import ./question { Question }
import ./results { TeamResult }
import ./results_spec
import ./rulings
import ./sheet { Sheet }
import ./state { State }

pub fn accepting_lowers_nothing(
  edit db: State,
  user: User,
  quiz_id: Str,
  question: Size,
  choice: Size,
) -> ProofOnly<Bool> {
  claim if succeeds { result }

  before = results.of_quiz(user, db, quiz_id)
  rulings.set_accepted(user, edit db, quiz_id, question, choice, true)
  after = results.of_quiz(user, db, quiz_id)
  proof accepts_more(old db, db, quiz_id)
  proof_only(
    every was in before.teams {
      every now in after.teams { was.id != now.id or is_no_worse(was, now) }
    }
  )
}

// Any team could have any appeal, whether or not it has been declined.
pub fn appeals_change_no_result(
  edit db: State,
  user: User,
  quiz_id: Str,
  key: (Text, Text, Size),
  any_appeal: Appeal,
) -> ProofOnly<Bool> {
  claim if succeeds { result }

  before = results.of_quiz(user, db, quiz_id)
  db.appeals.put(key, Private(key.1, any_appeal))
  after = results.of_quiz(user, db, quiz_id)
  proof_only(identical(before, after))
}

spec fn is_no_worse(was: TeamResult, now: TeamResult) -> Bool {
  was.points <= now.points and every earlier in was.members {
    every later in now.members {
      if earlier.id == later.id and earlier.right is some(score) {
        later.right is some(new_score) and score <= new_score
      }
    }
  }
}

proof fn accepts_more(before: State, after: State, quiz_id: Str) {
  require identical(after, State { ..before, accepted: after.accepted })
  require every at: Size {
    every choice in facts.accepted_of(before, quiz_id, at) {
      facts.accepted_of(after, quiz_id, at).has(choice)
    }
  }

  claim every paper: (Text, Text) {
    if paper.0 == quiz_id {
      results_spec.own_score(before, paper) <= results_spec.own_score(after, paper)
    }
  }

  claim every saved: Sheet {
    results_spec.total_earned(before, quiz_id, saved)
      <= results_spec.total_earned(after, quiz_id, saved)
  }

  prove every saved: Sheet {
    every at, asked in facts.questions_of(before, quiz_id) {
      results_spec.earned(saved, at, asked, facts.accepted_of(before, quiz_id, at))
        <= results_spec.earned(saved, at, asked, facts.accepted_of(after, quiz_id, at))
    }
  } by {
    earns_no_less(
      saved,
      at,
      asked,
      facts.accepted_of(before, quiz_id, at),
      facts.accepted_of(after, quiz_id, at),
    )
  }
}

proof fn earns_no_less(saved: Sheet, at: Int, asked: Question, fewer: [Size], more: [Size]) {
  require every choice in fewer { more.has(choice) }
  claim results_spec.earned(saved, at, asked, fewer) <= results_spec.earned(saved, at, asked, more)
}
