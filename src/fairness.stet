// Proves that appeals, rulings and moves harm nobody's score. Each function asks for the results,
// makes a change, and asks again. Nothing calls them.
import server/backend { User }
import server/private_rows { Private }
import ./appeal { Appeal }
import ./facts
import ./question { Question }
import ./results { TeamResult }
import ./results_spec
import ./rulings
import ./running
import ./sheet { Sheet }
import ./state { State }

pub fn accepting_lowers_nothing(
  edit db: State,
  user: User,
  quiz_id: Str,
  question: Size,
  choice: Size,
) -> ProofOnly<Bool> {
  claim if succeeds { result }

  before = results.of_quiz(user, db, quiz_id)
  rulings.set_accepted(user, edit db, quiz_id, question, choice, true)
  after = results.of_quiz(user, db, quiz_id)
  proof accepts_more(old db, db, quiz_id)
  proof_only(
    every was in before.teams {
      every now in after.teams { was.id != now.id or is_no_worse(was, now) }
    }
  )
}

// Any team could have any appeal, whether or not it has been declined.
pub fn appeals_change_no_result(
  edit db: State,
  user: User,
  quiz_id: Str,
  key: (Text, Text, Size),
  any_appeal: Appeal,
) -> ProofOnly<Bool> {
  claim if succeeds { result }

  before = results.of_quiz(user, db, quiz_id)
  db.appeals.put(key, Private(key.1, any_appeal))
  after = results.of_quiz(user, db, quiz_id)
  proof_only(identical(before, after))
}

// A student has the same score on whichever team they're listed, and a team the same points.
pub fn moving_changes_no_score(
  edit db: State,
  user: User,
  quiz_id: Str,
  team_id: Str,
  student_id: Str,
) -> ProofOnly<Bool> {
  // The sheets' unique index refuses to save any other state.
  proved require every id: Text { has_one_place(db, quiz_id, id) }
  claim if succeeds { result }

  before = results.of_quiz(user, db, quiz_id)
  running.move_student(user, edit db, quiz_id, team_id, student_id)
  after = results.of_quiz(user, db, quiz_id)
  prove every was in before.teams {
    every now in after.teams { has_same_scores(was, now) }
  } by {
    lists_alike(old db, db, quiz_id, was, now)
  }

  proof_only(
    every was in before.teams {
      every now in after.teams { has_same_scores(was, now) }
    }
  )
}

spec fn has_same_scores(was: TeamResult, now: TeamResult) -> Bool {
  (was.id != now.id or (was.points == now.points and was.right_first_time == now.right_first_time))
    and every earlier in was.members {
      every later in now.members { earlier.id != later.id or earlier.right == later.right }
    }
}

spec fn is_no_worse(was: TeamResult, now: TeamResult) -> Bool {
  was.points <= now.points and every earlier in was.members {
    every later in now.members {
      if earlier.id == later.id and earlier.right is some(score) {
        later.right is some(new_score) and score <= new_score
      }
    }
  }
}

spec fn has_one_place(db: State, quiz_id: Str, id: Str) -> Bool {
  every one: Text {
    every other: Text {
      one == other
        or facts.place_on(db, (quiz_id, one), id) is none
        or facts.place_on(db, (quiz_id, other), id) is none
    }
  }
}

proof fn scores_alike(before: State, after: State, quiz_id: Str) {
  require identical(after, State { ..before, sheets: after.sheets })
  claim every id: Text {
    results_spec.own_score(before, (quiz_id, id)) == results_spec.own_score(after, (quiz_id, id))
  }

  claim every was: Sheet {
    every now: Sheet {
      if was.tries == now.tries {
        results_spec.total_earned(before, quiz_id, was)
            == results_spec.total_earned(after, quiz_id, now)
          and results_spec.first_tries(before, quiz_id, was)
            == results_spec.first_tries(after, quiz_id, now)
      }
    }
  }
}

proof fn lists_alike(before: State, after: State, quiz_id: Str, was: TeamResult, now: TeamResult) {
  require facts.only_changes_members(before, after)
  require results_spec.is_true_of_team(before, quiz_id, was)
  require results_spec.is_true_of_team(after, quiz_id, now)
  require every id: Text {
    if facts.place_on(before, (quiz_id, was.id), id) is some(earlier)
        and facts.place_on(after, (quiz_id, now.id), id) is some(later) {
      earlier == later
    }
  }

  claim has_same_scores(was, now)

  scores_alike(before, after, quiz_id)
}

proof fn accepts_more(before: State, after: State, quiz_id: Str) {
  require identical(after, State { ..before, accepted: after.accepted })
  require every at: Size {
    every choice in facts.accepted_of(before, quiz_id, at) {
      facts.accepted_of(after, quiz_id, at).has(choice)
    }
  }

  claim every paper: (Text, Text) {
    if paper.0 == quiz_id {
      results_spec.own_score(before, paper) <= results_spec.own_score(after, paper)
    }
  }

  claim every saved: Sheet {
    results_spec.total_earned(before, quiz_id, saved)
      <= results_spec.total_earned(after, quiz_id, saved)
  }

  prove every saved: Sheet {
    every at, asked in facts.questions_of(before, quiz_id) {
      results_spec.earned(saved, at, asked, facts.accepted_of(before, quiz_id, at))
        <= results_spec.earned(saved, at, asked, facts.accepted_of(after, quiz_id, at))
    }
  } by {
    earns_no_less(
      saved,
      at,
      asked,
      facts.accepted_of(before, quiz_id, at),
      facts.accepted_of(after, quiz_id, at),
    )
  }
}

proof fn earns_no_less(saved: Sheet, at: Int, asked: Question, fewer: [Size], more: [Size]) {
  require every choice in fewer { more.has(choice) }
  claim results_spec.earned(saved, at, asked, fewer) <= results_spec.earned(saved, at, asked, more)
}
