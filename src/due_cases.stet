// What claims mean by the cases that a junior is due to be shown, said in terms of the saved rows.
// Nothing here runs.
import server/backend { Tx }
import ../share/eligibility { Condition }
import ../share/marks { MarkedAttempt, Standing }
import ./access { Case }
import ./due_marks
import ./marking
import ./practice { Brief, ListedCase, Solution }
import ./roles { Role }
import ./state { State }

// A case can be seen once its client has every fact, while its test is open or by whoever began it.
// It's made from three rows: the test, the client and this user's own attempt.
pub spec fn case(db: State, user_id: Text, test_id: Text, client_id: Text) -> Case? {
  test = try db.tests.row(test_id)
  client = try db.clients.row((test_id, client_id))
  facts = try client.facts_for(test.definition.rule)
  attempt = db.attempt(test_id, client_id, user_id)
  is_begun = db.attempts.row((test_id, client_id, user_id)) is not none
  if is_begun != (attempt is not none) or not (test.is_open or is_begun) { return none }
  Case {
    client_id,
    definition: test.definition,
    is_open: test.is_open,
    name: client.name,
    story: client.story,
    facts,
    limits: client.limits_for(test.definition.rule),
    attempt,
  }
}

// Only a junior answers, and only while the test is open.
pub spec fn case_to_answer(db: State, tx: Tx, test_id: Text, client_id: Text) -> Case? {
  own = try case(db, tx.user_id, test_id, client_id)
  if own.is_open and tx.role < Role.senior.rank() { own } else { none }
}

pub spec fn case_standing(own: Case) -> Standing {
  due_marks.standing(own.definition.rule, own.facts, own.limits, own.attempt)
}

pub spec fn is_finished(own: Case) -> Bool {
  case_standing(own) is :full_credit | :ruled_out | :out_of_tries
}

// `cases` has each case of this test that the user may see, once, in order.
pub spec fn are_cases(cases: [Case], db: State, user_id: Text, test_id: Text) -> Bool {
  (every found in cases {
    identical(case(db, user_id, test_id, found.client_id), some(found))
  })
    and (every client_id: Text {
      if case(db, user_id, test_id, client_id) is not none {
        any found in cases { found.client_id == client_id }
      }
    })
    and cases.strictly_sorted((a, b) => a.client_id < b.client_id)
}

// `tests` has each test in which the user may see a case, once, in order, with those cases.
pub spec fn are_cases_by_test(tests: [(Text, List<Case>)], db: State, user_id: Text) -> Bool {
  (every (id, cases) in tests { not cases.is_empty() and are_cases(cases, db, user_id, id) })
    and (every id: Text, client_id: Text {
      if case(db, user_id, id, client_id) is not none {
        any entry in tests { entry.0 == id }
      }
    })
    and tests.strictly_sorted((a, b) => a.0 < b.0)
}

pub spec fn brief(own: Case) -> Brief {
  Brief {
    definition: own.definition,
    name: own.name,
    story: own.story,
    facts: own.facts,
    limits: own.limits,
  }
}

pub spec fn is_marked_case(shown: MarkedAttempt?, own: Case) -> Bool {
  attempt = own.attempt else return shown is none
  shown is some(marked)
    and due_marks.is_marked(marked, own.definition.rule, own.facts, own.limits, attempt)
}

pub spec fn solution(db: State, test_id: Text, own: Case) -> Solution? {
  require own.facts.size == own.definition.rule.conditions.size
    and own.limits.size == own.facts.size

  if not is_finished(own) { return none }
  note = try db.clients.row((test_id, own.client_id))?.note
  Solution {
    reversals: marking.fitting_reversals(own.definition.rule, own.facts, own.limits),
    note,
  }
}

// The page spells out a threshold that's listed, so that has to come from a case that's finished.
pub spec fn may_spell_out(listed: Condition, own: Case) -> Bool {
  is_finished(own) and any shown: MarkedAttempt {
    is_marked_case(shown, own) and any at, condition in own.definition.rule.conditions {
      listed == condition and due_marks.misunderstands(shown, condition, at)
    }
  }
}

pub spec fn is_listed(shown: ListedCase, own: Case) -> Bool {
  require own.facts.size == own.definition.rule.conditions.size

  qualifies = own.definition.rule.qualifies(own.facts)
  shown == ListedCase {
    client_id: own.client_id,
    name: own.name,
    standing: case_standing(own),
    is_decision_right: own.attempt.map(it => it.decision.qualifies == qualifies),
  }
}
