// The tests that `State.rules` and `State.invariants` make of every change. They share nothing with
// access.stet, so that a slip in one is caught by the other.
import server/saved_state { Tx }
import ../share/eligibility { Condition, Rule }
import ./marking
import ./roles { Role }
import ./state { Attempt, Client, State, Test, Try }

fn is_senior(tx: Tx) -> Bool { tx.role >= Role.senior.rank() }

fn is_in_charge(tx: Tx, test: Test) -> Bool {
  if tx.user_id == test.author_id { is_senior(tx) } else { tx.role >= Role.admin.rank() }
}

pub fn names_are_set_fairly(before: State, after: State, tx: Tx) -> Bool {
  is_senior(tx) or after.names.all_changes(before.names, (id, _, _) => id == tx.user_id)
}

pub fn seniors_sign_their_tests(before: State, after: State, tx: Tx) -> Bool {
  after.tests.all_new_values(
    before.tests,
    test => test.author_id,
    author_id => is_senior(tx) and author_id == tx.user_id,
  )
}

pub fn authors_change_tests(before: State, after: State, tx: Tx) -> Bool {
  after.tests.all_old_rows(before.tests, test => is_in_charge(tx, test))
}

pub fn authors_change_clients(before: State, after: State, tx: Tx) -> Bool {
  after.clients.all_changes(before.clients, ((test_id, _), _, _) => {
    (before.tests.get(test_id) else after.tests.get(test_id)) is some(test)
      and is_in_charge(tx, test)
  })
}

pub fn clients_go_with_their_test(before: State, after: State) -> Bool {
  after.tests.all_changes(before.tests, (id, _, test) => {
    test is not none or after.clients.count_under(id) == 0
  })
}

// A saved value has no unit of its own, and is shown in its condition's. So once a test is edited,
// a client may only have a value or limits for a condition that was there before, in that same
// unit.
pub fn values_keep_their_units(before: State, after: State) -> Bool {
  after.tests.all_changes(before.tests, (id, old_test, new_test) => {
    earlier = old_test?.definition.rule.conditions else return true
    later = new_test?.definition.rule.conditions else return true
    later.all(condition => {
      earlier.any(it => it.id == condition.id and it.unit == condition.unit)
        or after.clients.all().under(id).values().all(client => {
          not client.facts.has(condition.id) and not client.limits.has(condition.id)
        })
    })
  })
}

pub fn answered_tests_stay(before: State, after: State) -> Bool {
  after.tests.all_changes(before.tests, (id, old_test, new_test) => {
    old_test is none
      or old_test?.definition == new_test?.definition
      or after.attempts.count_under(id) == 0
  })
}

pub fn answered_clients_stay(before: State, after: State) -> Bool {
  after.clients.all_changes(before.clients, (key, old_client, _) => {
    old_client is none or after.attempts.count_under(key) == 0
  })
}

pub fn juniors_answer_for_themselves(before: State, after: State, tx: Tx) -> Bool {
  after.attempts.all_changes(before.attempts, ((_, _, junior_id), _, attempt) => {
    not is_senior(tx) and junior_id == tx.user_id and attempt?.owner == tx.user_id
  })
}

pub fn answers_are_to_open_cases(before: State, after: State) -> Bool {
  after.attempts.all_changes(before.attempts, ((test_id, client_id, _), _, _) => {
    before.tests.get(test_id)?.is_open == true and before.clients.has((test_id, client_id))
  })
}

// If two conditions shared an id, a junior could change one fact for one and not for the other.
pub fn has_distinct_ids(conditions: [Condition]) -> Bool {
  every j in 0..conditions.size {
    every i in 0..j { conditions[i].id != conditions[j].id }
  }
}

pub fn conditions_have_own_facts(before: State, after: State) -> Bool {
  after.tests.all_new_values(
    before.tests,
    test => test.definition.rule,
    rule => has_distinct_ids(rule.conditions),
  )
}

pub fn fits_its_case(db: State, test_id: Str, client_id: Str, attempt: Attempt) -> Bool {
  test = db.tests.get(test_id) else return false
  client = db.clients.get((test_id, client_id)) else return false
  conditions = test.definition.rule.conditions
  conditions.all(condition => client.facts.has(condition.id))
    and attempt.decision.readings.size == conditions.size
    and attempt.tries.all(sent => match sent {
      :reversal(altered) => altered.size == conditions.size
      :ruling(ticks) => ticks.size == conditions.size
    })
}

pub fn keeps_to_its_limits(db: State, test_id: Str, client_id: Str, attempt: Attempt) -> Bool {
  rule = db.tests.get(test_id)?.definition.rule else return false
  client = db.clients.get((test_id, client_id)) else return false
  attempt.tries.all(sent => is_within_limits(rule, client, sent))
}

fn is_within_limits(rule: Rule, client: Client, sent: Try) -> Bool {
  :reversal(altered) = sent else return true
  altered.size == rule.conditions.size and every at, condition in rule.conditions {
    client.facts.get(condition.id) is some(from)
      and client.limits_on(condition).allow_move(from, to: altered[at])
  }
}

// An attempt that can't be marked is left to `fits_its_case`.
pub fn stops_once_solved(db: State, test_id: Str, client_id: Str, attempt: Attempt) -> Bool {
  rule = db.tests.get(test_id)?.definition.rule else return true
  client = db.clients.get((test_id, client_id)) else return true
  facts = client.facts_for(rule) else return true
  followed = attempt.tries[..max(attempt.tries.size - 1, 0)]
  not followed.any(sent => match sent {
    :reversal(altered) =>
      altered.size == facts.size and marking.mark(rule, facts, altered).grade is :full_credit
    :ruling(ticks) => ticks.size == facts.size
      and marking.verdict(rule, facts, client.limits_for(rule), ticks) is :rightly_ruled_out
  })
}
