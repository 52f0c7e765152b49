// What juniors see and do. A case is one client under one test.
import calls { Seen }
import server/backend { Tx, User }
import server/private_rows { Private }
import ../share/eligibility { Amount, Condition }
import ../share/limits { Limits }
import ../share/marks { Decision, MarkedAttempt, Standing }
import ../share/wording
import ./access { Case }
import ./attempts
import ./due_cases
import ./due_marks
import ./marking
import ./misunderstandings
import ./rules
import ./state { Attempt, Definition, State, Try }

// `is_decision_right` is none until the junior has decided.
pub data ListedCase {
  key client_id: Text,
  name: Text,
  standing: Standing,
  is_decision_right: Bool?,
}

pub data PracticeTest {
  key id: Text,
  title: Text,
  is_open: Bool,
  cases: List<ListedCase>,
  misunderstood: List<Condition>,
}

// All that a junior goes by when they decide.
pub data Brief {
  definition: Definition,
  name: Text,
  story: Text,
  facts: List<Amount>,
  limits: List<Limits>,
}

// What a junior is shown once they've finished a case. `reversals` has those that fit the limits.
pub data Solution { reversals: List<List<Amount>>, note: Text }

pub data ShownCase {
  brief: Brief,
  is_open: Bool,
  attempt: MarkedAttempt?,
  solution: Solution?,
  next_client_id: Text?,
}

export query list(user: User, db: State) -> List<PracticeTest> {
  // It lists just the cases that the user may see, each with what their own attempt earned.
  claim succeeds and every test in result {
    every shown in test.cases {
      due_cases.case(db, user.id, test.id, shown.client_id) is some(own)
        and due_cases.is_listed(shown, own)
    }
  }

  claim succeeds and every test_id: Text, client_id: Text {
    if due_cases.case(db, user.id, test_id, client_id) is not none {
      any test in result {
        test.id == test_id and any shown in test.cases { shown.client_id == client_id }
      }
    }
  }

  claim succeeds and every test in result {
    every condition in test.misunderstood {
      any client_id: Text {
        due_cases.case(db, user.id, test.id, client_id) is some(own)
          and due_cases.may_spell_out(condition, own)
      }
    }
  }

  access.cases_by_test(db, user).map(((id, own)) => listed(id, own))
}

export query get(user: User, db: State, test_id: Text, client_id: Text) -> ShownCase {
  spec own = due_cases.case(db, user.id, test_id, client_id)
  claim succeeds == (own is not none)

  // This names every field, so one that's added can't slip past these claims.
  claim if succeeds and own is some(found) {
    result == ShownCase {
      brief: due_cases.brief(found),
      is_open: found.is_open,
      attempt: result.attempt,
      solution: result.solution,
      next_client_id: result.next_client_id,
    }
  }

  // The result comes with the marked attempt, so only once the junior has decided.
  claim if succeeds and own is some(found) { due_cases.is_marked_case(result.attempt, found) }

  // The worked answer and the note come once the case is finished, and not before.
  claim if succeeds and own is some(found) {
    result.solution == due_cases.solution(db, test_id, found)
  }

  case = access.case(db, user, test_id, client_id)
  ShownCase {
    brief: brief(case),
    is_open: case.is_open,
    attempt: marked(case),
    solution: solution(db, test_id, case),
    next_client_id: next_unfinished(access.cases(db, user, test_id), after: client_id),
  }
}

// The first answer freezes the case, so until then the senior may have changed what was `seen`.
export mutation decide(
  edit db: State,
  edit tx: Tx,
  test_id: Text,
  client_id: Text,
  seen: Seen<Brief>,
  decision: Decision,
) {
  spec own = due_cases.case_to_answer(old db, old tx, test_id, client_id)
  claim succeeds
    == (own is some(found)
      and found.attempt is none
      and seen.value == due_cases.brief(found)
      and decision.readings.size == found.facts.size)
  claim if succeeds {
    db.attempt(test_id, client_id, tx.user_id)
      == Attempt { decision, decided_at: tx.now, tries: [] }
  }

  case = access.case_to_answer(db, tx, test_id, client_id)
  if case.attempt is not none { fail calls.invalid("You've already decided this case.") }
  seen.check_unchanged(
    brief(case),
    "This case has just been edited. Read it again before you decide.",
  )
  if decision.readings.size != case.facts.size {
    fail calls.invalid("Say whether each condition is met.")
  }

  attempt = Attempt { decision, decided_at: tx.now }
  db.attempts.insert((test_id, client_id, tx.user_id), Private(tx.user_id, attempt))
}

// `altered` has a value for every fact, whether or not it was changed.
export mutation try_reversal(
  edit db: State,
  edit tx: Tx,
  test_id: Text,
  client_id: Text,
  altered: List<Amount>,
) {
  spec own = due_cases.case_to_answer(old db, old tx, test_id, client_id)
  claim succeeds
    == (own is some(found)
      and found.attempt is some(earlier)
      and not due_cases.is_finished(found)
      and altered.size == found.facts.size
      and altered != found.facts
      and limits.fits(found.facts, found.limits, altered)
      and not earlier.tries.has(:reversal(altered)))
  claim if succeeds {
    own?.attempt is some(earlier)
      and db.attempt(test_id, client_id, tx.user_id) is some(later)
      and later.tries == earlier.tries + [Try.reversal(altered)]
  }

  case = access.case_to_answer(db, tx, test_id, client_id)
  var attempt = attempt_under_way(case)
  if altered.size != case.facts.size { fail calls.invalid("Give a value for each fact.") }
  if altered == case.facts { fail calls.invalid("Change at least one fact.") }
  check_limits(case, altered)
  if attempt.tries.has(:reversal(altered)) {
    fail calls.invalid("You've already tried those numbers.")
  }

  attempt.tries.push(:reversal(altered))
  save(edit db, tx.user_id, test_id, client_id, attempt)
}

// Spends a try on "Nothing would change it". `ticks` says of every fact whether it's thought stuck.
export mutation rule_out(
  edit db: State,
  edit tx: Tx,
  test_id: Text,
  client_id: Text,
  ticks: List<Bool>,
) {
  spec own = due_cases.case_to_answer(old db, old tx, test_id, client_id)
  claim succeeds
    == (own is some(found)
      and found.attempt is some(earlier)
      and not due_cases.is_finished(found)
      and ticks.size == found.facts.size
      and ticks.has(true)
      and not earlier.tries.has(:ruling(ticks)))
  claim if succeeds {
    own?.attempt is some(earlier)
      and db.attempt(test_id, client_id, tx.user_id) is some(later)
      and later.tries == earlier.tries + [Try.ruling(ticks)]
  }

  case = access.case_to_answer(db, tx, test_id, client_id)
  var attempt = attempt_under_way(case)
  if ticks.size != case.facts.size { fail calls.invalid("Say whether each fact is stuck.") }
  if not ticks.has(true) { fail calls.invalid("Tick at least one fact that's stuck.") }
  if attempt.tries.has(:ruling(ticks)) { fail calls.invalid("You've already tried those ticks.") }

  attempt.tries.push(:ruling(ticks))
  save(edit db, tx.user_id, test_id, client_id, attempt)
}

fn attempt_under_way(case: Case) -> Attempt {
  attempt = case.attempt else fail calls.invalid("Decide whether the client qualifies first.")
  if standing(case).is_finished() { fail calls.invalid("You've already finished this case.") }
  attempt
}

// Saves an attempt that has gained a try.
fn save(edit db: State, junior_id: Text, test_id: Text, client_id: Text, attempt: Attempt) {
  proved require if db.is_valid() {
    rules.fits_its_case(db, test_id, client_id, attempt)
      and rules.keeps_to_its_limits(db, test_id, client_id, attempt)
  }

  claim if (old db).is_valid() { db.is_valid() }

  db.attempts.put((test_id, client_id, junior_id), Private(junior_id, attempt))
}

fn check_limits(case: Case, altered: [Amount]) {
  for at, condition in case.definition.rule.conditions {
    (from, to) = (case.facts[at], altered[at])
    if not case.limits[at].allow_move(from, to) {
      fail calls.invalid(
        "{condition.fact} {wording.broken_limit(case.limits[at], condition.unit, from, to)}.",
        field: "altered[{at}]",
      )
    }
  }
}

fn marked(case: Case) -> MarkedAttempt? {
  case.attempt.map(
    attempt => attempts.marked(case.definition.rule, case.facts, case.limits, attempt)
  )
}

fn standing(case: Case) -> Standing { marked(case)?.standing else :not_begun }

fn solution(db: State, test_id: Str, case: Case) -> Solution? {
  if not standing(case).is_finished() { return none }
  reversals = marking.fitting_reversals(case.definition.rule, case.facts, case.limits)
  Solution { reversals, note: access.note(db, test_id, case) }
}

fn brief(case: Case) -> Brief {
  Brief {
    definition: case.definition,
    name: case.name,
    story: case.story,
    facts: case.facts,
    limits: case.limits,
  }
}

// Ids sort in the order that clients were added. After the last, this goes round to the first.
fn next_unfinished(cases: [Case], after: Str) -> Text? {
  waiting = cases.filter(case => case.client_id != after and not standing(case).is_finished())
  (waiting.first_where(case => case.client_id > after) else waiting.first())?.client_id
}

fn listed(id: Str, own: [Case]) -> PracticeTest {
  require not own.is_empty()
  proved require every case in own {
    identical(case.definition, own[0].definition)
      and case.facts.size == case.definition.rule.conditions.size
      and case.limits.size == case.facts.size
  }

  claim result.id == id and result.cases.size == own.size
  claim every i, case in own {
    result.cases[i].client_id == case.client_id and due_cases.is_listed(result.cases[i], case)
  }

  claim every condition in result.misunderstood {
    any case in own { due_cases.may_spell_out(condition, case) }
  }

  Case { definition, is_open, .. } = own[0]

  // The page spells out each of these thresholds, which would give away a case that's under way.
  finished = own.filter_map(marked).filter(attempt => attempt.standing.is_finished())
  prove every shown in finished {
    due_marks.is_sound(shown, definition.rule) and any case in own {
      due_cases.is_finished(case) and due_cases.is_marked_case(shown, case)
    }
  }

  misunderstood = misunderstandings.misunderstood_by(finished, definition.rule)
  cases = own.map(case => ListedCase {
    client_id: case.client_id,
    name: case.name,
    standing: standing(case),
    is_decision_right: marked(case)?.is_decision_right(),
  })

  PracticeTest { id, title: definition.title, is_open, cases, misunderstood }
}
