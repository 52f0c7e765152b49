// What each person is due to be shown, said in terms of the saved rows and the brief's rule. The
// claims in the other files use these words. Nothing here runs.
import unicode
import server/backend { Staff, Tx }
import ../share/eligibility { Amount, Condition, Rule }
import ../share/limits { Limits }
import ../share/marks { MarkedAttempt, MarkedTry, Standing }
import ./access { Case }
import ./attempts
import ./clients { Copied, Fact, Source }
import ./marking
import ./marking_proofs { earns_full_credit }
import ./misunderstandings { Answer, ThresholdReport }
import ./practice { Brief, ListedCase, Solution }
import ./results { Score }
import ./roles { Role }
import ./state { Attempt, Client, State, Try }

// ## Marks

pub spec fn standing(rule: Rule, facts: [Amount], limits: [Limits], attempt: Attempt?) -> Standing {
  tries = attempt?.tries else return :not_begun
  if any sent in tries {
    sent is :reversal(altered) and earns_full_credit(rule, facts, altered)
  } {
    return :full_credit
  }

  if any sent in tries {
    sent is :ruling(ticks) and is_right_ruling(rule, facts, limits, ticks)
  } {
    return :ruled_out
  }

  if tries.size == 3 { :out_of_tries } else { :under_way }
}

spec fn is_right_ruling(rule: Rule, facts: [Amount], limits: [Limits], ticks: [Bool]) -> Bool {
  facts.size == rule.conditions.size
    and limits.size == facts.size
    and ticks.size == facts.size
    and marking.verdict(rule, facts, limits, ticks) == :rightly_ruled_out
}

spec fn as_sent(shown: MarkedTry) -> Try {
  match shown {
    :reversal(altered, _) => :reversal(altered)
    :ruling(ticks, _) => :ruling(ticks)
  }
}

// Its marks are those of its own facts and tries.
pub spec fn is_sound(shown: MarkedAttempt, rule: Rule) -> Bool {
  shown.facts.size == rule.conditions.size
    and shown.limits.size == shown.facts.size
    and shown.met.size == shown.facts.size
    and (every i, condition in rule.conditions { shown.met[i] == condition.is_met(shown.facts[i]) })
    and shown.qualifies == rule.qualifies(shown.facts)
    and every it in shown.tries {
      match it {
        :reversal(altered, mark) => altered.size == shown.facts.size
          and mark == marking.mark_within(rule, shown.facts, shown.limits, altered)
        :ruling(ticks, verdict) => ticks.size == shown.facts.size
          and verdict == marking.verdict(rule, shown.facts, shown.limits, ticks)
      }
    }
}

// `shown` has what the junior sent, and marks it against these facts and limits.
pub spec fn is_marked(
  shown: MarkedAttempt,
  rule: Rule,
  facts: [Amount],
  limits: [Limits],
  attempt: Attempt,
) -> Bool {
  is_sound(shown, rule)
    // This names every field, so one that told which facts are stuck couldn't be added unnoticed.
    and shown == MarkedAttempt {
      facts,
      limits,
      decision: attempt.decision,
      decided_at: attempt.decided_at,
      met: shown.met,
      qualifies: shown.qualifies,
      tries: shown.tries,
      tries_left: 3 - attempt.tries.size,
      standing: standing(rule, facts, limits, attempt),
    }
    and shown.tries.size == attempt.tries.size
    and every i, sent in attempt.tries { as_sent(shown.tries[i]) == sent }
}

// `at` is the condition's position in its test.
pub spec fn misreads(shown: MarkedAttempt, condition: Condition, at: Int) -> Bool {
  shown.facts.get(at) is some(fact)
    and shown.decision.readings.get(at) == not condition.is_met(fact)
}

// They misread it, or its fact was holding the result in place and their first try moved that to
// anywhere but the nearest number across. If the try worked, only a fact that crossed can count. Or
// their first try was a ruling, whose tick didn't say whether the fact was stuck.
pub spec fn misunderstands(shown: MarkedAttempt, condition: Condition, at: Int) -> Bool {
  if misreads(shown, condition, at) { return true }
  from = shown.facts.get(at) else return false
  if shown.tries.first() is some(:ruling(ticks, _)) {
    is_stuck = condition.is_met(from) == shown.qualifies
      and shown.limits.get(at)?.allow_move(from, condition.nearest_across(from)) == false
    return ticks.get(at) == not is_stuck
  }

  some(:reversal(altered, mark)) = shown.tries.first() else return false
  to = altered.get(at) else return false
  condition.is_met(from) == shown.qualifies
    and to != from
    and to != condition.nearest_across(from)
    and (mark.grade is :not_reversed or condition.is_met(to) != condition.is_met(from))
}

// ## Juniors

// A case can be seen once its client has every fact, while its test is open or by whoever began it.
// It's made from three rows: the test, the client and this user's own attempt.
pub spec fn case(db: State, user_id: Text, test_id: Text, client_id: Text) -> Case? {
  test = try db.tests.row(test_id)
  client = try db.clients.row((test_id, client_id))
  facts = try client.facts_for(test.definition.rule)
  attempt = db.attempt(test_id, client_id, user_id)
  is_begun = db.attempts.row((test_id, client_id, user_id)) is not none
  if is_begun != (attempt is not none) or not (test.is_open or is_begun) { return none }
  Case {
    client_id,
    definition: test.definition,
    is_open: test.is_open,
    name: client.name,
    story: client.story,
    facts,
    limits: client.limits_for(test.definition.rule),
    attempt,
  }
}

// Only a junior answers, and only while the test is open.
pub spec fn case_to_answer(db: State, tx: Tx, test_id: Text, client_id: Text) -> Case? {
  own = try case(db, tx.user_id, test_id, client_id)
  if own.is_open and tx.role < Role.senior.rank() { own } else { none }
}

pub spec fn case_standing(own: Case) -> Standing {
  standing(own.definition.rule, own.facts, own.limits, own.attempt)
}

pub spec fn is_finished(own: Case) -> Bool {
  case_standing(own) is :full_credit | :ruled_out | :out_of_tries
}

// `cases` has each case of this test that the user may see, once, in order.
pub spec fn are_cases(cases: [Case], db: State, user_id: Text, test_id: Text) -> Bool {
  (every found in cases {
    identical(case(db, user_id, test_id, found.client_id), some(found))
  })
    and (every client_id: Text {
      if case(db, user_id, test_id, client_id) is not none {
        any found in cases { found.client_id == client_id }
      }
    })
    and cases.strictly_sorted((a, b) => a.client_id < b.client_id)
}

// `tests` has each test in which the user may see a case, once, in order, with those cases.
pub spec fn are_cases_by_test(tests: [(Text, List<Case>)], db: State, user_id: Text) -> Bool {
  (every (id, cases) in tests { not cases.is_empty() and are_cases(cases, db, user_id, id) })
    and (every id: Text, client_id: Text {
      if case(db, user_id, id, client_id) is not none {
        any entry in tests { entry.0 == id }
      }
    })
    and tests.strictly_sorted((a, b) => a.0 < b.0)
}

pub spec fn brief(own: Case) -> Brief {
  Brief {
    definition: own.definition,
    name: own.name,
    story: own.story,
    facts: own.facts,
    limits: own.limits,
  }
}

pub spec fn is_marked_case(shown: MarkedAttempt?, own: Case) -> Bool {
  attempt = own.attempt else return shown is none
  shown is some(marked) and is_marked(marked, own.definition.rule, own.facts, own.limits, attempt)
}

pub spec fn solution(db: State, test_id: Text, own: Case) -> Solution? {
  require own.facts.size == own.definition.rule.conditions.size
    and own.limits.size == own.facts.size

  if not is_finished(own) { return none }
  note = try db.clients.row((test_id, own.client_id))?.note
  Solution {
    reversals: marking.fitting_reversals(own.definition.rule, own.facts, own.limits),
    note,
  }
}

// The page spells out a threshold that's listed, so that has to come from a case that's finished.
pub spec fn may_spell_out(listed: Condition, own: Case) -> Bool {
  is_finished(own) and any shown: MarkedAttempt {
    is_marked_case(shown, own) and any at, condition in own.definition.rule.conditions {
      listed == condition and misunderstands(shown, condition, at)
    }
  }
}

pub spec fn is_listed(shown: ListedCase, own: Case) -> Bool {
  require own.facts.size == own.definition.rule.conditions.size

  qualifies = own.definition.rule.qualifies(own.facts)
  shown == ListedCase {
    client_id: own.client_id,
    name: own.name,
    standing: case_standing(own),
    is_decision_right: own.attempt.map(it => it.decision.qualifies == qualifies),
  }
}

// ## Seniors

// The store only holds valid rows (state.stet), and Stet only makes a Staff of a senior.
pub spec fn sees_all(db: State, senior: Staff) -> Bool {
  db.is_valid() and senior.role >= Role.senior.rank()
}

// `now` is what's left of a client once their test's rule is edited. They keep their value and its
// limits for each condition that has kept its unit, and have neither for any other. The rest of
// them is as it was.
pub spec fn is_carried_over(now: Client?, was: Client?, earlier: Rule, later: Rule) -> Bool {
  before = was else return now is none
  after = now else return false
  identical(after, Client { ..before, facts: after.facts, limits: after.limits })
    and every condition in later.conditions {
      (after.facts.get(condition.id), after.limits.get(condition.id))
        == if any it in earlier.conditions { it.id == condition.id and it.unit == condition.unit } {
          (before.facts.get(condition.id), before.limits.get(condition.id))
        } else {
          (none, none)
        }
    }
}

// No test, no attempt and no other client has changed.
pub spec fn changes_one_client(now: State, was: State, test_id: Text, id: Text) -> Bool {
  identical(now, State { ..was, clients: now.clients })
    and now.clients.differs_only_at(was.clients, (test_id, id))
}

// One of the test's clients was added with this key. A client who isn't a copy has none.
pub spec fn has_copy(db: State, test_id: Text, copy_key: Int?) -> Bool {
  copy_key is not none and any id: Text { db.clients.row((test_id, id))?.copy_key == copy_key }
}

// `copied` is what a form under the rule `to` starts with, for a client whose own rule is `from`.
pub spec fn is_copy(copied: Copied, original: Client, from: Rule, to: Rule) -> Bool {
  details = copied.details
  (details.name == original.name and details.story == original.story and details.note == "")
    and details.facts.size == to.conditions.size
    and (every i, place in to.conditions { is_filled_in(details.facts[i], place, original, from) })
    and are_sources(copied.sources, original, from, to)
}

// A value is the original's, in the same unit and with its own limits. A blank has no limits, and
// had no value that it could take.
pub spec fn is_filled_in(fact: Fact, place: Condition, original: Client, from: Rule) -> Bool {
  fact.measure.condition_id == place.id and fact.measure.unit == place.unit and match fact.value {
    some(value) => any own in from.conditions {
      are_alike(own, place)
        and original.facts.get(own.id) == value
        and fact.limits == (original.limits.get(own.id) else Limits {})
    }
    none => fact.limits == Limits {} and every own in from.conditions {
      not (are_alike(own, place) and original.facts.has(own.id))
    }
  }
}

// `sources` has just the facts that have a value.
pub spec fn are_sources(sources: [Source], original: Client, from: Rule, to: Rule) -> Bool {
  (every source in sources {
    any own in from.conditions { original.facts.has(own.id) and is_source(source, own, to) }
  })
    and every own in from.conditions {
      if original.facts.has(own.id) {
        any source in sources { is_source(source, own, to) }
      }
    }
}

// Its place is a fact of the same name and unit, and it has none only if there's no such fact.
pub spec fn is_source(source: Source, own: Condition, to: Rule) -> Bool {
  source.fact == own.fact and match source.place {
    some(measure) => any place in to.conditions {
      are_alike(own, place) and measure.condition_id == place.id and measure.unit == place.unit
    }
    none => every place in to.conditions { not are_alike(own, place) }
  }
}

spec fn are_alike(own: Condition, place: Condition) -> Bool {
  unicode.name_key(own.fact) == unicode.name_key(place.fact) and own.unit == place.unit
}

// `answer` is a saved attempt under this test, marked against its own client's facts.
pub spec fn is_answer(answer: Answer, db: State, test_id: Text) -> Bool {
  rule = db.tests.row(test_id)?.definition.rule else return false
  client = db.clients.row((test_id, answer.client_id)) else return false
  facts = client.facts_for(rule) else return false
  attempt = db.attempt(test_id, answer.client_id, answer.junior_id) else return false
  answer.client == client.name
    and answer.junior == (db.names.row(answer.junior_id) else "")
    and is_marked(answer.attempt, rule, facts, client.limits_for(rule), attempt)
}

pub spec fn has_answer(answers: [Answer], client_id: Text, junior_id: Text) -> Bool {
  any answer in answers {
    answer.client_id == client_id and answer.junior_id == junior_id
  }
}

pub spec fn is_before(a: Answer, b: Answer) -> Bool {
  a.client_id < b.client_id or (a.client_id == b.client_id and a.junior_id < b.junior_id)
}

// `answers` has each attempt under this test, once.
pub spec fn are_answers(answers: [Answer], db: State, test_id: Text) -> Bool {
  (every answer in answers { is_answer(answer, db, test_id) })
    and (every client_id: Text, junior_id: Text {
      if db.attempt(test_id, client_id, junior_id) is not none {
        has_answer(answers, client_id, junior_id)
      }
    })
    and every j in 0..answers.size {
      every i in 0..j { is_before(answers[i], answers[j]) }
    }
}

pub spec fn are_totals(score: Score, own: [MarkedAttempt]) -> Bool {
  score.answers == own.size
    and score.right_decisions == own.count(it => it.decision.qualifies == it.qualifies)
    and score.solved_first_try == own.count(it => match it.tries.first() {
      some(:reversal(_, mark)) => mark.grade == :full_credit
      some(:ruling(_, verdict)) => verdict == :rightly_ruled_out
      none => false
    })
    and score.solved == own.count(it => it.standing == :full_credit or it.standing == :ruled_out)
}

// There's one row for each junior, or for each case, and it adds up just that one's answers.
pub spec fn are_scores(
  scores: [Score],
  answers: [Answer],
  row_of: fn(Answer) -> (Text, Text),
) -> Bool {
  (every score in scores {
    score.answers > 0
      and are_totals(
        score,
        answers.filter(it => row_of(it) == (score.id, score.name)).map(it => it.attempt),
      )
  })
    and (every answer in answers {
      any score in scores { row_of(answer) == (score.id, score.name) }
    })
    and every j in 0..scores.size {
      every i in 0..j {
        (scores[i].id, scores[i].name) != (scores[j].id, scores[j].name)
      }
    }
}

pub spec fn is_threshold(
  card: ThresholdReport,
  condition: Condition,
  at: Int,
  answers: [Answer],
) -> Bool {
  card.condition == condition
    and card.misread == answers.count(it => misreads(it.attempt, condition, at))
    and card.misunderstood == answers.count(it => misunderstands(it.attempt, condition, at))
}

// There's one card for each condition, the most misunderstood first.
pub spec fn are_thresholds(cards: [ThresholdReport], rule: Rule, answers: [Answer]) -> Bool {
  cards.size == rule.conditions.size
    and (every at, condition in rule.conditions {
      any card in cards { is_threshold(card, condition, at, answers) }
    })
    and every i in 1..cards.size { cards[i - 1].misunderstood >= cards[i].misunderstood }
}

// ## Lemmas

pub proof fn keeps_order<Row, Found>(
  rows: [Row],
  find: fn(Row) -> Found?,
  row_id: fn(Row) -> Text,
  found_id: fn(Found) -> Text,
) {
  require rows.strictly_sorted((a, b) => row_id(a) < row_id(b))
  require every row in rows {
    if find(row) is some(found) { found_id(found) == row_id(row) }
  }

  claim rows.filter_map(find).strictly_sorted((a, b) => found_id(a) < found_id(b))

  if rows.size > 0 { keeps_order(rows[..rows.size - 1], find, row_id, found_id) }
}
