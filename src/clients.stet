// What seniors do with a test's fictional clients.
import calls { Edit, Seen }
import json { Json }
import xxh
import server/backend { Staff, Tx }
import ../share/eligibility { Amount, Condition, FactName, Measure, Rule }
import ../share/limits { Limits }
import ../share/wording
import ./access
import ./due_copies
import ./due_edits
import ./marking
import ./state { Client, Name, Paragraph, State }

part copying

// `value` is none if its condition has been added, or given a new unit, since the client was saved.
// The unit is in the key so that a form never merges what was typed under one unit into another.
pub data Fact { key measure: Measure, value: Amount?, limits: Limits = Limits {} }

pub data Details { name: Name, story: Paragraph = "", note: Paragraph = "", facts: List<Fact> }

Fact is Json
Details is Json

pub data AnswerKey { facts: List<Amount>, qualifies: Bool, reversals: List<List<Amount>> }

// A client who lacks a fact has no `key`. One who has any `answers` is frozen.
pub data ShownClient { key id: Text, details: Details, digest: Text, key: AnswerKey?, answers: Int }

export query list(senior: Staff, db: State, test_id: Text) -> List<ShownClient> {
  rule = access.test(db, senior, test_id).definition.rule
  access.clients(db, senior, test_id).map(((id, client)) => {
    shown(id, client, rule, access.client_answers(db, senior, test_id, id))
  })
}

export query get(senior: Staff, db: State, test_id: Text, id: Text) -> ShownClient {
  rule = access.test(db, senior, test_id).definition.rule
  shown(
    id,
    access.client(db, senior, test_id, id),
    rule,
    access.client_answers(db, senior, test_id, id),
  )
}

// Returns the new client's id. Only the form for "Copy to…" sends a `copy_key` (copying.stet).
export mutation add(
  senior: Staff,
  edit db: State,
  edit tx: Tx,
  test_id: Text,
  details: Details,
  copy_key: Int? = none,
) -> Text {
  // A copy is saved by this too, so it changes no other client and has no attempts.
  claim if succeeds {
    (old db).clients.row((test_id, result)) is none
      and due_edits.changes_one_client(db, old db, test_id, result)
  }

  claim if succeeds and (old db).is_valid() {
    every junior_id: Text { db.attempts.row((test_id, result, junior_id)) is none }
  }

  // No key adds a second client to a test.
  claim if succeeds {
    not due_copies.has_copy(old db, test_id, copy_key)
      and db.clients.row((test_id, result))?.copy_key == copy_key
  }

  rule = access.test_to_change(db, tx, test_id).definition.rule
  check_copy_is_new(db, senior, test_id, copy_key)
  id = tx.new_id()
  db.clients.insert((test_id, id), Client { ..to_save(details, rule), copy_key })
  id
}

export mutation update(
  _: Staff,
  edit db: State,
  edit tx: Tx,
  test_id: Text,
  id: Text,
  details: Edit<Details>,
) -> Details {
  claim if succeeds { due_edits.changes_one_client(db, old db, test_id, id) }
  claim if succeeds {
    db.clients.row((test_id, id))?.copy_key == (old db).clients.row((test_id, id))?.copy_key
  }

  rule = access.test_to_change(db, tx, test_id).definition.rule
  saved = access.unfrozen_client(db, tx, test_id, id)
  client = to_save(details.over(details_of(saved, rule)), rule)
  db.clients.put((test_id, id), Client { ..client, copy_key: saved.copy_key })
  details_of(client, rule)
}

export mutation remove(
  _: Staff,
  edit db: State,
  edit tx: Tx,
  test_id: Text,
  id: Text,
  seen: Seen<Details>,
) {
  claim if succeeds { due_edits.changes_one_client(db, old db, test_id, id) }

  rule = access.test_to_change(db, tx, test_id).definition.rule
  seen.check_unchanged(details_of(access.unfrozen_client(db, tx, test_id, id), rule))
  db.clients.remove((test_id, id))
}

fn shown(id: Str, client: Client, rule: Rule, answers: Int) -> ShownClient {
  key = client.facts_for(rule).map(facts => AnswerKey {
    facts,
    qualifies: rule.qualifies(facts),
    reversals: marking.fitting_reversals(rule, facts, client.limits_for(rule)),
  })

  ShownClient { id, details: details_of(client, rule), digest: digest(client, rule), key, answers }
}

// Changes whenever the client's details do. It only has to catch accidents, so a fast hash will do.
pub fn digest(client: Client, rule: Rule) -> Text {
  "{xxh.xxh64(json.encode(details_of(client, rule)))}"
}

fn details_of(client: Client, rule: Rule) -> Details {
  facts = rule.conditions.map(it => Fact {
    measure: it.measure(),
    value: client.facts.get(it.id),
    limits: client.limits_on(it),
  })

  Details { name: client.name, story: client.story, note: client.note, facts }
}

// The conditions may have changed since the form was opened, so this keeps what still applies.
fn to_save(details: Details, rule: Rule) -> Client {
  // A value and its limits are only saved if they were entered together, in the unit that their
  // condition has now.
  claim if succeeds {
    every id, value in result.facts {
      any condition in rule.conditions {
        condition.id == id and any sent in details.facts {
          sent.measure == Measure { condition_id: id, unit: condition.unit }
            and sent.value == value
            and result.limits.get(id)
              == if sent.limits.is_fixed { Limits { is_fixed: true } } else { sent.limits }
        }
      }
    }
  }

  var facts = Map<Int, Amount>(), limits = Map<Int, Limits>()
  for at, fact in details.facts {
    value = fact.value else continue
    if not rule.asks_for(fact.measure) { continue }
    facts[fact.measure.condition_id] = value
    limits[fact.measure.condition_id] = limits_to_save(fact, value, at)
  }

  Client { name: details.name, story: details.story, note: details.note, facts, limits }
}

// `at` is the fact's position in the form.
fn limits_to_save(fact: Fact, value: Amount, at: Int) -> Limits {
  if fact.limits.is_fixed { return Limits { is_fixed: true } }
  if fact.limits.contain(value) { return fact.limits }
  (end, side) = if fact.limits.lowest is some(lowest) and value < lowest {
    ("lowest", "above")
  } else {
    ("highest", "below")
  }

  fail calls.invalid(
    "The {end} can't be {side} the client's own {wording.amount(value, fact.measure.unit)}.",
    field: "details.facts[{at}].limits.{end}",
  )
}
