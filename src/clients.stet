// What seniors do with a test's fictional clients.
import calls { Edit, Seen }
import json { Json }
import unicode
import xxh
import server/backend { Staff, Tx }
import ../share/eligibility { Amount, Condition, FactName, Measure, Rule }
import ../share/limits { Limits }
import ../share/wording
import ./access
import ./due_copies
import ./due_edits
import ./marking
import ./state { Client, Name, Paragraph, State }

// `value` is none if its condition has been added, or given a new unit, since the client was saved.
// The unit is in the key so that a form never merges what was typed under one unit into another.
pub data Fact { key measure: Measure, value: Amount?, limits: Limits = Limits {} }

pub data Details { name: Name, story: Paragraph = "", note: Paragraph = "", facts: List<Fact> }

Fact is Json
Details is Json

pub data AnswerKey { facts: List<Amount>, qualifies: Bool, reversals: List<List<Amount>> }

// A client who lacks a fact has no `key`. One who has any `answers` is frozen.
pub data ShownClient { key id: Text, details: Details, digest: Text, key: AnswerKey?, answers: Int }

export query list(senior: Staff, db: State, test_id: Text) -> List<ShownClient> {
  rule = access.test(db, senior, test_id).definition.rule
  access.clients(db, senior, test_id).map(((id, client)) => {
    shown(id, client, rule, access.client_answers(db, senior, test_id, id))
  })
}

export query get(senior: Staff, db: State, test_id: Text, id: Text) -> ShownClient {
  rule = access.test(db, senior, test_id).definition.rule
  shown(
    id,
    access.client(db, senior, test_id, id),
    rule,
    access.client_answers(db, senior, test_id, id),
  )
}

// A fact that the original has a value for. `place` is where that went, if it was carried over.
pub data Source { fact: FactName, place: Measure? }

// What a new client's form starts with, when they're copied from another test.
pub data Copied { details: Details, sources: List<Source> }

// Fits the client `id`, of the test `from_id`, to the test `to_id`. It saves nothing. An original
// who has gone gives none and not a refusal, which would take the place of a half-filled form.
export query copied(senior: Staff, db: State, from_id: Text, id: Text, to_id: Text) -> Copied? {
  claim succeeds == (db.tests.row(to_id) is not none)
  claim if succeeds {
    (result is none) == (db.clients.row((from_id, id)) is none or db.tests.row(from_id) is none)
  }

  claim if succeeds and result is some(found) {
    db.clients.row((from_id, id)) is some(client)
      and db.tests.row(from_id) is some(from)
      and db.tests.row(to_id) is some(to)
      and due_copies.is_copy(found, client, from.definition.rule, to.definition.rule)
  }

  rule = access.test(db, senior, to_id).definition.rule
  (original, own_rule) = try access.find_client(db, senior, from_id, id)
  carry_over(original, from: own_rule, to: rule)
}

// Says whether this "Copy to…" has already added its client to the test.
export query is_copy_saved(senior: Staff, db: State, test_id: Text, copy_key: Int?) -> Bool {
  claim succeeds and result == due_copies.has_copy(db, test_id, copy_key)

  has_copy(db, senior, test_id, copy_key)
}

fn has_copy(db: State, senior: Staff, test_id: Str, copy_key: Int?) -> Bool {
  copy_key is not none
    and access.clients(db, senior, test_id).any(((_, it)) => it.copy_key == copy_key)
}

// Returns the new client's id.
export mutation add(
  senior: Staff,
  edit db: State,
  edit tx: Tx,
  test_id: Text,
  details: Details,
  copy_key: Int? = none,
) -> Text {
  // A copy is saved by this too, so it changes no other client and has no attempts.
  claim if succeeds {
    (old db).clients.row((test_id, result)) is none
      and due_edits.changes_one_client(db, old db, test_id, result)
  }

  claim if succeeds and (old db).is_valid() {
    every junior_id: Text { db.attempts.row((test_id, result, junior_id)) is none }
  }

  // No key adds a second client to a test.
  claim if succeeds {
    not due_copies.has_copy(old db, test_id, copy_key)
      and db.clients.row((test_id, result))?.copy_key == copy_key
  }

  rule = access.test_to_change(db, tx, test_id).definition.rule
  if has_copy(db, senior, test_id, copy_key) {
    fail calls.invalid("This copy has already been saved.")
  }

  id = tx.new_id()
  db.clients.insert((test_id, id), Client { ..to_save(details, rule), copy_key })
  id
}

export mutation update(
  _: Staff,
  edit db: State,
  edit tx: Tx,
  test_id: Text,
  id: Text,
  details: Edit<Details>,
) -> Details {
  claim if succeeds { due_edits.changes_one_client(db, old db, test_id, id) }
  claim if succeeds {
    db.clients.row((test_id, id))?.copy_key == (old db).clients.row((test_id, id))?.copy_key
  }

  rule = access.test_to_change(db, tx, test_id).definition.rule
  saved = access.unfrozen_client(db, tx, test_id, id)
  client = to_save(details.over(details_of(saved, rule)), rule)
  db.clients.put((test_id, id), Client { ..client, copy_key: saved.copy_key })
  details_of(client, rule)
}

export mutation remove(
  _: Staff,
  edit db: State,
  edit tx: Tx,
  test_id: Text,
  id: Text,
  seen: Seen<Details>,
) {
  claim if succeeds { due_edits.changes_one_client(db, old db, test_id, id) }

  rule = access.test_to_change(db, tx, test_id).definition.rule
  seen.check_unchanged(details_of(access.unfrozen_client(db, tx, test_id, id), rule))
  db.clients.remove((test_id, id))
}

fn shown(id: Str, client: Client, rule: Rule, answers: Int) -> ShownClient {
  key = client.facts_for(rule).map(facts => AnswerKey {
    facts,
    qualifies: rule.qualifies(facts),
    reversals: marking.fitting_reversals(rule, facts, client.limits_for(rule)),
  })

  ShownClient { id, details: details_of(client, rule), digest: digest(client, rule), key, answers }
}

// Changes whenever the client's details do. It only has to catch accidents, so a fast hash will do.
pub fn digest(client: Client, rule: Rule) -> Text {
  "{xxh.xxh64(json.encode(details_of(client, rule)))}"
}

fn details_of(client: Client, rule: Rule) -> Details {
  facts = rule.conditions.map(it => Fact {
    measure: it.measure(),
    value: client.facts.get(it.id),
    limits: client.limits_on(it),
  })

  Details { name: client.name, story: client.story, note: client.note, facts }
}

// Two conditions name the same fact if they have the same key.
pub fn fact_key(condition: Condition) -> Text { unicode.name_key(condition.fact) }

// The units have to match too, or 340 days could become 340 months.
fn is_same_fact(one: Condition, other: Condition) -> Bool {
  one.unit == other.unit and fact_key(one) == fact_key(other)
}

// The note stays behind, since it was written for other thresholds.
pub fn carry_over(original: Client, from: Rule, to: Rule) -> Copied {
  claim due_copies.is_copy(result, original, from, to)

  facts = to.conditions.map(place => carried_fact(original, from, place))
  Copied {
    details: Details { name: original.name, story: original.story, facts },
    sources: sources(original, from, to),
  }
}

fn carried_fact(original: Client, from: Rule, place: Condition) -> Fact {
  claim due_copies.is_filled_in(result, place, original, from)

  measure = place.measure()
  own = from.conditions.first_where(it => original.facts.has(it.id) and is_same_fact(it, place))
    else return Fact { measure, value: none }
  Fact { measure, value: original.facts.get(own.id), limits: original.limits_on(own) }
}

fn sources(original: Client, from: Rule, to: Rule) -> List<Source> {
  claim due_copies.are_sources(result, original, from, to)

  from.conditions.filter(own => original.facts.has(own.id)).map(own => source(own, to))
}

fn source(own: Condition, to: Rule) -> Source {
  claim due_copies.is_source(result, own, to)

  place = to.conditions.first_where(it => is_same_fact(own, it))
  Source { fact: own.fact, place: place?.measure() }
}

// The conditions may have changed since the form was opened, so this keeps what still applies.
fn to_save(details: Details, rule: Rule) -> Client {
  // A value and its limits are only saved if they were entered together, in the unit that their
  // condition has now.
  claim if succeeds {
    every id, value in result.facts {
      any condition in rule.conditions {
        condition.id == id and any sent in details.facts {
          sent.measure == Measure { condition_id: id, unit: condition.unit }
            and sent.value == value
            and result.limits.get(id)
              == if sent.limits.is_fixed { Limits { is_fixed: true } } else { sent.limits }
        }
      }
    }
  }

  var facts = Map<Int, Amount>(), limits = Map<Int, Limits>()
  for at, fact in details.facts {
    value = fact.value else continue
    if not rule.asks_for(fact.measure) { continue }
    facts[fact.measure.condition_id] = value
    limits[fact.measure.condition_id] = limits_to_save(fact, value, at)
  }

  Client { name: details.name, story: details.story, note: details.note, facts, limits }
}

// `at` is the fact's position in the form.
fn limits_to_save(fact: Fact, value: Amount, at: Int) -> Limits {
  if fact.limits.is_fixed { return Limits { is_fixed: true } }
  if fact.limits.contain(value) { return fact.limits }
  (end, side) = if fact.limits.lowest is some(lowest) and value < lowest {
    ("lowest", "above")
  } else {
    ("highest", "below")
  }

  fail calls.invalid(
    "The {end} can't be {side} the client's own {wording.amount(value, fact.measure.unit)}.",
    field: "details.facts[{at}].limits.{end}",
  )
}
