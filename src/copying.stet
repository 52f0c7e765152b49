// "Copy to…", which fills in a new client's form from a client of another test. `add` then saves
// that form, with the random key that the page chose for this copy.
//
// This is a part of clients.stet so that its queries keep their addresses. A tab that was opened
// before a deploy goes on calling those, and relies on the names in their arguments and results.
part of clients

// What a new client's form starts with, when they're copied from another test.
pub data Copied { details: Details, sources: List<Source> }

// A fact that the original has a value for. `carried_to` is none if the value isn't in the form.
pub data Source { fact: FactName, carried_to: Measure? }

Source is Json { carried_to as "place" }

// Fits the client `id`, of the test `from_id`, to the test `to_id`. It saves nothing. An original
// who has gone gives none and not a refusal, which would take the place of a half-filled form.
export query copied(senior: Staff, db: State, from_id: Text, id: Text, to_id: Text) -> Copied? {
  claim succeeds == (db.tests.row(to_id) is not none)
  claim if succeeds {
    (result is none) == (db.clients.row((from_id, id)) is none or db.tests.row(from_id) is none)
  }

  claim if succeeds and result is some(found) {
    db.clients.row((from_id, id)) is some(client)
      and db.tests.row(from_id) is some(from)
      and db.tests.row(to_id) is some(to)
      and due_copies.is_copy(found, client, from.definition.rule, to.definition.rule)
  }

  rule = access.test(db, senior, to_id).definition.rule
  (original, own_rule) = try access.find_client(db, senior, from_id, id)
  carry_over(original, from: own_rule, to: rule)
}

// The note stays behind, since it was written for other thresholds.
pub fn carry_over(original: Client, from: Rule, to: Rule) -> Copied {
  claim due_copies.is_copy(result, original, from, to)

  valued = from.conditions.filter(own => original.facts.has(own.id))
  facts = to.conditions.map(target => {
    measure = target.measure()
    own = counterpart(target, among: valued) else return Fact { measure, value: none }
    Fact { measure, value: original.facts.get(own.id), limits: original.limits_on(own) }
  })

  sources = valued.map(own => Source {
    fact: own.fact,
    carried_to: counterpart(own, among: to.conditions)?.measure(),
  })

  Copied { details: Details { name: original.name, story: original.story, facts }, sources }
}

// Finds the same fact in another test. The units have to match too, or 340 days could become 340
// months.
fn counterpart(condition: Condition, among: [Condition]) -> Condition? {
  among.first_where(it => it.unit == condition.unit and it.fact_key() == condition.fact_key())
}

// ## Saving a copy once

// Says whether this "Copy to…" has already added its client to the test.
export query is_copy_saved(senior: Staff, db: State, test_id: Text, copy_key: Int?) -> Bool {
  claim succeeds and result == due_copies.has_copy(db, test_id, copy_key)

  has_copy(db, senior, test_id, copy_key)
}

fn check_copy_is_new(db: State, senior: Staff, test_id: Str, copy_key: Int?) {
  if has_copy(db, senior, test_id, copy_key) {
    fail calls.invalid("This copy has already been saved.")
  }
}

fn has_copy(db: State, senior: Staff, test_id: Str, copy_key: Int?) -> Bool {
  copy_key is not none
    and access.clients(db, senior, test_id).any(((_, it)) => it.copy_key == copy_key)
}
