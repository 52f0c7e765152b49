// What seniors do with eligibility tests.
import calls { Edit, Seen }
import unicode
import server/backend { Staff, Tx }
import ../share/eligibility { Condition }
import ./access
import ./account
import ./state { State, Test }

pub type Definition = state.Definition

pub data ShownTest { key id: Text, definition: Definition, author: Text, may_change: Bool }

fn shown(db: State, senior: Staff, id: Str, test: Test) -> ShownTest {
  ShownTest {
    id,
    definition: test.definition,
    author: account.name_of(db, test.author_id),
    may_change: access.may_change(senior.id, senior.role, test),
  }
}

export query list(senior: Staff, db: State) -> List<ShownTest> {
  access.all_tests(db, senior).map(((id, test)) => shown(db, senior, id, test))
}

export query get(senior: Staff, db: State, id: Text) -> ShownTest {
  shown(db, senior, id, access.test(db, senior, id))
}

// Returns the new test's id.
export mutation add(_: Staff, edit db: State, edit tx: Tx, definition: Definition) -> Text {
  check_distinct(definition.rule.conditions)
  id = tx.new_id()
  db.tests.insert(id, Test { author_id: tx.user_id, definition })
  id
}

export mutation update(
  _: Staff,
  edit db: State,
  edit tx: Tx,
  id: Text,
  definition: Edit<Definition>,
) -> Definition {
  var test = access.test_to_change(db, tx, id)
  test.definition = definition.over(test.definition)
  check_distinct(test.definition.rule.conditions)
  db.tests.put(id, test)
  test.definition
}

export mutation delete(_: Staff, edit db: State, edit tx: Tx, id: Text, seen: Seen<Definition>) {
  seen.check_unchanged(access.test_to_change(db, tx, id).definition)
  for key in db.clients.all().under(id).keys() { db.clients.remove(key) }
  db.tests.remove(id)
}

// If two conditions were about one fact, a client could have two values for it at once.
fn check_distinct(conditions: [Condition]) {
  var ids = Set<Int>(), facts = Set<Text>()
  for i, condition in conditions {
    if not ids.add(condition.id) or not facts.add(unicode.name_key(condition.fact)) {
      fail calls.invalid(
        "Another condition is already about this fact.",
        field: "definition.rule.conditions[{i}].fact",
      )
    }
  }
}
