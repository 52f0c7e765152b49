// What seniors do with eligibility tests.
import calls { Edit, Seen }
import server/backend { Staff, Tx }
import ../share/eligibility { Condition, Rule }
import ./access
import ./account
import ./clients { digest }
import ./due_edits
import ./rules
import ./samples
import ./state { Client, State, Test, Title }

pub type Definition = state.Definition

pub data ShownTest {
  key id: Text,
  definition: Definition,
  author: Text,
  is_open: Bool,
  answers: Int,  // A test that has any is frozen.
  may_change: Bool,
}

fn shown(db: State, senior: Staff, id: Str, test: Test) -> ShownTest {
  ShownTest {
    id,
    definition: test.definition,
    author: account.name_of(db, test.author_id),
    is_open: test.is_open,
    answers: access.test_answers(db, senior, id),
    may_change: access.may_change(senior.id, senior.role, test),
  }
}

export query list(senior: Staff, db: State) -> List<ShownTest> {
  access.all_tests(db, senior).map(((id, test)) => shown(db, senior, id, test))
}

export query get(senior: Staff, db: State, id: Text) -> ShownTest {
  shown(db, senior, id, access.test(db, senior, id))
}

// Returns the new test's id.
export mutation add(_: Staff, edit db: State, edit tx: Tx, definition: Definition) -> Text {
  insert(edit db, edit tx, definition, [], is_open: false)
}

// Makes the caller a draft that has this test's clients and none of its attempts. Returns its id.
export mutation duplicate(senior: Staff, edit db: State, edit tx: Tx, id: Text) -> Text {
  original = access.test(db, senior, id).definition
  title = Title.of("{original.title} (copy)") else original.title
  clients = access.clients(db, senior, id).map(((_, client)) => client)
  insert(edit db, edit tx, Definition { ..original, title }, clients, is_open: false)
}

// Adds the sample tests, already open, to an app that has no tests.
export mutation load_samples(senior: Staff, edit db: State, edit tx: Tx) {
  if not access.all_tests(db, senior).is_empty() {
    fail calls.invalid("There are tests here already, so the samples weren't added.")
  }

  for sample in samples.all() {
    invariant every id: Text {
      identical(db.tests.row(id), (old db).tests.row(id))
        or (db.tests.row(id) is some(added)
          and rules.has_distinct_ids(added.definition.rule.conditions))
    }

    _ = insert(edit db, edit tx, sample.definition, sample.clients, is_open: true)
  }
}

fn insert(
  edit db: State,
  edit tx: Tx,
  definition: Definition,
  clients: [Client],
  is_open: Bool,
) -> Text {
  check_distinct(definition.rule.conditions)
  id = tx.new_id()
  db.tests.insert(id, Test { author_id: tx.user_id, definition, is_open })
  spec earlier = db.clients
  for client in clients {
    // Each row is as it was, or else is a new one of this test's.
    invariant every key: (Text, Text) {
      identical(db.clients.row(key), earlier.row(key)) or (key.0 == id and earlier.row(key) is none)
    }

    db.clients.insert((id, tx.new_id()), client)
  }

  id
}

export mutation update(
  _: Staff,
  edit db: State,
  edit tx: Tx,
  id: Text,
  definition: Edit<Definition>,
) -> Definition {
  claim if succeeds {
    db.tests.differs_only_at((old db).tests, id)
      and identical(db.tests.row(id)?.definition, some(result))
  }

  // Its clients lose just the values whose unit has changed, and other tests' aren't touched.
  claim if succeeds {
    (old db).tests.row(id) is some(was) and every key: (Text, Text) {
      if key.0 == id {
        due_edits.is_kept_through_edit(
          db.clients.row(key),
          (old db).clients.row(key),
          was.definition.rule,
          result.rule,
        )
      } else {
        identical(db.clients.row(key), (old db).clients.row(key))
      }
    }
  }

  var test = access.unfrozen_test(db, tx, id)
  earlier = test.definition.rule
  test.definition = definition.over(test.definition)
  check_distinct(test.definition.rule.conditions)
  db.tests.put(id, test)
  clear_values(edit db, id, earlier, test.definition.rule)
  test.definition
}

// Clears each client's values for the conditions whose unit has changed. An added condition counts
// too, since it may have the id of one that was removed.
fn clear_values(edit db: State, test_id: Str, earlier: Rule, later: Rule) {
  proved require rules.has_distinct_ids(later.conditions)

  changed = later.conditions.filter(it => not earlier.asks_for(it.measure()))
  if changed.is_empty() { return }
  keys = db.clients.all().under(test_id).keys()
  for done, key in keys {
    invariant every other: (Text, Text) {
      if any i in 0..done { keys[i] == other } {
        due_edits.is_kept_through_edit(
          db.clients.row(other),
          (old db).clients.row(other),
          earlier,
          later,
        )
      } else {
        identical(db.clients.row(other), (old db).clients.row(other))
      }
    }

    _ = db.clients.update(key, client => client.clear_values(changed))
  }
}

export mutation set_open(senior: Staff, edit db: State, edit tx: Tx, id: Text, is_open: Bool) {
  test = access.test_to_change(db, tx, id)
  has_case = access.clients(db, senior, id)
    .any(((_, client)) => { client.facts_for(test.definition.rule) is not none })

  if is_open and not has_case {
    fail calls.invalid("Add a client, with every fact filled in, before you open the test.")
  }

  db.tests.put(id, Test { ..test, is_open })
}

// All that deleting a test erases. Its clients go by their digests, since in full they might not
// fit in a request.
pub data Contents { definition: Definition, client_digests: List<Text> }

export mutation delete(senior: Staff, edit db: State, edit tx: Tx, id: Text, seen: Seen<Contents>) {
  definition = access.unfrozen_test(db, tx, id).definition
  client_digests = access.clients(db, senior, id).map(((_, it)) => digest(it, definition.rule))
  seen.check_unchanged(Contents { definition, client_digests })
  _ = db.clients.remove_range(:under(id))
  db.tests.remove(id)
}

// If two conditions were about one fact, a client could have two values for it at once.
fn check_distinct(conditions: [Condition]) {
  claim if succeeds { rules.has_distinct_ids(conditions) }

  var ids = Set<Int>(), facts = Set<Text>()
  for i, condition in conditions {
    if not ids.add(condition.id) or not facts.add(condition.fact_key()) {
      fail calls.invalid(
        "Another condition is already about this fact.",
        field: "definition.rule.conditions[{i}].fact",
      )
    }
  }
}
