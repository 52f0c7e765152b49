// What seniors do with eligibility tests.
import calls
import unicode
import server/backend { Staff, Tx }
import ../share/eligibility { Condition }
import ./access
import ./account
import ./state { State, Test }

pub type Definition = state.Definition

pub data ListedTest { key id: Text, definition: Definition, author: Text }

export query list(senior: Staff, db: State) -> List<ListedTest> {
  access.all_tests(db, senior).map(((id, test)) => ListedTest {
    id,
    definition: test.definition,
    author: account.name_of(db, test.author_id),
  })
}

// Returns the new test's id.
export mutation add(_: Staff, edit db: State, edit tx: Tx, definition: Definition) -> Text {
  check_distinct(definition.rule.conditions)
  id = tx.new_id()
  db.tests.insert(id, Test { author_id: tx.user_id, definition })
  id
}

// If two conditions were about one fact, a client could have two values for it at once.
fn check_distinct(conditions: [Condition]) {
  var ids = Set<Int>(), facts = Set<Text>()
  for i, condition in conditions {
    if not ids.add(condition.id) or not facts.add(unicode.name_key(condition.fact)) {
      fail calls.invalid(
        "Another condition is already about this fact.",
        field: "definition.rule.conditions[{i}].fact",
      )
    }
  }
}
