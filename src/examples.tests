// The tests and clients that the scenes use, and the calls that take more than one step.
import calls { ExportCall, Seen }
import server/scenarios { TestClient }
import ../share/eligibility { Amount, Condition, Rule }
import ../share/limits { Limits }
import ../share/marks { Decision }
import ./clients { Details, Fact }
import ./practice
import ./state { Definition }
import ./tests { Contents }

pub fn presence_test() -> Definition {
  conditions: List<Condition> = [
    Condition { id: 1, fact: "Days abroad", comparison: :at_least, threshold: 330, unit: :days },
    Condition { id: 2, fact: "Income", comparison: :at_most, threshold: 130_000, unit: :dollars },
    Condition { id: 3, fact: "US stay", comparison: :less_than, threshold: 31, unit: :days },
  ]

  Definition { title: "Presence", rule: Rule { needs: :all_of, conditions } }
}

pub fn accounts_test() -> Definition {
  conditions: List<Condition> = [
    Condition { id: 1, fact: "Year end", comparison: :more_than, threshold: 200, unit: :dollars },
    Condition { id: 2, fact: "Peak", comparison: :more_than, threshold: 300, unit: :dollars },
  ]

  Definition { title: "Accounts", rule: Rule { needs: :any_of, conditions } }
}

pub fn presence_client(name: Str, values: [Amount]) -> Details {
  client_under(presence_test().rule, name, values)
}

pub fn accounts_client(name: Str, values: [Amount]) -> Details {
  client_under(accounts_test().rule, name, values)
}

pub fn client_under(rule: Rule, name: Str, values: [Amount]) -> Details {
  require values.size == rule.conditions.size

  facts = List.filled_by(values.size, i => Fact {
    measure: rule.conditions[i].measure(),
    value: values[i],
  })

  Details { name, note: "A note on {name}.", facts }
}

pub const fixed = Limits { is_fixed: true }

pub fn with_limits(take details: Details, all: [Limits]) -> Details {
  for i, it in all { details.facts[i].limits = it }
  details
}

// These four are for the presence test. A scene that needs other facts gives its client another
// name.

// She qualifies, and has no limits.
pub fn maya() -> Details { presence_client("Maya", [340, 90_000, 10]) }

// She has Maya's facts, but only her US stay could cross its threshold.
pub fn dana() -> Details {
  details = Details { ..presence_client("Dana", [340, 90_000, 10]), story: "Dana lives in Oslo." }
  with_limits(details, [fixed, Limits { highest: 130_000 }, Limits { highest: 31 }])
}

// He has too few days abroad and too much income, and has no limits.
pub fn noah() -> Details { presence_client("Noah", [320, 140_000, 10]) }

// He has Noah's facts, but his days abroad can't get to 330.
pub fn eli() -> Details {
  with_limits(presence_client("Eli", [320, 140_000, 10]), [
    Limits { lowest: 300, highest: 329 },
    Limits {},
    fixed,
  ])
}

// Has a senior write a test and open it. Returns its id, and those of its clients.
pub fn open_test(senior: TestClient, definition: Definition, all: [Details]) -> (Text, List<Text>) {
  id = senior.send(Server.tests.add(definition))
  client_ids = all.map(details => senior.send(Server.clients.add(id, details)))
  senior.send(Server.tests.set_open(id, true))
  (id, client_ids)
}

// Has a senior read a test and its clients, and returns the call that deletes them.
pub fn deleting(senior: TestClient, id: Str) -> ExportCall<()> {
  definition = senior.send(Server.tests.get(id)).definition
  client_digests = senior.send(Server.clients.list(id)).map(it => it.digest)
  Server.tests.delete(id, Seen.of(Contents { definition, client_digests }))
}

// Has a junior decide a case, and then send each of `tries`.
pub fn answer(
  junior: TestClient,
  test_id: Str,
  client_id: Str,
  readings: [Bool],
  qualifies: Bool,
  tries: [List<Amount>],
) {
  junior.send(deciding(junior, test_id, client_id, readings, qualifies))
  for altered in tries {
    junior.send(Server.practice.try_reversal(test_id, client_id, altered))
  }
}

// Has a junior read a case, and returns the call that sends their decision.
pub fn deciding(
  junior: TestClient,
  test_id: Str,
  client_id: Str,
  readings: [Bool],
  qualifies: Bool,
) -> ExportCall<()> {
  seen = Seen.of(junior.send(Server.practice.get(test_id, client_id)).brief)
  Server.practice.decide(test_id, client_id, seen, Decision { readings, qualifies })
}
