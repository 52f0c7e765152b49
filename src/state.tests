// These tests break each rule in `State.rules` and `State.invariants` on purpose. The mutations
// never do, so nothing else would notice if a rule were weakened or removed.
import ../share/marks { Decision }
import ./examples { presence_test }

fn test_by(author_id: Str) -> Test { Test { author_id, definition: presence_test() } }

// This client is 30 days abroad short of qualifying, and can have from 5 to 365.
fn someone(name: Name) -> Client {
  facts: List<(Int, Amount)> = [(1, 300), (2, 9), (3, 9)]
  var client = Client { name, story: "", note: "", facts: Map.of(facts, fact => fact) }
  client.limits[1] = Limits { lowest: 5, highest: 365 }
  client
}

fn days(values: [Amount]) -> List<Try> { values.map(value => Try.reversal([value, 9, 9])) }

fn attempt_by(
  junior_id: Str,
  qualifies: Bool = true,
  readings: List<Bool> = [true, true, true],
  tries: List<Try> = [:reversal([5, 9, 9])],
) -> Private<Attempt> {
  decision = Decision { readings, qualifies }
  Private(junior_id, Attempt { decision, decided_at: Moment.epoch(), tries })
}

// Returns the first rule that this user's edit breaks. Sue and Sam are seniors. Sue has a draft and
// an open test. In that, Jo has answered Maya's case, nobody has answered Lee's, Al lacks a
// fact, and Ty's days can't change.
fn broken_rule(user_id: Str, make_edit: fn(edit State)) -> Text? {
  var before = State {}
  before.tests.insert("draft", test_by("sue"))
  before.clients.insert(("draft", "maya"), someone("Maya"))
  before.tests.insert("open", Test { ..test_by("sue"), is_open: true })
  before.clients.insert(("open", "maya"), someone("Maya"))
  before.clients.insert(("open", "lee"), someone("Lee"))
  before.clients.insert(("open", "al"), someone("Al"))
  _ = before.clients.update(("open", "al"), al => { _ = al.facts.swap_remove(2) })
  var ty = someone("Ty")
  ty.limits[1] = Limits { is_fixed: true }
  before.clients.insert(("open", "ty"), ty)
  before.attempts.insert(("open", "maya", "jo"), attempt_by("jo"))
  var after = copy before, tx = saved_state.fake_tx(user_id, Moment.epoch(), role(user_id).rank())
  make_edit(edit after)
  saved_state.run_rules(before, after, edit tx)
  tx.broken_rule.map(rule => Text(rule.text()))
}

fn is_allowed(user_id: Str, make_edit: fn(edit State)) -> Bool {
  broken_rule(user_id, db => make_edit(edit db)) is none
}

fn delete(edit db: State, test_id: Str) {
  _ = db.clients.remove_range(:under(test_id))
  db.tests.remove(test_id)
}

table role(user_id: Str) -> Role {
  "admin"        => :admin
  "sue" or "sam" => :senior
  else           => :junior
}

test "only a senior can set someone else's name" {
  expect is_allowed(each("jo", "sue"), db => db.names.put("jo", "Jo"))
  expect not is_allowed("kit", db => db.names.put("jo", "Jo"))
}

test "only a senior writes a test, and in their own name" {
  expect is_allowed("sam", db => db.tests.put("new", test_by("sam")))
  expect not is_allowed("sam", db => db.tests.put("new", test_by("sue")))
  expect not is_allowed("jo", db => db.tests.put("new", test_by("jo")))
}

test "only its author or an admin changes or deletes a test" {
  expect is_allowed(each("sue", "admin"), db => delete(edit db, "draft"))
  expect not is_allowed(each("sam", "jo"), db => delete(edit db, "draft"))
  expect not is_allowed("sam", db => db.tests.put("draft", test_by("sam")))
}

test "only a test's author or an admin changes its clients" {
  key = ("draft", each("maya", "new"))
  expect is_allowed(each("sue", "admin"), db => db.clients.put(key, someone("Lee")))
  expect not is_allowed(each("sam", "jo"), db => db.clients.put(key, someone("Lee")))
  expect not is_allowed("sam", db => db.clients.remove(("draft", "maya")))
  expect not is_allowed("sue", db => db.clients.put(("no test", "new"), someone("Lee")))
}

test "a deleted test leaves no clients behind" {
  expect not is_allowed("sue", db => db.tests.remove("draft"))
}

test "a test is frozen once anyone has answered a case under it, but it can be closed" {
  user_id = each("sue", "admin")
  var edited = test_by("sue")
  edited.definition.rule.conditions[0].threshold = 335
  expect is_allowed(user_id, db => db.tests.put("draft", edited))
  expect not is_allowed(user_id, db => db.tests.put("open", edited))
  expect is_allowed(user_id, db => db.tests.put("open", test_by("sue")))
  expect broken_rule(user_id, db => delete(edit db, "open"))
    == "a test is frozen once anyone has answered a case under it"
}

test "a client is frozen once anyone has answered their case" {
  expect is_allowed("sue", db => db.clients.put(("open", each("lee", "new")), someone("Kim")))
  expect not is_allowed("sue", db => db.clients.put(("open", "maya"), someone("Kim")))
  expect not is_allowed("sue", db => db.clients.remove(("open", "maya")))
}

test "no edit of a test puts a client's value in another unit" {
  var edited = test_by("sue")
  edited.definition.rule.conditions[0].unit = :dollars
  expect broken_rule("sue", db => db.tests.put("draft", edited))
    == "no edit of a test puts a client's value in another unit"
  expect is_allowed("sue", db => {
    db.tests.put("draft", edited)
    _ = db.clients.update(("draft", "maya"), maya => {
      _ = maya.limits.swap_remove(1)
      _ = maya.facts.swap_remove(1)
    })
  })
}

test "only a junior answers, and in their own name" {
  expect is_allowed("kit", db => db.attempts.put(("open", "lee", "kit"), attempt_by("kit")))
  (user_id, filed_under, owner) =
    each(("kit", "jo", "kit"), ("kit", "kit", "jo"), ("sam", "sam", "sam"))
  expect broken_rule(
    user_id,
    db => db.attempts.put(("open", "lee", filed_under), attempt_by(owner)),
  ) == "only a junior answers, and in their own name"
}

test "only an open test's cases take answers" {
  (test_id, client_id) = each(("draft", "maya"), ("open", "nobody"), ("no test", "maya"))
  expect broken_rule("jo", db => db.attempts.put((test_id, client_id, "jo"), attempt_by("jo")))
    == "only an open test's cases take answers"
}

test "what a junior has sent is never changed or removed" {
  key = ("open", "maya", "jo")
  expect not is_allowed("jo", db => db.attempts.put(key, attempt_by("jo", qualifies: false)))
  expect is_allowed("jo", db => db.attempts.put(key, attempt_by("jo", tries: days([5, 6]))))
  expect not is_allowed("jo", db => db.attempts.put(key, attempt_by("jo", tries: days([6, 5]))))
  expect not is_allowed("jo", db => db.attempts.put(key, attempt_by("jo", tries: [])))
  expect not is_allowed(each("jo", "sue", "admin"), db => db.attempts.remove(key))
}

test "each condition has a fact of its own" {
  var doubled = test_by("sue")
  doubled.definition.rule.conditions[2].id = 1
  expect broken_rule("sue", db => db.tests.put(each("draft", "new"), doubled))
    == "each condition has a fact of its own"
}

test "a decision, each try and their client have a value for each condition" {
  (client_id, attempt) = each(
    ("lee", attempt_by("kit", readings: [true, true])),
    ("lee", attempt_by("kit", readings: [true, true, true, true])),
    ("lee", attempt_by("kit", tries: [:reversal([5, 9])])),
    ("lee", attempt_by("kit", tries: [:reversal([5, 9, 9]), :reversal([5, 9, 9, 9])])),
    ("lee", attempt_by("kit", tries: [:ruling([true, true])])),
    ("al", attempt_by("kit")),
  )
  expect broken_rule("kit", db => db.attempts.put(("open", client_id, "kit"), attempt))
    == "a decision, each try and their client have a value for each condition"
}

test "no try puts a fact outside its limits" {
  key = ("open", "lee", "kit")
  expect is_allowed("kit", db => db.attempts.put(key, attempt_by("kit", tries: days([5, 365]))))
  tries = days(each([4, 5], [5, 366]))
  expect broken_rule("kit", db => db.attempts.put(key, attempt_by("kit", tries: tries)))
    == "no try puts a fact outside its limits"
}

test "no try follows full credit" {
  key = ("open", "lee", "kit")
  expect is_allowed("kit", db => db.attempts.put(key, attempt_by("kit", tries: days([
    5, 331, 330,
  ]))))
  tries = days(each([330, 5], [330, 5, 6], [5, 330, 6]))
  expect broken_rule("kit", db => db.attempts.put(key, attempt_by("kit", tries: tries)))
    == "no try follows one that solved the case"
}

test "no try follows a case that's rightly ruled out" {
  key = ("open", "ty", "kit")
  (right, wrong) = (Try.ruling([true, false, false]), Try.ruling([true, true, false]))
  expect is_allowed("kit", db => db.attempts.put(key, attempt_by("kit", tries: [wrong, right])))
  expect broken_rule("kit", db => db.attempts.put(key, attempt_by("kit", tries: [right, wrong])))
    == "no try follows one that solved the case"
}
