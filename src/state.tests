// These tests break each rule in `State.rules` on purpose. The mutations never do, so nothing else
// would notice if a rule were weakened or removed.
import ./examples { presence_test }

fn test_by(author_id: Str) -> Test { Test { author_id, definition: presence_test() } }

fn someone(name: Name) -> Client { Client { name, story: "", note: "", facts: Map() } }

// Returns whether the rules let this user make this edit. Sue and Sam are seniors, and Sue has
// written a test that has a client.
fn is_allowed(user_id: Str, make_edit: fn(edit State)) -> Bool {
  var before = State {}
  before.tests.insert("draft", test_by("sue"))
  before.clients.insert(("draft", "maya"), someone("Maya"))
  var after = copy before, tx = saved_state.fake_tx(user_id, Moment.epoch(), role(user_id).rank())
  make_edit(edit after)
  saved_state.run_rules(before, after, edit tx)
  tx.broken_rule is none
}

fn delete_draft(edit db: State) {
  db.clients.remove(("draft", "maya"))
  db.tests.remove("draft")
}

table role(user_id: Str) -> Role {
  "admin"        => :admin
  "sue" or "sam" => :senior
  else           => :junior
}

test "only a senior can set someone else's name" {
  expect is_allowed(each("jo", "sue"), db => db.names.put("jo", "Jo"))
  expect not is_allowed("kit", db => db.names.put("jo", "Jo"))
}

test "only a senior writes a test, and in their own name" {
  expect is_allowed("sam", db => db.tests.put("new", test_by("sam")))
  expect not is_allowed("sam", db => db.tests.put("new", test_by("sue")))
  expect not is_allowed("jo", db => db.tests.put("new", test_by("jo")))
}

test "only its author or an admin changes or deletes a test" {
  expect is_allowed(each("sue", "admin"), db => delete_draft(edit db))
  expect not is_allowed(each("sam", "jo"), db => delete_draft(edit db))
  expect not is_allowed("sam", db => db.tests.put("draft", test_by("sam")))
}

test "only a test's author or an admin changes its clients" {
  key = ("draft", each("maya", "new"))
  expect is_allowed(each("sue", "admin"), db => db.clients.put(key, someone("Lee")))
  expect not is_allowed(each("sam", "jo"), db => db.clients.put(key, someone("Lee")))
  expect not is_allowed("sam", db => db.clients.remove(("draft", "maya")))
  expect not is_allowed("sue", db => db.clients.put(("no test", "new"), someone("Lee")))
}

test "a deleted test leaves no clients behind" {
  expect not is_allowed("sue", db => db.tests.remove("draft"))
}
