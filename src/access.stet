// Who may see and do what. Queries and mutations get their rows from these functions, and don't
// test the user themselves.
import calls
import server/backend { Staff, Tx, User }
import server/private_rows { Private }
import ../share/eligibility { Amount, Rule }
import ../share/limits { Limits }
import ./due_cases
import ./due_report
import ./lemmas
import ./roles { Role }
import ./state { Attempt, Client, Definition, State, Test }

// ## Seniors

// Every senior sees every test. They come newest first, with their ids.
pub fn all_tests(db: State, _senior: Staff) -> List<(Text, Test)> {
  db.tests.all().reversed().to_list()
}

pub fn test(db: State, _senior: Staff, id: Str) -> Test { existing_test(db, id) }

// A test's clients, with their ids, in the order that they were added.
pub fn clients(db: State, _senior: Staff, test_id: Str) -> List<(Text, Client)> {
  claim every (id, client) in result { identical(db.clients.row((test_id, id)), some(client)) }
  claim every id: Text {
    if db.clients.row((test_id, id)) is not none {
      any entry in result { entry.0 == id }
    }
  }

  claim result.strictly_sorted((a, b) => a.0 < b.0)

  db.clients.all().under(test_id).to_list().map(((key, client)) => (key.1, client))
}

pub fn client(db: State, _senior: Staff, test_id: Str, id: Str) -> Client {
  existing_client(db, test_id, id)
}

// Returns a client and their test's rule, or none if either has gone.
pub fn find_client(db: State, _senior: Staff, test_id: Str, id: Str) -> (Client, Rule)? {
  (try db.clients.get((test_id, id)), (try db.tests.get(test_id)).definition.rule)
}

// The page asks this too, so that it offers only what the server would allow.
pub fn may_change(user_id: Str, rank: Int, test: Test) -> Bool {
  rank >= Role.admin.rank() or (rank >= Role.senior.rank() and test.author_id == user_id)
}

// Returns the test if the caller may change it or its clients.
pub fn test_to_change(db: State, tx: Tx, id: Str) -> Test {
  test = existing_test(db, id)
  if not may_change(tx.user_id, tx.role, test) {
    fail calls.forbidden("Only the senior who wrote this test, or an admin, can change it.")
  }

  test
}

// Returns the test if the caller may also reword it or delete it.
pub fn unfrozen_test(db: State, tx: Tx, id: Str) -> Test {
  test = test_to_change(db, tx, id)
  if db.attempts.count_under(id) > 0 {
    fail calls.forbidden("This test is frozen, since someone has answered a case under it.")
  }

  test
}

pub fn unfrozen_client(db: State, tx: Tx, test_id: Str, id: Str) -> Client {
  _ = test_to_change(db, tx, test_id)
  if db.attempts.count_under((test_id, id)) > 0 {
    fail calls.forbidden("This client is frozen, since someone has answered their case.")
  }

  existing_client(db, test_id, id)
}

pub fn test_answers(db: State, _senior: Staff, id: Str) -> Int { db.attempts.count_under(id) }

pub fn client_answers(db: State, _senior: Staff, test_id: Str, id: Str) -> Int {
  db.attempts.count_under((test_id, id))
}

// Everyone's attempts at one case, each with its junior's id.
pub fn attempts(db: State, senior: Staff, test_id: Str, client_id: Str) -> List<(Text, Attempt)> {
  spec is_whole = due_report.sees_all(db, senior)
  claim if is_whole {
    every (id, attempt) in result { identical(db.attempt(test_id, client_id, id), some(attempt)) }
  }

  claim if is_whole {
    every id: Text {
      if db.attempt(test_id, client_id, id) is not none {
        any entry in result { entry.0 == id }
      }
    }
  }

  claim if is_whole { result.strictly_sorted((a, b) => a.0 < b.0) }

  rows = db.attempts.all().under((test_id, client_id)).to_list()
  proof if is_whole {
    prove every row in rows {
      row.0.0 == test_id and row.0.1 == client_id and identical(db.attempts.row(row.0), some(row.1))
    }

    prove every row in rows {
      identical(read_as_senior(senior, row.1), db.attempt(test_id, client_id, row.0.2))
    }

    prove every id: Text {
      if db.attempts.row((test_id, client_id, id)) is not none {
        any row in rows { row.0.2 == id }
      }
    }

    lemmas.keeps_order(
      rows,
      row => (row.0.2, try read_as_senior(senior, row.1)),
      row => row.0.2,
      it => it.0,
    )
  }

  rows.filter_map(row => (row.0.2, try read_as_senior(senior, row.1)))
}

fn read_as_senior(senior: Staff, stored: Private<Attempt>) -> Attempt? {
  claim if result is not none { senior.role > Role.junior.rank() }

  if senior.role < Role.senior.rank() { return none }
  stored.read(private_rows.read_as(stored.owner))
}

// ## Juniors

// One client under one test, with the asker's own attempt. It has nothing that they may not see.
pub data Case {
  client_id: Text,
  definition: Definition,
  is_open: Bool,
  name: Text,
  story: Text,
  facts: List<Amount>,
  limits: List<Limits>,
  attempt: Attempt?,
}

// The id of each test in which this user has a case to see, oldest first, with those cases.
pub fn cases_by_test(db: State, user: User) -> List<(Text, List<Case>)> {
  claim due_cases.are_cases_by_test(result, db, user.id)

  db.tests.all().keys().filter_map(id => {
    found = cases(db, user, id)
    if found.is_empty() { none } else { (id, found) }
  })
}

pub fn cases(db: State, user: User, test_id: Str) -> List<Case> {
  claim due_cases.are_cases(result, db, user.id, test_id)

  keys = db.clients.all().under(test_id).keys()
  proof lemmas.keeps_order(
    keys,
    key => find_case(db, user.id, test_id, key.1),
    key => key.1,
    it => it.client_id,
  )
  keys.filter_map(((_, client_id)) => find_case(db, user.id, test_id, client_id))
}

pub fn case(db: State, user: User, test_id: Str, client_id: Str) -> Case {
  find_case(db, user.id, test_id, client_id) else fail calls.not_found(not_open)
}

pub fn case_to_answer(db: State, tx: Tx, test_id: Str, client_id: Str) -> Case {
  if tx.role >= Role.senior.rank() {
    fail calls.forbidden("Seniors have the answer key, so they don't answer cases.")
  }

  found = find_case(db, tx.user_id, test_id, client_id) else fail calls.not_found(not_open)
  if not found.is_open { fail calls.forbidden(not_open) }
  found
}

// A Case leaves this out, since it's only due once the case is finished.
pub fn note(db: State, test_id: Str, case: Case) -> Text {
  db.clients.get((test_id, case.client_id))?.note else panic("a Case is made from its client")
}

// This is said of a draft too, so that a junior can't tell that one exists.
const not_open = "This case isn't open. A senior may have closed its test."

// Once a test is closed, a junior keeps the cases that they had begun.
fn find_case(db: State, user_id: Str, test_id: Str, client_id: Str) -> Case? {
  claim identical(result, due_cases.case(db, user_id, test_id, client_id))

  test = try db.tests.get(test_id)
  client = try db.clients.get((test_id, client_id))
  facts = try client.facts_for(test.definition.rule)
  attempt = if db.attempts.get((test_id, client_id, user_id)) is some(stored) {
    some(try read_own(user_id, stored))
  } else {
    none
  }

  if attempt is none and not test.is_open { return none }
  Case {
    client_id,
    definition: test.definition,
    is_open: test.is_open,
    name: client.name,
    story: client.story,
    facts,
    limits: client.limits_for(test.definition.rule),
    attempt,
  }
}

// Returns none if the attempt is someone else's.
fn read_own(user_id: Str, stored: Private<Attempt>) -> Attempt? {
  claim if result is not none { stored.owner == user_id }

  stored.read(private_rows.read_as(user_id))
}

// ## Finding rows

fn existing_test(db: State, id: Str) -> Test {
  db.tests.get(id) else fail calls.not_found("There's no such test. It may have been deleted.")
}

fn existing_client(db: State, test_id: Str, id: Str) -> Client {
  db.clients.get((test_id, id))
    else fail calls.not_found("There's no such client. They may have been removed.")
}
