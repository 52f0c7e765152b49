// Who may see and do what. Queries and mutations get their rows from these functions, and don't
// test the user themselves.
import calls
import server/backend { Staff, Tx, User }
import ../share/eligibility { Amount }
import ./roles { Role }
import ./state { Client, State, Test }

// ## Seniors

// Every senior sees every test. They come newest first, with their ids.
pub fn all_tests(db: State, _senior: Staff) -> List<(Text, Test)> {
  db.tests.all().reversed().to_list()
}

pub fn test(db: State, _senior: Staff, id: Str) -> Test { existing_test(db, id) }

// A test's clients, with their ids, in the order that they were added.
pub fn clients(db: State, _senior: Staff, test_id: Str) -> List<(Text, Client)> {
  db.clients.all().under(test_id).map(row => (row.key().1, row.value()))
}

pub fn client(db: State, _senior: Staff, test_id: Str, id: Str) -> Client {
  existing_client(db, test_id, id)
}

// The page asks this too, so that it offers only what the server would allow.
pub fn may_change(user_id: Str, rank: Int, test: Test) -> Bool {
  rank >= Role.admin.rank() or (rank >= Role.senior.rank() and test.author_id == user_id)
}

// Returns the test if the caller may change it or its clients.
pub fn test_to_change(db: State, tx: Tx, id: Str) -> Test {
  test = existing_test(db, id)
  if not may_change(tx.user_id, tx.role, test) {
    fail calls.forbidden("Only the senior who wrote this test, or an admin, can change it.")
  }

  test
}

pub fn client_to_change(db: State, tx: Tx, test_id: Str, id: Str) -> Client {
  _ = test_to_change(db, tx, test_id)
  existing_client(db, test_id, id)
}

// ## Juniors

pub data Case { client_id: Text, client: Client, facts: List<Amount> }

// The tests in which this user has a case to see, oldest first.
pub fn practice_tests(db: State, user: User) -> List<(Text, Test)> {
  db.tests.all().to_list().filter(((id, _)) => not cases(db, user, id).is_empty())
}

pub fn cases(db: State, _user: User, test_id: Str) -> List<Case> {
  test = db.tests.get(test_id) else return []
  if not test.is_open { return [] }
  db.clients.all().under(test_id).to_list().filter_map((((_, client_id), client)) => {
    Case { client_id, client, facts: try client.facts_for(test.definition.rule) }
  })
}

// ## Finding rows

fn existing_test(db: State, id: Str) -> Test {
  db.tests.get(id) else fail calls.not_found("There's no such test. It may have been deleted.")
}

fn existing_client(db: State, test_id: Str, id: Str) -> Client {
  db.clients.get((test_id, id))
    else fail calls.not_found("There's no such client. They may have been removed.")
}
