// Who may see and do what. Queries and mutations get their rows from these functions, and don't
// test the user themselves.
import server/backend { Staff }
import ./state { State, Test }

// Every senior sees every test. They come newest first, with their ids.
pub fn all_tests(db: State, _senior: Staff) -> List<(Text, Test)> {
  db.tests.all().reversed().to_list()
}
