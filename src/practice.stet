// What juniors see and do. A case is one client under one test.
import server/backend { User }
import ./access
import ./state { Definition, State, Test }

pub data ListedCase { key client_id: Text, name: Text }
pub data PracticeTest { key id: Text, definition: Definition, cases: List<ListedCase> }

export query list(user: User, db: State) -> List<PracticeTest> {
  access.practice_tests(db, user).map(((id, test)) => listed(db, user, id, test))
}

fn listed(db: State, user: User, id: Str, test: Test) -> PracticeTest {
  cases = access.cases(db, user, id)
    .map(case => ListedCase { client_id: case.client_id, name: case.client.name })

  PracticeTest { id, definition: test.definition, cases }
}
