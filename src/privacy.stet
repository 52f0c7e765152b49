// Proves that a junior's replies don't depend on anything that's hidden from them. Each proof makes
// the same call on two States that look alike to that junior, and compares the replies and the
// refusals. Nothing calls this code.
import calls { Seen }
import server/backend { Tx, User }
import ../share/eligibility { Amount }
import ../share/marks { Decision }
import ./access { Case }
import ./account
import ./due_cases
import ./practice { Brief }
import ./state { Client, Paragraph, State }

// They have the same cases for this user, and the same note on each case that's finished.
spec fn look_alike(a: State, b: State, user_id: Text) -> Bool {
  every test_id: Text, client_id: Text {
    identical(
      due_cases.case(a, user_id, test_id, client_id),
      due_cases.case(b, user_id, test_id, client_id),
    )
      and if due_cases.case(a, user_id, test_id, client_id) is some(own)
          and due_cases.is_finished(own) {
            a.clients.row((test_id, client_id))?.note == b.clients.row((test_id, client_id))?.note
          }
  }
}

// ## What makes no difference to a junior

// Anyone else's attempts, however many there are, and anyone's name.
pub proof fn other_attempts_are_hidden(a: State, b: State, user_id: Text) {
  require identical(a.tests, b.tests), identical(a.clients, b.clients)
  require every test_id: Text, client_id: Text {
    identical(
      a.attempts.row((test_id, client_id, user_id)),
      b.attempts.row((test_id, client_id, user_id)),
    )
  }

  claim look_alike(a, b, user_id)
}

// All of a test that isn't open and that they never began, even whether it exists.
pub proof fn drafts_are_hidden(a: State, b: State, user_id: Text, draft_id: Text) {
  require a.tests.row(draft_id)?.is_open != true, b.tests.row(draft_id)?.is_open != true
  require every client_id: Text { a.attempts.row((draft_id, client_id, user_id)) is none }
  require every id: Text {
    id == draft_id or identical(a.tests.row(id), b.tests.row(id))
  }

  require every key: (Text, Text) {
    key.0 == draft_id or identical(a.clients.row(key), b.clients.row(key))
  }

  require identical(a.attempts, b.attempts)
  claim look_alike(a, b, user_id)
}

// The note on a case that they haven't finished.
pub proof fn early_notes_are_hidden(
  a: State,
  b: State,
  user_id: Text,
  key: (Text, Text),
  other_note: Paragraph,
) {
  require not (due_cases.case(a, user_id, key.0, key.1) is some(own) and due_cases.is_finished(own))
  require a.clients.row(key) is some(client)
    and identical(b.clients.row(key), some(Client { ..client, note: other_note }))
  require b.clients.differs_only_at(a.clients, key)
  require identical(a.tests, b.tests), identical(a.attempts, b.attempts)
  claim look_alike(a, b, user_id)
}

// ## The exports that a junior can call
// access.tests fails if a junior can call one that it doesn't list. Add a proof here for each new
// one.

type Outcome<T, E> = replied(T) | refused(E)

fn outcome<T, E>(call: fn() -> T fails E) -> Outcome<T, E> {
  :replied(call() catch refusal { return :refused(refusal) })
}

pub fn profile_keeps_secrets(a: State, b: State, user: User) -> ProofOnly<Bool> fails nothing {
  proved require a.names.row(user.id) == b.names.row(user.id)
  claim result

  in_a = outcome(() => account.profile(user, a))
  in_b = outcome(() => account.profile(user, b))
  proof_only(identical(in_a, in_b))
}

pub fn list_keeps_secrets(a: State, b: State, user: User) -> ProofOnly<Bool> fails nothing {
  proved require look_alike(a, b, user.id)
  claim result

  in_a = outcome(() => practice.list(user, a))
  in_b = outcome(() => practice.list(user, b))
  proof same_tests(a, b, user.id, access.cases_by_test(a, user), access.cases_by_test(b, user))
  proof_only(identical(in_a, in_b))
}

pub fn get_keeps_secrets(
  a: State,
  b: State,
  user: User,
  test_id: Text,
  client_id: Text,
) -> ProofOnly<Bool> fails nothing {
  proved require look_alike(a, b, user.id)
  claim result

  in_a = outcome(() => practice.get(user, a, test_id, client_id))
  in_b = outcome(() => practice.get(user, b, test_id, client_id))
  proof if in_a is :replied(_) and in_b is :replied(_) {
    same_cases(
      a,
      b,
      user.id,
      test_id,
      access.cases(a, user, test_id),
      access.cases(b, user, test_id),
    )
  }

  proof_only(identical(in_a, in_b))
}

pub fn decide_keeps_secrets(
  edit a: State,
  edit b: State,
  edit tx: Tx,
  test_id: Text,
  client_id: Text,
  seen: Seen<Brief>,
  decision: Decision,
) -> ProofOnly<Bool> fails nothing {
  proved require look_alike(a, b, tx.user_id)
  claim result

  in_a = outcome(() => practice.decide(edit a, edit tx, test_id, client_id, seen, decision))
  in_b = outcome(() => practice.decide(edit b, edit tx, test_id, client_id, seen, decision))
  proof_only(identical(in_a, in_b))
}

pub fn try_reversal_keeps_secrets(
  edit a: State,
  edit b: State,
  edit tx: Tx,
  test_id: Text,
  client_id: Text,
  altered: List<Amount>,
) -> ProofOnly<Bool> fails nothing {
  proved require look_alike(a, b, tx.user_id)
  claim result

  in_a = outcome(() => practice.try_reversal(edit a, edit tx, test_id, client_id, altered))
  in_b = outcome(() => practice.try_reversal(edit b, edit tx, test_id, client_id, altered))
  proof_only(identical(in_a, in_b))
}

pub fn rule_out_keeps_secrets(
  edit a: State,
  edit b: State,
  edit tx: Tx,
  test_id: Text,
  client_id: Text,
  ticks: List<Bool>,
) -> ProofOnly<Bool> fails nothing {
  proved require look_alike(a, b, tx.user_id)
  claim result

  in_a = outcome(() => practice.rule_out(edit a, edit tx, test_id, client_id, ticks))
  in_b = outcome(() => practice.rule_out(edit b, edit tx, test_id, client_id, ticks))
  proof_only(identical(in_a, in_b))
}

// ## Lemmas

proof fn same_tests(
  a: State,
  b: State,
  user_id: Text,
  in_a: [(Text, List<Case>)],
  in_b: [(Text, List<Case>)],
) {
  require look_alike(a, b, user_id)
  require due_cases.are_cases_by_test(in_a, a, user_id),
    due_cases.are_cases_by_test(in_b, b, user_id)
  claim identical(in_a, in_b)

  prove every entry in in_a {
    any other in in_b { identical(entry, other) }
  } by {
    is_in_both(a, b, user_id, entry.0, entry.1, in_b)
  }

  prove every entry in in_b {
    any other in in_a { identical(entry, other) }
  } by {
    is_in_both(b, a, user_id, entry.0, entry.1, in_a)
  }

  same_members_sorted(in_a, in_b, (x, y) => x.0 < y.0)
}

proof fn is_in_both(
  a: State,
  b: State,
  user_id: Text,
  id: Text,
  cases: List<Case>,
  in_b: [(Text, List<Case>)],
) {
  require look_alike(a, b, user_id)
  require not cases.is_empty(),
    due_cases.are_cases(cases, a, user_id, id),
    due_cases.are_cases_by_test(in_b, b, user_id)
  claim any other in in_b { identical((id, cases), other) }

  prove due_cases.case(b, user_id, id, cases[0].client_id) is not none

  if in_b.first_where(other => other.0 == id) is some(other) {
    same_cases(a, b, user_id, id, cases, other.1)
  }
}

proof fn same_cases(a: State, b: State, user_id: Text, test_id: Text, in_a: [Case], in_b: [Case]) {
  require look_alike(a, b, user_id)
  require due_cases.are_cases(in_a, a, user_id, test_id),
    due_cases.are_cases(in_b, b, user_id, test_id)
  claim identical(in_a, in_b)

  same_members_sorted(in_a, in_b, (x, y) => x.client_id < y.client_id)
}
