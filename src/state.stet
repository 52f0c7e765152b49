// What the server saves, and the rules that it follows. Rows are held in memory, and each change is
// synced to a log on disk before the reply is sent.
import server/members
import server/saved_state
import server/store
import ../share/eligibility { Amount, Rule }
import ./roles { Role }

// A form shows the message that follows each `where`.
pub type Name = Text
  where not it.is_blank() and it.char_count() <= 100, "Enter a name of up to 100 characters."

pub type Title = Text
  where not it.is_blank() and it.char_count() <= 100, "Enter a title of up to 100 characters."

pub type Paragraph = Text where it.char_count() <= 2_000, "Keep this to 2,000 characters."

// All that a senior writes of a test, apart from its clients.
pub data Definition { title: Title, background: Paragraph = "", rule: Rule }

// Juniors can answer its cases only while it's open.
pub data Test { author_id: Text, definition: Definition, is_open: Bool = false }

// `note` is what the senior wants a junior to learn from the case.
pub data Client {
  name: Name,
  story: Paragraph,
  note: Paragraph,
  facts: Map<Int, Amount>,  // by condition id
}

// Returns a value for each of the rule's conditions, in order, or none if the client lacks one.
pub fn Client.facts_for(self, rule: Rule) -> List<Amount>? {
  var facts = List<Amount>()
  for condition in rule.conditions { facts.push(try @facts.get(condition.id)) }
  facts
}

pub type State {
  // By user id. Show these to others, and not email addresses.
  pub names: store.Table<Text, Name> = store.Table(),
  pub tests: store.Table<Text, Test> = store.Table(),              // by id
  pub clients: store.Table<(Text, Text), Client> = store.Table(),  // by test id and client id
}

pub State is store.Tables

pub const database = saved_state.Database<State>.new()

// Users sign in with an email address that they've shown is theirs. Their session is in a cookie.
pub const store_options: saved_state.Options = saved_state.Options {
  members: members.Options {
    token_transport: :cookie,
    names: :confirmed_emails,
    // So that an admin who leaves can be removed by another. Any admin can then demote or disable
    // the rest.
    top_role: Role.admin.rank(),
  },
}

pub State is saved_state.Stored {
  keeps_members = true
  keeps_jobs = true
  staff_role = Role.senior.rank()  // The lowest rank for an export that takes `Staff`.

  // This runs after every change, whichever mutation, job or sign-up made it. If a rule is broken,
  // nothing is saved. Each `proved require` has the prover show that no mutation breaks its rule.
  fn rules(before: State, after: State, edit tx: saved_state.Tx) {
    State { names, tests, clients } = after
    is_senior = tx.role >= Role.senior.rank()

    only_own_name = names.all_changes(before.names, (member_id, _, _) => member_id == tx.user_id)
    tx.guard_rule("only a senior can set someone else's name", only_own_name or is_senior)

    only_own_tests = tests.all_new_values(
      before.tests,
      test => test.author_id,
      author_id => is_senior and author_id == tx.user_id,
    )
    kept_only_own_tests =
      tx.keeps_rule("only a senior writes a test, and in their own name", only_own_tests)
    proved require kept_only_own_tests

    only_authors = tests.all_old_rows(before.tests, test => is_in_charge(tx.user_id, tx.role, test))
    kept_only_authors =
      tx.keeps_rule("only its author or an admin changes or deletes a test", only_authors)
    proved require kept_only_authors

    only_authors_clients = clients.all_changes(before.clients, ((test_id, _), _, _) => {
      (before.tests.get(test_id) else tests.get(test_id)) is some(test)
        and is_in_charge(tx.user_id, tx.role, test)
    })

    tx.guard_rule("only a test's author or an admin changes its clients", only_authors_clients)

    no_clients_left = tests.all_changes(before.tests, (id, _, test) => {
      test is not none or clients.count_under(id) == 0
    })

    tx.guard_rule("a deleted test leaves no clients behind", no_clients_left)
  }
}

// This is apart from `access.may_change`, so that a slip in one is caught by the other.
fn is_in_charge(user_id: Str, rank: Int, test: Test) -> Bool {
  if user_id == test.author_id { rank >= Role.senior.rank() } else { rank >= Role.admin.rank() }
}
