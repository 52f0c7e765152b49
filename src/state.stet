// What the server saves, and the rules that it follows. Rows are held in memory, and each change is
// synced to a log on disk before the reply is sent.
import server/members
import server/private_rows { Private }
import server/saved_state
import server/store
import ../share/eligibility { Amount, Condition, Rule }
import ../share/limits { Limits }
import ../share/marks { Decision }
import ./roles { Role }
import ./rules

// A form shows the message that follows each `where`.
pub type Name = Text
  where not it.is_blank() and it.char_count() <= 100, "Enter a name of up to 100 characters."

pub type Title = Text
  where not it.is_blank() and it.char_count() <= 100, "Enter a title of up to 100 characters."

pub type Paragraph = Text where it.char_count() <= 2_000, "Keep this to 2,000 characters."

// All that a senior writes of a test, apart from its clients.
pub data Definition { title: Title, background: Paragraph = "", rule: Rule }

// Juniors can answer its cases only while it's open.
pub data Test { author_id: Text, definition: Definition, is_open: Bool = false }

// `note` is what the senior wants a junior to learn from the case. `copy_key` is the random number
// of the "Copy to…" that added them, if one did, and keeps it from adding them again.
pub data Client {
  name: Name,
  story: Paragraph,
  note: Paragraph,
  facts: Map<Int, Amount>,           // by condition id
  limits: Map<Int, Limits> = Map(),  // by condition id
  copy_key: Int? = none,
} where limits.all((id, it) => facts.get(id) is some(value) and it.contain(value))

// Returns a value for each of the rule's conditions, in order, or none if the client lacks one.
pub fn Client.facts_for(self, rule: Rule) -> List<Amount>? {
  claim (result is none) == any condition in rule.conditions { not @facts.has(condition.id) }
  claim if result is some(values) {
    values.size == rule.conditions.size
      and every i, condition in rule.conditions { @facts.get(condition.id) == values[i] }
  }

  var facts = List<Amount>()
  for condition in rule.conditions { facts.push(try @facts.get(condition.id)) }
  facts
}

pub fn Client.limits_on(self, condition: Condition) -> Limits {
  @limits.get(condition.id) else Limits {}
}

pub fn Client.limits_for(self, rule: Rule) -> List<Limits> {
  claim result.size == rule.conditions.size
  claim every i, condition in rule.conditions {
    if @limits.get(condition.id) is some(own) { result[i] == own } else { result[i] == Limits {} }
  }

  rule.conditions.map(condition => @limits_on(condition))
}

// A value's limits go with it.
pub fn Client.clear_values(edit self, conditions: [Condition]) {
  claim identical(self, Client { ..old self, facts: @facts, limits: @limits })
  claim every id: Int {
    @facts.get(id) == if any it in conditions { it.id == id } { none } else { (old @facts).get(id) }
  }

  claim every id: Int {
    @limits.get(id)
      == if any it in conditions { it.id == id } { none } else { (old @limits).get(id) }
  }

  for condition in conditions {
    @limits.swap_remove(condition.id)
    @facts.swap_remove(condition.id)
  }
}

pub const max_tries = 3

// A reversal has a value for every fact. A ruling says that nothing would change the result, and
// says of every fact whether the junior ticked it as stuck.
pub type Try = reversal(altered: List<Amount>) | ruling(ticks: List<Bool>)

// One junior's work on one case.
pub data Attempt { decision: Decision, decided_at: Moment, tries: List<Try> = [] }
  where tries.size <= max_tries

pub Attempt is store.Row {
  version = 2

  fn upgrade(take old: AttemptV1) -> Attempt {
    tries = old.tries.map(altered => Try.reversal(altered))
    Attempt { decision: old.decision, decided_at: old.decided_at, tries }
  }
}

// This is an Attempt from before a case could be ruled out.
data AttemptV1 { decision: Decision, decided_at: Moment, tries: List<List<Amount>> = [] }
  where tries.size <= max_tries

pub AttemptV1 is store.Row

fn Attempt.follows(self, earlier: Attempt) -> Bool {
  @decision == earlier.decision
    and @decided_at == earlier.decided_at
    and earlier.tries.size <= @tries.size
    and @tries[..earlier.tries.size] == earlier.tries
}

pub type State {
  // By user id. Show these to others, and not email addresses.
  pub names: store.Table<Text, Name> = store.Table(),
  pub tests: store.Table<Text, Test> = store.Table(),              // by id
  pub clients: store.Table<(Text, Text), Client> = store.Table(),  // by test id and client id
  // By test id, client id and the junior's id. The junior is the row's owner.
  pub attempts: store.Table<(Text, Text, Text), Private<Attempt>> = store.Table(),
}

pub State is store.Tables

pub const database = saved_state.Database<State>.new()

// Users sign in with an email address that they've shown is theirs. Their session is in a cookie.
pub const store_options: saved_state.Options = saved_state.Options {
  members: members.Options {
    token_transport: :cookie,
    names: :confirmed_emails,
    // So that an admin who leaves can be removed by another. Any admin can then demote or disable
    // the rest.
    top_role: Role.admin.rank(),
  },
}

pub State is saved_state.Stored {
  keeps_members = true
  keeps_jobs = true
  staff_role = Role.senior.rank()  // The lowest rank for an export that takes `Staff`.

  // This runs after every change, whichever mutation, job or sign-up made it. If a rule is broken,
  // nothing is saved. Each `proved require` has the prover show that no mutation breaks its rule.
  fn rules(before: State, after: State, edit tx: saved_state.Tx) {
    // A new table won't compile until it's listed here, and has been thought about.
    State { names: _, tests: _, clients: _, attempts } = after

    is_own_name = tx.keeps_rule(
      "only a senior can set someone else's name",
      rules.names_are_set_fairly(before, after, tx),
    )
    proved require is_own_name

    is_signed = tx.keeps_rule(
      "only a senior writes a test, and in their own name",
      rules.seniors_sign_their_tests(before, after, tx),
    )
    proved require is_signed

    is_own_test = tx.keeps_rule(
      "only its author or an admin changes or deletes a test",
      rules.authors_change_tests(before, after, tx),
    )
    proved require is_own_test

    is_own_client = tx.keeps_rule(
      "only a test's author or an admin changes its clients",
      rules.authors_change_clients(before, after, tx),
    )
    proved require is_own_client

    is_cleared = tx.keeps_rule(
      "a deleted test leaves no clients behind",
      rules.clients_go_with_their_test(before, after),
    )
    proved require is_cleared

    is_test_frozen = tx.keeps_rule(
      "a test is frozen once anyone has answered a case under it",
      rules.answered_tests_stay(before, after),
    )
    proved require is_test_frozen

    is_client_frozen = tx.keeps_rule(
      "a client is frozen once anyone has answered their case",
      rules.answered_clients_stay(before, after),
    )
    proved require is_client_frozen

    are_units_kept = tx.keeps_rule(
      "no edit of a test puts a client's value in another unit",
      rules.values_keep_their_units(before, after),
    )
    proved require are_units_kept

    is_own_answer = tx.keeps_rule(
      "only a junior answers, and in their own name",
      rules.juniors_answer_for_themselves(before, after, tx),
    )
    proved require is_own_answer

    is_open_case = tx.keeps_rule(
      "only an open test's cases take answers",
      rules.answers_are_to_open_cases(before, after),
    )
    proved require is_open_case

    // This rule looks inside private rows, which main.stet allows here and not in rules.stet.
    only_adds = attempts.all_changes(before.attempts, (_, old_row, new_row) => {
      earlier = old_row else return true
      later = new_row else return false
      reader = private_rows.read_as(earlier.owner)
      earlier.read(reader) is some(was) and later.read(reader) is some(now) and now.follows(was)
    })

    is_kept = tx.keeps_rule("what a junior has sent is never changed or removed", only_adds)
    proved require is_kept

    // No mutation saves an attempt that can't be marked or that breaks a limit, so the guards for
    // those below never trip.
    if not tx.skips_proof {
      proved require if before.is_valid() { after.is_valid() }
    }
  }

  // These are true of all the rows, so a new release also tests the rows that it starts with.
  fn invariants(before: State, after: State, edit checks: saved_state.Checks) {
    are_distinct = checks.keeps_rule(
      "each condition has a fact of its own",
      rules.conditions_have_own_facts(before, after),
    )
    proved require are_distinct

    // Marks are worked out on each read, so one attempt that didn't fit would stop a whole report.
    all_fit = after.attempts.all_changes(before.attempts, (key, _, row) => {
      stored = row else return true
      stored.read(private_rows.read_as(key.2)) is some(attempt)
        and rules.fits_its_case(after, key.0, key.1, attempt)
    })

    checks.guard_rule(
      "a decision, each try and their client have a value for each condition",
      all_fit,
    )

    all_within = after.attempts.all_changes(before.attempts, (key, _, row) => {
      stored = row else return true
      stored.read(private_rows.read_as(key.2)) is some(attempt)
        and rules.keeps_to_its_limits(after, key.0, key.1, attempt)
    })

    checks.guard_rule("no try puts a fact outside its limits", all_within)

    all_stop = after.attempts.all_changes(before.attempts, (key, _, row) => {
      attempt = row?.read(private_rows.read_as(key.2)) else return true
      rules.stops_once_solved(after, key.0, key.1, attempt)
    })

    is_stopped = checks.keeps_rule("no try follows one that solved the case", all_stop)
    proved require is_stopped

    proved require if before.is_valid() and checks.have_passed() { after.is_valid() }
  }
}

// ## What proofs may assume of the rows

// The attempt that this junior has made at this case. Only proofs can call this.
pub spec fn State.attempt(self, test_id: Text, client_id: Text, junior_id: Text) -> Attempt? {
  stored = try @attempts.row((test_id, client_id, junior_id))
  stored.read(private_rows.read_as(junior_id))
}

// Each attempt is filed under its owner, can be marked, and keeps to its client's limits.
pub spec fn State.is_valid(self) -> Bool {
  every key: (Text, Text, Text) {
    if @attempts.row(key) is not none {
      @attempt(key.0, key.1, key.2) is some(attempt)
        and rules.fits_its_case(self, key.0, key.1, attempt)
        and rules.keeps_to_its_limits(self, key.0, key.1, attempt)
    }
  }
}

pub proof fn new_state_is_valid() { claim State {}.is_valid() }
