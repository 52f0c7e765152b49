// Plays generated steps on the real server and on a plain model. After each step, it compares all
// that each junior can read, and the senior's report.
import calls { Edit, Seen }
import server/scenarios { Reply, TestClient, kill, start }
import ../share/eligibility { Amount, Rule }
import ../share/limits { Limits }
import ../share/marks { Decision, Standing }
import ./account { joined }
import ./clients { Details, Fact }
import ./examples
import ./main { play }
import ./people { invited }
import ./plain_model { DrawnLimit, DrawnRule, DrawnTry, Small, Work }
import ./practice { Brief, ListedCase, PracticeTest }
import ./results { Score }
import ./state { Definition }
import ./tests

type Junior = jo | kit
type Person = maya | lee
data DrawnClient { facts: [Small; 3], limits: [DrawnLimit; 3]? }
type Tries = List<DrawnTry> where it.size <= 4

// An `answer` sends a decision and then its tries, whether or not they'll be refused.
type Step =
  | answer(junior: Junior, client: Person, readings: [Bool; 3], qualifies: Bool, tries: Tries)
  | try_again(junior: Junior, client: Person, drawn: DrawnTry)
  | edit_client(client: Person, drawn: DrawnClient)
  | set_open(Bool)
  | crash

type Steps = List<Step> where it.size <= 10

// The first four fields are the server's, and the rest are the model.
data Class {
  sue: TestClient,
  juniors: List<TestClient>,
  test_id: Text,
  client_ids: List<Text>,
  definition: Definition,
  facts: List<List<Amount>>,
  limits: List<List<Limits>>,
  is_open: Bool = true,
  works: List<Work> = [],
}

fn details(rule: Rule, client: Person, values: [Amount], limits: [Limits]) -> Details {
  facts = List.filled_by(values.size, i => Fact {
    measure: rule.conditions[i].measure(),
    value: values[i],
    limits: limits[i],
  })

  Details { name: client.name, note: "A note on {client.name}.", facts }
}

fn cut(rule: Rule, drawn: DrawnClient) -> (List<Amount>, List<Limits>) {
  facts: List<Amount> = List.filled_by(rule.conditions.size, i => drawn.facts[i])
  (facts, plain_model.limits_around(drawn.limits else [DrawnLimit.unlimited; 3], facts))
}

fn set_up(rule: Rule, drawn: [DrawnClient; 2]) -> Class {
  (sue, _) = invited("sue", :senior)
  definition = Definition { title: "Drawn", rule }
  (facts, limits) = (drawn.map(it => cut(rule, it).0), drawn.map(it => cut(rule, it).1))

  // The facts are sent last first, so that only their ids tie them to the conditions.
  all = Person.all.map(client => {
    in_order = details(rule, client, facts[Int(client)], limits[Int(client)])
    Details { ..in_order, facts: in_order.facts.reversed() }
  })

  (test_id, client_ids) = examples.open_test(sue, definition, all)
  Class {
    sue,
    juniors: Junior.all.map(it => joined(it.name)),
    test_id,
    client_ids,
    definition,
    facts,
    limits,
  }
}

fn Class.find(self, junior: Junior, client: Person) -> Int? {
  @works.find_where(it => it.junior == junior.name and it.client == client.name)
}

fn Class.brief(self, client: Person) -> Brief {
  Brief {
    definition: @definition,
    name: client.name,
    story: "",
    facts: @facts[Int(client)],
    limits: @limits[Int(client)],
  }
}

fn Class.decide(edit self, junior: Junior, client: Person, decision: Decision) {
  call =
    Server.practice.decide(@test_id, @client_ids[Int(client)], Seen.of(@brief(client)), decision)
  is_due = @is_open and @find(junior, client) is none
  expect_outcome(@juniors[Int(junior)].post_call(call), is_due)
  if not is_due { return }
  (facts, limits) = (@facts[Int(client)], @limits[Int(client)])
  @works.push(
    plain_model.begin(@definition.rule, junior.name, client.name, facts, limits, decision)
  )
}

fn Class.send_try(edit self, junior: Junior, client: Person, drawn: DrawnTry) {
  (facts, limits, client_id) = (@facts[Int(client)], @limits[Int(client)], @client_ids[Int(client)])
  sent = drawn.sent(@definition.rule, facts, limits)
  (call, makes_sense) = match sent {
    :reversal(altered) => (
      Server.practice.try_reversal(@test_id, client_id, altered),
      altered != facts and plain_model.is_allowed(facts, limits, altered),
    )
    :ruling(ticks) => (Server.practice.rule_out(@test_id, client_id, ticks), ticks.has(true))
  }

  at = @find(junior, client)
  is_due = @is_open
    and at is some(i)
    and not @works[i].is_finished()
    and makes_sense
    and not @works[i].tries.has(sent)
  expect_outcome(@juniors[Int(junior)].post_call(call), is_due)
  if is_due and at is some(i) { @works[i].tries.push(sent) }
}

fn Class.edit_client(edit self, client: Person, drawn: DrawnClient) {
  rule = @definition.rule
  (facts, limits) = cut(rule, drawn)
  change = Edit.of(
    details(rule, client, @facts[Int(client)], @limits[Int(client)]),
    details(rule, client, facts, limits),
  )
  is_due = not @works.any(it => it.client == client.name)
  reply = @sue.post_call(Server.clients.update(@test_id, @client_ids[Int(client)], change))
  expect reply.status() == if is_due { 200 } else { 403 }
  if not is_due { return }
  @facts[Int(client)] = facts
  @limits[Int(client)] = limits
}

// A write's reply never has a note, and a refusal is never the server's own error.
fn expect_outcome(reply: Reply, is_due: Bool) {
  expect if is_due { reply.status() == 200 } else { 400 <= reply.status() < 500 }
  expect not reply.contains("A note on")
}

fn standing(work: Work) -> Standing {
  if work.is_solved() {
    if work.fitting.is_empty() { :ruled_out } else { :full_credit }
  } else if work.is_finished() {
    :out_of_tries
  } else {
    :under_way
  }
}

fn Class.check_case(self, junior: Junior, client: Person) {
  (asker, rule) = (@juniors[Int(junior)], @definition.rule)
  call = Server.practice.get(@test_id, @client_ids[Int(client)])
  own = @find(junior, client).map(at => @works[at])
  body = asker.post_call(call)
  for other in Person.all {
    expect body.contains("A note on {other.name}")
      == (other == client and own?.is_finished() == true)
  }

  if own is none and not @is_open {
    expect body.status() == 404
    return
  }

  shown = asker.send(call)
  expect shown.brief == @brief(client) and shown.is_open == @is_open
  work = own else {
    expect shown.attempt is none and shown.solution is none
    return
  }

  attempt = shown.attempt else panic("their attempt is missing")
  expect attempt.decision == work.decision and attempt.standing == standing(work)
  expect attempt.met == plain_model.readings(rule, work.facts)
  expect attempt.qualifies == plain_model.qualifies(rule, work.facts)
  expect plain_model.told_by_server(attempt.tries) == work.told(rule)
  expect shown.solution?.reversals.sorted()
    == if work.is_finished() { work.fitting.sorted() } else { none }
}

fn Class.is_decision_right(self, work: Work) -> Bool {
  work.decision.qualifies == plain_model.qualifies(@definition.rule, work.facts)
}

fn Class.check_list(self, junior: Junior) {
  asker = @juniors[Int(junior)]
  expect not asker.post_call(Server.practice.list()).contains("A note on")
  cases = Person.all.filter(it => @is_open or @find(junior, it) is not none).map(client => {
    own = @find(junior, client).map(at => @works[at])
    ListedCase {
      client_id: @client_ids[Int(client)],
      name: client.name,
      standing: own.map(standing) else :not_begun,
      is_decision_right: own.map(work => @is_decision_right(work)),
    }
  })

  finished = @works.filter(it => it.junior == junior.name and it.is_finished())
  misunderstood = plain_model.misunderstood(@definition.rule, finished)
  test = PracticeTest { id: @test_id, title: "Drawn", is_open: @is_open, cases, misunderstood }
  expect asker.send(Server.practice.list()) == if cases.is_empty() { [] } else { [test] }
}

fn Class.check_scores(self, scores: [Score], name_of: fn(Work) -> Text) {
  expect scores.map(it => it.name).sorted() == Set.of(@works.map(name_of)).keys().sorted()
  for score in scores {
    own = @works.filter(it => name_of(it) == score.name)
    expect score == Score {
      id: score.id,
      name: score.name,
      answers: own.size,
      right_decisions: own.count(it => @is_decision_right(it)),
      solved_first_try: own.count(
        it => it.tries.first() is some(first) and it.solutions().has(first)
      ),
      solved: own.count(it => it.is_solved()),
      misunderstood: plain_model.misunderstood(@definition.rule, own).map(it => it.fact).join("; "),
    }
  }
}

fn Class.check(self) {
  for junior in Junior.all {
    @check_list(junior)
    for client in Person.all { @check_case(junior, client) }
  }

  report = @sue.send(Server.results.report(@test_id))
  expect report.answers == @works.size
  expect report.thresholds == plain_model.thresholds(@definition.rule, @works)
  expect report.logic == plain_model.logic(@definition.rule, @works)
  expect report.possibility == plain_model.possibility(@works)
  @check_scores(report.juniors, it => it.junior)
  @check_scores(report.cases, it => it.client)
}

test "the server agrees with a plain model" (rule: DrawnRule, all: [DrawnClient; 2], steps: Steps)
    with scenarios {
  set_time_limit(5m)
  play(() => {
    var class = set_up(rule.rule(), all)
    class.check()
    for step in steps {
      match step {
        :answer(junior, client, readings, qualifies, tries) => {
          size = class.definition.rule.conditions.size
          class.decide(junior, client, Decision { readings: readings[..size], qualifies })
          for drawn in tries {
            class.check()
            class.send_try(junior, client, drawn)
          }
        }
        :try_again(junior, client, drawn) => class.send_try(junior, client, drawn)
        :edit_client(client, drawn) => class.edit_client(client, drawn)
        :set_open(is_open) => {
          class.sue.send(Server.tests.set_open(class.test_id, is_open))
          class.is_open = is_open
        }
        :crash => {
          kill()
          start([])
        }
      }

      class.check()
    }
  })
}
