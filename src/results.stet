// What seniors learn from the attempts at a test.
import calls
import fields
import server/backend { Staff }
import ../share/eligibility { Rule }
import ./access
import ./account
import ./attempts { MarkedAttempt }
import ./misunderstandings { Answer, LogicReport, ThresholdReport }
import ./state { State }

// The totals for one junior, or for one case. `misunderstood` names the facts that gave trouble.
pub data Score {
  id: Text,
  name: Text,
  answers: Int,
  right_decisions: Int,
  first_try_credit: Int,
  full_credit: Int,
  misunderstood: Text,
}

pub Score is fields.Fields

pub data Report {
  answers: Int,
  thresholds: List<ThresholdReport>,
  logic: LogicReport,
  juniors: List<Score>,
  cases: List<Score>,
}

pub data Work { key client_id: Text, client: Text, attempt: MarkedAttempt }
pub data JuniorsWork { name: Text, cases: List<Work> }

export query report(senior: Staff, db: State, test_id: Text) -> Report {
  rule = access.test(db, senior, test_id).definition.rule
  answers = marked_answers(db, senior, test_id, rule)
  Report {
    answers: answers.size,
    thresholds: misunderstandings.thresholds(rule, answers),
    logic: misunderstandings.logic(rule, answers),
    juniors: scores(rule, answers, by: answer => (answer.junior_id, answer.junior)),
    cases: scores(rule, answers, by: answer => (answer.client_id, answer.client)),
  }
}

export query junior(senior: Staff, db: State, test_id: Text, junior_id: Text) -> JuniorsWork {
  rule = access.test(db, senior, test_id).definition.rule
  theirs = marked_answers(db, senior, test_id, rule).filter(it => it.junior_id == junior_id)
  if theirs.is_empty() {
    fail calls.not_found("They haven't answered a case under this test.")
  }

  JuniorsWork {
    name: account.name_of(db, junior_id),
    cases: theirs.map(it => Work {
      client_id: it.client_id,
      client: it.client,
      attempt: it.attempt,
    }),
  }
}

fn marked_answers(db: State, senior: Staff, test_id: Str, rule: Rule) -> List<Answer> {
  var answers = List<Answer>()
  for (client_id, client) in access.clients(db, senior, test_id) {
    facts = client.facts_for(rule) else continue  // No junior has been able to answer this one.
    for (junior_id, attempt) in access.attempts(db, senior, test_id, client_id) {
      answers.push(Answer {
        junior_id,
        junior: account.name_of(db, junior_id),
        client_id,
        client: client.name,
        attempt: attempts.marked(rule, facts, attempt),
      })
    }
  }

  answers
}

// `by` gives the id and the name of the row that an answer counts toward.
fn scores(rule: Rule, answers: [Answer], by: fn(Answer) -> (Text, Text)) -> List<Score> {
  var groups = Map<(Text, Text), List<MarkedAttempt>>()
  for answer in answers { groups.get_or_insert(by(answer), []).push(answer.attempt) }

  groups.map(((id, name), group) => Score {
    id,
    name,
    answers: group.size,
    right_decisions: group.count(it => it.is_decision_right()),
    first_try_credit: group.count(it => it.tries.first()?.mark.grade == :full_credit),
    full_credit: group.count(it => it.standing is :full_credit),
    misunderstood: misunderstandings.misunderstood_by(group, rule).map(it => it.fact).join("; "),
  })
}
