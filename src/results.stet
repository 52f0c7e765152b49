// What seniors learn from the attempts at a test.
import calls
import fields
import server/backend { Staff }
import ../share/eligibility { Rule }
import ../share/marks { MarkedAttempt }
import ./access
import ./account
import ./attempts
import ./due_report
import ./misunderstandings { Answer, LogicReport, PossibilityReport, ThresholdReport }
import ./state { State }

// The totals for one junior, or for one case. `misunderstood` names the facts that gave trouble.
pub data Score {
  id: Text,
  name: Text,
  answers: Int,
  right_decisions: Int,
  solved_first_try: Int,
  solved: Int,
  misunderstood: Text,
}

pub Score is fields.Fields

pub data Report {
  answers: Int,
  thresholds: List<ThresholdReport>,
  logic: LogicReport,
  possibility: PossibilityReport,
  juniors: List<Score>,
  cases: List<Score>,
}

pub data Work { key client_id: Text, client: Text, attempt: MarkedAttempt }
pub data JuniorsWork { name: Text, cases: List<Work> }

export query report(senior: Staff, db: State, test_id: Text) -> Report {
  claim succeeds == (db.tests.row(test_id) is not none)
  claim if succeeds and due_report.sees_all(db, senior) {
    any answers: List<Answer> {
      due_report.are_answers(answers, db, test_id)
        and result.answers == answers.size
        and db.tests.row(test_id) is some(test)
        and due_report.are_thresholds(result.thresholds, test.definition.rule, answers)
        and due_report.are_scores(result.juniors, answers, it => (it.junior_id, it.junior))
        and due_report.are_scores(result.cases, answers, it => (it.client_id, it.client))
    }
  }

  rule = access.test(db, senior, test_id).definition.rule
  answers = marked_answers(db, senior, test_id, rule)
  Report {
    answers: answers.size,
    thresholds: misunderstandings.thresholds(rule, answers),
    logic: misunderstandings.logic(rule, answers),
    possibility: misunderstandings.possibility(rule, answers),
    juniors: scores(rule, answers, by: answer => (answer.junior_id, answer.junior)),
    cases: scores(rule, answers, by: answer => (answer.client_id, answer.client)),
  }
}

export query junior(senior: Staff, db: State, test_id: Text, junior_id: Text) -> JuniorsWork {
  claim if succeeds and due_report.sees_all(db, senior) {
    every work in result.cases {
      due_report.is_answer(
        Answer {
          junior_id,
          junior: result.name,
          client_id: work.client_id,
          client: work.client,
          attempt: work.attempt,
        },
        db,
        test_id,
      )
    }
  }

  claim if due_report.sees_all(db, senior) {
    every client_id: Text {
      if db.attempt(test_id, client_id, junior_id) is not none {
        succeeds and any work in result.cases { work.client_id == client_id }
      }
    }
  }

  rule = access.test(db, senior, test_id).definition.rule
  theirs = marked_answers(db, senior, test_id, rule).filter(it => it.junior_id == junior_id)
  if theirs.is_empty() {
    fail calls.not_found("They haven't answered a case under this test.")
  }

  JuniorsWork {
    name: account.name_of(db, junior_id),
    cases: theirs.map(it => Work {
      client_id: it.client_id,
      client: it.client,
      attempt: it.attempt,
    }),
  }
}

fn marked_answers(db: State, senior: Staff, test_id: Str, rule: Rule) -> List<Answer> {
  proved require identical(db.tests.row(test_id)?.definition.rule, some(rule))
  spec is_whole = due_report.sees_all(db, senior)
  claim if is_whole { due_report.are_answers(result, db, test_id) }

  var answers = List<Answer>()
  clients = access.clients(db, senior, test_id)
  for at, (client_id, client) in clients {
    invariant if is_whole {
      every answer in answers { due_report.is_answer(answer, db, test_id) }
    }

    invariant if is_whole {
      every answer in answers {
        any i in 0..at { answer.client_id == clients[i].0 }
      }
    }

    invariant if is_whole {
      every j in 0..answers.size {
        every i in 0..j { due_report.is_before(answers[i], answers[j]) }
      }
    }

    invariant if is_whole {
      every i in 0..at, id: Text {
        if db.attempt(test_id, clients[i].0, id) is not none {
          due_report.has_answer(answers, clients[i].0, id)
        }
      }
    }

    facts = client.facts_for(rule) else continue  // No junior has been able to answer this one.
    limits = client.limits_for(rule)
    answers += access.attempts(db, senior, test_id, client_id)
      .map(((junior_id, attempt)) => Answer {
        junior_id,
        junior: account.name_of(db, junior_id),
        client_id,
        client: client.name,
        attempt: attempts.marked(rule, facts, limits, attempt),
      })
  }

  answers
}

// `by` gives the id and the name of the row that an answer counts toward.
fn scores(rule: Rule, answers: [Answer], by: fn(Answer) -> (Text, Text)) -> List<Score> {
  claim due_report.are_scores(result, answers, by)

  var groups = Map<(Text, Text), List<MarkedAttempt>>()
  for at, answer in answers {
    invariant every row, group in groups {
      group.size > 0
        and identical(group, answers[..at].filter(it => by(it) == row).map(it => it.attempt))
    }

    invariant every done in answers[..at] { groups.has(by(done)) }

    groups.get_or_insert(by(answer), []).push(answer.attempt)
  }

  groups.map(((id, name), group) => Score {
    id,
    name,
    answers: group.size,
    right_decisions: group.count(it => it.is_decision_right()),
    solved_first_try: group.count(it => it.tries.first() is some(first) and first.solves()),
    solved: group.count(it => it.standing.is_solved()),
    misunderstood: misunderstandings.misunderstood_by(group, rule).map(it => it.fact).join("; "),
  })
}
