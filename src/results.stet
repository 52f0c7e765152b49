// What seniors learn from the attempts at a test.
import server/backend { Staff }
import ../share/eligibility { Rule }
import ./access
import ./account
import ./attempts
import ./misunderstandings { Answer, LogicReport, ThresholdReport }
import ./state { State }

pub data Report { answers: Int, thresholds: List<ThresholdReport>, logic: LogicReport }

export query report(senior: Staff, db: State, test_id: Text) -> Report {
  rule = access.test(db, senior, test_id).definition.rule
  answers = marked_answers(db, senior, test_id, rule)
  Report {
    answers: answers.size,
    thresholds: misunderstandings.thresholds(rule, answers),
    logic: misunderstandings.logic(rule, answers),
  }
}

fn marked_answers(db: State, senior: Staff, test_id: Str, rule: Rule) -> List<Answer> {
  var answers = List<Answer>()
  for (client_id, client) in access.clients(db, senior, test_id) {
    facts = client.facts_for(rule) else continue  // Nobody has been shown this client.
    for (junior_id, attempt) in access.attempts(db, senior, test_id, client_id) {
      answers.push(Answer {
        junior_id,
        junior: account.name_of(db, junior_id),
        client_id,
        attempt: attempts.marked(rule, facts, attempt),
      })
    }
  }

  answers
}
