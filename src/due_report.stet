// What claims mean by the report that a senior is due to be shown, said in terms of the saved rows.
// Nothing here runs.
import server/backend { Staff }
import ../share/eligibility { Condition, Rule }
import ../share/marks { MarkedAttempt }
import ./due_marks
import ./misunderstandings { Answer, ThresholdReport }
import ./results { Score }
import ./roles { Role }
import ./state { State }

// The store only holds valid rows (state.stet), and Stet only makes a Staff of a senior.
pub spec fn sees_all(db: State, senior: Staff) -> Bool {
  db.is_valid() and senior.role >= Role.senior.rank()
}

// `answer` is a saved attempt under this test, marked against its own client's facts.
pub spec fn is_answer(answer: Answer, db: State, test_id: Text) -> Bool {
  rule = db.tests.row(test_id)?.definition.rule else return false
  client = db.clients.row((test_id, answer.client_id)) else return false
  facts = client.facts_for(rule) else return false
  attempt = db.attempt(test_id, answer.client_id, answer.junior_id) else return false
  answer.client == client.name
    and answer.junior == (db.names.row(answer.junior_id) else "")
    and due_marks.is_marked(answer.attempt, rule, facts, client.limits_for(rule), attempt)
}

pub spec fn has_answer(answers: [Answer], client_id: Text, junior_id: Text) -> Bool {
  any answer in answers {
    answer.client_id == client_id and answer.junior_id == junior_id
  }
}

pub spec fn is_before(a: Answer, b: Answer) -> Bool {
  a.client_id < b.client_id or (a.client_id == b.client_id and a.junior_id < b.junior_id)
}

// `answers` has each attempt under this test, once.
pub spec fn are_answers(answers: [Answer], db: State, test_id: Text) -> Bool {
  (every answer in answers { is_answer(answer, db, test_id) })
    and (every client_id: Text, junior_id: Text {
      if db.attempt(test_id, client_id, junior_id) is not none {
        has_answer(answers, client_id, junior_id)
      }
    })
    and every j in 0..answers.size {
      every i in 0..j { is_before(answers[i], answers[j]) }
    }
}

pub spec fn are_totals(score: Score, own: [MarkedAttempt]) -> Bool {
  score.answers == own.size
    and score.right_decisions == own.count(it => it.decision.qualifies == it.qualifies)
    and score.solved_first_try == own.count(it => match it.tries.first() {
      some(:reversal(_, mark)) => mark.grade == :full_credit
      some(:ruling(_, verdict)) => verdict == :rightly_ruled_out
      none => false
    })
    and score.solved == own.count(it => it.standing == :full_credit or it.standing == :ruled_out)
}

// There's one row for each junior, or for each case, and it adds up just that one's answers.
pub spec fn are_scores(
  scores: [Score],
  answers: [Answer],
  row_of: fn(Answer) -> (Text, Text),
) -> Bool {
  (every score in scores {
    score.answers > 0
      and are_totals(
        score,
        answers.filter(it => row_of(it) == (score.id, score.name)).map(it => it.attempt),
      )
  })
    and (every answer in answers {
      any score in scores { row_of(answer) == (score.id, score.name) }
    })
    and every j in 0..scores.size {
      every i in 0..j {
        (scores[i].id, scores[i].name) != (scores[j].id, scores[j].name)
      }
    }
}

pub spec fn is_threshold(
  card: ThresholdReport,
  condition: Condition,
  at: Int,
  answers: [Answer],
) -> Bool {
  card.condition == condition
    and card.misread == answers.count(it => due_marks.misreads(it.attempt, condition, at))
    and card.misunderstood
      == answers.count(it => due_marks.misunderstands(it.attempt, condition, at))
}

// There's one card for each condition, the most misunderstood first.
pub spec fn are_thresholds(cards: [ThresholdReport], rule: Rule, answers: [Answer]) -> Bool {
  cards.size == rule.conditions.size
    and (every at, condition in rule.conditions {
      any card in cards { is_threshold(card, condition, at, answers) }
    })
    and every i in 1..cards.size { cards[i - 1].misunderstood >= cards[i].misunderstood }
}
