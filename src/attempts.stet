// An attempt with its marks. Marks aren't saved, since what they depend on is frozen.
import ../share/eligibility { Amount, Rule }
import ./state { Attempt, Decision }

// `met` and `qualifies` are the right answers.
pub data MarkedAttempt { decision: Decision, met: List<Bool>, qualifies: Bool }

pub fn marked(rule: Rule, facts: [Amount], attempt: Attempt) -> MarkedAttempt {
  MarkedAttempt {
    decision: attempt.decision,
    met: rule.met(facts),
    qualifies: rule.qualifies(facts),
  }
}
