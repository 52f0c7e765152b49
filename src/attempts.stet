// Marks a saved attempt. Marks aren't saved, since what they depend on is frozen.
import ../share/eligibility { Amount, Rule }
import ../share/limits { Limits }
import ../share/marks { MarkedAttempt, MarkedTry, Standing }
import ./due_marks
import ./marking
import ./marking_proofs { earns_full_credit, full_credit_follows_the_brief }
import ./state { Attempt, max_tries }

pub fn marked(rule: Rule, facts: [Amount], limits: [Limits], attempt: Attempt) -> MarkedAttempt {
  require limits.size == facts.size
  claim due_marks.is_marked(result, rule, facts, limits, attempt)

  tries: List<MarkedTry> = attempt.tries.map(sent => match sent {
    :reversal(altered) => :reversal(altered, marking.mark_within(rule, facts, limits, altered))
    :ruling(ticks) => :ruling(ticks, marking.verdict(rule, facts, limits, ticks))
  })

  prove every sent in attempt.tries {
    if sent is :reversal(altered) {
      (marking.mark(rule, facts, altered).grade == :full_credit)
        == earns_full_credit(rule, facts, altered)
    }
  } by {
    if sent is :reversal(altered) { full_credit_follows_the_brief(rule, facts, altered) }
  }

  MarkedAttempt {
    facts,
    limits,
    decision: attempt.decision,
    decided_at: attempt.decided_at,
    met: rule.met(facts),
    qualifies: rule.qualifies(facts),
    tries_left: max_tries - tries.size,
    standing: standing(tries),
    tries,
  }
}

fn standing(tries: [MarkedTry]) -> Standing {
  if tries.any(it => it is :reversal(_, _) and it.solves()) { return :full_credit }
  if tries.any(it => it is :ruling(_, _) and it.solves()) { return :ruled_out }
  if tries.size < max_tries { :under_way } else { :out_of_tries }
}
