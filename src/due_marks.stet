// What claims mean by an attempt's marks, said in terms of the brief's rule. Nothing here runs.
import ../share/eligibility { Amount, Condition, Rule }
import ../share/limits { Limits }
import ../share/marks { MarkedAttempt, MarkedTry, Standing }
import ./marking
import ./marking_proofs { earns_full_credit }
import ./state { Attempt, Try }

pub spec fn standing(rule: Rule, facts: [Amount], limits: [Limits], attempt: Attempt?) -> Standing {
  tries = attempt?.tries else return :not_begun
  if any sent in tries {
    sent is :reversal(altered) and earns_full_credit(rule, facts, altered)
  } {
    return :full_credit
  }

  if any sent in tries {
    sent is :ruling(ticks) and is_right_ruling(rule, facts, limits, ticks)
  } {
    return :ruled_out
  }

  if tries.size == 3 { :out_of_tries } else { :under_way }
}

spec fn is_right_ruling(rule: Rule, facts: [Amount], limits: [Limits], ticks: [Bool]) -> Bool {
  facts.size == rule.conditions.size
    and limits.size == facts.size
    and ticks.size == facts.size
    and marking.verdict(rule, facts, limits, ticks) == :rightly_ruled_out
}

spec fn as_sent(shown: MarkedTry) -> Try {
  match shown {
    :reversal(altered, _) => :reversal(altered)
    :ruling(ticks, _) => :ruling(ticks)
  }
}

// Its marks are those of its own facts and tries.
pub spec fn is_sound(shown: MarkedAttempt, rule: Rule) -> Bool {
  shown.facts.size == rule.conditions.size
    and shown.limits.size == shown.facts.size
    and shown.met.size == shown.facts.size
    and (every i, condition in rule.conditions { shown.met[i] == condition.is_met(shown.facts[i]) })
    and shown.qualifies == rule.qualifies(shown.facts)
    and every it in shown.tries {
      match it {
        :reversal(altered, mark) => altered.size == shown.facts.size
          and mark == marking.mark_within(rule, shown.facts, shown.limits, altered)
        :ruling(ticks, verdict) => ticks.size == shown.facts.size
          and verdict == marking.verdict(rule, shown.facts, shown.limits, ticks)
      }
    }
}

// `shown` has what the junior sent, and marks it against these facts and limits.
pub spec fn is_marked(
  shown: MarkedAttempt,
  rule: Rule,
  facts: [Amount],
  limits: [Limits],
  attempt: Attempt,
) -> Bool {
  is_sound(shown, rule)
    // This names every field, so one that told which facts are stuck couldn't be added unnoticed.
    and shown == MarkedAttempt {
      facts,
      limits,
      decision: attempt.decision,
      decided_at: attempt.decided_at,
      met: shown.met,
      qualifies: shown.qualifies,
      tries: shown.tries,
      tries_left: 3 - attempt.tries.size,
      standing: standing(rule, facts, limits, attempt),
    }
    and shown.tries.size == attempt.tries.size
    and every i, sent in attempt.tries { as_sent(shown.tries[i]) == sent }
}

// `at` is the condition's position in its test.
pub spec fn misreads(shown: MarkedAttempt, condition: Condition, at: Int) -> Bool {
  shown.facts.get(at) is some(fact)
    and shown.decision.readings.get(at) == not condition.is_met(fact)
}

// They misread it, or its fact was holding the result in place and their first try moved that to
// anywhere but the nearest number across. If the try worked, only a fact that crossed can count. Or
// their first try was a ruling, whose tick didn't say whether the fact was stuck.
pub spec fn misunderstands(shown: MarkedAttempt, condition: Condition, at: Int) -> Bool {
  if misreads(shown, condition, at) { return true }
  from = shown.facts.get(at) else return false
  if shown.tries.first() is some(:ruling(ticks, _)) {
    is_stuck = condition.is_met(from) == shown.qualifies
      and shown.limits.get(at)?.allow_move(from, condition.nearest_across(from)) == false
    return ticks.get(at) == not is_stuck
  }

  some(:reversal(altered, mark)) = shown.tries.first() else return false
  to = altered.get(at) else return false
  condition.is_met(from) == shown.qualifies
    and to != from
    and to != condition.nearest_across(from)
    and (mark.grade is :not_reversed or condition.is_met(to) != condition.is_met(from))
}
