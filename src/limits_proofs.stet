// The rules for limits and for ruling a case out, written with no thought of how to work them out,
// and the proofs that share/limits.stet and marking.stet follow them.
import ../share/eligibility { Amount, Rule }
import ../share/limits { Limits, can_reverse, fits, stuck }
import ../share/marks { Mark }
import ./marking { best_reversals, fitting_reversals, mark, mark_within, verdict }
import ./marking_proofs {
  earns_full_credit, full_credit_follows_the_brief, reverses, worked_answers_earn_full_credit,
}
import ./state { Client }

// `value` is the client's own.
spec fn is_within(limits: Limits, value: Amount, number: Amount) -> Bool {
  if limits.is_fixed { return number == value }
  (if limits.lowest is some(lowest) { number >= lowest })
    and (if limits.highest is some(highest) { number <= highest })
}

pub spec fn are_within(facts: [Amount], limits: [Limits], altered: [Amount]) -> Bool {
  limits.size == facts.size
    and altered.size == facts.size
    and every i in 0..facts.size { is_within(limits[i], facts[i], altered[i]) }
}

// There's a value for each condition, within its own limits.
spec fn is_case(rule: Rule, facts: [Amount], limits: [Limits]) -> Bool {
  facts.size == rule.conditions.size and are_within(facts, limits, facts)
}

// The fact is on the result's side, and so is every number within its limits.
spec fn is_stuck(rule: Rule, facts: [Amount], limits: [Limits], at: Int) -> Bool {
  require is_case(rule, facts, limits) and 0 <= at < facts.size

  condition = rule.conditions[at]
  condition.is_met(facts[at]) == rule.qualifies(facts) and every number: Amount {
    if is_within(limits[at], facts[at], number) {
      condition.is_met(number) == condition.is_met(facts[at])
    }
  }
}

spec fn some_reversal_fits(rule: Rule, facts: [Amount], limits: [Limits]) -> Bool {
  any altered: List<Amount> {
    reverses(rule, facts, altered) and are_within(facts, limits, altered)
  }
}

// So the proofs below cover every case that a junior can be set.
pub proof fn saved_clients_are_cases(client: Client, rule: Rule) {
  claim if client.facts_for(rule) is some(facts) { is_case(rule, facts, client.limits_for(rule)) }
}

pub proof fn limits_mean_what_they_say(facts: [Amount], limits: [Limits], altered: [Amount]) {
  require limits.size == facts.size and altered.size == facts.size
  claim fits(facts, limits, altered) == are_within(facts, limits, altered)
}

pub proof fn stuck_facts_are_found_truly(rule: Rule, facts: [Amount], limits: [Limits]) {
  require is_case(rule, facts, limits)
  claim stuck(rule, facts, limits).size == facts.size
  claim every at in 0..facts.size {
    stuck(rule, facts, limits)[at] == is_stuck(rule, facts, limits, at)
  }
}

// The worked answer has only reversals that fit and earn full credit, and has one if any fits.
pub proof fn worked_answers_fit(rule: Rule, facts: [Amount], limits: [Limits]) {
  require is_case(rule, facts, limits)
  claim every altered in fitting_reversals(rule, facts, limits) {
    are_within(facts, limits, altered) and earns_full_credit(rule, facts, altered)
  }

  claim fitting_reversals(rule, facts, limits).is_empty() != some_reversal_fits(rule, facts, limits)
  claim can_reverse(rule, facts, limits) == some_reversal_fits(rule, facts, limits)

  worked_answers_earn_full_credit(rule, facts)
  prove every altered in best_reversals(rule, facts) {
    reverses(rule, facts, altered) and earns_full_credit(rule, facts, altered)
  } by {
    full_credit_follows_the_brief(rule, facts, altered)
  }

  prove every altered: List<Amount> {
    if reverses(rule, facts, altered) and are_within(facts, limits, altered) {
      can_reverse(rule, facts, limits)
    }
  } by {
    if reverses(rule, facts, altered) and are_within(facts, limits, altered) {
      no_reversal_is_missed(rule, facts, limits, altered)
    }
  }

  if can_reverse(rule, facts, limits) {
    a_best_reversal_fits(rule, facts, limits)
    prove reverses(rule, facts, fitting_reversals(rule, facts, limits)[0])
    prove some_reversal_fits(rule, facts, limits)
  } else {
    prove not some_reversal_fits(rule, facts, limits)
  }
}

pub proof fn rulings_are_marked_truly(
  rule: Rule,
  facts: [Amount],
  limits: [Limits],
  ticks: [Bool],
) {
  require is_case(rule, facts, limits) and ticks.size == facts.size
  claim verdict(rule, facts, limits, ticks)
    == if some_reversal_fits(rule, facts, limits) {
      :can_be_reversed
    } else if every at in 0..facts.size { ticks[at] == is_stuck(rule, facts, limits, at) } {
      :rightly_ruled_out
    } else {
      :wrong_reason
    }

  stuck_facts_are_found_truly(rule, facts, limits)
  worked_answers_fit(rule, facts, limits)
}

// Every case is solved in just one of the two ways, by a try that wouldn't be refused.
pub proof fn every_case_has_one_kind_of_solution(rule: Rule, facts: [Amount], limits: [Limits]) {
  require is_case(rule, facts, limits)

  spec has_full_credit = any altered: List<Amount> {
    are_within(facts, limits, altered)
      and mark_within(rule, facts, limits, altered).grade == :full_credit
  }

  spec is_ruled_out = any ticks: List<Bool> {
    ticks.size == facts.size and verdict(rule, facts, limits, ticks) == :rightly_ruled_out
  }

  claim has_full_credit != is_ruled_out
  claim if is_ruled_out { stuck(rule, facts, limits).has(true) }

  worked_answers_fit(rule, facts, limits)
  if can_reverse(rule, facts, limits) {
    full_credit_follows_the_brief(rule, facts, fitting_reversals(rule, facts, limits)[0])
    prove mark_within(rule, facts, limits, fitting_reversals(rule, facts, limits)[0]).grade
      == :full_credit
    prove has_full_credit and not is_ruled_out
  } else {
    prove verdict(rule, facts, limits, stuck(rule, facts, limits)) == :rightly_ruled_out
    prove is_ruled_out and not has_full_credit
  }
}

// Limits change nothing about a mark but the name of a stuck fact's move.
pub proof fn only_stuck_moves_are_renamed(
  rule: Rule,
  facts: [Amount],
  limits: [Limits],
  altered: [Amount],
) {
  require is_case(rule, facts, limits) and altered.size == facts.size

  spec plain = mark(rule, facts, altered)
  spec shown = mark_within(rule, facts, limits, altered)
  claim shown == Mark { ..plain, moves: shown.moves } and shown.moves.size == facts.size
  claim every at in 0..facts.size {
    shown.moves[at]
      == if is_stuck(rule, facts, limits, at) and plain.moves[at] is :too_short | :wrong_way {
        :out_of_reach
      } else {
        plain.moves[at]
      }
  }

  stuck_facts_are_found_truly(rule, facts, limits)
}

// Nobody is told to go further, or the other way, unless a try that did so could be sent.
pub proof fn hints_can_be_followed(
  rule: Rule,
  facts: [Amount],
  limits: [Limits],
  altered: [Amount],
  at: Int,
) {
  require is_case(rule, facts, limits) and altered.size == facts.size and 0 <= at < facts.size
  require mark_within(rule, facts, limits, altered).moves[at] is :too_short | :wrong_way
  claim any number: Amount {
    is_within(limits[at], facts[at], number)
      and rule.conditions[at].is_met(number) != rule.conditions[at].is_met(facts[at])
  }
}

// A client from before there were limits has none, so their tries are marked as they were.
pub proof fn no_limits_change_nothing(
  rule: Rule,
  facts: [Amount],
  limits: [Limits],
  altered: [Amount],
) {
  require facts.size == rule.conditions.size and altered.size == facts.size
  require limits.size == facts.size and every it in limits { it == Limits {} }
  claim mark_within(rule, facts, limits, altered) == mark(rule, facts, altered)
  claim can_reverse(rule, facts, limits) and fits(facts, limits, altered)
}

// ## Lemmas

proof fn no_reversal_is_missed(rule: Rule, facts: [Amount], limits: [Limits], altered: [Amount]) {
  require is_case(rule, facts, limits)
  require reverses(rule, facts, altered) and are_within(facts, limits, altered)
  claim can_reverse(rule, facts, limits)
}

proof fn a_best_reversal_fits(rule: Rule, facts: [Amount], limits: [Limits]) {
  require is_case(rule, facts, limits) and can_reverse(rule, facts, limits)
  claim not fitting_reversals(rule, facts, limits).is_empty()
}
