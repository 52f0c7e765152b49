// The brief's rule for full credit and the meaning of each mark, written with no thought of how to
// work them out, and the proofs that marking.stet follows them.
import ../share/eligibility { Amount, Condition, Rule }
import ./marking { best_reversals, count_changed, fewest_changes, mark, positions }

pub spec fn reverses(rule: Rule, facts: [Amount], altered: [Amount]) -> Bool {
  facts.size == rule.conditions.size
    and altered.size == facts.size
    and rule.qualifies(altered) != rule.qualifies(facts)
}

spec fn changes(facts: [Amount], altered: [Amount]) -> Int {
  require altered.size == facts.size

  range_list(0, facts.size).count(i => altered[i] != facts[i])
}

// No other reversal changes fewer facts.
spec fn changes_fewest(rule: Rule, facts: [Amount], altered: [Amount]) -> Bool {
  require altered.size == facts.size

  every other: List<Amount> {
    if reverses(rule, facts, other) { changes(facts, altered) <= changes(facts, other) }
  }
}

// It stops working if any one fact is put nearer to where it began.
spec fn moves_least(rule: Rule, facts: [Amount], altered: [Amount]) -> Bool {
  require altered.size == facts.size

  every i in 0..facts.size {
    every nearer: Amount {
      if (nearer - facts[i]).abs() < (altered[i] - facts[i]).abs() {
        not reverses(rule, facts, altered.with_item_at(i, nearer))
      }
    }
  }
}

pub spec fn earns_full_credit(rule: Rule, facts: [Amount], altered: [Amount]) -> Bool {
  opaque

  reverses(rule, facts, altered)
    and changes_fewest(rule, facts, altered)
    and moves_least(rule, facts, altered)
}

pub proof fn full_credit_follows_the_brief(rule: Rule, facts: [Amount], altered: [Amount]) {
  require facts.size == rule.conditions.size and altered.size == facts.size

  spec grade = mark(rule, facts, altered).grade
  claim (grade != :not_reversed) == reverses(rule, facts, altered)
  claim (grade == :full_credit) == earns_full_credit(rule, facts, altered)

  unfold earns_full_credit(rule, facts, altered)
  if not reverses(rule, facts, altered) { return }
  fewest_is_reached(rule, facts)
  counts_agree(facts, altered)
  prove every other: List<Amount> {
    if reverses(rule, facts, other) { fewest_changes(rule, facts) <= changes(facts, other) }
  } by {
    no_reversal_changes_fewer(rule, facts, other)
  }

  prove changes_fewest(rule, facts, altered)
    == (changes(facts, altered) == fewest_changes(rule, facts))
  if grade == :full_credit { exact_moves_are_least(rule, facts, altered) }
  if moves_least(rule, facts, altered) { least_moves_are_exact(rule, facts, altered) }
}

// With no limits, every case can be reversed. limits_proofs.stet goes on from this.
pub proof fn worked_answers_earn_full_credit(rule: Rule, facts: [Amount]) {
  require facts.size == rule.conditions.size
  claim not best_reversals(rule, facts).is_empty()
  claim every altered in best_reversals(rule, facts) {
    altered.size == facts.size and mark(rule, facts, altered).grade == :full_credit
  }
}

// All of the above rests on `is_met`, so this says what the four comparisons mean.
pub proof fn comparisons_mean_what_they_say(condition: Condition, value: Amount) {
  claim condition.is_met(value)
    == if value == condition.threshold {
      condition.comparison is :at_least | :at_most
    } else {
      (value > condition.threshold) == (condition.comparison is :at_least | :more_than)
    }
}

// ## What a junior is told of a try

// `from` and `to` are on different sides of the threshold.
spec fn crosses(condition: Condition, from: Amount, to: Amount) -> Bool {
  condition.is_met(to) != condition.is_met(from)
}

// A shorter move would cross it.
spec fn could_cross_sooner(condition: Condition, from: Amount, to: Amount) -> Bool {
  any nearer: Amount {
    (nearer - from).abs() < (to - from).abs() and crosses(condition, from, nearer)
  }
}

// Going on in the same direction would cross it.
spec fn could_cross_later(condition: Condition, from: Amount, to: Amount) -> Bool {
  any further: Amount {
    (further > from) == (to > from) and crosses(condition, from, further)
  }
}

pub proof fn moves_are_named_truly(rule: Rule, facts: [Amount], altered: [Amount], at: Int) {
  require facts.size == rule.conditions.size and altered.size == facts.size
  require 0 <= at < facts.size

  spec condition = rule.conditions[at]
  spec from = facts[at]
  spec to = altered[at]
  claim mark(rule, facts, altered).moves.size == facts.size
  claim mark(rule, facts, altered).moves[at]
    == if to == from {
      :kept
    } else if condition.is_met(from) != rule.qualifies(facts) {
      :needless
    } else if crosses(condition, from, to) {
      if could_cross_sooner(condition, from, to) { :too_far } else { :exact }
    } else if reverses(rule, facts, altered) {
      :needless
    } else {
      if could_cross_later(condition, from, to) { :too_short } else { :wrong_way }
    }
}

// Nobody whose reversal has worked is sent to move a fact further, or the other way.
pub proof fn reversals_are_never_sent_on(rule: Rule, facts: [Amount], altered: [Amount]) {
  require reverses(rule, facts, altered)
  claim every move in mark(rule, facts, altered).moves { move is not (:too_short | :wrong_way) }
}

// Nobody is told that a fact should have stayed if their reversal needed it to move.
pub proof fn needless_moves_can_be_undone(rule: Rule, facts: [Amount], altered: [Amount], at: Int) {
  require reverses(rule, facts, altered) and 0 <= at < facts.size
  require mark(rule, facts, altered).moves[at] == :needless
  claim reverses(rule, facts, altered.with_item_at(at, facts[at]))
}

// These are the two numbers in "It changed 3 facts, where 1 would do".
pub proof fn changes_are_counted_truly(rule: Rule, facts: [Amount], altered: [Amount]) {
  require facts.size == rule.conditions.size and altered.size == facts.size

  spec fewest = mark(rule, facts, altered).fewest
  claim mark(rule, facts, altered).changed == changes(facts, altered)
  claim any other: List<Amount> {
    reverses(rule, facts, other) and changes(facts, other) == fewest
  }

  claim every other: List<Amount> {
    if reverses(rule, facts, other) { fewest <= changes(facts, other) }
  } by {
    no_reversal_changes_fewer(rule, facts, other)
  }

  counts_agree(facts, altered)
  fewest_is_reached(rule, facts)
}

// ## Lemmas

proof fn counts_agree(facts: [Amount], altered: [Amount]) {
  require altered.size == facts.size
  claim count_changed(facts, altered) == changes(facts, altered)

  prove identical(positions(facts.size), range_list(0, facts.size))
}

proof fn fewest_is_reached(rule: Rule, facts: [Amount]) {
  require facts.size == rule.conditions.size
  claim reverses(rule, facts, best_reversals(rule, facts)[0])
  claim changes(facts, best_reversals(rule, facts)[0]) == fewest_changes(rule, facts)

  worked_answers_earn_full_credit(rule, facts)
  counts_agree(facts, best_reversals(rule, facts)[0])
}

proof fn no_reversal_changes_fewer(rule: Rule, facts: [Amount], other: [Amount]) {
  require reverses(rule, facts, other)
  claim fewest_changes(rule, facts) <= changes(facts, other)

  counts_agree(facts, other)
}

proof fn exact_moves_are_least(rule: Rule, facts: [Amount], altered: [Amount]) {
  require reverses(rule, facts, altered) and mark(rule, facts, altered).grade == :full_credit
  claim moves_least(rule, facts, altered)
}

proof fn least_moves_are_exact(rule: Rule, facts: [Amount], altered: [Amount]) {
  require reverses(rule, facts, altered) and moves_least(rule, facts, altered)
  claim every move in mark(rule, facts, altered).moves { move is :kept | :exact }
}
