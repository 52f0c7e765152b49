// The brief's rule for full credit, written with no thought of how to work it out, and the proofs
// that marking.stet follows it.
import ../share/eligibility { Amount, Rule }
import ./marking { best_reversals, count_changed, fewest_changes, mark, positions }

spec fn reverses(rule: Rule, facts: [Amount], altered: [Amount]) -> Bool {
  facts.size == rule.conditions.size
    and altered.size == facts.size
    and rule.qualifies(altered) != rule.qualifies(facts)
}

spec fn changes(facts: [Amount], altered: [Amount]) -> Int {
  require altered.size == facts.size

  range_list(0, facts.size).count(i => altered[i] != facts[i])
}

// No other reversal changes fewer facts.
spec fn changes_fewest(rule: Rule, facts: [Amount], altered: [Amount]) -> Bool {
  require altered.size == facts.size

  every other: List<Amount> {
    if reverses(rule, facts, other) { changes(facts, altered) <= changes(facts, other) }
  }
}

// It stops working if any one fact is put nearer to where it began.
spec fn moves_least(rule: Rule, facts: [Amount], altered: [Amount]) -> Bool {
  require altered.size == facts.size

  every i in 0..facts.size {
    every nearer: Amount {
      if (nearer - facts[i]).abs() < (altered[i] - facts[i]).abs() {
        not reverses(rule, facts, altered.with_item_at(i, nearer))
      }
    }
  }
}

pub proof fn full_credit_follows_the_brief(rule: Rule, facts: [Amount], altered: [Amount]) {
  require facts.size == rule.conditions.size and altered.size == facts.size

  spec grade = mark(rule, facts, altered).grade
  claim (grade != :not_reversed) == reverses(rule, facts, altered)
  claim (grade == :full_credit)
    == (reverses(rule, facts, altered)
      and changes_fewest(rule, facts, altered)
      and moves_least(rule, facts, altered))

  if not reverses(rule, facts, altered) { return }
  fewest_is_reached(rule, facts)
  counts_agree(facts, altered)
  prove every other: List<Amount> {
    if reverses(rule, facts, other) { fewest_changes(rule, facts) <= changes(facts, other) }
  } by {
    no_reversal_changes_fewer(rule, facts, other)
  }

  prove changes_fewest(rule, facts, altered)
    == (changes(facts, altered) == fewest_changes(rule, facts))
  if grade == :full_credit { exact_moves_are_least(rule, facts, altered) }
  if moves_least(rule, facts, altered) { least_moves_are_exact(rule, facts, altered) }
}

// No junior is set a case that can't be done, or shown a worked answer that would lose credit.
pub proof fn worked_answers_earn_full_credit(rule: Rule, facts: [Amount]) {
  require facts.size == rule.conditions.size
  claim not best_reversals(rule, facts).is_empty()
  claim every altered in best_reversals(rule, facts) {
    altered.size == facts.size and mark(rule, facts, altered).grade == :full_credit
  }
}

// ## Lemmas

proof fn counts_agree(facts: [Amount], altered: [Amount]) {
  require altered.size == facts.size
  claim count_changed(facts, altered) == changes(facts, altered)

  prove identical(positions(facts.size), range_list(0, facts.size))
}

proof fn fewest_is_reached(rule: Rule, facts: [Amount]) {
  require facts.size == rule.conditions.size
  claim reverses(rule, facts, best_reversals(rule, facts)[0])
  claim changes(facts, best_reversals(rule, facts)[0]) == fewest_changes(rule, facts)

  worked_answers_earn_full_credit(rule, facts)
  counts_agree(facts, best_reversals(rule, facts)[0])
}

proof fn no_reversal_changes_fewer(rule: Rule, facts: [Amount], other: [Amount]) {
  require reverses(rule, facts, other)
  claim fewest_changes(rule, facts) <= changes(facts, other)

  counts_agree(facts, other)
}

proof fn exact_moves_are_least(rule: Rule, facts: [Amount], altered: [Amount]) {
  require reverses(rule, facts, altered) and mark(rule, facts, altered).grade == :full_credit
  claim moves_least(rule, facts, altered)
}

proof fn least_moves_are_exact(rule: Rule, facts: [Amount], altered: [Amount]) {
  require reverses(rule, facts, altered) and moves_least(rule, facts, altered)
  claim every move in mark(rule, facts, altered).moves { move is :kept | :exact }
}
