// Marks a try at reversing a client's result, or at ruling that out. `facts` are the client's, and
// `altered` are what the junior has made of them. marking_proofs.stet shows that this is the
// brief's rule.
import ../share/eligibility { Amount, Condition, Rule }
import ../share/limits { Limits, can_reverse, fits, stuck }
import ../share/marks { Grade, Mark, Move, Verdict }

// Marks "Nothing would change it". `ticks` says of each fact whether the junior thinks it's stuck.
pub fn verdict(rule: Rule, facts: [Amount], limits: [Limits], ticks: [Bool]) -> Verdict {
  require facts.size == rule.conditions.size and limits.size == facts.size
  require ticks.size == facts.size

  if can_reverse(rule, facts, limits) { return :can_be_reversed }
  if ticks == stuck(rule, facts, limits) { :rightly_ruled_out } else { :wrong_reason }
}

// Limits change no grade. They only stop a junior being sent on toward a number that isn't allowed.
pub fn mark_within(rule: Rule, facts: [Amount], limits: [Limits], altered: [Amount]) -> Mark {
  require facts.size == rule.conditions.size and altered.size == facts.size
  require limits.size == facts.size

  (plain, is_stuck) = (mark(rule, facts, altered), stuck(rule, facts, limits))
  moves: List<Move> = List.filled_by(facts.size, i => {
    if is_stuck[i] and plain.moves[i] is :too_short | :wrong_way {
      :out_of_reach
    } else {
      plain.moves[i]
    }
  })

  Mark { ..plain, moves }
}

pub fn mark(rule: Rule, facts: [Amount], altered: [Amount]) -> Mark {
  require facts.size == rule.conditions.size and altered.size == facts.size

  qualifies = rule.qualifies(facts)
  is_reversed = rule.qualifies(altered) != qualifies
  moves = List.filled_by(
    facts.size,
    i => move(rule.conditions[i], qualifies, is_reversed, from: facts[i], to: altered[i]),
  )

  (changed, fewest) = (count_changed(facts, altered), fewest_changes(rule, facts))
  grade: Grade = if not is_reversed {
    :not_reversed
  } else if changed == fewest and moves.all(move => move is :kept | :exact) {
    :full_credit
  } else {
    :too_much
  }

  Mark { grade, moves, changed, fewest }
}

fn move(
  condition: Condition,
  qualifies: Bool,
  is_reversed: Bool,
  from: Amount,
  to: Amount,
) -> Move {
  if to == from { return :kept }
  if condition.is_met(from) != qualifies { return :needless }
  target = condition.nearest_across(from)
  if to == target { return :exact }
  if condition.is_met(to) != qualifies { return :too_far }
  if is_reversed { return :needless }
  if (to > from) == (target > from) { :too_short } else { :wrong_way }
}

pub fn count_changed(facts: [Amount], altered: [Amount]) -> Int {
  require altered.size == facts.size

  positions(facts.size).count(i => altered[i] != facts[i])
}

// One change is enough for a client who meets all of "all", or none of "any". For anyone else,
// every fact that's on the result's side has to cross its threshold.
fn is_one_change_enough(rule: Rule, facts: [Amount]) -> Bool {
  require facts.size == rule.conditions.size

  rule.qualifies(facts) == (rule.needs is :all_of)
}

pub fn fewest_changes(rule: Rule, facts: [Amount]) -> Int {
  require facts.size == rule.conditions.size

  if is_one_change_enough(rule, facts) { return 1 }
  qualifies = rule.qualifies(facts)
  positions(facts.size).count(i => rule.conditions[i].is_met(facts[i]) == qualifies)
}

// Returns the worked answer, which is empty if nothing would reverse the result.
pub fn fitting_reversals(rule: Rule, facts: [Amount], limits: [Limits]) -> List<List<Amount>> {
  require facts.size == rule.conditions.size and limits.size == facts.size

  best_reversals(rule, facts).filter(altered => fits(facts, limits, altered))
}

// Returns each set of facts that would earn full credit if there were no limits.
pub fn best_reversals(rule: Rule, facts: [Amount]) -> List<List<Amount>> {
  require facts.size == rule.conditions.size

  if is_one_change_enough(rule, facts) {
    List.filled_by(facts.size, only => with_one_crossed(rule, facts, only))
  } else {
    [with_all_crossed(rule, facts)]
  }
}

fn with_one_crossed(rule: Rule, facts: [Amount], only: Int) -> List<Amount> {
  require facts.size == rule.conditions.size

  List.filled_by(facts.size, i => {
    if i == only { rule.conditions[i].nearest_across(facts[i]) } else { facts[i] }
  })
}

// Moves every fact that's on the result's side of its threshold.
fn with_all_crossed(rule: Rule, facts: [Amount]) -> List<Amount> {
  require facts.size == rule.conditions.size

  qualifies = rule.qualifies(facts)
  List.filled_by(facts.size, i => {
    condition = rule.conditions[i]
    if condition.is_met(facts[i]) == qualifies {
      condition.nearest_across(facts[i])
    } else {
      facts[i]
    }
  })
}

pub fn positions(size: Size) -> List<Int> { List.filled_by(size, i => i) }
