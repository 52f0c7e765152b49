// How far a client could really change each fact, and whether that's enough to reverse their
// result.
import json { Json }
import ./eligibility { Amount, Rule }

// Both ends are allowed, and none is no limit. `is_fixed` holds a fact at its value instead.
pub data Limits { lowest: Amount? = none, highest: Amount? = none, is_fixed: Bool = false }

pub Limits is Json

// Says whether a try may move a fact from the client's own value to another.
pub fn Limits.allow_move(self, from: Amount, to: Amount) -> Bool {
  if @is_fixed { to == from } else { (@lowest else to) <= to <= (@highest else to) }
}

// Says whether a client's own value is within these limits. "Can't change" suits any value.
pub fn Limits.contain(self, value: Amount) -> Bool { @allow_move(from: value, to: value) }

// `facts` are a client's and `limits` are theirs, both in the conditions' order.
pub fn fits(facts: [Amount], limits: [Limits], altered: [Amount]) -> Bool {
  require limits.size == facts.size and altered.size == facts.size

  every i in 0..facts.size { limits[i].allow_move(from: facts[i], to: altered[i]) }
}

// Says of each fact whether it's on the result's side, with no way across within its limits.
pub fn stuck(rule: Rule, facts: [Amount], limits: [Limits]) -> List<Bool> {
  require facts.size == rule.conditions.size and limits.size == facts.size

  qualifies = rule.qualifies(facts)
  List.filled_by(facts.size, i => {
    (condition, value) = (rule.conditions[i], facts[i])
    condition.is_met(value) == qualifies
      and not limits[i].allow_move(from: value, to: condition.nearest_across(value))
  })
}

// The most that can be done is to have every fact that isn't stuck on the other result's side.
pub fn can_reverse(rule: Rule, facts: [Amount], limits: [Limits]) -> Bool {
  require facts.size == rule.conditions.size and limits.size == facts.size

  qualifies = rule.qualifies(facts)
  met = stuck(rule, facts, limits).map(is_stuck => is_stuck == qualifies)
  rule.needs.is_satisfied(met) != qualifies
}
