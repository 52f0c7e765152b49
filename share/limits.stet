// How far a client could really change each fact.
import json { Json }
import ./eligibility { Amount }

// Both ends are allowed, and none is no limit. `is_fixed` holds a fact at its value instead.
pub data Limits { lowest: Amount? = none, highest: Amount? = none, is_fixed: Bool = false }

pub Limits is Json

// `from` is the client's own value.
pub fn Limits.allow(self, from: Amount, to: Amount) -> Bool {
  if @is_fixed { to == from } else { (@lowest else to) <= to <= (@highest else to) }
}

// Says whether a client may have this value under these limits.
pub fn Limits.admit(self, value: Amount) -> Bool { @allow(from: value, to: value) }

// `facts` are a client's and `limits` are theirs, both in the conditions' order.
pub fn fits(facts: [Amount], limits: [Limits], altered: [Amount]) -> Bool {
  require limits.size == facts.size and altered.size == facts.size

  every i in 0..facts.size { limits[i].allow(from: facts[i], to: altered[i]) }
}
