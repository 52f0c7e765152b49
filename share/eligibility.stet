// The rule of an eligibility test: a few numeric conditions, of which all or any must hold.
import json { Json }
import unicode

pub const max_amount = 999_999_999_999
pub const max_conditions = 6

// A form shows the message that follows each `where`.
pub type Amount = Int where 0 <= it <= max_amount, "Enter a whole number from 0 to 999,999,999,999."

pub type FactName = Text
  where not it.is_blank() and it.char_count() <= 80, "Name the fact, in up to 80 characters."

pub type Comparison = at_least | more_than | at_most | less_than
pub type Unit = days | months | years | dollars | percent | number
pub type Needs = all_of | any_of

// Each condition is about a fact of its own. Its id ties it to the clients' values for that fact.
pub data Condition {
  key id: Int,
  fact: FactName,
  comparison: Comparison = :at_least,
  threshold: Amount,
  unit: Unit = :days,
}
  where 0 < dividing_line(comparison, threshold) <= max_amount,
    "No client's fact could be on the other side of this threshold."

pub data Rule { needs: Needs = :all_of, conditions: List<Condition> }
  where 1 <= conditions.size <= max_conditions, "A test needs one to six conditions."

// Two conditions name the same fact if they have the same key.
pub fn Condition.fact_key(self) -> Text { unicode.name_key(@fact) }

// What a client's value is a value of. It only applies to a condition that has the same measure.
pub data Measure { condition_id: Int, unit: Unit }

pub Measure is Json

pub fn Condition.measure(self) -> Measure { Measure { condition_id: @id, unit: @unit } }

pub fn Rule.asks_for(self, measure: Measure) -> Bool {
  @conditions.any(condition => condition.measure() == measure)
}

// Returns the lowest whole number on the upper side of a threshold.
pub fn dividing_line(comparison: Comparison, threshold: Amount) -> Int {
  match comparison {
    :at_least | :less_than => threshold
    :more_than | :at_most => threshold + 1
  }
}

pub fn Condition.is_met(self, value: Amount) -> Bool {
  match @comparison {
    :at_least => value >= @threshold
    :more_than => value > @threshold
    :at_most => value <= @threshold
    :less_than => value < @threshold
  }
}

// Returns the nearest whole number to `value` that's on the other side of the threshold.
pub fn Condition.nearest_across(self, value: Amount) -> Amount {
  claim @is_met(result) != @is_met(value)
  claim every other: Amount {
    if @is_met(other) != @is_met(value) { (result - value).abs() <= (other - value).abs() }
  }

  line = dividing_line(@comparison, @threshold)
  if value < line { line } else { line - 1 }
}

// Says whether a client qualifies, given whether they meet each condition.
pub fn Needs.is_satisfied(self, met: [Bool]) -> Bool {
  match self {
    :all_of => met.all(is_met => is_met)
    :any_of => met.any(is_met => is_met)
  }
}

// A client's facts are a value for each condition, in the same order.
pub fn Rule.met(self, facts: [Amount]) -> List<Bool> {
  require facts.size == @conditions.size

  List.filled_by(facts.size, i => @conditions[i].is_met(facts[i]))
}

pub fn Rule.qualifies(self, facts: [Amount]) -> Bool {
  require facts.size == @conditions.size
  claim result == match @needs {
    :all_of => every i, condition in @conditions { condition.is_met(facts[i]) }
    :any_of => any i, condition in @conditions { condition.is_met(facts[i]) }
  }

  @needs.is_satisfied(@met(facts))
}
