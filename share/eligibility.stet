// The rule of an eligibility test: a few numeric conditions, of which all or any must hold.

pub const max_amount = 999_999_999_999
pub const max_conditions = 6

// A form shows the message that follows each `where`.
pub type Amount = Int where 0 <= it <= max_amount, "Enter a whole number from 0 to 999,999,999,999."

pub type FactName = Text
  where not it.is_blank() and it.char_count() <= 80, "Name the fact, in up to 80 characters."

pub type Comparison = at_least | more_than | at_most | less_than
pub type Unit = days | months | years | dollars | percent | number
pub type Needs = all_of | any_of

// Each condition is about a fact of its own. Its id ties it to the clients' values for that fact.
pub data Condition {
  key id: Int,
  fact: FactName,
  comparison: Comparison = :at_least,
  threshold: Amount,
  unit: Unit = :days,
}
  where 0 < dividing_line(comparison, threshold) <= max_amount,
    "No client's fact could be on the other side of this threshold."

pub data Rule { needs: Needs = :all_of, conditions: List<Condition> }
  where 1 <= conditions.size <= max_conditions, "A test needs one to six conditions."

// Returns the lowest whole number on the upper side of a threshold.
pub fn dividing_line(comparison: Comparison, threshold: Amount) -> Int {
  match comparison {
    :at_least | :less_than => threshold
    :more_than | :at_most => threshold + 1
  }
}
