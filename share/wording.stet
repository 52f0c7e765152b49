// How rules and amounts are put into words.
import ./eligibility { Amount, Comparison, Condition, Needs, Rule, Unit }
import ./limits { Limits, stuck }

pub table comparison(comparison: Comparison) -> Str {
  :at_least  => "at least"
  :more_than => "more than"
  :at_most   => "at most"
  :less_than => "less than"
}

pub table needs(needs: Needs) -> Str {
  :all_of => "All of these must hold"
  :any_of => "Any one of these is enough"
}

pub fn result(qualifies: Bool) -> Str {
  if qualifies { "qualifies" } else { "doesn't qualify" }
}

pub fn amount(value: Int, unit: Unit) -> Text {
  digits = value.with_commas()
  plural = if value == 1 { "" } else { "s" }
  match unit {
    :days => "{digits} day{plural}"
    :months => "{digits} month{plural}"
    :years => "{digits} year{plural}"
    :dollars => "${digits}"
    :percent => "{digits}%"
    :number => digits
  }
}

// Gives words such as "at least 330 days".
pub fn requirement(condition: Condition) -> Text {
  "{comparison(condition.comparison)} {amount(condition.threshold, condition.unit)}"
}

// Names the whole numbers on either side of a threshold, which is where mistakes are made.
pub fn boundary(condition: Condition) -> Text {
  across = condition.nearest_across(condition.threshold)
  (passing, failing) = if condition.is_met(across) {
    (across, condition.threshold)
  } else {
    (condition.threshold, across)
  }

  "{amount(passing, condition.unit)} meets it, and {amount(failing, condition.unit)} doesn't."
}

// Gives words such as "Lowest 300 days, highest 329 days", or none if there's no limit.
pub fn range(limits: Limits, unit: Unit) -> Text? {
  if limits.is_fixed { return "Can't change" }
  match (limits.lowest, limits.highest) {
    (some(low), some(high)) => "Lowest {amount(low, unit)}, highest {amount(high, unit)}"
    (some(low), none) => "Lowest {amount(low, unit)}"
    (none, some(high)) => "Highest {amount(high, unit)}"
    (none, none) => none
  }
}

// Names the limit that stops a fact from going to `to`, in words such as "can be at most 329 days".
pub fn broken_limit(limits: Limits, unit: Unit, from: Amount, to: Amount) -> Text {
  require not limits.allow_move(from, to)

  if limits.is_fixed { return "can't change from {amount(from, unit)}" }
  if limits.lowest is some(low) and to < low { return "can't be less than {amount(low, unit)}" }
  "can be at most {amount(limits.highest else panic("some limit is broken"), unit)}"
}

// Gives a line such as "Days abroad: 300 days → 330 days" for each fact that's altered.
pub fn changes(rule: Rule, facts: [Amount], altered: [Amount]) -> List<Text> {
  var lines = List<Text>()
  for i, condition in rule.conditions {
    if altered[i] == facts[i] { continue }
    (from, to) = (amount(facts[i], condition.unit), amount(altered[i], condition.unit))
    lines.push("{condition.fact}: {from} → {to}")
  }

  lines
}

// Gives a line such as "Days abroad would need 330 days, and can be at most 329 days." for each
// fact that's stuck.
pub fn obstacles(rule: Rule, facts: [Amount], limits: [Limits]) -> List<Text> {
  var lines = List<Text>()
  for i, is_stuck in stuck(rule, facts, limits) {
    if not is_stuck { continue }
    condition = rule.conditions[i]
    needed = condition.nearest_across(facts[i])
    limit = broken_limit(limits[i], condition.unit, from: facts[i], to: needed)
    lines.push("{condition.fact} would need {amount(needed, condition.unit)}, and {limit}.")
  }

  lines
}

expect amount(1, :days) == "1 day" and amount(1_095, :days) == "1,095 days"
expect amount(0, :months) == "0 months" and amount(1, :years) == "1 year"
expect amount(10_000, :dollars) == "$10,000"
expect amount(50, :percent) == "50%" and amount(2, :number) == "2"
