// A slow, plain version of the marking and the report, written from SPEC.md and NOTES.md. It finds
// the best reversals by trying every set of facts, so it only takes small numbers. It calls none of
// the code that it checks, and has to stay that way.
import ../share/eligibility { Amount, Comparison, Condition, Needs, Rule }
import ../share/limits { Limits }
import ./marking { Grade, Move }
import ./misunderstandings { Landing, LogicReport, Tally, ThresholdReport }
import ./state { Attempt, Decision }

// ## What's generated

const largest = 7

pub type Small = Int where 0 <= it <= largest
pub type Threshold = Int where 2 <= it <= 5

// Each draw has parts for three conditions, and a smaller test uses the first of them.
pub data DrawnRule { needs: Needs, size: RuleSize, conditions: [(Comparison, Threshold); 3] }
pub type RuleSize = Int where 1 <= it <= 3

pub fn DrawnRule.rule(self) -> Rule {
  // The ids are out of order, so that mistaking one for a position shows.
  conditions = List.filled_by(@size, i => Condition {
    id: [2, 0, 1][i],
    fact: "Fact {i}",
    comparison: @conditions[i].0,
    threshold: @conditions[i].1,
  })

  Rule { needs: @needs, conditions }
}

// Each end is moved out to the client's value if it has to be.
pub type DrawnLimit = unlimited | fixed | between(Small?, Small?)

pub fn limits_around(drawn: [DrawnLimit], facts: [Amount]) -> List<Limits> {
  List.filled_by(facts.size, i => match drawn[i] {
    :unlimited => Limits {}
    :fixed => Limits { is_fixed: true }
    :between(low, high) => Limits {
      lowest: low.map(it => min(it, facts[i])),
      highest: high.map(it => max(it, facts[i])),
    }
  })
}

// A try is a best reversal, or has a new value for some of the facts.
pub type DrawnTry = best | moving([Small?; 3])

pub fn DrawnTry.altered(self, rule: Rule, facts: [Amount]) -> List<Amount> {
  match self {
    :best => best_reversals(rule, facts)[0]
    :moving(values) => List.filled_by(facts.size, i => values[i] else facts[i])
  }
}

// ## Marking

pub fn meets(condition: Condition, value: Int) -> Bool {
  table_row: [Bool; 3] = match condition.comparison {
    :at_least => [false, true, true]
    :more_than => [false, false, true]
    :at_most => [true, true, false]
    :less_than => [true, false, false]
  }

  table_row[(value - condition.threshold).clamp(-1, 1) + 1]
}

pub fn readings(rule: Rule, facts: [Amount]) -> List<Bool> {
  List.filled_by(facts.size, i => meets(rule.conditions[i], facts[i]))
}

fn follows(rule: Rule, met: [Bool]) -> Bool {
  met.count(it => it) >= if rule.needs is :all_of { met.size } else { 1 }
}

pub fn qualifies(rule: Rule, facts: [Amount]) -> Bool { follows(rule, readings(rule, facts)) }

fn changed(facts: [Amount], altered: [Amount]) -> List<Int> {
  List.filled_by(facts.size, i => i).filter(i => altered[i] != facts[i])
}

fn all_facts(size: Int) -> List<List<Amount>> {
  if size == 0 { return [[]] }
  all_facts(size - 1).flat_map(start => List.filled_by(largest + 1, last => start + [last]))
}

fn allowed_values(limits: Limits, value: Amount) -> List<Amount> {
  if limits.is_fixed { return [value] }
  var values = List<Amount>()
  for it in (limits.lowest else 0)..=(limits.highest else largest) { values.push(it) }
  values
}

pub fn is_allowed(facts: [Amount], limits: [Limits], altered: [Amount]) -> Bool {
  changed(facts, altered).all(at => allowed_values(limits[at], facts[at]).has(altered[at]))
}

// This goes by the brief, which has no limits.
pub fn best_reversals(rule: Rule, facts: [Amount]) -> List<List<Amount>> {
  best_among(rule, facts, all_facts(facts.size))
}

pub fn Work.worked_answer(self, rule: Rule) -> List<List<Amount>> {
  best_among(rule, @facts, all_facts(@facts.size).filter(it => is_allowed(@facts, @limits, it)))
}

fn Work.is_possible(self, rule: Rule) -> Bool { not @worked_answer(rule).is_empty() }

fn Work.is_stuck(self, rule: Rule, at: Int) -> Bool {
  result = qualifies(rule, @facts)
  allowed_values(@limits[at], @facts[at]).all(it => meets(rule.conditions[at], it) == result)
}

fn best_among(rule: Rule, facts: [Amount], candidates: [List<Amount>]) -> List<List<Amount>> {
  result = qualifies(rule, facts)
  working = candidates.filter(it => qualifies(rule, it) != result)
  fewest = working.map(it => changed(facts, it).size).min()
  small = working.filter(it => changed(facts, it).size == fewest)
  small.filter(it => not small.any(other => is_nearer(facts, other, than: it)))
}

fn is_nearer(facts: [Amount], one: [Amount], than: [Amount]) -> Bool {
  changed(facts, one) == changed(facts, than)
    and changed(facts, one).any(i => (one[i] - facts[i]).abs() < (than[i] - facts[i]).abs())
}

// One junior's attempt at one case, with that case's best reversals.
pub data Work {
  junior: Text,
  client: Text,
  facts: List<Amount>,
  limits: List<Limits>,
  best: List<List<Amount>>,
  decision: Decision,
  tries: List<List<Amount>>,
}

pub fn Work.has_full_credit(self) -> Bool { @tries.any(it => @best.has(it)) }
pub fn Work.is_finished(self) -> Bool { @has_full_credit() or @tries.size == 3 }

pub fn Work.grade(self, rule: Rule, altered: List<Amount>) -> Grade {
  if @best.has(altered) { return :full_credit }
  if qualifies(rule, altered) == qualifies(rule, @facts) { :not_reversed } else { :too_much }
}

// Returns none if the try left this fact alone, if it reversed the result with this fact still on
// the same side, or if no best reversal moves it.
fn Work.landing(self, rule: Rule, altered: [Amount], at: Int) -> Landing? {
  is_reversed = qualifies(rule, altered) != qualifies(rule, @facts)
  if is_reversed and readings(rule, altered)[at] == readings(rule, @facts)[at] { return none }
  (from, to) = (@facts[at], altered[at])
  target = try @best.map(it => it[at]).first_where(it => it != from)
  way = if target > from { 1 } else { -1 }
  if to == from { return none }
  past = (to - target) * way
  if past < 0 and @is_stuck(rule, at) { return some(:out_of_reach) }
  if (to - from) * way < 0 { return some(:wrong_way) }
  some(
    if past < -1 {
      :short
    } else if past > 1 {
      :too_far
    } else {
      [Landing.one_short, :exact, :one_too_far][past + 1]
    }
  )
}

pub fn Work.moves(self, rule: Rule, altered: [Amount]) -> List<Move> {
  List.filled_by(altered.size, at => match @landing(rule, altered, at) {
    none => if altered[at] == @facts[at] { :kept } else { :needless }
    some(:out_of_reach) => :out_of_reach
    some(:wrong_way) => :wrong_way
    some(:short | :one_short) => :too_short
    some(:exact) => :exact
    some(:one_too_far | :too_far) => :too_far
  })
}

// ## The report

fn Work.first_landing(self, rule: Rule, at: Int) -> Landing? {
  @landing(rule, try @tries.first(), at)
}

fn Work.misreads(self, rule: Rule, at: Int) -> Bool {
  @decision.readings[at] != meets(rule.conditions[at], @facts[at])
}

fn Work.misunderstands(self, rule: Rule, at: Int) -> Bool {
  @misreads(rule, at) or (@first_landing(rule, at) else :exact) != :exact
}

pub fn misunderstood(rule: Rule, class: [Work]) -> List<Condition> {
  List
    .filled_by(rule.conditions.size, at => at)
    .filter(at => class.any(it => it.misunderstands(rule, at)))
    .map(at => rule.conditions[at])
}

pub fn thresholds(rule: Rule, class: [Work]) -> List<ThresholdReport> {
  cards = List.filled_by(rule.conditions.size, at => {
    mistaken = class.filter(it => it.misunderstands(rule, at))
    var juniors = List<Text>()
    for work in mistaken {
      if not juniors.has(work.junior) { juniors.push(work.junior) }
    }

    ThresholdReport {
      condition: rule.conditions[at],
      misunderstood: mistaken.size,
      misread: class.count(it => it.misreads(rule, at)),
      landings: Landing.all.map(landing => Tally {
        landing,
        count: class.count(it => it.first_landing(rule, at) == landing),
      }),
      juniors: juniors.sorted(),
    }
  })

  var worst_first = List<ThresholdReport>()
  for count in reverse 0..=class.size {
    worst_first += cards.filter(it => it.misunderstood == count)
  }

  worst_first
}

pub fn logic(rule: Rule, class: [Work]) -> LogicReport {
  slips = class.map(work => {
    is_inconsistent = follows(rule, work.decision.readings) != work.decision.qualifies
    first = work.tries.first() else return (is_inconsistent, false, false)
    if not work.is_possible(rule) {
      return (is_inconsistent, work.moves(rule, first).has(:needless), false)
    }

    (moved, needed) = (changed(work.facts, first), work.best.map(it => changed(work.facts, it)))

    // Each fact that it moved had to move, if they're all moved by one best reversal.
    has_extra = not needed.any(facts => moved.all(at => facts.has(at)))
    (is_inconsistent, has_extra, moved.size < needed[0].size)
  })

  LogicReport {
    misunderstood: slips.count(it => it.0 or it.1 or it.2),
    inconsistent: slips.count(it => it.0),
    changed_extra: slips.count(it => it.1),
    changed_too_few: slips.count(it => it.2),
  }
}
