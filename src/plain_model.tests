// A slow, plain version of the marking and the report, written from SPEC.md and NOTES.md. It finds
// the best reversals by trying every set of facts, so it only takes small numbers. It calls none of
// the code that it checks, and has to stay that way.
import ../share/eligibility { Amount, Comparison, Condition, Needs, Rule }
import ../share/limits { Limits }
import ../share/marks { Decision, Grade, MarkedTry, Move, Verdict }
import ./misunderstandings { Landing, LogicReport, PossibilityReport, Tally, ThresholdReport }
import ./state { Try }

// ## What's generated

const largest = 7

pub type Small = Int where 0 <= it <= largest
pub type Threshold = Int where 2 <= it <= 5

// Each draw has parts for three conditions, and a smaller test uses the first of them.
pub data DrawnRule { needs: Needs, size: RuleSize, conditions: [(Comparison, Threshold); 3] }
pub type RuleSize = Int where 1 <= it <= 3

pub fn DrawnRule.rule(self) -> Rule {
  // The ids are out of order, so that mistaking one for a position shows.
  conditions = List.filled_by(@size, i => Condition {
    id: [2, 0, 1][i],
    fact: "Fact {i}",
    comparison: @conditions[i].0,
    threshold: @conditions[i].1,
  })

  Rule { needs: @needs, conditions }
}

// Each end is moved out to the client's value if it has to be.
pub type DrawnLimit = unlimited | fixed | between(Small?, Small?)

pub fn limits_around(drawn: [DrawnLimit], facts: [Amount]) -> List<Limits> {
  List.filled_by(facts.size, i => match drawn[i] {
    :unlimited => Limits {}
    :fixed => Limits { is_fixed: true }
    :between(low, high) => Limits {
      lowest: low.map(it => min(it, facts[i])),
      highest: high.map(it => max(it, facts[i])),
    }
  })
}

// A try is a best reversal or has a new value for some of the facts, or else it rules the case out.
pub type DrawnTry = best | moving([Small?; 3]) | ticking_stuck | ticking([Bool; 3])

pub fn DrawnTry.sent(self, rule: Rule, facts: [Amount], limits: [Limits]) -> Try {
  match self {
    :best =>
      :reversal(worked_answer(rule, facts, limits).first() else best_reversals(rule, facts)[0])
    :moving(values) => :reversal(List.filled_by(facts.size, i => values[i] else facts[i]))
    :ticking_stuck => :ruling(stuck(rule, facts, limits))
    :ticking(ticks) => :ruling(ticks[..facts.size])
  }
}

// ## Marking

pub fn meets(condition: Condition, value: Int) -> Bool {
  table_row: [Bool; 3] = match condition.comparison {
    :at_least => [false, true, true]
    :more_than => [false, false, true]
    :at_most => [true, true, false]
    :less_than => [true, false, false]
  }

  table_row[(value - condition.threshold).clamp(-1, 1) + 1]
}

pub fn readings(rule: Rule, facts: [Amount]) -> List<Bool> {
  List.filled_by(facts.size, i => meets(rule.conditions[i], facts[i]))
}

fn follows(rule: Rule, met: [Bool]) -> Bool {
  met.count(it => it) >= if rule.needs is :all_of { met.size } else { 1 }
}

pub fn qualifies(rule: Rule, facts: [Amount]) -> Bool { follows(rule, readings(rule, facts)) }

fn changed(facts: [Amount], altered: [Amount]) -> List<Int> {
  List.filled_by(facts.size, i => i).filter(i => altered[i] != facts[i])
}

fn all_facts(size: Int) -> List<List<Amount>> {
  if size == 0 { return [[]] }
  all_facts(size - 1).flat_map(start => List.filled_by(largest + 1, last => start + [last]))
}

fn allowed_values(limits: Limits, value: Amount) -> List<Amount> {
  if limits.is_fixed { return [value] }
  var values = List<Amount>()
  for it in (limits.lowest else 0)..=(limits.highest else largest) { values.push(it) }
  values
}

pub fn is_allowed(facts: [Amount], limits: [Limits], altered: [Amount]) -> Bool {
  changed(facts, altered).all(at => allowed_values(limits[at], facts[at]).has(altered[at]))
}

// This goes by the brief, which has no limits.
pub fn best_reversals(rule: Rule, facts: [Amount]) -> List<List<Amount>> {
  best_among(rule, facts, all_facts(facts.size))
}

pub fn worked_answer(rule: Rule, facts: [Amount], limits: [Limits]) -> List<List<Amount>> {
  best_among(rule, facts, all_facts(facts.size).filter(it => is_allowed(facts, limits, it)))
}

pub fn stuck(rule: Rule, facts: [Amount], limits: [Limits]) -> List<Bool> {
  result = qualifies(rule, facts)
  List.filled_by(facts.size, at => {
    allowed_values(limits[at], facts[at]).all(it => meets(rule.conditions[at], it) == result)
  })
}

fn best_among(rule: Rule, facts: [Amount], candidates: [List<Amount>]) -> List<List<Amount>> {
  result = qualifies(rule, facts)
  working = candidates.filter(it => qualifies(rule, it) != result)
  fewest = working.map(it => changed(facts, it).size).min()
  small = working.filter(it => changed(facts, it).size == fewest)
  small.filter(it => not small.any(other => is_nearer(facts, other, than: it)))
}

fn is_nearer(facts: [Amount], one: [Amount], than: [Amount]) -> Bool {
  changed(facts, one) == changed(facts, than)
    and changed(facts, one).any(i => (one[i] - facts[i]).abs() < (than[i] - facts[i]).abs())
}

// One junior's attempt at one case. `best` has its best reversals, and `fitting` its worked answer.
pub data Work {
  junior: Text,
  client: Text,
  facts: List<Amount>,
  limits: List<Limits>,
  best: List<List<Amount>>,
  fitting: List<List<Amount>>,
  stuck: List<Bool>,
  decision: Decision,
  tries: List<Try> = [],
}

pub fn begin(
  rule: Rule,
  junior: Str,
  client: Str,
  facts: [Amount],
  limits: [Limits],
  decision: Decision,
) -> Work {
  Work {
    junior,
    client,
    facts,
    limits,
    best: best_reversals(rule, facts),
    fitting: worked_answer(rule, facts, limits),
    stuck: stuck(rule, facts, limits),
    decision,
  }
}

// Each try that would solve the case.
pub fn Work.solutions(self) -> List<Try> {
  if @fitting.is_empty() { [:ruling(@stuck)] } else { @fitting.map(it => Try.reversal(it)) }
}

pub fn Work.is_solved(self) -> Bool { @tries.any(it => @solutions().has(it)) }
pub fn Work.is_finished(self) -> Bool { @is_solved() or @tries.size == 3 }

// What a junior is told of a try.
pub type Told = reversal(List<Amount>, Grade, List<Move>) | ruling(List<Bool>, Verdict)

pub fn told_by_server(tries: [MarkedTry]) -> List<Told> {
  tries.map(it => match it {
    :reversal(altered, mark) => Told.reversal(altered, mark.grade, mark.moves)
    :ruling(ticks, verdict) => Told.ruling(ticks, verdict)
  })
}

pub fn Work.told(self, rule: Rule) -> List<Told> {
  @tries.map(sent => match sent {
    :reversal(altered) => Told.reversal(altered, @grade(rule, altered), @moves(rule, altered))
    :ruling(ticks) if @solutions().has(sent) => Told.ruling(ticks, :rightly_ruled_out)
    :ruling(ticks) if @fitting.is_empty() => Told.ruling(ticks, :wrong_reason)
    :ruling(ticks) => Told.ruling(ticks, :can_be_reversed)
  })
}

fn Work.grade(self, rule: Rule, altered: List<Amount>) -> Grade {
  if @best.has(altered) { return :full_credit }
  if qualifies(rule, altered) == qualifies(rule, @facts) { :not_reversed } else { :too_much }
}

// Returns none if the try left this fact alone, if it reversed the result with this fact still on
// the same side, or if no best reversal moves it.
fn Work.landing(self, rule: Rule, altered: [Amount], at: Int) -> Landing? {
  is_reversed = qualifies(rule, altered) != qualifies(rule, @facts)
  if is_reversed and readings(rule, altered)[at] == readings(rule, @facts)[at] { return none }
  (from, to) = (@facts[at], altered[at])
  target = try @best.map(it => it[at]).first_where(it => it != from)
  way = if target > from { 1 } else { -1 }
  if to == from { return none }
  past = (to - target) * way
  if past < 0 and @stuck[at] { return some(:out_of_reach) }
  if (to - from) * way < 0 { return some(:wrong_way) }
  some(
    if past < -1 {
      :short
    } else if past > 1 {
      :too_far
    } else {
      [Landing.one_short, :exact, :one_too_far][past + 1]
    }
  )
}

fn Work.moves(self, rule: Rule, altered: [Amount]) -> List<Move> {
  List.filled_by(altered.size, at => match @landing(rule, altered, at) {
    none => if altered[at] == @facts[at] { :kept } else { :needless }
    some(:out_of_reach) => :out_of_reach
    some(:wrong_way) => :wrong_way
    some(:short | :one_short) => :too_short
    some(:exact) => :exact
    some(:one_too_far | :too_far) => :too_far
  })
}

// ## The report

fn Work.first_landing(self, rule: Rule, at: Int) -> Landing? {
  some(:reversal(first)) = @tries.first() else return none
  @landing(rule, first, at)
}

fn Work.misreads(self, rule: Rule, at: Int) -> Bool {
  @decision.readings[at] != meets(rule.conditions[at], @facts[at])
}

fn Work.misunderstands(self, rule: Rule, at: Int) -> Bool {
  @misreads(rule, at)
    or (@first_landing(rule, at) else :exact) != :exact
    or (@tries.first() is some(:ruling(ticks)) and ticks[at] != @stuck[at])
}

pub fn misunderstood(rule: Rule, class: [Work]) -> List<Condition> {
  List
    .filled_by(rule.conditions.size, at => at)
    .filter(at => class.any(it => it.misunderstands(rule, at)))
    .map(at => rule.conditions[at])
}

pub fn thresholds(rule: Rule, class: [Work]) -> List<ThresholdReport> {
  cards = List.filled_by(rule.conditions.size, at => {
    mistaken = class.filter(it => it.misunderstands(rule, at))
    var juniors = List<Text>()
    for work in mistaken {
      if not juniors.has(work.junior) { juniors.push(work.junior) }
    }

    ThresholdReport {
      condition: rule.conditions[at],
      misunderstood: mistaken.size,
      misread: class.count(it => it.misreads(rule, at)),
      landings: Landing.all.map(landing => Tally {
        landing,
        count: class.count(it => it.first_landing(rule, at) == landing),
      }),
      juniors: juniors.sorted(),
    }
  })

  var worst_first = List<ThresholdReport>()
  for count in reverse 0..=class.size {
    worst_first += cards.filter(it => it.misunderstood == count)
  }

  worst_first
}

pub fn logic(rule: Rule, class: [Work]) -> LogicReport {
  slips = class.map(work => {
    is_inconsistent = follows(rule, work.decision.readings) != work.decision.qualifies
    if work.tries.first() == Try.ruling(work.stuck) and not work.fitting.is_empty() {
      return (true, false, false)
    }

    some(:reversal(first)) = work.tries.first() else return (is_inconsistent, false, false)
    if work.fitting.is_empty() {
      return (is_inconsistent, work.moves(rule, first).has(:needless), false)
    }

    (moved, needed) = (changed(work.facts, first), work.best.map(it => changed(work.facts, it)))

    // Each fact that it moved had to move, if they're all moved by one best reversal.
    has_extra = not needed.any(facts => moved.all(at => facts.has(at)))
    (is_inconsistent, has_extra, moved.size < needed[0].size)
  })

  LogicReport {
    misunderstood: slips.count(it => it.0 or it.1 or it.2),
    inconsistent: slips.count(it => it.0),
    changed_extra: slips.count(it => it.1),
    changed_too_few: slips.count(it => it.2),
  }
}

pub fn possibility(class: [Work]) -> PossibilityReport {
  (impossible, possible) =
    (class.filter(it => it.fitting.is_empty()), class.filter(it => not it.fitting.is_empty()))
  PossibilityReport {
    altered_in_vain: impossible.count(it => it.tries.first() is some(:reversal(_))),
    ruled_out_too_soon: possible.count(it => it.tries.first() is some(:ruling(_))),
  }
}
