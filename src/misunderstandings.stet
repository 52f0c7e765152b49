// Works out what a test's attempts say about its thresholds. Only an attempt's decision and its
// first try count, since the later tries follow hints.
import ../share/eligibility { Condition, Rule }
import ../share/limits
import ../share/marks { MarkedAttempt }
import ./due_marks
import ./due_report

// Where a first try put a fact, compared with the nearest number across its threshold.
pub type Landing = out_of_reach | wrong_way | short | one_short | exact | one_too_far | too_far

pub data Tally { key landing: Landing, count: Int }

// `misunderstood` and `misread` count attempts, and `juniors` names those who made the former.
pub data ThresholdReport {
  condition: Condition,
  misunderstood: Int,
  misread: Int,
  landings: List<Tally>,
  juniors: List<Text>,
}

// Counts of attempts that mistook how the conditions combine.
pub data LogicReport {
  misunderstood: Int,
  inconsistent: Int,
  changed_extra: Int,
  changed_too_few: Int,
}

// Counts of first tries that mistook whether any reversal fits the limits.
pub data PossibilityReport { altered_in_vain: Int, ruled_out_too_soon: Int }

pub data Answer {
  junior_id: Text,
  junior: Text,
  client_id: Text,
  client: Text,
  attempt: MarkedAttempt,
}

// The most misunderstood come first, and ties keep the test's order.
pub fn thresholds(rule: Rule, answers: [Answer]) -> List<ThresholdReport> {
  claim if every it in answers { due_marks.is_sound(it.attempt, rule) } {
    due_report.are_thresholds(result, rule, answers)
  }

  reports = List.filled_by(rule.conditions.size, at => threshold(rule, at, answers))
  reports.sorted_by(report => -report.misunderstood)
}

fn threshold(rule: Rule, at: Int, answers: [Answer]) -> ThresholdReport {
  require 0 <= at < rule.conditions.size
  claim if every it in answers { due_marks.is_sound(it.attempt, rule) } {
    due_report.is_threshold(result, rule.conditions[at], at, answers)
  }

  condition = rule.conditions[at]
  mistaken = answers.filter(answer => misunderstands(rule, answer.attempt, at))
  proof if every it in answers { due_marks.is_sound(it.attempt, rule) } {
    count_same(
      answers,
      it => misunderstands(rule, it.attempt, at),
      it => due_marks.misunderstands(it.attempt, condition, at),
    )
  }

  landings = answers.filter_map(answer => landing(answer.attempt, condition, at))
  ThresholdReport {
    condition,
    misunderstood: mistaken.size,
    misread: answers.count(answer => misreads(answer.attempt, at)),
    landings: Landing.all.map(kind => Tally {
      landing: kind,
      count: landings.count(it => it == kind),
    }),
    juniors: Map.of(mistaken, answer => (answer.junior_id, answer.junior)).values().sorted(),
  }
}

// Returns the conditions that any of these attempts misunderstood.
pub fn misunderstood_by(all: [MarkedAttempt], rule: Rule) -> List<Condition> {
  claim if every it in all { due_marks.is_sound(it, rule) } {
    every found in result {
      any at, condition in rule.conditions {
        found == condition and any it in all { due_marks.misunderstands(it, condition, at) }
      }
    }
  }

  var found = List<Condition>()
  for at, condition in rule.conditions {
    if all.any(attempt => misunderstands(rule, attempt, at)) { found.push(condition) }
  }

  found
}

// `at` is the condition's position in its test.
fn misunderstands(rule: Rule, attempt: MarkedAttempt, at: Int) -> Bool {
  claim if due_marks.is_sound(attempt, rule) and rule.conditions.get(at) is some(condition) {
    result == due_marks.misunderstands(attempt, condition, at)
  }

  misreads(attempt, at) or match attempt.tries.first() {
    some(:reversal(_, mark)) => mark.moves[at] is :wrong_way | :too_short | :out_of_reach | :too_far
    some(:ruling(ticks, _)) => ticks[at] != stuck(rule, attempt)[at]
    none => false
  }
}

fn misreads(attempt: MarkedAttempt, at: Int) -> Bool {
  attempt.decision.readings[at] != attempt.met[at]
}

// Returns none unless the first try moved this fact, and moving it could have helped.
fn landing(attempt: MarkedAttempt, condition: Condition, at: Int) -> Landing? {
  some(:reversal(altered, mark)) = attempt.tries.first() else return none
  is_one_off = (altered[at] - condition.nearest_across(attempt.facts[at])).abs() == 1
  match mark.moves[at] {
    :kept | :needless => none
    :exact => some(:exact)
    :out_of_reach => some(:out_of_reach)
    :wrong_way => some(:wrong_way)
    :too_short => some(if is_one_off { :one_short } else { :short })
    :too_far => some(if is_one_off { :one_too_far } else { :too_far })
  }
}

pub fn logic(rule: Rule, answers: [Answer]) -> LogicReport {
  all = answers.map(answer => answer.attempt)
  LogicReport {
    misunderstood: all.count(
      it => is_inconsistent(rule, it) or changes_extra(rule, it) or changes_too_few(rule, it)
    ),
    inconsistent: all.count(it => is_inconsistent(rule, it)),
    changed_extra: all.count(it => changes_extra(rule, it)),
    changed_too_few: all.count(it => changes_too_few(rule, it)),
  }
}

// The decision doesn't follow from the junior's own reading of the conditions, or their ruling
// doesn't follow from their own ticks, which were right.
fn is_inconsistent(rule: Rule, attempt: MarkedAttempt) -> Bool {
  rule.needs.is_satisfied(attempt.decision.readings) != attempt.decision.qualifies
    or (attempt.tries.first() is some(:ruling(ticks, :can_be_reversed))
      and ticks == stuck(rule, attempt))
}

// Where no reversal fits, there's no right number of facts to change.
fn changes_extra(rule: Rule, attempt: MarkedAttempt) -> Bool {
  some(:reversal(_, mark)) = attempt.tries.first() else return false
  (mark.changed > mark.fewest and can_reverse(rule, attempt)) or mark.moves.has(:needless)
}

fn changes_too_few(rule: Rule, attempt: MarkedAttempt) -> Bool {
  some(:reversal(_, mark)) = attempt.tries.first() else return false
  mark.changed < mark.fewest and can_reverse(rule, attempt)
}

pub fn possibility(rule: Rule, answers: [Answer]) -> PossibilityReport {
  PossibilityReport {
    altered_in_vain: answers.count(it => {
      it.attempt.tries.first() is some(:reversal(_, _)) and not can_reverse(rule, it.attempt)
    }),
    ruled_out_too_soon: answers.count(
      it => it.attempt.tries.first() is some(:ruling(_, :can_be_reversed))
    ),
  }
}

fn stuck(rule: Rule, attempt: MarkedAttempt) -> List<Bool> {
  limits.stuck(rule, attempt.facts, attempt.limits)
}

fn can_reverse(rule: Rule, attempt: MarkedAttempt) -> Bool {
  limits.can_reverse(rule, attempt.facts, attempt.limits)
}
