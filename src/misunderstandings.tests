import ../share/eligibility { Amount, Comparison }
import ../share/marks { Decision }
import ./plain_model { DrawnLimit, DrawnRule, DrawnTry, Small, Work }
import ./state { Attempt }
import ./attempts

type Junior = jo | kit | al
type DrawnTries = List<DrawnTry> where it.size <= 3

// A junior who reads the conditions right only slips where `misread` says so.
data DrawnAnswer {
  junior: Junior,
  facts: [Small; 3],
  limits: [DrawnLimit; 3]? = none,
  misread: [Bool; 3],
  qualifies: Bool,
  tries: DrawnTries,
}

type Class = List<DrawnAnswer> where it.size <= 6

fn DrawnAnswer.work(self, rule: Rule) -> Work {
  facts: List<Amount> = List.filled_by(rule.conditions.size, i => @facts[i])
  met = plain_model.readings(rule, facts)
  limits = plain_model.limits_around(@limits else [DrawnLimit.unlimited; 3], facts)
  decision = Decision {
    readings: List.filled_by(met.size, i => met[i] != @misread[i]),
    qualifies: @qualifies,
  }

  Work {
    ..plain_model.begin(rule, @junior.name, "Maya", facts, limits, decision),
    tries: @tries.map(it => it.sent(rule, facts, limits)),
  }
}

fn answer_for(rule: Rule, work: Work) -> Answer {
  attempt = Attempt { decision: work.decision, decided_at: Moment.epoch(), tries: work.tries }
  Answer {
    junior_id: "id of {work.junior}",
    junior: work.junior,
    client_id: "id of {work.client}",
    client: work.client,
    attempt: attempts.marked(rule, work.facts, work.limits, attempt),
  }
}

test "the report agrees with a plain version" (drawn: DrawnRule, class: Class) {
  rule = drawn.rule()
  works = class.map(it => it.work(rule))
  answers = works.map(it => answer_for(rule, it))
  for i, work in works {
    expect plain_model.told_by_server(answers[i].attempt.tries) == work.told(rule)
  }

  expect thresholds(rule, answers) == plain_model.thresholds(rule, works)
  expect logic(rule, answers) == plain_model.logic(rule, works)
  expect possibility(rule, answers) == plain_model.possibility(works)
  expect misunderstood_by(answers.map(it => it.attempt), rule)
    == plain_model.misunderstood(rule, works)
}

test "a junior who gets everything right at once counts against nothing" (
  drawn: DrawnRule,
  facts: [Small; 3],
  limits: [DrawnLimit; 3]?,
) {
  rule = drawn.rule()
  var work = DrawnAnswer {
    junior: :jo,
    facts,
    limits,
    misread: [false; 3],
    qualifies: false,
    tries: [],
  }.work(rule)

  work.decision.qualifies = plain_model.qualifies(rule, work.facts)
  for best in work.solutions() {
    answers = [answer_for(rule, Work { ..work, tries: [best] })]
    expect thresholds(rule, answers).all(it => it.misunderstood == 0 and it.juniors.is_empty())
    expect logic(rule, answers).misunderstood == 0
    expect possibility(rule, answers)
      == PossibilityReport { altered_in_vain: 0, ruled_out_too_soon: 0 }
  }
}

test "two juniors who share a name are both named" {
  rule = DrawnRule { needs: :all_of, size: 1, conditions: [(Comparison.at_least, 3); 3] }.rule()
  work = DrawnAnswer {
    junior: :jo,
    facts: [0; 3],
    misread: [true; 3],
    qualifies: true,
    tries: [],
  }.work(rule)

  (one, other) = (answer_for(rule, work), Answer { ..answer_for(rule, work), junior_id: "another" })
  expect thresholds(rule, [one, other, one])[0].juniors == ["jo", "jo"]
}
