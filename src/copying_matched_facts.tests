// Which of a client's facts come across when they're copied to another test.
import calls { Seen }
import json
import server/scenarios
import ../share/eligibility { Amount, Condition, Rule, Unit }
import ./clients { carry_over, Copied, Details, Fact, Source }
import ./examples { dana, presence_test }
import ./main { play }
import ./plain_model { DrawnLimit, Small }
import ./saved_test { drafted, sues_presence }
import ./state { Client }

// Spellings that have the same `meaning` name the same fact.
table Spelling | meaning: Int | words: Str {
  stay         | 0            | "US stay"
  stay_capital | 0            | "US Stay"
  stay_spaced  | 0            | " us stay "
  stay_longer  | 1            | "US stays"
  pension      | 2            | "Épargne"
  pension_low  | 2            | "épargne"
  income       | 3            | "Income"
}

data DrawnFact { spelling: Spelling, is_in_months: Bool, value: Small?, limit: DrawnLimit }
type DrawnFacts = List<DrawnFact> where 1 <= it.size <= 6

// Leaves out each fact that an earlier one names, since the server refuses such a test.
fn distinct(drawn: [DrawnFact]) -> List<DrawnFact> {
  var meanings = Set<Int>(), kept = List<DrawnFact>()
  for it in drawn {
    if meanings.add(it.spelling.meaning) { kept.push(it) }
  }

  kept
}

fn rule(drawn: [DrawnFact]) -> Rule {
  // The ids are out of order, so that mistaking one for a position shows.
  conditions = List.filled_by(drawn.size, i => Condition {
    id: [2, 0, 3, 1][i],
    fact: drawn[i].spelling.words,
    threshold: 4,
    unit: if drawn[i].is_in_months { Unit.months } else { :days },
  })

  Rule { conditions }
}

test "a copy agrees with a plain model" (drawn_from: DrawnFacts, drawn_to: DrawnFacts) {
  (from, to) = (distinct(drawn_from), distinct(drawn_to))
  var original = Client { name: "Fay", story: "A story.", note: "A note.", facts: Map() }

  // The model starts blank, and takes each value of the original to the fact that matches, if any.
  var facts = rule(to).conditions.map(it => Fact { measure: it.measure(), value: none })
  var sources = List<Source>()
  for i, it in from {
    value: Amount = it.value else continue
    limits = plain_model.limits_around([it.limit], [value])[0]
    original.facts[rule(from).conditions[i].id] = value
    original.limits[rule(from).conditions[i].id] = limits
    named_at = to.find_where(other => other.spelling.meaning == it.spelling.meaning)
    if named_at is some(at) and to[at].is_in_months == it.is_in_months {
      facts[at] = Fact { ..facts[at], value, limits }
      sources.push(Source { fact: it.spelling.words, carried_to: facts[at].measure })
    } else {
      sources.push(Source { fact: it.spelling.words, carried_to: none })
    }
  }

  found = carry_over(original, from: rule(from), to: rule(to))
  expect found.details == Details { name: "Fay", story: "A story.", note: "", facts }
  expect found.sources == sources
}

test "a value whose condition has been removed isn't carried over, or named" with scenarios {
  play(() => {
    from = sues_presence([dana()])
    (sue, to) = (from.author, drafted(from.author, presence_test()))
    from.edit_rule((edit rule) => { _ = rule.conditions.remove(0) })

    var details = Details { ..dana(), note: "" }
    details.facts[0] = Fact { measure: details.facts[0].measure, value: none }
    kept = presence_test().rule.conditions[1..]
    sources = kept.map(it => Source { fact: it.fact, carried_to: it.measure() })
    expect sue.send(Server.clients.copied(from.id, from.id_of("Dana"), to.id))
      == Copied { details, sources }
  })
}

test "there's no copy of a client who has gone, or for a test that has" with scenarios {
  play(() => {
    from = sues_presence([dana()])
    (sue, to) = (from.author, drafted(from.author, presence_test()))
    copying = Server.clients.copied(from.id, from.id_of("Dana"), to.id)
    sue.send(Server.clients.remove(from.id, from.id_of("Dana"), Seen.of(dana())))
    expect sue.send(copying) is none
    sue.send(examples.deleting(sue, to.id))
    expect sue.send(copying) fails e and e.kind is :not_found
  })
}

// A tab that was opened before a deploy goes on making these calls, by these names.
test "the calls that a copy's form makes keep their addresses and their names" with scenarios {
  play(() => {
    from = sues_presence([dana()])
    (sue, to) = (from.author, drafted(from.author, presence_test()))
    ids = json.fill(`{"from_id":?,"id":?,"to_id":?}`, from.id, from.id_of("Dana"), to.id)
    expect sue.post("/_calls/clients/copied", ids)
      .contains(`"sources":[{"fact":"Days abroad","place":{"condition_id":1,"unit":"days"}}`)
    key = json.fill(`{"test_id":?,"copy_key":7}`, to.id)
    expect sue.post("/_calls/clients/is_copy_saved", key).body == "false"
  })
}
