// "Not carried over" names each value that a copy's form drops when the chosen test changes.
import test_tabs
import server/scenarios { wait }
import ../share/eligibility { Condition, max_conditions, Rule }
import ../share/limits { Limits }
import ./copying_helpers { copy_dana, not_carried_over, three_tests }
import ./main { play }
import ./tab_steps { facts_in }

with scenarios, test_tabs

test "a value is named as soon as its unit changes or its condition is removed" {
  play(() => {
    (presence, next_year, _) = three_tests()
    tab = copy_dana(presence, to: next_year)
    expect not_carried_over(tab).is_empty()
    next_year.edit_rule((edit rule) => { rule.conditions[2].unit = :months })
    wait(2s)
    expect facts_in(tab, ["Days abroad"]) == [" [..]"] and not_carried_over(tab) == ["Days abroad"]
    next_year.edit_rule((edit rule) => { _ = rule.conditions.remove(1) })
    wait(2s)
    expect not_carried_over(tab) == ["Days abroad", "Income"]

    tab.type("Days abroad", "11")
    tab.click("Save the client")
    expect next_year.clients()[0].facts.map(it => (it.value, it.limits))
      == [(10, Limits { highest: 31 }), (11, Limits {})]
  })
}

// Dana's values all differ, so a field that has one says which came across.
table Original | fact: Str     | digits: Str {
  days         | "Days abroad" | "340"
  income       | "Income"      | "90000"
  stay         | "US stay"     | "10"
}

// A place wraps round to one of the conditions that the test has by then.
type Place = Int where 0 <= it <= 2
type Change = new_unit(Place) | remove(Place) | rename(Place) | swap(Place) | add(Original)

// A change that's missed is heard of later, along with any that follow it.
data Step { change: Change, is_missed: Bool }
type Steps = List<Step> where it.size <= 6

// `id` is one that no condition has had.
fn make(edit rule: Rule, change: Change, id: Int) {
  size = rule.conditions.size
  match change {
    :new_unit(at) => {
      edit condition = rule.conditions[at % size]
      condition.unit = if condition.unit is :days { :months } else { :days }
    }
    :remove(at) => if size > 1 { _ = rule.conditions.remove(at % size) }
    :rename(at) => rule.conditions[at % size].fact = "Fact {id}"
    :swap(at) => rule.conditions.swap(0, at % size)
    :add(original) => {
      is_taken = rule.conditions.any(it => it.fact.equals_no_case_ascii(original.fact))
      if size < max_conditions and not is_taken {
        rule.conditions.push(Condition { id, fact: original.fact, threshold: 5 })
      }
    }
  }
}

test "whatever happens to the chosen test, each value is either in the form or named" (
  steps: Steps,
  has_begun: Bool,
) {
  set_time_limit(5m)
  play(() => {
    (presence, next_year, _) = three_tests()
    tab = copy_dana(presence, to: next_year)
    if has_begun { tab.type("Teaching note", "She has begun.") }
    for number, step in steps {
      if step.is_missed { tab.hide() }
      next_year.edit_rule((edit rule) => make(edit rule, step.change, 4 + number))
      wait(2s)
      if step.is_missed and number + 1 < steps.size { continue }
      tab.show()
      wait(2s)

      conditions = next_year.conditions()
      shown = conditions.map(it => tab.value(it.fact))
      missing = Original.all.filter(it => not shown.has(it.digits))
      expect not_carried_over(tab) == missing.map(it => Text(it.fact))

      // A fact that the test has gained starts blank.
      expect conditions.all(it => it.id <= 3 or tab.value(it.fact) == "")
    }
  })
}
