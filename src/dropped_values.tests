// "Not carried over" names each value that a copy's form drops when the chosen test changes.
import calls { Edit }
import test_tabs
import server/scenarios { wait }
import ../share/eligibility { Condition, max_conditions, Rule }
import ../share/limits { Limits }
import ./copying { not_carried_over, Scene, set_up }
import ./main { play }
import ./tab_steps { facts_in }
import ./tests

with scenarios, test_tabs

fn Scene.edit_next_year(self, change: fn(edit Rule)) {
  was = @sue.send(Server.tests.get(@next_year)).definition
  var edited = copy was
  change(edit edited.rule)
  _ = @sue.send(Server.tests.update(@next_year, Edit.of(was, edited)))
  wait(2s)
}

test "a value is named as soon as its unit changes or its condition is removed" {
  play(() => {
    scene = set_up()
    tab = scene.copy_dana(scene.sue, to: "Next year")
    expect not_carried_over(tab).is_empty()
    scene.edit_next_year((edit rule) => { rule.conditions[2].unit = :months })
    expect facts_in(tab, ["Days abroad"]) == [" [..]"] and not_carried_over(tab) == ["Days abroad"]
    scene.edit_next_year((edit rule) => { _ = rule.conditions.remove(1) })
    expect not_carried_over(tab) == ["Days abroad", "Income"]

    tab.type("Days abroad", "11")
    tab.click("Save the client")
    expect scene.clients_of(scene.next_year)[0].facts.map(it => (it.value, it.limits))
      == [(10, Limits { highest: 31 }), (11, Limits {})]
  })
}

// Dana's values all differ, so a field that has one says which came across.
table Original | fact: Str     | digits: Str {
  days         | "Days abroad" | "340"
  income       | "Income"      | "90000"
  stay         | "US stay"     | "10"
}

// A place wraps round to one of the conditions that the test has by then.
type Place = Int where 0 <= it <= 2
type Change = new_unit(Place) | remove(Place) | rename(Place) | swap(Place) | add(Original)

// A change that's missed is heard of later, along with any that follow it.
data Step { change: Change, is_missed: Bool }
type Steps = List<Step> where it.size <= 6

// `id` is one that no condition has had.
fn make(edit rule: Rule, change: Change, id: Int) {
  size = rule.conditions.size
  match change {
    :new_unit(at) => {
      edit condition = rule.conditions[at % size]
      condition.unit = if condition.unit is :days { :months } else { :days }
    }
    :remove(at) => if size > 1 { _ = rule.conditions.remove(at % size) }
    :rename(at) => rule.conditions[at % size].fact = "Fact {id}"
    :swap(at) => rule.conditions.swap(0, at % size)
    :add(original) => {
      is_taken = rule.conditions.any(it => it.fact.equals_no_case_ascii(original.fact))
      if size < max_conditions and not is_taken {
        rule.conditions.push(Condition { id, fact: original.fact, threshold: 5 })
      }
    }
  }
}

test "whatever happens to the chosen test, each value is either in the form or named" (
  steps: Steps,
  has_begun: Bool,
) {
  set_time_limit(5m)
  play(() => {
    scene = set_up()
    tab = scene.copy_dana(scene.sue, to: "Next year")
    if has_begun { tab.type("Teaching note", "She has begun.") }
    for number, step in steps {
      if step.is_missed { tab.hide() }
      scene.edit_next_year((edit rule) => make(edit rule, step.change, 4 + number))
      if step.is_missed and number + 1 < steps.size { continue }
      tab.show()
      wait(2s)

      conditions = scene.sue.send(Server.tests.get(scene.next_year)).definition.rule.conditions
      shown = conditions.map(it => tab.value(it.fact))
      missing = Original.all.filter(it => not shown.has(it.digits))
      expect not_carried_over(tab) == missing.map(it => Text(it.fact))

      // A fact that the test has gained starts blank.
      expect conditions.all(it => it.id <= 3 or tab.value(it.fact) == "")
    }
  })
}
