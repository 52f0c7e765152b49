// A fact that a senior hasn't touched in a client's form shows as it's saved, and stays so.
import test_tabs { BrowserTab, css }
import server/scenarios { wait }
import ../share/eligibility { Amount, Condition, Measure }
import ../share/limits { Limits }
import ./clients { Details, Fact }
import ./examples { dana, fixed }
import ./main { play }
import ./saved_test { SavedTest, sues_presence }
import ./tab_steps { Absence, facts_in, insist_on_saving, while_away }

with scenarios, test_tabs

fn fill_in(presence: SavedTest, at: Int, value: Amount, limits: Limits) {
  presence.edit_client("Dana", (edit details) => {
    details.facts[at] = Fact { measure: details.facts[at].measure, value, limits }
  })
}

// The form hears nothing until she's back.
const unheard: List<Absence> = [:hidden, :offline, :offline_then_reloading, :on_another_screen]

// One press has to be enough, with no question asked.
fn save_a_note(presence: SavedTest, tab: BrowserTab) {
  before = presence.client("Dana")
  tab.type("Teaching note", "A new note.")
  tab.click("Save the client")
  expect presence.client("Dana") == Details { ..before, note: "A new note." }
}

test "a condition that was added and filled in elsewhere shows its value and its limit" {
  play(() => {
    presence = sues_presence([dana()])
    tab = presence.open_client_form("Dana")
    while_away(tab, each(unheard), () => {
      age = Condition { id: 4, fact: "Age", threshold: 65, unit: :years }
      presence.edit_rule((edit rule) => rule.conditions.push(age))
      fill_in(presence, 3, 70, fixed)
    })

    wait(10s)
    expect facts_in(tab, ["Age"]) == ["70 [fixed]"]
    save_a_note(presence, tab)
    expect tab.texts(css(".worked li")) == ["US stay: 10 days → 31 days"]
  })
}

test "so does a fact that was given a new unit and filled in again" {
  play(() => {
    presence = sues_presence([dana()])
    tab = presence.open_client_form("Dana")
    while_away(tab, each(unheard), () => {
      presence.edit_rule((edit rule) => { rule.conditions[2].unit = :months })
      fill_in(presence, 2, 1, fixed)
    })

    wait(10s)
    expect facts_in(tab, ["US stay"]) == ["1 [fixed]"]
    save_a_note(presence, tab)
  })
}

// A place wraps round to one of the conditions that the test has by then.
type Place = Int where 0 <= it <= 3
type Value = Int where 1 <= it <= 9
type Limit = no_limit | cant_change | highest

// `fill` gives Dana a value for each fact that she lacks, as well as for that one.
type Change = add | remove(Place) | new_unit(Place) | swap(Place) | fill(Place, Value, Limit)
type Changes = List<Change> where it.size <= 3

type Unheard = Absence where unheard.has(it)

type Step =
  | watch(Change)
  | miss(Unheard, Changes)
  | type_note
  | type_value(Place, Value)
  | mistype(Place)
  | press_box(Place)

type Steps = List<Step> where it.size <= 6

// Each condition that's added takes `next_id`.
fn make(presence: SavedTest, change: Change, edit next_id: Int) {
  size = presence.conditions().size
  match change {
    :add => if size < eligibility.max_conditions {
      added = Condition { id: next_id, fact: "Fact {next_id}", threshold: 5 }
      presence.edit_rule((edit rule) => rule.conditions.push(added))
      next_id += 1
    }
    :remove(at) => if size > 1 {
      presence.edit_rule((edit rule) => { _ = rule.conditions.remove(at % size) })
    }
    :new_unit(at) => presence.edit_rule((edit rule) => {
      edit condition = rule.conditions[at % size]
      condition.unit = if condition.unit is :days { :months } else { :days }
    })
    :swap(at) => presence.edit_rule((edit rule) => rule.conditions.swap(0, at % size))
    :fill(at, value, limit) => {
      limits = match limit {
        :no_limit => Limits {}
        :cant_change => fixed
        :highest => Limits { highest: value * 1_000_000 }
      }

      for i, fact in presence.client("Dana").facts {
        if i == at % size or fact.value is none { fill_in(presence, i, value, limits) }
      }
    }
  }
}

// A saved fact, written as `facts_in` writes a form's.
fn as_in_a_form(fact: Fact) -> Text {
  if fact.limits.is_fixed { return "{digits(fact.value)} [fixed]" }
  "{digits(fact.value)} [{digits(fact.limits.lowest)}..{digits(fact.limits.highest)}]"
}

fn digits(amount: Amount?) -> Text { amount.map(it => "{it}") else "" }

fn expect_saved_facts_to_show(presence: SavedTest, tab: BrowserTab, touched: [Measure]) {
  saved = presence.client("Dana").facts
  for i, condition in presence.conditions() {
    if touched.has(condition.measure()) { continue }
    expect facts_in(tab, [condition.fact]) == [as_in_a_form(saved[i])]
  }
}

test "whatever happens elsewhere, a fact that she hasn't touched shows as saved, and stays so" (
  steps: Steps,
  keeps_hers: Bool,
) {
  set_time_limit(5m)
  play(() => {
    presence = sues_presence([dana()])
    tab = presence.open_client_form("Dana")
    var touched = List<Measure>(), next_id = 4
    for step in steps {
      conditions = presence.conditions()
      match step {
        :watch(change) => {
          make(presence, change, edit next_id)
          wait(5s)
        }
        :miss(absence, changes) => {
          while_away(tab, absence, () => {
            for change in changes { make(presence, change, edit next_id) }
          })

          wait(10s)
        }
        :type_note => tab.type("Teaching note", "A new note.")
        :type_value(at, value) => {
          tab.type(conditions[at % conditions.size].fact, "{value}")
          touched.push(conditions[at % conditions.size].measure())
        }
        :mistype(at) => {
          tab.type(conditions[at % conditions.size].fact, "x")
          touched.push(conditions[at % conditions.size].measure())
        }
        :press_box(at) => {
          tab.click("{conditions[at % conditions.size].fact}: can't change")
          touched.push(conditions[at % conditions.size].measure())
        }
      }

      expect_saved_facts_to_show(presence, tab, touched)
    }

    before = presence.client("Dana").facts
    answer = if keeps_hers { "Keep mine" } else { "Use theirs" }
    tab.type("Name", "Dee")
    for _ in 0..4 {
      if not tab.is_visible("Save the client") { break }
      for condition in presence.conditions() {
        if tab.value(condition.fact) is not ("" | "x") { continue }
        tab.type(condition.fact, "1")
        touched.push(condition.measure())
      }

      insist_on_saving(tab, presses: 1, answer: answer)
    }

    after = presence.client("Dana")
    expect after.name == "Dee"
    expect after.facts.filter(it => not touched.has(it.measure))
      == before.filter(it => not touched.has(it.measure))
  })
}
