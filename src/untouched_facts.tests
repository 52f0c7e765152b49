// A fact that a senior hasn't touched in a client's form shows as it's saved, and stays so.
import calls { Edit }
import test_tabs { BrowserTab, css }
import server/scenarios { TestClient, wait }
import ../share/eligibility { Amount, Condition, Measure, Rule }
import ../share/limits { Limits }
import ./clients { Details, Fact }
import ./examples { dana, fixed, open_test, presence_test }
import ./main { play }
import ./people { invited }
import ./tab_steps { Absence, facts_in, insist_on_saving, while_away }
import ./tests

with scenarios, test_tabs

// `tab` has Dana's form. The methods are what Sue does elsewhere.
data Scene { sue: TestClient, test_id: Text, dana_id: Text, tab: BrowserTab }

fn set_up() -> Scene {
  (sue, _) = invited("sue", :senior)
  (test_id, ids) = open_test(sue, presence_test(), [dana()])
  Scene { sue, test_id, dana_id: ids[0], tab: sue.open_tab("/tests/{test_id}/clients/{ids[0]}") }
}

fn Scene.dana(self) -> Details { @sue.send(Server.clients.get(@test_id, @dana_id)).details }

fn Scene.edit_rule(self, change: fn(edit Rule)) {
  was = @sue.send(Server.tests.get(@test_id)).definition
  var edited = copy was
  change(edit edited.rule)
  _ = @sue.send(Server.tests.update(@test_id, Edit.of(was, edited)))
}

fn Scene.fill_in(self, at: Int, value: Amount, limits: Limits) {
  was = @dana()
  var edited = copy was
  edited.facts[at] = Fact { measure: was.facts[at].measure, value, limits }
  _ = @sue.send(Server.clients.update(@test_id, @dana_id, Edit.of(was, edited)))
}

// The form hears nothing until she's back.
const unheard: List<Absence> = [:hidden, :offline, :offline_then_reloading, :on_another_screen]

// One press has to be enough, with no question asked.
fn Scene.save_a_note(self) {
  before = @dana()
  @tab.type("Teaching note", "A new note.")
  @tab.click("Save the client")
  expect @dana() == Details { ..before, note: "A new note." }
}

test "a condition that was added and filled in elsewhere shows its value and its limit" {
  play(() => {
    scene = set_up()
    while_away(scene.tab, each(unheard), () => {
      age = Condition { id: 4, fact: "Age", threshold: 65, unit: :years }
      scene.edit_rule((edit rule) => rule.conditions.push(age))
      scene.fill_in(3, 70, fixed)
    })

    wait(10s)
    expect facts_in(scene.tab, ["Age"]) == ["70 [fixed]"]
    scene.save_a_note()
    expect scene.tab.texts(css(".worked li")) == ["US stay: 10 days → 31 days"]
  })
}

test "so does a fact that was given a new unit and filled in again" {
  play(() => {
    scene = set_up()
    while_away(scene.tab, each(unheard), () => {
      scene.edit_rule((edit rule) => { rule.conditions[2].unit = :months })
      scene.fill_in(2, 1, fixed)
    })

    wait(10s)
    expect facts_in(scene.tab, ["US stay"]) == ["1 [fixed]"]
    scene.save_a_note()
  })
}

// A place wraps round to one of the conditions that the test has by then.
type Place = Int where 0 <= it <= 3
type Value = Int where 1 <= it <= 9
type Limit = no_limit | cant_change | highest

// `fill` gives Dana a value for each fact that she lacks, as well as for that one.
type Change = add | remove(Place) | new_unit(Place) | swap(Place) | fill(Place, Value, Limit)
type Changes = List<Change> where it.size <= 3

type Unheard = Absence where unheard.has(it)

type Step =
  | watch(Change)
  | miss(Unheard, Changes)
  | type_note
  | type_value(Place, Value)
  | mistype(Place)
  | press_box(Place)

type Steps = List<Step> where it.size <= 6

fn Scene.conditions(self) -> List<Condition> {
  @sue.send(Server.tests.get(@test_id)).definition.rule.conditions
}

// Each condition that's added takes `next_id`.
fn Scene.make(self, change: Change, edit next_id: Int) {
  size = @conditions().size
  match change {
    :add => if size < eligibility.max_conditions {
      added = Condition { id: next_id, fact: "Fact {next_id}", threshold: 5 }
      @edit_rule((edit rule) => rule.conditions.push(added))
      next_id += 1
    }
    :remove(at) => if size > 1 {
      @edit_rule((edit rule) => { _ = rule.conditions.remove(at % size) })
    }
    :new_unit(at) => @edit_rule((edit rule) => {
      edit condition = rule.conditions[at % size]
      condition.unit = if condition.unit is :days { :months } else { :days }
    })
    :swap(at) => @edit_rule((edit rule) => rule.conditions.swap(0, at % size))
    :fill(at, value, limit) => {
      limits = match limit {
        :no_limit => Limits {}
        :cant_change => fixed
        :highest => Limits { highest: value * 1_000_000 }
      }

      for i, fact in @dana().facts {
        if i == at % size or fact.value is none { @fill_in(i, value, limits) }
      }
    }
  }
}

// A saved fact, written as `facts_in` writes a form's.
fn as_in_a_form(fact: Fact) -> Text {
  if fact.limits.is_fixed { return "{digits(fact.value)} [fixed]" }
  "{digits(fact.value)} [{digits(fact.limits.lowest)}..{digits(fact.limits.highest)}]"
}

fn digits(amount: Amount?) -> Text { amount.map(it => "{it}") else "" }

fn Scene.expect_saved_facts_to_show(self, touched: [Measure]) {
  saved = @dana().facts
  for i, condition in @conditions() {
    if touched.has(condition.measure()) { continue }
    expect facts_in(@tab, [condition.fact]) == [as_in_a_form(saved[i])]
  }
}

test "whatever happens elsewhere, a fact that she hasn't touched shows as saved, and stays so" (
  steps: Steps,
  keeps_hers: Bool,
) {
  set_time_limit(5m)
  play(() => {
    scene = set_up()
    tab = scene.tab
    var touched = List<Measure>(), next_id = 4
    for step in steps {
      conditions = scene.conditions()
      match step {
        :watch(change) => {
          scene.make(change, edit next_id)
          wait(5s)
        }
        :miss(absence, changes) => {
          while_away(tab, absence, () => {
            for change in changes { scene.make(change, edit next_id) }
          })

          wait(10s)
        }
        :type_note => tab.type("Teaching note", "A new note.")
        :type_value(at, value) => {
          tab.type(conditions[at % conditions.size].fact, "{value}")
          touched.push(conditions[at % conditions.size].measure())
        }
        :mistype(at) => {
          tab.type(conditions[at % conditions.size].fact, "x")
          touched.push(conditions[at % conditions.size].measure())
        }
        :press_box(at) => {
          tab.click("{conditions[at % conditions.size].fact}: can't change")
          touched.push(conditions[at % conditions.size].measure())
        }
      }

      scene.expect_saved_facts_to_show(touched)
    }

    before = scene.dana().facts
    answer = if keeps_hers { "Keep mine" } else { "Use theirs" }
    tab.type("Name", "Dee")
    for _ in 0..4 {
      if not tab.is_visible("Save the client") { break }
      for condition in scene.conditions() {
        if tab.value(condition.fact) is not ("" | "x") { continue }
        tab.type(condition.fact, "1")
        touched.push(condition.measure())
      }

      insist_on_saving(tab, presses: 1, answer: answer)
    }

    after = scene.dana()
    expect after.name == "Dee"
    expect after.facts.filter(it => not touched.has(it.measure))
      == before.filter(it => not touched.has(it.measure))
  })
}
