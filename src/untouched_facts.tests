// A fact that a senior hasn't touched in a client's form shows as it's saved, and stays so.
import calls { Edit }
import test_tabs { BrowserTab, css }
import server/scenarios { TestClient, wait }
import ../share/eligibility { Amount, Condition, Rule }
import ../share/limits { Limits }
import ./clients { Details, Fact }
import ./copying { facts_in }
import ./examples { dana, fixed, open_test, presence_test }
import ./main { play }
import ./people { invited }
import ./tests

with scenarios, test_tabs

// `tab` has Dana's form. The methods are what Sue does elsewhere.
data Scene { sue: TestClient, test_id: Text, dana_id: Text, tab: BrowserTab }

fn set_up() -> Scene {
  (sue, _) = invited("sue", :senior)
  (test_id, ids) = open_test(sue, presence_test(), [dana()])
  Scene { sue, test_id, dana_id: ids[0], tab: sue.open_tab("/tests/{test_id}/clients/{ids[0]}") }
}

fn Scene.dana(self) -> Details { @sue.send(Server.clients.get(@test_id, @dana_id)).details }

fn Scene.edit_rule(self, change: fn(edit Rule)) {
  was = @sue.send(Server.tests.get(@test_id)).definition
  var edited = copy was
  change(edit edited.rule)
  _ = @sue.send(Server.tests.update(@test_id, Edit.of(was, edited)))
}

fn Scene.fill_in(self, at: Int, value: Amount, limits: Limits) {
  was = @dana()
  var edited = copy was
  edited.facts[at] = Fact { measure: was.facts[at].measure, value, limits }
  _ = @sue.send(Server.clients.update(@test_id, @dana_id, Edit.of(was, edited)))
}

type Absence = hidden | offline

fn Scene.behind_the_form(self, absence: Absence, changes: fn()) {
  if absence is :hidden { @tab.hide() } else { @tab.set_network(:offline) }
  changes()
  if absence is :hidden { @tab.show() } else { @tab.set_network(:ok) }
  wait(10s)
}

// One press has to be enough, with no question asked.
fn Scene.save_a_note(self) {
  before = @dana()
  @tab.type("Teaching note", "A new note.")
  @tab.click("Save the client")
  expect @dana() == Details { ..before, note: "A new note." }
}

test "a condition that was added and filled in elsewhere shows its value and its limit" {
  play(() => {
    scene = set_up()
    scene.behind_the_form(each(Absence.all), () => {
      age = Condition { id: 4, fact: "Age", threshold: 65, unit: :years }
      scene.edit_rule((edit rule) => rule.conditions.push(age))
      scene.fill_in(3, 70, fixed)
    })

    expect facts_in(scene.tab, ["Age"]) == ["70 [fixed]"]
    scene.save_a_note()
    expect scene.tab.texts(css(".worked li")) == ["US stay: 10 days → 31 days"]
  })
}

test "so does a fact that was given a new unit and filled in again" {
  play(() => {
    scene = set_up()
    scene.behind_the_form(each(Absence.all), () => {
      scene.edit_rule((edit rule) => { rule.conditions[2].unit = :months })
      scene.fill_in(2, 1, fixed)
    })

    expect facts_in(scene.tab, ["US stay"]) == ["1 [fixed]"]
    scene.save_a_note()
  })
}
