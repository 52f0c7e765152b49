// A test's form warns before it erases its clients' values.
import calls { Edit }
import test_tabs { BrowserTab, css }
import server/scenarios { TestClient, wait }
import ../share/eligibility { Condition, max_conditions }
import ./clients { Details }
import ./examples { dana, open_test, presence_test }
import ./main { play }
import ./people { invited }
import ./tab_steps { insist_on_saving, warnings, while_away }
import ./tests

with scenarios, test_tabs

// `tab` has the form that edits Presence, whose one client is Dana.
data Scene { sue: TestClient, test_id: Text, tab: BrowserTab }

fn set_up() -> Scene {
  (sue, _) = invited("sue", :senior)
  (test_id, _) = open_test(sue, presence_test(), [dana()])
  Scene { sue, test_id, tab: sue.open_tab("/tests/{test_id}/edit") }
}

fn Scene.dana(self) -> Details { @sue.send(Server.clients.list(@test_id))[0].details }
fn Scene.rows(self) -> Int { @tab.count(css(".condition")) }

fn Scene.add_condition(self, fact: Str) {
  @tab.click("Add a condition")
  @tab.type("Fact {@rows()}", fact)
  @tab.type("Threshold {@rows()}", "330")
}

test "removing a saved condition is warned of, even once another has its name" {
  play(() => {
    scene = set_up()
    warned: List<Text> = [
      "You've removed “Days abroad”, so saving erases every client's value and limits for it.",
    ]
    scene.tab.click("Remove condition 1")
    expect warnings(scene.tab) == warned
    scene.add_condition("Days abroad")
    expect warnings(scene.tab) == warned
    scene.tab.reload()
    expect warnings(scene.tab) == warned
    scene.tab.click("Cancel")
    expect scene.dana() == dana()

    scene.tab.click("Edit")
    scene.tab.click("Add a condition")
    scene.tab.click("Remove condition 4")
    expect warnings(scene.tab).is_empty()
  })
}

test "a condition that's added elsewhere while she's away isn't called removed" {
  play(() => {
    scene = set_up()
    scene.tab.click("Remove condition 1")
    scene.take_step(:add_elsewhere(is_away: true), 0)
    expect warnings(scene.tab).size == 1 and warnings(scene.tab)[0].contains("“Days abroad”")
  })
}

test "the warning shows on a device that can store nothing" {
  play(() => {
    scene = set_up()
    scene.tab.set_storage_full(true)
    scene.tab.click("Remove condition 1")
    expect warnings(scene.tab).size == 1
  })
}

// A row wraps round to one of those that the form has by then.
type Row = Int where 0 <= it <= 3

type Step =
  | remove(Row)
  | replace(Row)
  | rename(Row)
  | new_unit(Row)
  | add
  | add_elsewhere(is_away: Bool)
  | reload

type Steps = List<Step> where it.size <= 6

fn Scene.conditions(self) -> List<Condition> {
  @sue.send(Server.tests.get(@test_id)).definition.rule.conditions
}

// Adds a condition as another tab would, and gives Dana a value for it.
fn Scene.add_elsewhere(self, added: Condition) {
  was = @sue.send(Server.tests.get(@test_id)).definition
  var longer = copy was
  longer.rule.conditions.push(added)
  _ = @sue.send(Server.tests.update(@test_id, Edit.of(was, longer)))

  shown = @sue.send(Server.clients.list(@test_id))[0]
  var filled = copy shown.details
  filled.facts[was.rule.conditions.size].value = 7
  _ = @sue.send(Server.clients.update(@test_id, shown.id, Edit.of(shown.details, filled)))
}

// `number` is the step's own, and keeps the names apart.
fn Scene.take_step(self, step: Step, number: Int) {
  rows = @rows()

  // A test with too many conditions is refused, and the form may not yet show those added
  // elsewhere.
  has_room = rows + (@conditions().size - 3) < max_conditions
  match step {
    :remove(row) => if rows > 1 { @tab.click("Remove condition {row % rows + 1}") }
    :replace(row) => if has_room {
      @add_condition(@tab.value("Fact {row % rows + 1}"))
      @tab.click("Remove condition {row % rows + 1}")
    }
    :rename(row) => @tab.type("Fact {row % rows + 1}", "Renamed {number}")
    :new_unit(row) =>
      @tab.type("Unit {row % rows + 1}", if number % 2 == 0 { "years" } else { "days" })
    :add => if has_room { @add_condition("Added {number}") }
    :add_elsewhere(is_away) => if has_room {
      while_away(@tab, if is_away { :on_another_screen } else { :watching }, () => {
        @add_elsewhere(Condition { id: 4 + number, fact: "Theirs {number}", threshold: 5 })
      })
    }
    :reload => @tab.reload()
  }

  wait(2s)
}

test "the form warns of just the facts whose values are erased by saving it" (steps: Steps) {
  set_time_limit(5m)
  play(() => {
    scene = set_up()
    for number, step in steps { scene.take_step(step, number) }
    (conditions, before) = (scene.conditions(), scene.dana().facts)

    // A warning's first quotation is the fact's saved name.
    warned = warnings(scene.tab).map(it => Text((it.cut_text("“").1 else "").cut_text("”").0))

    // The first press may stop to point out what was added elsewhere.
    insist_on_saving(scene.tab, presses: 2)
    expect not scene.tab.is_visible("Save")

    after = scene.dana().facts
    erased = List.filled_by(before.size, i => i).filter(i => not after.has(before[i]))
    expect warned.sorted() == erased.map(i => Text(conditions[i].fact)).sorted()
  })
}
