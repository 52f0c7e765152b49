// "Not carried over" names each value that a copy's form drops when the chosen test changes.
import calls { Edit }
import test_tabs
import server/scenarios { wait }
import ../share/eligibility { Rule }
import ../share/limits { Limits }
import ./copying { facts_in, not_carried_over, Scene, set_up }
import ./main { play }
import ./tests

with scenarios, test_tabs

fn Scene.edit_next_year(self, change: fn(edit Rule)) {
  was = @sue.send(Server.tests.get(@next_year)).definition
  var edited = copy was
  change(edit edited.rule)
  _ = @sue.send(Server.tests.update(@next_year, Edit.of(was, edited)))
  wait(2s)
}

test "a value is named as soon as its unit changes or its condition is removed" {
  play(() => {
    scene = set_up()
    tab = scene.copy_dana(scene.sue, to: "Next year")
    expect not_carried_over(tab).is_empty()
    scene.edit_next_year((edit rule) => { rule.conditions[2].unit = :months })
    expect facts_in(tab, ["Days abroad"]) == [" [..]"] and not_carried_over(tab) == ["Days abroad"]
    scene.edit_next_year((edit rule) => { _ = rule.conditions.remove(1) })
    expect not_carried_over(tab) == ["Days abroad", "Income"]

    tab.type("Days abroad", "11")
    tab.click("Save the client")
    expect scene.clients_of(scene.next_year)[0].facts.map(it => (it.value, it.limits))
      == [(10, Limits { highest: 31 }), (11, Limits {})]
  })
}
