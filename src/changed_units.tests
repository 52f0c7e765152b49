// A client's value and its limits are only ever shown in the unit that they were entered in.
import calls { Edit }
import test_tabs { css }
import server/scenarios { TestClient, wait }
import ../share/eligibility { Amount, Unit }
import ../share/limits { Limits }
import ./account { joined }
import ./clients
import ./examples { noah, open_test, presence_client, presence_test }
import ./main { play }
import ./people { invited }
import ./practice
import ./tab_steps { Absence, insist_on_saving, warnings, while_away }
import ./tests

with scenarios, test_tabs

data Scene { sue: TestClient, test_id: Text, nell_id: Text }

fn set_up() -> Scene {
  (sue, _) = invited("sue", :senior)
  var nell = presence_client("Nell", [340, 90_000, 10])
  nell.story = "Nell lives in Oslo."
  nell.facts[0].limits.highest = 365
  (test_id, ids) = open_test(sue, presence_test(), [nell, noah()])
  Scene { sue, test_id, nell_id: ids[0] }
}

fn Scene.set_first_unit(self, unit: Unit) {
  was = @sue.send(Server.tests.get(@test_id)).definition
  var edited = copy was
  edited.rule.conditions[0].unit = unit
  _ = @sue.send(Server.tests.update(@test_id, Edit.of(was, edited)))
}

// Returns none if no client has that name.
fn Scene.values(self, name: Str) -> List<Amount?>? {
  found = try @sue.send(Server.clients.list(@test_id)).first_where(it => it.details.name == name)
  found.details.facts.map(it => it.value)
}

fn Scene.limits_of(self, name: Str) -> List<Limits>? {
  found = try @sue.send(Server.clients.list(@test_id)).first_where(it => it.details.name == name)
  found.details.facts.map(it => it.limits)
}

fn cases(junior: TestClient) -> List<Text> {
  junior.send(Server.practice.list()).flat_map(test => test.cases.map(it => it.name))
}

test "a new unit is warned of, and clears that fact from this test's clients" {
  play(() => {
    (scene, jo) = (set_up(), joined("jo"))
    copy_id = scene.sue.send(Server.tests.duplicate(scene.test_id))
    tab = scene.sue.open_tab("/tests/{scene.test_id}/edit")
    tab.type("Fact 1", "Net worth")
    tab.type("Threshold 1", "2,000,000")
    tab.type("Unit 1", "dollars")
    warned = warnings(tab)
    tab.click("Save")
    expect scene.values("Nell") == [none, 90_000, 10] and cases(jo).is_empty()
    expect tab.is_visible("Nell lives in Oslo.")
    expect warned == [
      "The unit has changed, so saving clears every client's value for “Days abroad”. Juniors won't see a client until you've filled in “Net worth” for them.",
    ]

    tab.click("Edit Nell")
    tab.type("Net worth", "2,500,000")
    tab.click("Save the client")
    expect scene.values("Nell") == [2_500_000, 90_000, 10] and cases(jo) == ["Nell"]
    expect tab.is_visible("A note on Nell.")
    tab.visit("/tests/{copy_id}")
    expect tab.texts(css(".facts li"))[0] == "Days abroad Highest 365 days 340 days Met"
  })
}

test "a new name, comparison and threshold keep the values, and so does a unit that's put back" {
  play(() => {
    scene = set_up()
    tab = scene.sue.open_tab("/tests/{scene.test_id}/edit")
    tab.type("Fact 1", "Full days abroad")
    tab.type("Comparison 1", "more than")
    tab.type("Threshold 1", "335")
    tab.type("Unit 1", "months")
    expect warnings(tab).size == 1
    tab.type("Unit 1", "days")
    expect warnings(tab).is_empty()
    tab.click("Save")
    expect tab.texts(css(".rule li"))[0] == "Full days abroad more than 335 days"
    expect scene.values("Nell") == [340, 90_000, 10] and scene.values("Noah") == [320, 140_000, 10]
    expect cases(joined("jo")) == ["Nell", "Noah"]
  })
}

test "putting a unit back after it was saved restores nothing" {
  play(() => {
    scene = set_up()
    scene.set_first_unit(:months)
    scene.set_first_unit(:days)
    expect scene.values("Nell") == [none, 90_000, 10]
  })
}

test "days that were typed for a new client aren't saved as months, and the rest isn't lost" {
  play(() => {
    (scene, has_heard) = (set_up(), each(true, false))
    tab = scene.sue.open_tab("/tests/{scene.test_id}/new-client")
    tab.type("Name", "Fay")
    tab.type("Days abroad", "335")
    tab.type("Days abroad: highest", "365")
    tab.type("Income", "80,000")
    tab.type("US stay", "12")
    if has_heard {
      scene.change_to_months()
      tab.click("Save the client")
      expect scene.values("Fay") is none
      expect ["Name", "Days abroad", "Income", "US stay"].map(it => tab.value(it))
        == ["Fay", "", "80,000", "12"]
    } else {
      tab.set_network(:late_request(10s))
      tab.click("Save the client")
      scene.set_first_unit(:months)
      wait(1m)
      expect scene.values("Fay") == [none, 80_000, 12]
      expect scene.limits_of("Fay") == [Limits {}, Limits {}, Limits {}]
    }
  })
}

test "a new unit that arrives just after the first answer is refused, and clears nothing" {
  play(() => {
    (scene, jo) = (set_up(), joined("jo"))
    tab = scene.sue.open_tab("/tests/{scene.test_id}/edit")
    tab.type("Unit 1", "months")
    tab.set_network(:late_request(10s))
    tab.click("Save")
    examples.answer(jo, scene.test_id, scene.nell_id, [true, true, true], true, [])
    wait(1m)
    expect tab.has_text(css("form"), "This test is frozen")
    expect scene.values("Nell") == [340, 90_000, 10] and scene.values("Noah") == [320, 140_000, 10]
  })
}

// A test's form that's out of date can send a condition that someone else has removed.
test "a condition that's removed, and comes back in another unit, brings no values with it" {
  play(() => {
    scene = set_up()
    var without = presence_test(), in_months = presence_test()
    _ = without.rule.conditions.remove(0)
    in_months.rule.conditions[0].unit = :months
    _ = scene.sue.send(Server.tests.update(scene.test_id, Edit.of(presence_test(), without)))
    _ = scene.sue.send(Server.tests.update(scene.test_id, Edit.of(without, in_months)))
    expect scene.values("Nell") == [none, 90_000, 10]
  })
}

fn Scene.change_to_months(self) {
  @set_first_unit(:months)
  wait(5s)
}

test "no client form saves a value or a limit from before the unit changed, whatever it was doing" {
  set_time_limit(2m)
  play(() => {
    scene = set_up()
    editing: Text = "clients/{scene.nell_id}"
    twin_id = scene.sue.send(Server.tests.duplicate(scene.test_id))
    twin_nell_id = scene.sue.send(Server.clients.list(twin_id))[0].id
    copying: Text = "new-client/from/{twin_id}/{twin_nell_id}"
    (screen, days) = each(
      (Text("new-client"), "335"),
      (editing, "335"),
      (editing, ""),
      (copying, "335"),
      (copying, ""),
    )
    var tab = scene.sue.open_tab("/tests/{scene.test_id}/" + screen)
    tab.type("Name", "Fay")
    if days != "" {
      tab.type("Days abroad", days)
      tab.type("Days abroad: lowest", "5")
    }

    tab.type("Income", "80,000")
    tab.type("US stay", "12")
    tab.type("US stay: highest", "40")

    is_closed = each(false, true)
    if is_closed {
      address = tab.address()
      wait(3s)  // A real browser takes a moment to store what was typed.
      tab.close()
      scene.change_to_months()
      tab = scene.sue.open_tab(address)
    } else {
      while_away(tab, each(Absence.all), () => scene.change_to_months())
    }

    insist_on_saving(tab, presses: 3)
    expect scene.values("Fay") is none and tab.value("Days abroad") == ""

    // The form has asked for the months, and has kept the rest.
    tab.type("Days abroad", "11")
    insist_on_saving(tab, presses: 3)
    expect scene.values("Fay") == [11, 80_000, 12]
    expect scene.limits_of("Fay") == [Limits {}, Limits {}, Limits { highest: 40 }]
  })
}
