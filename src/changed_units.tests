// A client's value and its limits are only ever shown in the unit that they were entered in.
import test_tabs { css }
import server/scenarios { TestClient, wait }
import ../share/eligibility { Amount, Condition }
import ../share/limits { Limits }
import ./account { joined }
import ./clients { Details }
import ./examples { noah, presence_client, with_limits }
import ./main { play }
import ./practice
import ./saved_test { SavedTest, sues_presence }
import ./tab_steps { Absence, insist_on_saving, warnings, while_away }
import ./tests

with scenarios, test_tabs

// Her days abroad have a limit that her form shows in a field, where Dana's can't change.
fn nell() -> Details {
  details = Details { ..presence_client("Nell", [340, 90_000, 10]), story: "Nell lives in Oslo." }
  with_limits(details, [Limits { highest: 365 }])
}

fn change_to_months(presence: SavedTest) {
  presence.edit_rule((edit rule) => { rule.conditions[0].unit = :months })
}

// These return none if no client has that name.
fn values(presence: SavedTest, name: Str) -> List<Amount?>? {
  presence.clients().first_where(it => it.name == name)?.facts.map(it => it.value)
}

fn limits_of(presence: SavedTest, name: Str) -> List<Limits>? {
  presence.clients().first_where(it => it.name == name)?.facts.map(it => it.limits)
}

fn cases(junior: TestClient) -> List<Text> {
  junior.send(Server.practice.list()).flat_map(test => test.cases.map(it => it.name))
}

test "a new unit is warned of, and clears that fact from this test's clients" {
  play(() => {
    (presence, jo) = (sues_presence([nell(), noah()]), joined("jo"))
    copy_id = presence.author.send(Server.tests.duplicate(presence.id))
    tab = presence.open_form()
    tab.type("Fact 1", "Net worth")
    tab.type("Threshold 1", "2,000,000")
    tab.type("Unit 1", "dollars")
    warned = warnings(tab)
    tab.click("Save")
    expect values(presence, "Nell") == [none, 90_000, 10] and cases(jo).is_empty()
    expect tab.is_visible("Nell lives in Oslo.")
    expect warned == [
      "The unit has changed, so saving clears every client's value for “Days abroad”. Juniors won't see a client until you've filled in “Net worth” for them.",
    ]

    tab.click("Edit Nell")
    tab.type("Net worth", "2,500,000")
    tab.click("Save the client")
    expect values(presence, "Nell") == [2_500_000, 90_000, 10] and cases(jo) == ["Nell"]
    expect tab.is_visible("A note on Nell.")
    tab.visit("/tests/{copy_id}")
    expect tab.texts(css(".facts li"))[0] == "Days abroad Highest 365 days 340 days Met"
  })
}

test "a new name, comparison and threshold keep the values, and so does a unit that's put back" {
  play(() => {
    presence = sues_presence([nell(), noah()])
    tab = presence.open_form()
    tab.type("Fact 1", "Full days abroad")
    tab.type("Comparison 1", "more than")
    tab.type("Threshold 1", "335")
    tab.type("Unit 1", "months")
    expect warnings(tab).size == 1
    tab.type("Unit 1", "days")
    expect warnings(tab).is_empty()
    tab.click("Save")
    expect tab.texts(css(".rule li"))[0] == "Full days abroad more than 335 days"
    expect values(presence, "Nell") == [340, 90_000, 10]
      and values(presence, "Noah") == [320, 140_000, 10]
    expect cases(joined("jo")) == ["Nell", "Noah"]
  })
}

test "putting a unit back after it was saved restores nothing" {
  play(() => {
    presence = sues_presence([nell(), noah()])
    change_to_months(presence)
    presence.edit_rule((edit rule) => { rule.conditions[0].unit = :days })
    expect values(presence, "Nell") == [none, 90_000, 10]
  })
}

test "days that were typed for a new client aren't saved as months, and the rest isn't lost" {
  play(() => {
    (presence, has_heard) = (sues_presence([nell(), noah()]), each(true, false))
    tab = presence.author.open_tab("/tests/{presence.id}/new-client")
    tab.type("Name", "Fay")
    tab.type("Days abroad", "335")
    tab.type("Days abroad: highest", "365")
    tab.type("Income", "80,000")
    tab.type("US stay", "12")
    if has_heard {
      change_to_months(presence)
      wait(5s)
      tab.click("Save the client")
      expect values(presence, "Fay") is none
      expect ["Name", "Days abroad", "Income", "US stay"].map(it => tab.value(it))
        == ["Fay", "", "80,000", "12"]
    } else {
      tab.set_network(:late_request(10s))
      tab.click("Save the client")
      change_to_months(presence)
      wait(1m)
      expect values(presence, "Fay") == [none, 80_000, 12]
      expect limits_of(presence, "Fay") == [Limits {}, Limits {}, Limits {}]
    }
  })
}

test "a new unit that arrives just after the first answer is refused, and clears nothing" {
  play(() => {
    (presence, jo) = (sues_presence([nell(), noah()]), joined("jo"))
    tab = presence.open_form()
    tab.type("Unit 1", "months")
    tab.set_network(:late_request(10s))
    tab.click("Save")
    presence.answer(jo, "Nell", [true, true, true], true, [])
    wait(1m)
    expect tab.has_text(css("form"), "This test is frozen")
    expect values(presence, "Nell") == [340, 90_000, 10]
      and values(presence, "Noah") == [320, 140_000, 10]
  })
}

// A test's form that's out of date can send a condition that someone else has removed.
test "a condition that's removed, and comes back in another unit, brings no values with it" {
  play(() => {
    presence = sues_presence([nell(), noah()])
    in_months = Condition { ..presence.conditions()[0], unit: :months }
    presence.edit_rule((edit rule) => { _ = rule.conditions.remove(0) })
    presence.edit_rule((edit rule) => rule.conditions.insert(0, in_months))
    expect values(presence, "Nell") == [none, 90_000, 10]
  })
}

test "no client form saves a value or a limit from before the unit changed, whatever it was doing" {
  set_time_limit(2m)
  play(() => {
    presence = sues_presence([nell(), noah()])
    editing: Text = "clients/{presence.id_of("Nell")}"
    twin_id = presence.author.send(Server.tests.duplicate(presence.id))
    twin_nell_id = presence.author.send(Server.clients.list(twin_id))[0].id
    copying: Text = "new-client/from/{twin_id}/{twin_nell_id}"
    (screen, days) = each(
      (Text("new-client"), "335"),
      (editing, "335"),
      (editing, ""),
      (copying, "335"),
      (copying, ""),
    )
    var tab = presence.author.open_tab("/tests/{presence.id}/" + screen)
    tab.type("Name", "Fay")
    if days != "" {
      tab.type("Days abroad", days)
      tab.type("Days abroad: lowest", "5")
    }

    tab.type("Income", "80,000")
    tab.type("US stay", "12")
    tab.type("US stay: highest", "40")

    is_closed = each(false, true)
    if is_closed {
      address = tab.address()
      wait(3s)  // A real browser takes a moment to store what was typed.
      tab.close()
      change_to_months(presence)
      wait(5s)
      tab = presence.author.open_tab(address)
    } else {
      while_away(tab, each(Absence.all), () => {
        change_to_months(presence)
        wait(5s)
      })
    }

    insist_on_saving(tab, presses: 3)
    expect values(presence, "Fay") is none and tab.value("Days abroad") == ""

    // The form has asked for the months, and has kept the rest.
    tab.type("Days abroad", "11")
    insist_on_saving(tab, presses: 3)
    expect values(presence, "Fay") == [11, 80_000, 12]
    expect limits_of(presence, "Fay") == [Limits {}, Limits {}, Limits { highest: 40 }]
  })
}
