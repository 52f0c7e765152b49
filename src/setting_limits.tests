// How a senior limits a client's facts, and what becomes of the limits when the test changes.
import test_tabs { css }
import server/scenarios { TestClient, wait }
import ../share/limits { Limits }
import ./clients { Details }
import ./examples { dana, eli, fixed, open_test, presence_test, with_limits }
import ./main { play }
import ./people { invited }
import ./saved_test { sues_presence }
import ./tests

with scenarios, test_tabs

fn saved_limits(senior: TestClient, test_id: Str) -> List<Limits> {
  senior.send(Server.clients.list(test_id))[0].details.facts.map(it => it.limits)
}

test "a senior gives a client limits, and one that the value breaks is refused at its field" {
  play(() => {
    (sue, _) = invited("sue", :senior)
    id = sue.send(Server.tests.add(presence_test()))
    tab = sue.open_tab("/tests/{id}/new-client")
    tab.type("Name", "Dana")
    tab.type("Days abroad", "340")
    tab.click("Days abroad: can't change")
    tab.type("Income", "90,000")
    tab.type("Income: highest", "80,000")
    tab.type("US stay", "10")
    tab.type("US stay: highest", "31")
    tab.click("Save the client")
    expect tab.texts(css(".field-error"))
      == ["The highest can't be below the client's own $90,000."]
    expect tab.attribute("Income: highest", "aria-invalid") == "true"
    expect sue.send(Server.clients.list(id)).is_empty()

    tab.type("Income: highest", "130,000")
    tab.click("Save the client")
    expect tab.texts(css(".facts li")) == [
      "Days abroad Can't change 340 days Met",
      "Income Highest $130,000 $90,000 Met",
      "US stay Highest 31 days 10 days Met",
    ]
    expect tab.texts(css(".worked li")) == ["US stay: 10 days → 31 days"]

    tab.click("Edit Dana")
    tab.type("US stay: lowest", "11")
    tab.click("Save the client")
    expect tab.texts(css(".field-error")) == ["The lowest can't be above the client's own 10 days."]
    expect tab.attribute("US stay: lowest", "aria-invalid") == "true"

    // A value may be at either end, and a blank is no limit.
    tab.type("US stay: lowest", "10")
    tab.type("US stay: highest", "10")
    tab.type("Income: highest", "")
    tab.click("Save the client")
    expect saved_limits(sue, id) == [fixed, Limits {}, Limits { lowest: 10, highest: 10 }]
  })
}

test "a broken limit can be mended by changing the value, or by fixing the fact" {
  play(() => {
    presence = sues_presence([eli()])
    tab = presence.open_client_form("Eli")
    tab.type("Days abroad", "330")
    tab.click("Save the client")
    expect tab.attribute("Days abroad: highest", "aria-invalid") == "true"
    if each(true, false) {
      tab.type("Days abroad", "329")
    } else {
      tab.click("Days abroad: can't change")
    }

    tab.click("Save the client")
    expect tab.address() == "/tests/{presence.id}"
  })
}

test "`Can't change` takes the place of a lowest and a highest, once any slip in them is mended" {
  play(() => {
    presence = sues_presence([eli()])
    tab = presence.open_client_form("Eli")
    tab.type("Days abroad: lowest", "x")
    tab.click("Days abroad: can't change")
    tab.type("Days abroad: lowest", "5")
    expect not tab.is_visible("Days abroad: lowest") and not tab.is_visible("Days abroad: highest")
    tab.type("Days abroad", "335")
    tab.click("US stay: can't change")
    tab.click("Save the client")
    expect saved_limits(presence.author, presence.id) == [fixed, Limits {}, Limits {}]
  })
}

test "a client's form says when nothing would reverse the result, as the senior types" {
  play(() => {
    presence = sues_presence([dana()])
    tab = presence.open_client_form("Dana")
    expect not tab.is_visible("Nothing would change the answer")
    tab.type("US stay: highest", "30")
    expect tab.is_visible("Nothing would change the answer")
    expect tab.texts(css(".stuck li")) == [
      "Days abroad would need 329 days, and can't change from 340 days.",
      "Income would need $130,001, and can be at most $130,000.",
      "US stay would need 31 days, and can be at most 30 days.",
    ]

    // It says nothing while it can't tell, or once there's a way.
    tab.type("US stay: highest", each("30x", "9", "31", ""))
    expect not tab.is_visible("Nothing would change the answer")
  })
}

test "the server keeps no limit that the form wouldn't send" {
  play(() => {
    (sue, _) = invited("sue", :senior)
    var odd = with_limits(eli(), [Limits { highest: 1, is_fixed: true }])
    odd.facts[2].value = none
    odd.facts.insert(0, clients.Fact { ..odd.facts[1], value: 5, limits: Limits { highest: 6 } })
    id = sue.send(Server.tests.add(presence_test()))
    _ = sue.send(Server.clients.add(id, odd))
    expect saved_limits(sue, id) == [fixed, Limits {}, Limits {}]
  })
}

test "an answer key that's on screen follows the removal of the one stuck fact" {
  play(() => {
    presence = sues_presence([eli()])
    tab = presence.author.open_tab("/tests/{presence.id}")
    presence.edit_rule((edit rule) => { _ = rule.conditions.remove(0) })
    wait(15s)
    expect tab.texts(css(".worked li")) == ["Income: $140,000 → $130,000"]
  })
}

test "limits are copied, outlast a new threshold, and go with a value whose unit changes" {
  play(() => {
    (sue, _) = invited("sue", :senior)
    (id, _) = open_test(sue, presence_test(), [eli()])
    (copy_id, all) = (sue.send(Server.tests.duplicate(id)), eli().facts.map(it => it.limits))
    tab = sue.open_tab("/tests/{id}/edit")
    tab.type("Threshold 1", "329")
    tab.click("Save")
    expect saved_limits(sue, id) == all
    expect sue.send(Server.clients.list(id))[0].key?.reversals == [[329, 130_000, 10]]

    tab.click("Edit")
    tab.type("Unit 1", "months")
    tab.click("Save")
    tab.click("Edit Eli")
    tab.type("Days abroad", "11")
    tab.click("Save the client")
    expect saved_limits(sue, id) == [Limits {}, Limits {}, fixed]
    expect saved_limits(sue, copy_id) == all
    tab.visit("/tests/{copy_id}")
    expect tab.texts(css(".worked .eyebrow")) == ["Nothing would change the answer"]
    expect tab.texts(css(".worked li"))
      == ["Days abroad would need 330 days, and can be at most 329 days."]
  })
}
