import test_tabs { css }
import server/scenarios { wait }
import ../share/eligibility { Condition }
import ./account { joined }
import ./examples { dana, maya, presence_client, presence_test }
import ./main { play }
import ./people { invited }
import ./saved_test { drafted, sues_presence }
import ./tab_steps { insist_on_saving }
import ./tests

with scenarios, test_tabs

test "a senior adds a client, reads the answer key, edits them and removes them" {
  play(() => {
    (sue, _) = invited("sue", :senior)
    tab = sue.open_tab("/tests/{sue.send(Server.tests.add(presence_test()))}")
    tab.click("Add a client")
    tab.type("Name", "Mia")
    tab.type("Days abroad", "300")
    tab.type("Income", "130,000")
    tab.type("US stay", "31")
    expect tab.is_visible("On these facts, the client doesn't qualify.")
    tab.click("Save the client")
    expect tab.texts(css(".result")) == ["Doesn't qualify"]
    expect tab.texts(css(".facts li"))
      == ["Days abroad 300 days Not met", "Income $130,000 Met", "US stay 31 days Not met"]
    expect tab.texts(css(".worked li"))
      == ["Days abroad: 300 days → 330 days", "US stay: 31 days → 30 days"]
    expect tab.is_visible("What would change the answer: all of these")

    tab.click("Edit Mia")
    tab.type("Days abroad", "330")
    tab.type("US stay", "0")
    tab.click("Save the client")
    expect tab.texts(css(".result")) == ["Qualifies"]
    expect tab.texts(css(".worked li")) == [
      "Days abroad: 330 days → 329 days",
      "Income: $130,000 → $130,001",
      "US stay: 0 days → 31 days",
    ]
    expect tab.is_visible("What would change the answer: any one of these")

    tab.click("Remove Mia")
    tab.click("Remove")
    expect tab.count(css(".client")) == 0
  })
}

test "a new client's form says whether they qualify once every fact is filled in" {
  play(() => {
    presence = sues_presence([dana(), maya()])
    tab = presence.author.open_tab("/tests/{presence.id}/new-client")
    tab.type("Days abroad", "330")
    tab.type("Income", "130,000")
    expect tab.texts(css("output")) == ["Fill in every fact to see whether the client qualifies."]
    tab.type("US stay", "30")
    expect tab.texts(css("output")) == ["On these facts, the client qualifies."]
    tab.type("US stay", "31")
    expect tab.texts(css("output")) == ["On these facts, the client doesn't qualify."]
  })
}

test "facts stay with their conditions when the test is edited, and a new one is asked for" {
  play(() => {
    (sue, _) = invited("sue", :senior)
    presence = drafted(sue, presence_test())
    _ = sue.send(Server.clients.add(presence.id, presence_client("Mia", [300, 90_000, 10])))
    presence.edit_rule((edit rule) => {
      _ = rule.conditions.remove(0)
      rule.conditions.push(Condition { id: 9, fact: "Age", threshold: 18, unit: :years })
    })

    tab = sue.open_tab("/tests/{presence.id}")
    expect tab.texts(css(".facts li"))
      == ["Income $90,000 Met", "US stay 10 days Met", "Age Missing"]
    expect tab.is_visible("Juniors won't see this client until every fact is filled in.")
    tab.click("Edit Mia")
    tab.type("Age", "17")
    tab.click("Save the client")
    expect tab.texts(css(".worked li")) == ["Age: 17 years → 18 years"]
  })
}

test "a new client's form asks for a condition that's added while it's being filled in" {
  play(() => {
    presence = drafted(invited("sue", :senior).0, presence_test())
    tab = presence.author.open_tab("/tests/{presence.id}/new-client")
    tab.type("Name", "Mia")
    age = Condition { id: 9, fact: "Age", threshold: 18 }
    presence.edit_rule((edit rule) => rule.conditions.push(age))
    wait(5s)
    expect tab.count(css(`input[aria-label="Age"]`)) == 1 and tab.value("Name") == "Mia"
  })
}

test "a client's form follows any change to the conditions, and saves each fact as it was typed" {
  set_time_limit(2m)
  play(() => {
    (sue, _) = invited("sue", :senior)
    presence = drafted(sue, presence_test())
    mia_id = sue.send(Server.clients.add(presence.id, presence_client("Mia", [1, 2, 3])))
    tab = sue.open_tab("/tests/{presence.id}/" + each("new-client", Text("clients/{mia_id}")))

    (was, age) = (presence_test().rule.conditions, Condition { id: 9, fact: "Age", threshold: 18 })
    conditions: List<Condition> = match each(0..4) {
      0 => was + [age]
      1 => [was[0], was[2]]
      2 => [age, was[1]]
      else => was.reversed()
    }

    // Each fact is given ten times its condition's id. One that's about to go may be mistyped.
    begun = each("not yet", "rightly", "with a slip")
    has_begun = begun != "not yet"
    for condition in was {
      if not has_begun { break }
      is_slip = begun == "with a slip" and not conditions.has(condition)
      tab.type(condition.fact, if is_slip { "x" } else { "{condition.id * 10}" })
    }

    presence.edit_rule((edit rule) => { rule.conditions = conditions })
    wait(5s)
    expect tab.count(css("input[inputmode=numeric][required]")) == conditions.size
    tab.type("Name", "Lee")
    for condition in conditions {
      if not (has_begun and was.has(condition)) { tab.type(condition.fact, "{condition.id * 10}") }
    }

    // A form that edits a saved client stops once, to point out the change.
    insist_on_saving(tab, presses: 2)
    lee = sue.send(Server.clients.list(presence.id)).first_where(it => it.details.name == "Lee")
    expect lee?.key?.facts == conditions.map(it => it.id * 10)
  })
}

test "a junior can't read an answer key, and only the test's author changes its clients" {
  play(() => {
    ((sue, _), (sam, _), jo) = (invited("sue", :senior), invited("sam", :senior), joined("jo"))
    (test_id, mia) =
      (sue.send(Server.tests.add(presence_test())), presence_client("Mia", [1, 2, 3]))
    id = sue.send(Server.clients.add(test_id, mia))
    expect jo.send(Server.clients.list(test_id)) fails e and e.kind is :forbidden
    expect not sam.open_tab("/tests/{test_id}").is_visible("Edit Mia")
    for other in [sam, jo] {
      expect other.send(Server.clients.add(test_id, mia)) fails e and e.kind is :forbidden
      expect other.send(Server.clients.update(test_id, id, Edit.of(mia, mia))) fails e
        and e.kind is :forbidden
      expect other.send(Server.clients.remove(test_id, id, Seen.of(mia))) fails e
        and e.kind is :forbidden
    }
  })
}

test "a client can't be added to a test that has been deleted" {
  play(() => {
    (sue, _) = invited("sue", :senior)
    (id, mia) = (sue.send(Server.tests.add(presence_test())), presence_client("Mia", [1, 2, 3]))
    _ = sue.send(Server.clients.add(id, mia))
    sue.send(examples.deleting(sue, id))
    expect sue.send(Server.clients.add(id, mia)) fails e
      and e.message == "There's no such test. It may have been deleted."
  })
}
