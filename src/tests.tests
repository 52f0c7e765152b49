import test_tabs { css }
import server/scenarios { anonymous }
import ./account { joined, signed_in }
import ./clients
import ./examples { accounts_client, accounts_test, presence_test }
import ./main { play }
import ./practice
import ./people { invited }
import ./saved_test { drafted }
import ./tab_steps { alter }

with scenarios, test_tabs

test "a senior sees every test in words, newest first" {
  play(() => {
    ((sue, _), (sam, _)) = (invited("sue", :senior), invited("sam", :senior))
    _ = sue.send(Server.tests.add(presence_test()))
    _ = sam.send(Server.tests.add(accounts_test()))
    tab = sue.open_tab("/")
    expect tab.texts(css("article h2")) == ["Accounts", "Presence"]
    expect tab.texts(css(".needs")) == ["Any one of these is enough", "All of these must hold"]
    expect tab.texts(css(".rule li")) == [
      "Year end more than $200",
      "Peak more than $300",
      "Days abroad at least 330 days",
      "Income at most $130,000",
      "US stay less than 31 days",
    ]
  })
}

test "a senior writes a test, edits it and deletes it" {
  play(() => {
    tab = invited("sue", :senior).0.open_tab("/")
    tab.click("New test")
    tab.type("Title", "Accounts")
    tab.click("Any condition holds")
    tab.type("Fact 1", "Days abroad")
    tab.type("Threshold 1", "330")
    tab.click("Add a condition")
    tab.type("Fact 2", "Peak")
    tab.type("Comparison 2", "more than")
    tab.type("Threshold 2", "10,000")
    tab.type("Unit 2", "dollars")
    expect tab.texts(css(".boundary"))
      == ["330 days meets it, and 329 days doesn't.", "$10,001 meets it, and $10,000 doesn't."]
    tab.click("Save as a draft")
    expect tab.texts(css(".needs")) == ["Any one of these is enough"]
    expect tab.texts(css(".rule li")) == ["Days abroad at least 330 days", "Peak more than $10,000"]

    tab.click("Edit")
    tab.click("Remove condition 1")
    tab.click("Save")
    expect tab.texts(css(".rule li")) == ["Peak more than $10,000"]

    tab.click("Delete")
    tab.click("Delete the test")
    expect tab.address() == "/tests" and tab.count(css("article")) == 0
  })
}

test "a new test's conditions are still there after a reload" {
  play(() => {
    tab = invited("sue", :senior).0.open_tab("/new-test")
    tab.type("Title", "Accounts")
    tab.click("Add a condition")
    tab.type("Fact 2", "Peak")
    tab.reload()
    expect tab.value("Title") == "Accounts" and tab.value("Fact 2") == "Peak"
  })
}

test "a threshold that can't be used is explained, and what was typed stays" {
  play(() => {
    tab = invited("sue", :senior).0.open_tab("/new-test")
    tab.type("Title", "Presence")
    tab.type("Fact 1", "Days abroad")
    (typed, message) = each(
      ("0", "No client's fact could be on the other side of this threshold."),
      ("-1", "Enter a whole number from 0 to 999,999,999,999."),
      ("1.5", "Enter a whole number."),
    )
    tab.type("Threshold 1", typed)
    tab.click("Save as a draft")
    expect tab.has_text(css("form"), message) and tab.value("Fact 1") == "Days abroad"
  })
}

test "a fact that's named twice is pointed out on the form" {
  play(() => {
    (sue, _) = invited("sue", :senior)
    tab = sue.open_tab("/tests/{sue.send(Server.tests.add(presence_test()))}/edit")
    tab.type("Fact 3", "income")
    tab.click("Save")
    expect tab.texts(css(`[aria-label="Condition 3"] .field-error`))
      == ["Another condition is already about this fact."]
  })
}

test "the server refuses a rule that the form wouldn't send" {
  play(() => {
    (sue, _) = invited("sue", :senior)
    seven = List.filled_by(7, id => condition_json(id, "5")).join(",")
    (conditions, reply) = each(
      (condition_json(1, "5"), 200),
      (Text(""), 400),
      (seven, 400),
      (condition_json(1, "0"), 400),
      (condition_json(1, "-5"), 400),
      (condition_json(1, "1000000000000"), 400),
    )
    body = `{"definition":{"title":"T","rule":{"conditions":[` + conditions + "]}}}"
    expect sue.post("/_calls/tests/add", body).status() == reply
  })
}

fn condition_json(id: Int, threshold: Str) -> Text {
  "\{\"id\":{id},\"fact\":\"Fact {id}\",\"threshold\":{threshold}}"
}

test "only its author or an admin can change a test" {
  play(() => {
    ((sue, _), (sam, _)) = (invited("sue", :senior), invited("sam", :senior))
    id = sue.send(Server.tests.add(presence_test()))
    tab = sam.open_tab("/tests/{id}")
    expect tab.is_visible("Presence")
      and not tab.is_visible("Edit")
      and not tab.is_visible("Delete")

    editing = Server.tests.update(id, Edit.of(presence_test(), accounts_test()))
    expect sam.send(editing) fails e and e.kind is :forbidden
    expect sam.send(examples.deleting(sam, id)) fails e and e.kind is :forbidden
    expect signed_in("admin").send(editing) == accounts_test()
  })
}

test "a screen that's out of date can't overwrite or delete a test" {
  play(() => {
    (sue, _) = invited("sue", :senior)
    id = sue.send(Server.tests.add(presence_test()))
    deleting = examples.deleting(sue, id)
    _ = sue.send(Server.tests.update(id, Edit.of(presence_test(), accounts_test())))
    renamed = Definition { ..presence_test(), title: "Renamed" }
    expect sue.send(Server.tests.update(id, Edit.of(presence_test(), renamed))) fails e
      and e.code == "changed_elsewhere"
    expect sue.send(deleting) fails e and e.code == "changed_elsewhere"
  })
}

test "a test isn't deleted with a client who was added after Delete was pressed" {
  play(() => {
    (sue, _) = invited("sue", :senior)
    id = sue.send(Server.tests.add(accounts_test()))
    tab = signed_in("admin").open_tab("/tests/{id}")
    tab.click("Delete")
    _ = sue.send(Server.clients.add(id, accounts_client("Lee", [1, 2])))
    tab.click("Delete the test")
    expect sue.send(Server.tests.list()).size == 1
    expect tab.texts(css(".client h3")) == ["Lee"]

    // Now that Lee has been seen, it goes through.
    tab.click("Delete")
    tab.click("Delete the test")
    expect sue.send(Server.tests.list()).is_empty()
  })
}

test "a copy's title gains ` (copy)` if there's room, and is otherwise the original's" {
  play(() => {
    (size, ending) = each((93, " (copy)"), (94, ""))
    title = "é".repeat(size)
    original = drafted(invited("sue", :senior).0, Definition { ..presence_test(), title })
    tab = original.author.open_tab("/tests/{original.id}")
    tab.click("Copy")
    expect tab.address() != "/tests/{original.id}" and tab.texts(css(".byline .badge")) == ["Draft"]
    expect tab.texts(css("h1")) == [title + ending]
  })
}

test "only a senior can write a test" {
  play(() => {
    adding = Server.tests.add(presence_test())
    expect joined("jo").send(adding) fails e and e.kind is :forbidden
    expect anonymous().send(adding) fails e and e.kind is :signed_out
  })
}

test "two conditions can't be about the same fact" {
  play(() => {
    var definition = presence_test()
    if each(true, false) {
      definition.rule.conditions[1].fact = " DAYS abroad"
    } else {
      definition.rule.conditions[1].id = 1
    }

    expect invited("sue", :senior).0.send(Server.tests.add(definition)) fails e
      and e.message == "Another condition is already about this fact."
  })
}

test "a senior loads the samples once, and juniors can start on them" {
  play(() => {
    admin = signed_in("admin")
    tab = admin.open_tab("/")
    tab.click("Load the samples")
    expect tab.count(css("article")) == 3
    expect joined("jo").send(Server.practice.list()).map(test => test.cases.size) == [4, 4, 2]
    expect admin.send(Server.tests.load_samples()) fails e
      and e.message.contains("tests here already")
  })
}

test "one sample's limits leave only some of its reversals, and another's leave none" {
  play(() => {
    admin = signed_in("admin")
    admin.send(Server.tests.load_samples())
    all = admin.send(Server.tests.list()).flat_map(test => admin.send(Server.clients.list(test.id)))
    expect all.first_where(it => it.details.name == "Tomás Rivera")?.key?.reversals
      == [[329, 26, 118_000]]
    expect all.filter(it => it.key?.reversals.is_empty() == true).map(it => it.details.name)
      == ["Nora Whitfield"]
  })
}

test "the sample Daniel Reyes can't undo the months that he has spent abroad" {
  play(() => {
    (admin, jo) = (signed_in("admin"), joined("jo"))
    admin.send(Server.tests.load_samples())
    sample = jo.send(Server.practice.list())[0]
    daniel = sample.cases[1]
    expect daniel.name == "Daniel Reyes"
    expect admin.open_tab("/tests/{sample.id}").texts(css(".client:nth-child(2) .worked li")) == [
      "Full days abroad in 12 months: 348 days → 329 days",
      "Foreign earned income: $130,000 → $130,001",
    ]

    examples.answer(jo, sample.id, daniel.client_id, [true, true, true], true, [])
    tab = jo.open_tab("/practice/{sample.id}/{daniel.client_id}")
    alter(tab, [("Time with a tax home abroad", "11")])
    expect tab.texts(css(".field-error"))
      == ["Time with a tax home abroad can't be less than 30 months."]
    expect tab.has_text(css(".tally"), "3 tries left")
  })
}
