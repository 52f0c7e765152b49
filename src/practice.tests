import calls { Edit }
import test_tabs { BrowserTab, css }
import server/scenarios { anonymous, becomes_true, wait }
import ../share/eligibility { Condition }
import ./account { joined }
import ./clients
import ./examples {
  accounts_client, accounts_test, client_under, deciding, open_test, presence_client, presence_test,
}
import ./main { play }
import ./people { invited }
import ./saved_test { sues_presence }
import ./tests

with scenarios, test_tabs

test "a junior sees a test only while it's open" {
  play(() => {
    ((sue, _), junior) = (invited("sue", :senior), joined("jo").open_tab("/"))
    id = sue.send(Server.tests.add(presence_test()))
    senior = sue.open_tab("/tests/{id}")
    senior.click("Open to juniors")
    expect senior.has_text(css("body"), "Add a client, with every fact filled in, before you open")

    _ = sue.send(Server.clients.add(id, presence_client("Mia", [300, 90_000, 10])))
    junior.reload()
    expect junior.count(css("article")) == 0
    senior.click("Open to juniors")
    expect becomes_true(15s, () => junior.is_visible("Presence")) and junior.is_visible("Mia")
    senior.click("Close to juniors")
    expect becomes_true(15s, () => junior.count(css("article")) == 0)
  })
}

test "a client who lacks a fact is hidden from juniors" {
  play(() => {
    (presence, jo) = (sues_presence([presence_client("Mia", [300, 90_000, 10])]), joined("jo"))
    age = Condition { id: 4, fact: "Age", threshold: 18 }
    presence.edit_rule((edit rule) => rule.conditions.push(age))
    expect jo.send(Server.practice.list()).is_empty()

    lee = client_under(presence.definition().rule, "Lee", [300, 90_000, 10, 40])
    _ = presence.author.send(Server.clients.add(presence.id, lee))
    expect jo.send(Server.practice.list())[0].cases.map(case => case.name) == ["Lee"]
  })
}

test "only its author opens or closes a test" {
  play(() => {
    (id, _) =
      open_test(invited("sue", :senior).0, presence_test(), [presence_client("Mia", [1, 2, 3])])
    for other in [invited("sam", :senior).0, joined("jo")] {
      expect other.send(Server.tests.set_open(id, false)) fails e and e.kind is :forbidden
    }
  })
}

// ## Deciding

// Marks Days abroad, Income and US stay, and sends the decision.
fn fill_in_decision(tab: BrowserTab, readings: [Str], verdict: Str) {
  for i, fact in ["Days abroad", "Income", "US stay"] { tab.click("{fact}: {readings[i]}") }
  tab.click(verdict)
  tab.click("Send my decision")
}

test "a junior decides, and is then told the result and what they misread" {
  play(() => {
    _ = open_test(invited("sue", :senior).0, presence_test(), [
      presence_client("Mia", [330, 90_000, 31]),
    ])
    tab = joined("jo").open_tab("/")
    tab.click("Mia")
    (us_stay, verdict, told, misread) = each(
      ("not met", "No", "Right decision.", ""),
      ("met", "Yes", "Wrong decision.", "Misread as met "),
    )
    fill_in_decision(tab, ["met", "met", us_stay], verdict)
    expect tab.texts(css(".decided")) == ["{told} The client doesn't qualify."]
    expect tab.texts(css(".readings li")) == [
      "Days abroad: 330 days The test asks for at least 330 days. Met",
      "Income: $90,000 The test asks for at most $130,000. Met",
      "US stay: 31 days The test asks for less than 31 days. {misread}Not met",
    ]
  })
}

test "a decision isn't sent with a condition left out" {
  play(() => {
    (id, ids) =
      open_test(invited("sue", :senior).0, presence_test(), [presence_client("Mia", [1, 2, 3])])
    jo = joined("jo")
    tab = jo.open_tab("/practice/{id}/{ids[0]}")
    tab.click("Income: met")
    tab.click("No")
    tab.click("Send my decision")
    expect tab.count(css(".field-error")) == 2
    expect jo.send(deciding(jo, id, ids[0], [true], false)) fails e
      and e.message == "Say whether each condition is met."
    expect jo.send(Server.practice.get(id, ids[0])).attempt is none
  })
}

test "a junior decides once, even if the reply is lost" {
  play(() => {
    (id, ids) =
      open_test(invited("sue", :senior).0, presence_test(), [presence_client("Mia", [1, 2, 3])])
    jo = joined("jo")
    tab = jo.open_tab("/practice/{id}/{ids[0]}")
    tab.set_network(each(:lost_request(1), :lost_reply(1), :repeat(5s)))
    fill_in_decision(tab, ["met", "met", "met"], "Yes")
    wait(45s)
    expect tab.has_text(css(".decided"), "Wrong decision.")
    expect not tab.has_text(css("body"), "already")
    expect jo.send(deciding(jo, id, ids[0], [false, true, true], false)) fails e
      and e.message == "You've already decided this case."
  })
}

test "a junior's choices start over if the senior edits the client meanwhile" {
  play(() => {
    ((sue, _), mia) = (invited("sue", :senior), presence_client("Mia", [1, 2, 3]))
    (id, ids) = open_test(sue, presence_test(), [mia])
    tab = joined("jo").open_tab("/practice/{id}/{ids[0]}")
    tab.click("Days abroad: not met")
    _ = sue.send(Server.clients.update(id, ids[0], Edit.of(mia, presence_client("Mia", [
      340, 2, 3,
    ]))))
    expect becomes_true(15s, () => tab.has_text(css("form"), "Days abroad: 340 days"))
    expect not tab.is_checked("Days abroad: not met")
  })
}

test "seniors and visitors can't answer, and nor can a junior once the test is closed" {
  play(() => {
    ((sue, _), jo) = (invited("sue", :senior), joined("jo"))
    (id, ids) = open_test(sue, presence_test(), [presence_client("Mia", [1, 2, 3])])
    answer = deciding(jo, id, ids[0], [false, true, true], false)
    expect sue.send(answer) fails e and e.kind is :forbidden
    expect anonymous().send(answer) fails e and e.kind is :signed_out
    sue.send(Server.tests.set_open(id, false))
    expect jo.send(answer) fails e and e.message.starts_with("This case isn't open.")
    expect jo.send(Server.practice.get(id, ids[0])) fails e and e.kind is :not_found
  })
}

// ## Progress

test "a junior's first screen counts their own work, and nobody else's" {
  play(() => {
    ((sue, _), jo, kit) = (invited("sue", :senior), joined("jo"), joined("kit"))
    all = ["Ana", "Ben", "Cy", "Di", "Ed"].map(name => accounts_client(name, [0, 0]))
    (id, ids) = open_test(sue, accounts_test(), all)
    examples.answer(jo, id, ids[0], [false, false], false, [[200, 0], [201, 0]])
    examples.answer(jo, id, ids[1], [true, false], true, [[1, 0], [2, 0], [3, 0]])
    examples.answer(jo, id, ids[2], [false, false], false, [[200, 0]])
    examples.answer(jo, id, ids[3], [false, false], false, [])
    examples.answer(kit, id, ids[4], [false, false], false, [[201, 0]])
    examples.answer(kit, id, ids[0], [false, true], true, [[200, 0]])  // This one isn't finished.
    tab = jo.open_tab("/")
    expect tab.texts(css(".stats dd")) == ["2 of 5", "3 of 4", "1 of 2"]
    expect tab.texts(css(".revisit p:not(.eyebrow)"))
      == ["Year end: $201 meets it, and $200 doesn't."]
    expect kit.open_tab("/").count(css(".revisit")) == 0
    expect tab.texts(css(".case-row")) == [
      "Ana Full credit",
      "Ben Wrong decision Out of tries",
      "Cy Under way",
      "Di Under way",
      "Ed Not begun",
    ]

    sue.send(Server.tests.set_open(id, false))
    expect becomes_true(15s, () => tab.is_visible("Closed"))
    expect tab.texts(css(".case-row a")) == ["Ana", "Ben", "Cy", "Di"]
    tab.click("Cy")
    expect tab.is_visible("This test is closed. You can read your work, but can't add to it.")
    expect not tab.is_visible("Check my reversal")
  })
}

test "Next case skips the finished ones, and goes round to any that were left" {
  play(() => {
    all = ["Ana", "Ben", "Cy", "Di"].map(name => accounts_client(name, [0, 0]))
    ((id, ids), jo) = (open_test(invited("sue", :senior).0, accounts_test(), all), joined("jo"))
    for i in [1, 2] {
      examples.answer(jo, id, ids[i], [false, false], false, [[201, 0]])
    }

    tab = jo.open_tab("/practice/{id}/{ids[1]}")
    tab.click("Next case")
    expect tab.texts(css("h1")) == ["Di"]

    examples.answer(jo, id, ids[3], [false, false], false, [[201, 0]])
    tab.reload()
    tab.click("Next case")
    expect tab.texts(css("h1")) == ["Ana"]

    examples.answer(jo, id, ids[0], [false, false], false, [[201, 0]])
    tab.reload()
    expect tab.is_visible("Back to all cases")
  })
}
