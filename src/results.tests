import test_tabs { css }
import server/scenarios { TestClient, becomes_true }
import ./account { joined }
import ./examples {
  accounts_client, accounts_test, answer, open_test, presence_client, presence_test,
}
import ./main { play }
import ./people { invited }

with scenarios, test_tabs

// Returns a senior, and the id of her test, which three juniors have worked on. Mia needs 330
// days abroad and a stay of 30. Lee qualifies. Nobody has answered Noor's case.
fn after_a_class() -> (TestClient, Text) {
  ((sue, _), jo, kit, al) = (invited("sue", :senior), joined("jo"), joined("kit"), joined("al"))
  all = [
    presence_client("Mia", [300, 9, 40]),
    presence_client("Lee", [340, 9, 9]),
    presence_client("Noor", [1, 1, 1]),
  ]
  (id, ids) = open_test(sue, presence_test(), all)
  (mia, lee) = (ids[0], ids[1])

  // Jo stops one short on the stay, and then gets it right. On Lee she changes two facts.
  answer(jo, id, mia, [false, true, false], false, [[330, 9, 31], [330, 9, 30]])
  answer(jo, id, lee, [true, true, true], true, [[329, 9, 32]])

  // Kit misreads the stay, and then moves only that, the wrong way. On Lee he's perfect.
  answer(kit, id, mia, [false, true, true], false, [[300, 9, 50], [1, 9, 9], [2, 9, 9]])
  answer(kit, id, lee, [true, true, true], true, [[340, 130_001, 9]])

  // Al misreads the days, and decides against that reading too.
  answer(al, id, mia, [true, true, false], true, [])
  (sue, id)
}

test "a senior sees which thresholds are misunderstood, the worst first" {
  play(() => {
    (sue, _) = after_a_class()
    tab = sue.open_tab("/tests")
    tab.click("See what 5 answers say about its thresholds")
    expect tab.texts(css(".threshold h3")) == [
      "US stay: less than 31 days",
      "Days abroad: at least 330 days",
      "Income: at most $130,000",
    ]
    expect tab.texts(css(".threshold .share strong"))
      == ["3 of 5 answers", "1 of 5 answers", "0 of 5 answers"]
    expect tab.texts(css(".who")) == [
      "Misread in 1 decision. Go over it with jo, kit.",
      "Misread in 1 decision. Go over it with al.",
    ]
    expect tab.texts(css(".chart li:not(.zero)"))
      == ["Wrong way 1", "One short 1", "One past 1", "Exact 2", "Exact 1"]
    expect tab.attribute(css(".logic .track div"), "style") == "width: 60%;"
    expect tab.texts(css(".logic strong")) == ["3 of 5 answers", "1", "1", "1"]
  })
}

test "the report follows new answers, and tells a near miss from a wide one" {
  play(() => {
    (sue, _) = invited("sue", :senior)
    (id, ids) = open_test(sue, accounts_test(), [accounts_client("Mia", [250, 0])])
    tab = sue.open_tab("/tests/{id}?part=thresholds")
    expect tab.has_text(css(".empty"), "Once juniors have answered")
    for i, year_end in [202, 202, 201, 198] {
      answer(joined("j{i}"), id, ids[0], [true, false], true, [[year_end, 0]])
    }

    answer(joined("jo"), id, ids[0], [true, false], true, [[250, 5]])
    expect becomes_true(15s, () => tab.is_visible("4 of 5 answers"))
    expect tab.texts(css(".chart li")) == [
      "Out of reach 0", "Wrong way 0", "Well short 2", "One short 1", "Exact 0", "One past 0",
      "Well past 1",
    ]
    expect tab.attribute(css(".chart li:last-child .bar"), "style") == "height: 36px;"
    expect tab.is_visible("No first try to chart yet")
    expect tab.texts(css(".logic li strong")) == ["0", "1", "0"]
  })
}

test "moving a fact the wrong way counts against its threshold, even if it was read right" {
  play(() => {
    (sue, _) = invited("sue", :senior)
    (id, ids) = open_test(sue, accounts_test(), [accounts_client("Mia", [250, 0])])
    answer(joined("jo"), id, ids[0], [true, false], true, [[260, 0]])
    tab = sue.open_tab("/tests/{id}?part=thresholds")
    expect tab.texts(css(".threshold .share strong")) == ["1 of 1 answer", "0 of 1 answer"]
    expect tab.texts(css(".who")) == ["Go over it with jo."]
  })
}

test "a senior sees each junior's scores, and then their attempts" {
  play(() => {
    (sue, id) = after_a_class()
    tab = sue.open_tab("/tests/{id}")
    tab.click("Juniors")
    expect tab.texts(css("tbody td")).chunks(6).map(row => row.join("|"))
      == ["al|1|0|0|0|Days abroad", "jo|2|2|0|1|US stay", "kit|2|2|1|1|US stay"]

    tab.click("kit")
    expect tab.texts(css("article h2")) == ["Mia", "Lee"]
    expect tab.texts(css("article h2 + .badge")) == ["Out of tries", "Full credit"]
    expect tab.texts(css(".try summary"))
      == ["Try 1 Not reversed", "Try 2 Not reversed", "Try 3 Not reversed", "Try 1 Full credit"]
  })
}

test "a senior sees how hard each case was" {
  play(() => {
    (sue, id) = after_a_class()
    tab = sue.open_tab("/tests/{id}?part=cases")
    expect tab.texts(css("tbody td")).chunks(6).map(row => row.join("|"))
      == ["Lee|2|2|1|1|US stay", "Mia|3|2|0|1|Days abroad; US stay"]
  })
}

test "a junior can't see the results" {
  play(() => {
    (id, _) =
      open_test(invited("sue", :senior).0, accounts_test(), [accounts_client("Mia", [250, 0])])
    (jo, (_, kit_id)) = (joined("jo"), invited("kit"))
    expect jo.send(Server.results.junior(id, kit_id)) fails e and e.kind is :forbidden
    expect jo.send(Server.results.report(id)) fails e and e.kind is :forbidden
    expect not jo.open_tab("/tests/{id}").has_text(css("body"), "Mia")
  })
}
