// What a junior is shown of a client's limits, and how their reversals are held to them.
import calls { Edit }
import test_tabs { css }
import server/scenarios
import ../share/eligibility { Amount }
import ../share/limits { Limits }
import ./account { joined }
import ./clients { Details }
import ./examples { answer, dana, deciding, eli, fixed, with_limits }
import ./main { play }
import ./practice
import ./results
import ./saved_test { sues_presence }
import ./tab_steps { alter, findings }

with scenarios, test_tabs

test "a junior sees the limits before deciding, and a try outside them costs nothing" {
  play(() => {
    (presence, jo) = (sues_presence([dana(), eli()]), joined("jo"))
    tab = presence.open_case(jo, "Dana")
    expect tab.texts(css(".fact")) == [
      "Days abroad: 340 days Can't change The test asks for at least 330 days.",
      "Income: $90,000 Highest $130,000 The test asks for at most $130,000.",
      "US stay: 10 days Highest 31 days The test asks for less than 31 days.",
    ]

    presence.answer(jo, "Dana", [true, true, true], true, [])
    tab.reload()
    alter(tab, [("Days abroad", "329"), ("Income", "90,000"), ("US stay", "10")])
    expect tab.texts(css(".field-error")) == ["Days abroad can't change from 340 days."]
    alter(tab, [("Days abroad", "340"), ("Income", "130,001"), ("US stay", "10")])
    expect tab.texts(css(".field-error")) == ["Income can be at most $130,000."]
    expect tab.has_text(css(".tally"), "3 tries left")

    alter(tab, [("Days abroad", "340"), ("Income", "90,000"), ("US stay", "31")])
    expect tab.texts(css(".try summary")) == ["Try 1 Full credit"]
    expect tab.texts(css(".worked li")) == ["US stay: 10 days → 31 days"]
    score = presence.author.send(Server.results.report(presence.id)).cases[0]
    expect score.solved_first_try == 1 and score.solved == 1
  })
}

test "a try may go down to the lowest, and no further" {
  play(() => {
    (presence, jo) = (sues_presence([dana(), eli()]), joined("jo"))
    presence.answer(jo, "Eli", [false, false, true], false, [[300, 0, 10]])
    expect jo.send(Server.practice.try_reversal(presence.id, presence.id_of("Eli"), [
      299, 0, 10,
    ])) fails e and e.message == "Days abroad can't be less than 300 days."
    expect presence.open_case(jo, "Eli").texts(css(".readings .limits"))
      == ["Lowest 300 days, highest 329 days", "Can't change"]
  })
}

test "a stuck fact is out of reach, which counts against its threshold and has its own bar" {
  play(() => {
    (presence, jo) = (sues_presence([dana(), eli()]), joined("jo"))
    presence.answer(jo, "Dana", [true, true, true], true, [[340, 130_000, 30]])
    tab = presence.open_case(jo, "Dana")
    expect tab.texts(css(".try[open] .badge")) == ["Not reversed", "Out of reach", "Not far enough"]
    alter(tab, [("Days abroad", "340"), ("Income", "100,000"), ("US stay", "31")])
    expect tab.texts(css(".try[open] .badge"))
      == ["Changed too much", "Should have stayed", "Just far enough"]

    report = presence.open_report()
    expect findings(report) == [
      "Income: 1 of 1 answer",
      "US stay: 1 of 1 answer",
      "Days abroad: 0 of 1 answer",
      "All or any: 1 of 1 answer",
    ]
    expect report.texts(css(".chart li:not(.zero)")) == ["Out of reach 1", "One short 1"]
  })
}

test "where no reversal fits, only `Should have stayed` counts against all or any" {
  play(() => {
    (presence, jo) = (sues_presence([dana(), eli()]), joined("jo"))
    var walled = dana()
    walled.facts[2].limits.highest = 30
    (details, altered, counts): (Details, List<Amount>, List<Text>) = each(
      (eli(), [320, 130_000, 10], ["0", "0", "0"]),
      (walled, [340, 130_000, 30], ["0", "0", "0"]),
      (with_limits(eli(), [fixed, fixed, Limits {}]), [320, 140_000, 11], ["0", "1", "0"]),
    )
    id = presence.author.send(Server.clients.add(presence.id, details))
    answer(jo, presence.id, id, [true, true, true], true, [altered])
    report = presence.open_report()
    expect report.texts(css(".logic li strong")) == counts
  })
}

test "a decision on limits that have since changed is refused, and a decision freezes them" {
  play(() => {
    (presence, jo) = (sues_presence([dana(), eli()]), joined("jo"))
    (sue, test_id, eli_id) = (presence.author, presence.id, presence.id_of("Eli"))
    var raised = eli()
    raised.facts[0].limits.highest = 330
    stale = deciding(jo, test_id, eli_id, [false, false, true], false)
    _ = sue.send(Server.clients.update(test_id, eli_id, Edit.of(eli(), raised)))
    expect jo.send(stale) fails e
      and e.message == "This case has just been edited. Read it again before you decide."

    jo.send(deciding(jo, test_id, eli_id, [false, false, true], false))
    expect sue.send(Server.clients.update(test_id, eli_id, Edit.of(raised, eli()))) fails e
      and e.message == "This client is frozen, since someone has answered their case."
    jo.send(Server.practice.try_reversal(test_id, eli_id, [330, 130_000, 10]))
    expect jo.send(Server.practice.get(test_id, eli_id)).attempt?.standing == :full_credit
  })
}
