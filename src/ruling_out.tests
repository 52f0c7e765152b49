// What a junior and a senior are told when a junior says that nothing would change a result.
import test_tabs { BrowserTab, css }
import server/scenarios { TestClient, wait }
import ../share/limits { Limits }
import ./account { joined }
import ./examples {
  accounts_client, accounts_test, answer, dana, eli, fixed, open_test, presence_test, with_limits,
}
import ./main { play }
import ./people { invited }
import ./practice
import ./saved_test { opened, SavedTest, sues_presence }
import ./tab_steps { alter, findings, rule_out }

with scenarios, test_tabs

// These return the tab of a junior who has just decided the case rightly.
fn at_dana(presence: SavedTest, junior: TestClient) -> BrowserTab {
  presence.answer(junior, "Dana", [true, true, true], true, [])
  presence.open_case(junior, "Dana")
}

fn at_eli(presence: SavedTest, junior: TestClient) -> BrowserTab {
  presence.answer(junior, "Eli", [false, false, true], false, [])
  presence.open_case(junior, "Eli")
}

fn last_marks(tab: BrowserTab) -> List<Text> { tab.texts(css(".try[open] .badge")) }

fn possible_or_not(altered: Int, ruled_out: Int) -> List<Text> {
  ["Altered facts where no reversal fits {altered}", "Ruled out where a reversal fits {ruled_out}"]
}

// The headings, and then each case's row.
fn case_scores(saved: SavedTest) -> List<Text> {
  tab = saved.author.open_tab("/tests/{saved.id}?part=cases")
  tab.texts(css("th, td")).chunks(6).map(row => row.join("|"))
}

test "ruling out a case that can be reversed costs a try, but not twice for the same ticks" {
  play(() => {
    presence = sues_presence([dana(), eli()])
    (jo, kit) = (at_dana(presence, joined("jo")), at_dana(presence, joined("kit")))
    rule_out(jo, ["Days abroad", "Income"])
    rule_out(kit, ["Days abroad", "Income", "US stay"])
    expect last_marks(jo) == ["It can be reversed"] and last_marks(kit) == ["It can be reversed"]
    expect jo.texts(css(".ticked li")) == ["Days abroad", "Income"]

    rule_out(jo, [])
    expect jo.is_visible("Tick at least one fact that's stuck.")
    rule_out(jo, ["Income", "Days abroad"])
    expect jo.is_visible("You've already tried those ticks.")
    expect jo.texts(css(".tally")) == ["2 tries left"]

    jo.click("Alter the facts")
    alter(jo, [("US stay", "31")])
    expect jo.texts(css(".try summary")) == ["Try 1 It can be reversed", "Try 2 Full credit"]

    // Jo's ticks were right, so she mistook how they combine. Kit mistook one threshold.
    tab = presence.open_report()
    expect findings(tab) == [
      "US stay: 1 of 2 answers",
      "Days abroad: 0 of 2 answers",
      "Income: 0 of 2 answers",
      "All or any: 1 of 2 answers",
    ]
    expect tab.texts(css(".who")) == ["Go over it with kit."]
    expect tab.texts(css(".logic li"))[0] == "Decided against their own reading 1"
    expect tab.texts(css(".possibility li")) == possible_or_not(altered: 0, ruled_out: 2)
    expect tab.texts(css("figure p")) == List.filled(3, Text("No first try to chart yet"))
  })
}

test "a case that nothing would reverse is finished by ticking just the stuck facts" {
  play(() => {
    (presence, (jo, jo_id)) = (sues_presence([dana(), eli()]), invited("jo"))
    tab = at_eli(presence, jo)
    alter(tab, [("Days abroad", "329"), ("Income", "130,000")])
    expect last_marks(tab) == ["Not reversed", "Out of reach", "Just far enough"]
    rule_out(tab, ["Days abroad", "US stay"])
    expect last_marks(tab) == ["Wrong reason"]
    expect tab.texts(css(".try[open] .explanation"))
      == ["No reversal fits the limits, but the ticks aren't exactly the stuck facts."]
    expect tab.count(css(".worked")) == 0 and not tab.is_visible("A note on Eli.")
    expect jo.open_tab("/").count(css(".revisit")) == 0

    // The numbers are still those of the last try that had any.
    tab.click("Alter the facts")
    expect tab.value("Days abroad") == "329"

    rule_out(tab, ["Days abroad"])
    expect last_marks(tab) == ["Rightly ruled out"] and tab.is_visible("A note on Eli.")
    expect tab.is_visible("Nothing would change the answer")
    expect tab.texts(css(".worked li"))
      == ["Days abroad would need 330 days, and can be at most 329 days."]

    kit = at_eli(presence, joined("kit"))
    alter(kit, [("Income", "130,000")])
    expect last_marks(kit) == ["Not reversed", "Just far enough"]

    work = presence.author.open_tab("/tests/{presence.id}/juniors/{jo_id}")
    expect work.texts(css("article h2 + .badge")) == ["Rightly ruled out"]
    expect work.texts(css(".try summary"))
      == ["Try 1 Not reversed", "Try 2 Wrong reason", "Try 3 Rightly ruled out"]

    results = presence.open_report()
    expect findings(results) == [
      "Days abroad: 1 of 2 answers",
      "Income: 0 of 2 answers",
      "US stay: 0 of 2 answers",
      "All or any: 0 of 2 answers",
    ]
    expect results.texts(css(".possibility li")) == possible_or_not(altered: 2, ruled_out: 0)
    expect case_scores(presence) == [
      "Client|Answers|Right decisions|Solved, first try|Solved, any try|Misunderstood",
      "Eli|2|2|0|1|Days abroad",
    ]
  })
}

test "ruling out rightly at once is solving on the first try, and counts against nothing" {
  play(() => {
    presence = sues_presence([dana(), eli()])
    rule_out(at_eli(presence, joined("jo")), ["Days abroad"])
    expect case_scores(presence)[1] == "Eli|1|1|1|1|"
    expect findings(presence.open_report()).all(it => it.ends_with("0 of 1 answer"))
  })
}

test "under `any`, a tick too many or too few counts against that threshold" {
  play(() => {
    ((sue, _), jo) = (invited("sue", :senior), joined("jo"))
    var definition = accounts_test()
    for edit condition in definition.rule.conditions { condition.threshold *= 1_000 }
    accounts = opened(sue, definition, [
      with_limits(accounts_client("Grace", [250_000, 515_000]), [
        Limits { lowest: 200_000 },
        fixed,
      ]),
      with_limits(accounts_client("Walt", [150_000, 262_000]), [
        Limits { highest: 200_000 },
        Limits { highest: 300_000 },
      ]),
    ])
    accounts.answer(jo, "Grace", [true, true], true, [])
    accounts.answer(jo, "Walt", [false, false], false, [])

    tab = accounts.open_case(jo, "Grace")
    rule_out(tab, ["Year end", "Peak"])
    rule_out(tab, ["Peak"])
    expect tab.texts(css(".try summary")) == ["Try 1 Wrong reason", "Try 2 Rightly ruled out"]
    expect jo.send(Server.practice.rule_out(accounts.id, accounts.id_of("Grace"), [
      true, false,
    ])) fails e and e.message == "You've already finished this case."

    tab.click("Next case")
    rule_out(tab, ["Year end"])
    rule_out(tab, ["Year end", "Peak"])
    expect tab.texts(css(".try summary")) == ["Try 1 Wrong reason", "Try 2 Rightly ruled out"]

    results = accounts.open_report()
    expect findings(results)
      == ["Year end: 1 of 2 answers", "Peak: 1 of 2 answers", "All or any: 0 of 2 answers"]
    expect results.texts(css(".possibility li")) == possible_or_not(altered: 0, ruled_out: 0)
    expect case_scores(accounts)[1..] == ["Grace|1|1|0|1|Year end", "Walt|1|1|0|1|Peak"]

    tab.click("Back to all cases")
    expect tab.texts(css(".stats dt")) == ["Cases finished", "Right decisions", "Solved"]
    expect tab.texts(css(".stats dd")) == ["2 of 2", "2 of 2", "2 of 2"]
    expect tab.texts(css(".revisit p:not(.eyebrow)")) == [
      "Year end: $200,001 meets it, and $200,000 doesn't.",
      "Peak: $300,001 meets it, and $300,000 doesn't.",
    ]
  })
}

// Both of its tabs, after what was shown before the decision.
fn all_shown(junior: TestClient, test_id: Str, client_id: Str) -> Text {
  tab = junior.open_tab("/practice/{test_id}/{client_id}")
  undecided = tab.screen()
  answer(junior, test_id, client_id, [false, false, true], false, [])
  tab.reload()
  altering = tab.screen()
  tab.click("Nothing would change it")
  undecided + altering + tab.screen()
}

test "until the first try, a case that's stuck looks like one that isn't, apart from its limit" {
  play(() => {
    var free = eli()
    free.facts[0].limits.highest = 777
    (id, ids) = open_test(invited("sue", :senior).0, presence_test(), [eli(), free])
    jo = joined("jo")
    (stuck, reversible) = (all_shown(jo, id, ids[0]), all_shown(jo, id, ids[1]))
    expect stuck.replace(ids[0], ids[1]).replace("highest 329", "highest 777") == reversible
  })
}

test "a junior who gives up on a number and rules the case out isn't warned that it's unsaved" {
  play(() => {
    tab = at_eli(sues_presence([dana(), eli()]), joined("jo"))
    alter(tab, [("Days abroad", "330")])
    (fact, verdict) = each(("Income", "Wrong reason"), ("Days abroad", "Rightly ruled out"))
    rule_out(tab, [fact])
    wait(5s)
    expect last_marks(tab) == [verdict] and not tab.has_text(css("body"), "You had typed")
  })
}

test "a ruling counts once, whatever the network does" {
  play(() => {
    tab = at_eli(sues_presence([dana(), eli()]), joined("jo"))
    tab.set_network(each(:lost_request(1), :lost_reply(1), :repeat(5s)))
    rule_out(tab, ["Income"])
    wait(45s)
    expect tab.texts(css(".try summary")) == ["Try 1 Wrong reason"]
    expect not tab.has_text(css("body"), "already")
  })
}
