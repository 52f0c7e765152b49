// What a junior and a senior are told when a junior says that nothing would change a result.
import test_tabs { BrowserTab, css }
import server/scenarios { TestClient, wait }
import ./account { joined }
import ./examples { answer, dana, eli, open_test, presence_test }
import ./main { play }
import ./people { invited }

with scenarios, test_tabs

data Scene { sue: TestClient, test_id: Text, dana_id: Text, eli_id: Text }

fn set_up() -> Scene {
  (sue, _) = invited("sue", :senior)
  (test_id, ids) = open_test(sue, presence_test(), [dana(), eli()])
  Scene { sue, test_id, dana_id: ids[0], eli_id: ids[1] }
}

// These return the tab of a junior who has just decided the case rightly.
fn Scene.at_dana(self, junior: TestClient) -> BrowserTab {
  answer(junior, @test_id, @dana_id, [true, true, true], true, [])
  junior.open_tab("/practice/{@test_id}/{@dana_id}")
}

fn Scene.at_eli(self, junior: TestClient) -> BrowserTab {
  answer(junior, @test_id, @eli_id, [false, false, true], false, [])
  junior.open_tab("/practice/{@test_id}/{@eli_id}")
}

fn rule_out(tab: BrowserTab, facts: [Str]) {
  tab.click("Nothing would change it")
  for fact in facts { tab.click("{fact}: stuck") }
  tab.click("Rule it out")
}

fn alter(tab: BrowserTab, entries: [(Str, Str)]) {
  tab.click("Alter the facts")
  for (fact, value) in entries { tab.type(fact, value) }
  tab.click("Check my reversal")
}

fn last_marks(tab: BrowserTab) -> List<Text> { tab.texts(css(".try[open] .badge")) }

test "ruling out a case that can be reversed costs a try, but not twice for the same ticks" {
  play(() => {
    scene = set_up()
    (jo, kit) = (scene.at_dana(joined("jo")), scene.at_dana(joined("kit")))
    rule_out(jo, ["Days abroad", "Income"])
    rule_out(kit, ["Days abroad", "Income", "US stay"])
    expect last_marks(jo) == ["It can be reversed"] and last_marks(kit) == ["It can be reversed"]
    expect jo.texts(css(".ticked li")) == ["Days abroad", "Income"]

    rule_out(jo, [])
    expect jo.is_visible("Tick at least one fact that's stuck.")
    rule_out(jo, ["Income", "Days abroad"])
    expect jo.is_visible("You've already tried those ticks.")
    expect jo.texts(css(".tally")) == ["2 tries left"]

    alter(jo, [("US stay", "31")])
    expect jo.texts(css(".try summary")) == ["Try 1 It can be reversed", "Try 2 Full credit"]
  })
}

test "a case that nothing would reverse is finished by ticking just the stuck facts" {
  play(() => {
    (scene, (jo, jo_id)) = (set_up(), invited("jo"))
    tab = scene.at_eli(jo)
    alter(tab, [("Days abroad", "329"), ("Income", "130,000")])
    expect last_marks(tab) == ["Not reversed", "Out of reach", "Just far enough"]
    rule_out(tab, ["Days abroad", "US stay"])
    expect last_marks(tab) == ["Wrong reason"]
    expect tab.texts(css(".try[open] .explanation"))
      == ["No reversal fits the limits, but the ticks aren't exactly the stuck facts."]
    expect tab.count(css(".worked")) == 0 and not tab.is_visible("A note on Eli.")
    expect jo.open_tab("/").count(css(".revisit")) == 0

    // The numbers are still those of the last try that had any.
    tab.click("Alter the facts")
    expect tab.value("Days abroad") == "329"

    rule_out(tab, ["Days abroad"])
    expect last_marks(tab) == ["Rightly ruled out"] and tab.is_visible("A note on Eli.")
    expect tab.is_visible("Nothing would change the answer")
    expect tab.texts(css(".worked li"))
      == ["Days abroad would need 330 days, and can be at most 329 days."]

    kit = scene.at_eli(joined("kit"))
    alter(kit, [("Income", "130,000")])
    expect last_marks(kit) == ["Not reversed", "Just far enough"]

    work = scene.sue.open_tab("/tests/{scene.test_id}/juniors/{jo_id}")
    expect work.texts(css("article h2 + .badge")) == ["Rightly ruled out"]
    expect work.texts(css(".try summary"))
      == ["Try 1 Not reversed", "Try 2 Wrong reason", "Try 3 Rightly ruled out"]
  })
}

// Both of its tabs, after what was shown before the decision.
fn all_shown(junior: TestClient, test_id: Str, client_id: Str) -> Text {
  tab = junior.open_tab("/practice/{test_id}/{client_id}")
  undecided = tab.screen()
  answer(junior, test_id, client_id, [false, false, true], false, [])
  tab.reload()
  altering = tab.screen()
  tab.click("Nothing would change it")
  undecided + altering + tab.screen()
}

test "until the first try, a case that's stuck looks like one that isn't, apart from its limit" {
  play(() => {
    var free = eli()
    free.facts[0].limits.highest = 777
    (id, ids) = open_test(invited("sue", :senior).0, presence_test(), [eli(), free])
    jo = joined("jo")
    (stuck, reversible) = (all_shown(jo, id, ids[0]), all_shown(jo, id, ids[1]))
    expect stuck.replace(ids[0], ids[1]).replace("highest 329", "highest 777") == reversible
  })
}

test "a look at the other form loses nothing that's been entered" {
  play(() => {
    tab = set_up().at_eli(joined("jo"))
    tab.type("Income", "5")
    tab.click("Nothing would change it")
    tab.click("Income: stuck")
    tab.click("Alter the facts")
    expect tab.value("Income") == "5"
    tab.click("Nothing would change it")
    expect tab.is_checked("Income: stuck")
  })
}

test "a ruling counts once, whatever the network does" {
  play(() => {
    tab = set_up().at_eli(joined("jo"))
    tab.set_network(each(:lost_request(1), :lost_reply(1), :repeat(5s)))
    rule_out(tab, ["Income"])
    wait(45s)
    expect tab.texts(css(".try summary")) == ["Try 1 Wrong reason"]
    expect not tab.has_text(css("body"), "already")
  })
}
