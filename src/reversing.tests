// What the page tells a junior about their tries at a reversal.
import test_tabs { BrowserTab, css }
import server/scenarios { wait }
import ../share/eligibility { Amount }
import ./account { joined }
import ./examples { presence_client }
import ./main { play }
import ./saved_test { sues_presence }
import ./tab_steps { alter }

with scenarios, test_tabs

// Returns the tab of a junior who has decided the case of a client with these facts.
fn after_deciding(facts: [Amount]) -> BrowserTab {
  (presence, jo) = (sues_presence([presence_client("Mia", facts)]), joined("jo"))
  presence.answer(jo, "Mia", [true, true, true], true, [])
  presence.open_case(jo, "Mia")
}

fn explanation(tab: BrowserTab) -> List<Text> { tab.texts(css(".try[open] .explanation")) }
fn moves(tab: BrowserTab) -> List<Text> { tab.texts(css(".try[open] .moved > p")) }

test "a junior falls short, then overshoots, and then earns full credit" {
  play(() => {
    tab = after_deciding([300, 90_000, 40])
    expect tab.has_text(css(".goal"), "so that Mia qualifies.")
    alter(tab, [("Days abroad", "330"), ("US stay", "31")])
    expect explanation(tab) == ["On these facts the client still doesn't qualify."]
    expect moves(tab) == ["Days abroad Just far enough", "US stay Not far enough"]
    expect tab.texts(css(".tally")) == ["2 facts changed · 2 tries left"]

    alter(tab, [("US stay", "29"), ("Income", "80,000")])
    expect explanation(tab) == [
      "The reversal worked: the client now qualifies. It changed 3 facts, where 2 would do. A nearer number would have worked.",
    ]
    expect moves(tab)
      == ["Days abroad Just far enough", "Income Should have stayed", "US stay Too far"]
    expect tab.count(css(".worked")) == 0

    tab.click("Put back Income")
    alter(tab, [("US stay", "30")])
    expect tab.texts(css(".try summary"))
      == ["Try 1 Not reversed", "Try 2 Changed too much", "Try 3 Full credit"]
    expect tab.texts(css(".worked li"))
      == ["Days abroad: 300 days → 330 days", "US stay: 40 days → 30 days"]
    expect tab.is_visible("A note on Mia.") and not tab.is_visible("Check my reversal")
  })
}

test "a junior is told when one change isn't enough" {
  play(() => {
    tab = after_deciding([300, 90_000, 40])
    alter(tab, [("Days abroad", "330")])
    expect explanation(tab)
      == ["On these facts the client still doesn't qualify. Another fact has to change too."]
  })
}

test "two exact changes are too many when one would do" {
  play(() => {
    tab = after_deciding([340, 90_000, 10])
    expect tab.has_text(css(".goal"), "so that Mia doesn't qualify.")
    alter(tab, [("Days abroad", "329"), ("Income", "130001")])
    expect explanation(tab) == [
      "The reversal worked: the client now doesn't qualify. It changed 2 facts, where 1 would do.",
    ]
  })
}

test "the number line puts each value on its side of the threshold" {
  play(() => {
    tab = after_deciding([300, 90_000, 10])
    alter(tab, [("Days abroad", "330")])
    expect tab.texts(css(".number-line .side")) == ["Not met", "Met"]
    expect tab.texts(css(".point")) == ["from 300 days", "to 330 days"]
    expect tab.attribute(css(".point.from"), "style") == "left: 20%;"
    expect tab.attribute(css(".point.to"), "style") == "left: 52%;"
  })
}

test "for an upper limit, the number line is met on its low side" {
  play(() => {
    tab = after_deciding([340, 90_000, 40])
    alter(tab, [("US stay", "30")])
    expect tab.texts(css(".number-line .side")) == ["Met", "Not met"]
    expect tab.attribute(css(".point.to"), "style") == "left: 48%;"
  })
}

test "a slip at the keyboard costs no try" {
  play(() => {
    tab = after_deciding([300, 90_000, 10])
    (typed, message) =
      each(("300", "Change at least one fact."), ("329.5", "Enter a whole number."))
    alter(tab, [("Days abroad", typed)])
    expect tab.has_text(css("form"), message) and tab.has_text(css(".tally"), "3 tries left")
  })
}

test "a try counts once, whatever the network does" {
  play(() => {
    tab = after_deciding([300, 90_000, 10])
    tab.set_network(each(:lost_request(1), :lost_reply(1), :repeat(5s)))
    alter(tab, [("Days abroad", "331")])
    wait(45s)
    expect tab.texts(css(".try summary")) == ["Try 1 Changed too much"]
    expect not tab.has_text(css("body"), "already")
  })
}
