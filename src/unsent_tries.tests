// A try that a junior hasn't sent comes back whole or not at all, and only to her.
import test_tabs { BrowserTab, css }
import server/scenarios { TestClient, wait }
import ../share/eligibility { Amount }
import ./account { joined, sign_in_by_form }
import ./clients { Details }
import ./examples { dana, maya }
import ./main { play }
import ./practice
import ./saved_test { SavedTest, sues_presence }
import ./tab_steps { Absence, alter, leave_and_return, rule_out, ways_to_return, while_away }

with scenarios, test_tabs

// Has a junior decide the case of Maya or Dana, and returns their tab at the form for a try.
fn at_the_form(presence: SavedTest, junior: TestClient, name: Str) -> BrowserTab {
  presence.answer(junior, name, [true, true, true], true, [])
  presence.open_case(junior, name)
}

fn jo_at(client: Details) -> BrowserTab {
  at_the_form(sues_presence([client]), joined("jo"), client.name)
}

const facts: List<Text> = ["Days abroad", "Income", "US stay"]

fn numbers(tab: BrowserTab) -> List<Text> { facts.map(fact => tab.value(fact)) }
fn ticks(tab: BrowserTab) -> List<Bool> { facts.map(fact => tab.is_checked("{fact}: stuck")) }
fn marks(tab: BrowserTab) -> List<Text> { tab.texts(css(".try summary")) }

fn after_a_first_try() -> BrowserTab {
  tab = jo_at(maya())
  alter(tab, [("Income", "100,000")])
  tab
}

test "a fact that was put back stays so, beside one that was typed, and earns full credit" {
  play(() => {
    (tab, types_first) = (after_a_first_try(), each(false, true))
    if types_first { tab.type("Days abroad", "329") }
    tab.click("Put back Income")
    if not types_first { tab.type("Days abroad", "329") }
    leave_and_return(tab, each(ways_to_return))
    expect numbers(tab) == ["329", "90000", "10"]
    tab.click("Check my reversal")
    expect marks(tab) == ["Try 1 Not reversed", "Try 2 Full credit"]
  })
}

test "a fact that was put back stays so, though nothing was typed" {
  play(() => {
    tab = after_a_first_try()
    tab.click("Put back Income")
    leave_and_return(tab, each(ways_to_return))
    expect numbers(tab) == ["340", "90000", "10"]
  })
}

test "a ruling comes back with its ticks, until she switches to altering the facts" {
  play(() => {
    tab = jo_at(dana())
    tab.click("Nothing would change it")
    tab.click("Days abroad: stuck")
    leave_and_return(tab, each(ways_to_return))
    expect tab.is_visible("Rule it out") and ticks(tab) == [true, false, false]
    expect tab.texts(css(".tally")) == ["3 tries left"]
    tab.click("Alter the facts")
    tab.click("Nothing would change it")
    expect ticks(tab) == [false, false, false]
  })
}

test "it's still there when she next signs in" {
  play(() => {
    tab = jo_at(maya())
    tab.type("Days abroad", "329")
    tab.click("Sign out")
    sign_in_by_form(tab, "jo", "a-password")
    tab.click("Maya")
    expect numbers(tab) == ["329", "90000", "10"]
    tab.click("Check my reversal")
    expect marks(tab) == ["Try 1 Full credit"]
  })
}

test "the next junior at the same browser is shown nothing of it" {
  play(() => {
    presence = sues_presence([maya()])
    presence.answer(joined("kit"), "Maya", [true, true, true], true, [])
    tab = at_the_form(presence, joined("jo"), "Maya")
    tab.type("Days abroad", "329")
    tab.click("Sign out")
    sign_in_by_form(tab, "kit", "a-password")
    expect not tab.screen().contains("329")
    tab.visit("/practice/{presence.id}/{presence.id_of("Maya")}")
    expect numbers(tab) == ["340", "90000", "10"] and not tab.screen().contains("329")
  })
}

const unsaved = "You typed this earlier, and it hasn't been saved."
const lost = "This device couldn't keep your unsent try, so none of it has come back."

test "a try that the device couldn't store doesn't come back in part, and she's told" {
  play(() => {
    tab = after_a_first_try()
    if each(true, false) { tab.type("Days abroad", "329") }
    tab.set_storage_full(true)
    tab.click("Put back Income")
    leave_and_return(tab, :on_another_screen)
    expect tab.value("Income") == "90000" and not tab.is_visible(lost)
    tab.reload()
    expect numbers(tab) == ["340", "100000", "10"] and tab.is_visible(lost)
    alter(tab, [("US stay", "31")])
    expect marks(tab).size == 2 and not tab.is_visible(lost)
  })
}

test "if that try has been spent elsewhere, her numbers are listed and not put back" {
  play(() => {
    (presence, jo) = (sues_presence([maya()]), joined("jo"))
    tab = at_the_form(presence, jo, "Maya")
    tab.type("Days abroad", "329")
    jo.send(Server.practice.try_reversal(presence.id, presence.id_of("Maya"), [340, 100_000, 10]))
    wait(5s)
    leave_and_return(tab, each(ways_to_return))
    expect numbers(tab) == ["340", "100000", "10"]
    expect tab.is_visible(unsaved) and tab.is_visible("329")
  })
}

test "her numbers are listed while the test is closed, and are put back once it opens again" {
  play(() => {
    presence = sues_presence([maya()])
    tab = at_the_form(presence, joined("jo"), "Maya")
    tab.type("Days abroad", "329")
    while_away(tab, :reloading, () => presence.set_open(false))
    expect tab.is_visible("This test is closed. You can read your work, but can't add to it.")
    expect tab.is_visible(unsaved) and tab.is_visible("329")
    expect not tab.is_visible("Check my reversal")

    while_away(tab, :reloading, () => presence.set_open(true))
    expect numbers(tab) == ["329", "90000", "10"]
    expect tab.texts(css(".tally")) == ["1 fact changed · 3 tries left"]
  })
}

test "a new tab opens on the kind of her last try, and keeps the last numbers that she sent" {
  play(() => {
    (presence, jo) = (sues_presence([maya()]), joined("jo"))
    first_tab = at_the_form(presence, jo, "Maya")
    alter(first_tab, [("Days abroad", "335")])
    rule_out(first_tab, ["Income"])
    expect marks(first_tab) == ["Try 1 Not reversed", "Try 2 It can be reversed"]

    tab = presence.open_case(jo, "Maya")
    expect tab.texts(css(`[role="tab"][aria-selected="true"]`)) == ["Nothing would change it"]
    expect ticks(tab) == [false, false, false] and tab.texts(css(".tally")) == ["1 try left"]
    tab.click("Alter the facts")
    expect numbers(tab) == ["335", "90000", "10"]
  })
}

test "a try that was sent doesn't come back, whether or not it finished the case" {
  play(() => {
    tab = jo_at(maya())
    alter(tab, [("Days abroad", each("329", "328"))])
    expect not tab.is_visible(unsaved)
    leave_and_return(tab, each(ways_to_return))
    expect marks(tab).size == 1 and not tab.is_visible(unsaved)
  })
}

test "switching drops a refusal along with what was refused" {
  play(() => {
    tab = jo_at(maya())
    tab.click("Check my reversal")
    expect tab.is_visible("Change at least one fact.")
    tab.click("Nothing would change it")
    expect not tab.is_visible("Change at least one fact.")
  })
}

type Place = Int where 0 <= it <= 2

// None of these solves Maya's case, so only a third try finishes it. The last two aren't amounts.
table Entry | typed: Str {
  low       | "7"
  high      | "100,000"
  blank     | ""
  mistyped  | "32x"
}

type Return = Absence where ways_to_return.has(it)

// `enter` types in a fact's field, or presses its box if she's ruling the case out.
type Step = enter(Place, Entry) | put_back(Place) | switch | send | leave(Return)
type Steps = List<Step> where it.size <= 12

// What her form should have. `start` has the numbers of her last try that had any.
data Model {
  is_ruling: Bool = false,
  start: List<Amount> = [340, 90_000, 10],
  typed: List<Text> = ["340", "90000", "10"],
  ticks: List<Bool> = [false, false, false],
  sent: List<Text> = [],
}

fn Model.drop_unsent(edit self) {
  @typed = @start.map(it => "{it}")
  @ticks = [false, false, false]
}

fn Model.amounts(self) -> List<Amount> {
  @typed.filter_map(text => Amount.of(try text.replace(",", "").to_int()))
}

// A try that the form or the server refuses stays as it is.
fn Model.send(edit self) {
  is_whole = if @is_ruling {
    @ticks.has(true)
  } else {
    @amounts().size == 3 and @amounts() != [340, 90_000, 10]
  }

  attempt: Text = if @is_ruling { "{@ticks}" } else { "{@amounts()}" }
  if not is_whole or @sent.has(attempt) { return }
  @sent.push(attempt)
  if not @is_ruling { @start = @amounts() }
  @drop_unsent()
}

fn take_step(tab: BrowserTab, edit model: Model, step: Step) {
  match step {
    :enter(at, _) if model.is_ruling => {
      tab.click("{facts[at]}: stuck")
      model.ticks[at] = not model.ticks[at]
    }
    :enter(at, entry) => {
      tab.type(facts[at], entry.typed)
      model.typed[at] = entry.typed
    }
    :put_back(at) => if not model.is_ruling and tab.is_enabled("Put back {facts[at]}") {
      tab.click("Put back {facts[at]}")
      model.typed[at] = Model {}.typed[at]
    }
    :switch => {
      tab.click(if model.is_ruling { "Alter the facts" } else { "Nothing would change it" })
      model.is_ruling = not model.is_ruling
      model.drop_unsent()
    }
    :send => if model.sent.size < 2 {
      tab.click(if model.is_ruling { "Rule it out" } else { "Check my reversal" })
      model.send()
    }
    :leave(absence) => leave_and_return(tab, absence)
  }
}

test "whatever she does, leaving and coming back changes nothing in her form" (
  steps: Steps,
  last: Return,
) {
  set_time_limit(5m)
  play(() => {
    tab = jo_at(maya())
    var model = Model {}
    for step in steps + [Step.leave(last)] {
      take_step(tab, edit model, step)
      expect marks(tab).size == model.sent.size
      expect tab.is_visible("Rule it out") == model.is_ruling
      expect if model.is_ruling { ticks(tab) == model.ticks } else { numbers(tab) == model.typed }
    }
  })
}
