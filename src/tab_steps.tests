// What the scenes do in a tab, and read back from it.
import test_tabs { BrowserTab, css }

// ## Leaving a form

// The page hears of what happens meanwhile only if she's `watching` or `reloading`.
pub type Absence =
  | watching
  | reloading
  | hidden
  | offline
  | offline_then_reloading
  | on_another_screen

// These draw the form afresh, so what was typed has to be brought back.
pub const ways_to_return: List<Absence> = [:reloading, :on_another_screen]

// Leaves the form while `meanwhile` runs, and then comes back to it.
pub fn while_away(tab: BrowserTab, absence: Absence, meanwhile: fn()) {
  match absence {
    :watching | :reloading => {}
    :hidden => tab.hide()
    :offline | :offline_then_reloading => tab.set_network(:offline)
    :on_another_screen => tab.click(if tab.is_visible("People") { "People" } else { "All cases" })
  }

  meanwhile()
  match absence {
    :watching | :reloading => {}
    :hidden => tab.show()
    :offline | :offline_then_reloading => tab.set_network(:ok)
    :on_another_screen => tab.back()
  }

  if absence is :reloading | :offline_then_reloading { tab.reload() }
}

pub fn leave_and_return(tab: BrowserTab, absence: Absence) {
  while_away(tab, absence, () => {})
}

// ## A junior's tries

// Types each value in its fact's field, and sends the try. The form has to be on "Alter the facts".
pub fn alter(tab: BrowserTab, entries: [(Str, Str)]) {
  for (fact, value) in entries { tab.type(fact, value) }
  tab.click("Check my reversal")
}

pub fn rule_out(tab: BrowserTab, facts: [Str]) {
  tab.click("Nothing would change it")
  for fact in facts { tab.click("{fact}: stuck") }
  tab.click("Rule it out")
}

// ## A senior's forms

// Gives what a client's form has for each fact, as in "10 [5..31]", "10 [..]" or "340 [fixed]".
pub fn facts_in(form: BrowserTab, facts: [Str]) -> List<Text> {
  facts.map(fact => {
    if form.is_checked("{fact}: can't change") { return "{form.value(fact)} [fixed]" }
    "{form.value(fact)} [{form.value("{fact}: lowest")}..{form.value("{fact}: highest")}]"
  })
}

pub fn warnings(form: BrowserTab) -> List<Text> { form.texts(css("form .alert.warning")) }

// A form that edits something stops at Save to ask about someone else's changes. This presses Save
// up to `presses` times, and gives `answer` to every question that's raised.
pub fn insist_on_saving(form: BrowserTab, presses: Int, answer: Str = "Keep mine") {
  save = css("form button.primary")
  for _ in 0..presses {
    if not form.is_visible(save) { return }
    form.click(save)
    answer_every_question(form, answer)
  }
}

// A click has to match one button, so each is picked out by its place in the form or in a fact's
// row. An answered question leaves the page, so this goes from the last place to the first.
fn answer_every_question(form: BrowserTab, answer: Str) {
  rows = List.filled_by(form.count(css(".fact-fields")), i => ".fact-fields:nth-child({i + 1})")
  for parent in [Text("form")] + rows {
    for place in reverse 1..=form.count(css("{parent} > *")) {
      button = css("{parent} > :nth-child({place}) button", text: answer)
      while form.count(button) == 1 { form.click(button) }
    }
  }

  expect not form.is_visible(answer)
}

// ## The report

// Each card's fact, and how often it was misunderstood.
pub fn findings(report: BrowserTab) -> List<Text> {
  (titles, shares) = (report.texts(css(".finding h3")), report.texts(css(".share strong")))
  List.filled_by(shares.size, i => "{titles[i].cut(':').0}: {shares[i]}")
}
