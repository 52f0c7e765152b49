// A test's form warns before it erases its clients' values.
import test_tabs { BrowserTab, css }
import server/scenarios { wait }
import ../share/eligibility { Condition, max_conditions }
import ./account { sign_in_by_form }
import ./examples { dana, maya }
import ./main { play }
import ./saved_test { SavedTest, sues_presence }
import ./tab_steps { insist_on_saving, warnings, while_away }

with scenarios, test_tabs

fn rows_in(form: BrowserTab) -> Int { form.count(css(".condition")) }

// A warning's first quotation is the fact's saved name.
fn facts_warned_of(form: BrowserTab) -> List<Text> {
  warnings(form).map(it => Text((it.cut_text("“").1 else "").cut_text("”").0))
}

fn add_condition(form: BrowserTab, fact: Str) {
  form.click("Add a condition")
  form.type("Fact {rows_in(form)}", fact)
  form.type("Threshold {rows_in(form)}", "330")
}

test "removing a saved condition is warned of, even once another has its name" {
  play(() => {
    presence = sues_presence([dana()])
    tab = presence.open_form()
    warned: List<Text> = [
      "You've removed “Days abroad”, so saving erases every client's value and limits for it.",
    ]
    tab.click("Remove condition 1")
    expect warnings(tab) == warned
    add_condition(tab, "Days abroad")
    expect warnings(tab) == warned
    tab.reload()
    expect warnings(tab) == warned
    tab.click("Cancel")
    expect presence.client("Dana") == dana()

    tab.click("Edit")
    tab.click("Add a condition")
    tab.click("Remove condition 4")
    expect warnings(tab).is_empty()
  })
}

test "a condition that's added elsewhere while she's away isn't called removed" {
  play(() => {
    presence = sues_presence([dana()])
    tab = presence.open_form()
    tab.click("Remove condition 1")
    take_step(presence, tab, :add_elsewhere(is_away: true), 0)
    expect warnings(tab).size == 1 and warnings(tab)[0].contains("“Days abroad”")
  })
}

test "an unsaved removal and its warning last through a sign-out" {
  play(() => {
    presence = sues_presence([dana(), maya()])
    tab = presence.open_form()
    tab.click("Remove condition 1")
    tab.type("Title", "Presence 2027")
    tab.click("Sign out")
    sign_in_by_form(tab, "sue", "a-password")
    tab.visit("/tests/{presence.id}/edit")
    expect tab.value("Title") == "Presence 2027" and rows_in(tab) == 2
    expect facts_warned_of(tab) == ["Days abroad"]
  })
}

test "the form has one to six conditions, and warns only of the saved ones that have gone" {
  play(() => {
    tab = sues_presence([dana(), maya()]).open_form()
    for _ in 0..3 { tab.click("Add a condition") }
    expect rows_in(tab) == 6 and not tab.is_visible("Add a condition")
    tab.click("Remove condition 6")
    expect tab.is_visible("Add a condition")
    for _ in 0..4 { tab.click("Remove condition 2") }
    expect rows_in(tab) == 1 and tab.count(css(".condition button")) == 0
    expect facts_warned_of(tab) == ["Income", "US stay"]
  })
}

test "the warning shows on a device that can store nothing" {
  play(() => {
    presence = sues_presence([dana()])
    tab = presence.open_form()
    tab.set_storage_full(true)
    tab.click("Remove condition 1")
    expect warnings(tab).size == 1
  })
}

// A row wraps round to one of those that the form has by then.
type Row = Int where 0 <= it <= 3

type Step =
  | remove(Row)
  | replace(Row)
  | rename(Row)
  | new_unit(Row)
  | add
  | add_elsewhere(is_away: Bool)
  | reload

type Steps = List<Step> where it.size <= 6

// `number` is the step's own, and keeps the names apart.
fn take_step(presence: SavedTest, tab: BrowserTab, step: Step, number: Int) {
  rows = rows_in(tab)

  // A test with too many conditions is refused, and the form may not yet show those added
  // elsewhere.
  has_room = rows + (presence.conditions().size - 3) < max_conditions
  match step {
    :remove(row) => if rows > 1 { tab.click("Remove condition {row % rows + 1}") }
    :replace(row) => if has_room {
      add_condition(tab, tab.value("Fact {row % rows + 1}"))
      tab.click("Remove condition {row % rows + 1}")
    }
    :rename(row) => tab.type("Fact {row % rows + 1}", "Renamed {number}")
    :new_unit(row) =>
      tab.type("Unit {row % rows + 1}", if number % 2 == 0 { "years" } else { "days" })
    :add => if has_room { add_condition(tab, "Added {number}") }
    :add_elsewhere(is_away) => if has_room {
      while_away(tab, if is_away { :on_another_screen } else { :watching }, () => {
        added = Condition { id: 4 + number, fact: "Theirs {number}", threshold: 5 }
        presence.edit_rule((edit rule) => rule.conditions.push(added))
        presence.edit_client("Dana", (edit details) => {
          details.facts[details.facts.size - 1].value = 7
        })
      })
    }
    :reload => tab.reload()
  }

  wait(2s)
}

test "the form warns of just the facts whose values are erased by saving it" (steps: Steps) {
  set_time_limit(5m)
  play(() => {
    presence = sues_presence([dana()])
    tab = presence.open_form()
    for number, step in steps { take_step(presence, tab, step, number) }
    (conditions, before) = (presence.conditions(), presence.client("Dana").facts)

    warned = facts_warned_of(tab)

    // The first press may stop to point out what was added elsewhere.
    insist_on_saving(tab, presses: 2)
    expect not tab.is_visible("Save")

    after = presence.client("Dana").facts
    erased = List.filled_by(before.size, i => i).filter(i => not after.has(before[i]))
    expect warned.sorted() == erased.map(i => Text(conditions[i].fact)).sorted()
  })
}
