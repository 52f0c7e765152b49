// A copy's form, while other things happen around it.
import calls { Seen }
import test_tabs { BrowserTab, css }
import server/scenarios { wait }
import ../share/limits { Limits }
import ./clients
import ./copying_helpers { copy_dana, not_carried_over, three_tests, words_in }
import ./examples { dana, presence_client }
import ./main { play }
import ./saved_test { SavedTest }
import ./tab_steps { facts_in, leave_and_return, ways_to_return }

with scenarios, test_tabs

type Change = edited | removed | test_deleted | unit_changed

fn change_the_original(presence: SavedTest, change: Change) {
  sue = presence.author
  match change {
    :edited => presence.edit_client("Dana", (edit details) => {
      details = presence_client("Dee", [1, 2, 3])
    })
    :removed =>
      sue.send(Server.clients.remove(presence.id, presence.id_of("Dana"), Seen.of(dana())))
    :test_deleted => sue.send(examples.deleting(sue, presence.id))
    :unit_changed => presence.edit_rule((edit rule) => { rule.conditions[0].unit = :months })
  }
}

fn next_years_facts(form: BrowserTab) -> List<Text> {
  facts_in(form, ["US Stay", "Income", "Days abroad"])
}

test "nothing that's done to the original changes a form that's open" {
  play(() => {
    (presence, _, wealth) = three_tests()
    has_begun = each(true, false)
    tab = copy_dana(presence, to: wealth)
    if has_begun { tab.type("Net worth", "5") }
    change_the_original(presence, each(Change.all))
    wait(5s)
    expect not_carried_over(tab) == ["Days abroad", "US stay"]
    if not has_begun { tab.type("Net worth", "5") }
    tab.click("Save the client")
    saved = wealth.clients()[1]
    expect (saved.name, saved.story) == ("Dana", "Dana lives in Oslo.")
    expect saved.facts.map(it => (it.value, it.limits))
      == [(5, Limits {}), (90_000, Limits { highest: 130_000 })]
  })
}

test "a form that's opened again has the original as they now are" {
  play(() => {
    (presence, next_year, _) = three_tests()
    tab = copy_dana(presence, to: next_year)
    tab.back()
    change_the_original(presence, :edited)
    wait(5s)
    tab.click("Dee: Copy to…")
    tab.click("Next year")
    expect tab.value("Name") == "Dee" and next_years_facts(tab) == ["3 [..]", "2 [..]", "1 [..]"]
  })
}

test "a form that's opened once the original has gone says so, and is blank" {
  play(() => {
    (presence, next_year, _) = three_tests()
    tab = copy_dana(presence, to: next_year)
    change_the_original(presence, each(Change.removed, :test_deleted))
    tab.reload()
    expect tab.is_visible("The original has been removed, so nothing was copied.")
    expect words_in(tab) == ["", "", ""] and next_years_facts(tab) == [" [..]", " [..]", " [..]"]
  })
}

test "what she has changed or cleared is still so after a reload, or a look at another screen" {
  play(() => {
    (presence, next_year, _) = three_tests()
    tab = copy_dana(presence, to: next_year)
    tab.type("Story", "")
    tab.type("Teaching note", "Mind the new limit.")
    tab.type("US Stay: highest", "")
    tab.type("Income", "125000")
    tab.click("Days abroad: can't change")
    tab.type("Days abroad: lowest", "300")
    leave_and_return(tab, each(ways_to_return))
    expect words_in(tab) == ["Dana", "", "Mind the new limit."]
    expect next_years_facts(tab) == ["10 [..]", "125000 [..130000]", "340 [300..]"]
  })
}

test "what's typed for one copy doesn't turn up in another, or in a blank form" {
  play(() => {
    (presence, next_year, _) = three_tests()
    _ = presence.author.send(Server.clients.add(presence.id, presence_client("Lee", [1, 2, 3])))
    tab = copy_dana(presence, to: next_year)
    tab.type("Teaching note", "About Dana.")
    tab.back()
    tab.click("Lee: Copy to…")
    tab.click("Next year")
    expect words_in(tab) == ["Lee", "", ""]
    tab.visit("/tests/{next_year.id}/new-client")
    expect words_in(tab) == ["", "", ""] and next_years_facts(tab) == [" [..]", " [..]", " [..]"]
  })
}

test "days that came across aren't saved as months if the chosen test changes meanwhile" {
  play(() => {
    (presence, next_year, _) = three_tests()
    has_heard = each(true, false)
    tab = copy_dana(presence, to: next_year)
    if each(true, false) { tab.type("Teaching note", "She has begun.") }
    if not has_heard {
      tab.set_network(:late_request(10s))
      tab.click("Save the client")
    }

    next_year.edit_rule((edit rule) => { rule.conditions[2].unit = :months })
    wait(1m)
    if has_heard {
      expect next_years_facts(tab) == ["10 [..31]", "90000 [..130000]", " [..]"]
      tab.type("Days abroad", "11")
      tab.click("Save the client")
    }

    saved = next_year.clients()[0].facts
    expect saved.map(it => it.value) == [10, 90_000, if has_heard { 11 } else { none }]
    expect saved[2].limits == Limits {}
  })
}

test "two seniors copy one client at once, and a lost reply saves no second copy" {
  play(() => {
    (presence, next_year, wealth) = three_tests()
    sues = copy_dana(presence, to: next_year)
    sams = copy_dana(presence, to: wealth)
    sams.type("Net worth", "5")
    sues.set_network(:lost_reply(1))
    sues.click("Save the client")
    sams.click("Save the client")
    wait(1m)
    expect sues.texts(css(".client h3")) == ["Dana"]
    expect sams.texts(css(".client h3")) == ["Walt", "Dana"]
    expect presence.clients() == [dana()]
  })
}

test "a form goes on holding the original while its copy is saved, in case that's removed" {
  play(() => {
    (presence, next_year, _) = three_tests()
    tab = copy_dana(presence, to: next_year)
    other = presence.author.open_tab(tab.address())
    tab.click("Save the client")
    change_the_original(presence, :edited)
    wait(5s)
    expect not other.is_visible("Save the client")
    tab.click("Remove Dana")
    tab.click("Remove")
    wait(5s)
    expect other.value("Name") == "Dana"
    expect next_years_facts(other) == ["10 [..31]", "90000 [..130000]", "340 [fixed]"]
  })
}
