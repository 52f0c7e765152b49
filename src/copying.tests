// A senior uses a client under another test.
import calls { Seen }
import test_tabs { css }
import server/scenarios { TestClient }
import ../share/eligibility { Condition }
import ./account { joined, signed_in }
import ./clients
import ./copying_helpers { copy_dana, not_carried_over, three_tests, words_in }
import ./examples { dana }
import ./main { play }
import ./results
import ./saved_test { SavedTest }
import ./tab_steps { facts_in }

with scenarios, test_tabs

fn offered(senior: TestClient, from: SavedTest, name: Str) -> List<Text> {
  tab = senior.open_tab("/tests/{from.id}")
  tab.click("{name}: Copy to…")
  titles = tab.texts(css("dialog a"))
  expect tab.is_visible("There's no other test that you can add a client to.") == titles.is_empty()
  tab.click("Close")
  expect tab.count(css("dialog")) == 0
  titles
}

test "a senior is offered the other tests that she may add a client to, newest first" {
  play(() => {
    (presence, _, wealth) = three_tests()
    expect offered(presence.author, presence, "Dana") == ["Next year"]
    expect offered(wealth.author, presence, "Dana") == ["Wealth"]
    expect offered(signed_in("admin"), presence, "Dana") == ["Wealth", "Next year"]
    expect offered(wealth.author, wealth, "Walt").is_empty()
  })
}

test "a test that's frozen, or has been closed, is offered too" {
  play(() => {
    (presence, _, wealth) = three_tests()
    presence.answer(joined("jo"), "Dana", [true, true, true], true, [])
    expect offered(presence.author, wealth, "Walt") == ["Next year", "Presence"]
    presence.set_open(false)
    expect offered(presence.author, wealth, "Walt") == ["Next year", "Presence"]
  })
}

test "on a phone, every fact comes across with its limits, whatever its order or its capitals" {
  play(() => {
    (presence, _, _) = three_tests()
    tab = presence.author.open_tab("/tests/{presence.id}")
    tab.resize(390, 800)
    tab.click("Dana: Copy to…")
    tab.click("Next year")
    expect words_in(tab) == ["Dana", "Dana lives in Oslo.", ""]
    expect facts_in(tab, ["US Stay", "Income", "Days abroad"])
      == ["10 [..31]", "90000 [..130000]", "340 [fixed]"]
    expect not_carried_over(tab).is_empty()

    tab.click("Save the client")
    expect tab.texts(css("h1")) == ["Next year"] and tab.texts(css(".result")) == ["Qualifies"]
    expect tab.texts(css(".facts li")) == [
      "US Stay Highest 31 days 10 days Met",
      "Income Highest $130,000 $90,000 Met",
      "Days abroad Can't change 340 days Met",
    ]
    expect tab.texts(css(".worked li")) == ["Income: $90,000 → $120,001"]
  })
}

test "a fact that's new is blank, and those that had a value and no place are named" {
  play(() => {
    (presence, _, wealth) = three_tests()
    if each(false, true) {
      // Dana's own test gains a net worth, which she then lacks.
      presence.edit_rule((edit rule) => rule.conditions.push(Condition {
        id: 4,
        fact: "Net worth",
        comparison: :at_most,
        threshold: 5_000_000,
        unit: :dollars,
      }))
    }

    tab = copy_dana(presence, to: wealth)
    expect facts_in(tab, ["Net worth", "Income"]) == [" [..]", "90000 [..130000]"]
    expect not_carried_over(tab) == ["Days abroad", "US stay"]
    tab.click("Save the client")
    expect wealth.clients().size == 1

    tab.type("Net worth", "1,500,000")
    tab.click("Save the client")
    expect tab.texts(css(".client h3")) == ["Walt", "Dana"]
    expect tab.texts(css(".client:last-child .result")) == ["Doesn't qualify"]
    expect tab.texts(css(".client:last-child .worked li")) == ["Net worth: $1,500,000 → $2,000,000"]
  })
}

test "days don't come across as months" {
  play(() => {
    (presence, next_year, _) = three_tests()
    next_year.edit_rule((edit rule) => { rule.conditions[2].unit = :months })
    tab = copy_dana(presence, to: next_year)
    expect facts_in(tab, ["US Stay", "Income", "Days abroad"])
      == ["10 [..31]", "90000 [..130000]", " [..]"]
    expect not_carried_over(tab) == ["Days abroad"]
  })
}

test "a frozen client's copy has none of their attempts, and isn't frozen" {
  play(() => {
    (presence, _, wealth) = three_tests()
    jo = joined("jo")
    wealth.answer(jo, "Walt", [true, false], true, [])
    presence.answer(jo, "Dana", [true, true, true], true, [[340, 90_000, 31]])
    answered = [presence.id, wealth.id]
    reports = answered.map(id => presence.author.send(Server.results.report(id)))

    tab = copy_dana(presence, to: wealth)
    tab.type("Net worth", "1,500,000")
    tab.click("Save the client")
    practice = jo.open_tab("/")
    expect practice.texts(css("article h2")) == ["Presence", "Wealth"]
    expect practice.texts(css(".case-row"))
      == ["Dana Full credit", "Walt Under way", "Dana Not begun"]
    expect answered.map(id => presence.author.send(Server.results.report(id))) == reports

    tab.click("Edit Dana")
    tab.type("Income", "95,000")
    tab.click("Save the client")
    expect wealth.clients()[1].facts.map(it => it.value) == [1_500_000, 95_000]
    expect presence.clients() == [dana()]
    original = presence.author.open_tab("/tests/{presence.id}")
    expect original.is_visible("Frozen, with 1 answer") and not original.is_visible("Edit Dana")
  })
}

test "nothing is saved until she saves, and the copy then outlives the original" {
  play(() => {
    (presence, next_year, _) = three_tests()
    tab = copy_dana(presence, to: next_year)
    tab.type("Name", "Dee")
    tab.click("Cancel")
    expect tab.texts(css("h1")) == ["Next year"] and next_year.clients().is_empty()

    tab.visit("/tests/{presence.id}")
    tab.click("Dana: Copy to…")
    tab.click("Next year")
    expect tab.value("Name") == "Dana"
    tab.type("Income", "125,000")
    tab.click("Save the client")
    expect tab.texts(css(".result")) == ["Doesn't qualify"]
    expect tab.texts(css(".worked li")) == ["Income: $125,000 → $120,000"]
    expect presence.clients() == [dana()]

    saved = next_year.clients()
    presence.author.send(
      Server.clients.remove(presence.id, presence.id_of("Dana"), Seen.of(dana()))
    )
    expect next_year.clients() == saved
  })
}
