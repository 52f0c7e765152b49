// A senior uses a client under another test.
import calls { Edit, Seen }
import test_tabs { BrowserTab, css }
import server/scenarios { TestClient }
import ../share/eligibility { Condition, Rule }
import ./account { joined, signed_in }
import ./clients { Details }
import ./examples { answer, client_under, dana, open_test, presence_test }
import ./main { play }
import ./people { invited }
import ./state { Definition }
import ./tab_steps { facts_in }
import ./tests
import ./results

with scenarios, test_tabs

pub fn next_year_test() -> Definition {
  conditions: List<Condition> = [
    Condition { id: 1, fact: "US Stay", comparison: :less_than, threshold: 36, unit: :days },
    Condition { id: 2, fact: "Income", comparison: :at_most, threshold: 120_000, unit: :dollars },
    Condition { id: 3, fact: "Days abroad", comparison: :at_least, threshold: 330, unit: :days },
  ]

  Definition { title: "Next year", rule: Rule { needs: :all_of, conditions } }
}

fn wealth_test() -> Definition {
  conditions: List<Condition> = [
    Condition { id: 2, fact: "Net worth", threshold: 2_000_000, unit: :dollars },
    Condition { id: 3, fact: "Income", comparison: :more_than, threshold: 200_000, unit: :dollars },
  ]

  Definition { title: "Wealth", rule: Rule { needs: :any_of, conditions } }
}

// The Texts are ids. Dana is under Sue's Presence, and Walt is under Sam's Wealth.
pub data Scene {
  sue: TestClient,
  sam: TestClient,
  presence: Text,
  next_year: Text,
  wealth: Text,
  dana: Text,
  walt: Text,
}

pub fn set_up() -> Scene {
  ((sue, _), (sam, _)) = (invited("sue", :senior), invited("sam", :senior))
  (presence, sues) = open_test(sue, presence_test(), [dana()])
  next_year = sue.send(Server.tests.add(next_year_test()))
  walt = client_under(wealth_test().rule, "Walt", [2_500_000, 50_000])
  (wealth, sams) = open_test(sam, wealth_test(), [walt])
  Scene { sue, sam, presence, next_year, wealth, dana: sues[0], walt: sams[0] }
}

// Opens the form for a copy, under the test that has the title `to`.
pub fn Scene.copy_dana(self, senior: TestClient, to: Str) -> BrowserTab {
  tab = senior.open_tab("/tests/{@presence}")
  tab.click("Dana: Copy to…")
  tab.click(to)
  tab
}

fn offered(senior: TestClient, test_id: Str, name: Str) -> List<Text> {
  tab = senior.open_tab("/tests/{test_id}")
  tab.click("{name}: Copy to…")
  titles = tab.texts(css("dialog a"))
  expect tab.is_visible("There's no other test that you can add a client to.") == titles.is_empty()
  tab.click("Close")
  expect tab.count(css("dialog")) == 0
  titles
}

pub fn Scene.clients_of(self, test_id: Str) -> List<Details> {
  @sue.send(Server.clients.list(test_id)).map(it => it.details)
}

pub fn words_in(form: BrowserTab) -> List<Text> {
  ["Name", "Story", "Teaching note"].map(field => form.value(field))
}

pub fn not_carried_over(form: BrowserTab) -> List<Text> {
  facts = form.texts(css(".left-behind li"))
  expect form.is_visible("Not carried over") == not facts.is_empty()
  facts
}

test "a senior is offered the other tests that she may add a client to, newest first" {
  play(() => {
    scene = set_up()
    expect offered(scene.sue, scene.presence, "Dana") == ["Next year"]
    expect offered(scene.sam, scene.presence, "Dana") == ["Wealth"]
    expect offered(signed_in("admin"), scene.presence, "Dana") == ["Wealth", "Next year"]
    expect offered(scene.sam, scene.wealth, "Walt").is_empty()
  })
}

test "a test that's frozen, or has been closed, is offered too" {
  play(() => {
    scene = set_up()
    answer(joined("jo"), scene.presence, scene.dana, [true, true, true], true, [])
    expect offered(scene.sue, scene.wealth, "Walt") == ["Next year", "Presence"]
    scene.sue.send(Server.tests.set_open(scene.presence, false))
    expect offered(scene.sue, scene.wealth, "Walt") == ["Next year", "Presence"]
  })
}

test "on a phone, every fact comes across with its limits, whatever its order or its capitals" {
  play(() => {
    scene = set_up()
    tab = scene.sue.open_tab("/tests/{scene.presence}")
    tab.resize(390, 800)
    tab.click("Dana: Copy to…")
    tab.click("Next year")
    expect words_in(tab) == ["Dana", "Dana lives in Oslo.", ""]
    expect facts_in(tab, ["US Stay", "Income", "Days abroad"])
      == ["10 [..31]", "90000 [..130000]", "340 [fixed]"]
    expect not_carried_over(tab).is_empty()

    tab.click("Save the client")
    expect tab.texts(css("h1")) == ["Next year"] and tab.texts(css(".result")) == ["Qualifies"]
    expect tab.texts(css(".facts li")) == [
      "US Stay Highest 31 days 10 days Met",
      "Income Highest $130,000 $90,000 Met",
      "Days abroad Can't change 340 days Met",
    ]
    expect tab.texts(css(".worked li")) == ["Income: $90,000 → $120,001"]
  })
}

test "a fact that's new is blank, and those that had a value and no place are named" {
  play(() => {
    scene = set_up()
    if each(false, true) {
      // Dana's own test gains a net worth, which she then lacks.
      var longer = presence_test()
      longer.rule.conditions.push(Condition {
        id: 4,
        fact: "Net worth",
        comparison: :at_most,
        threshold: 5_000_000,
        unit: :dollars,
      })

      _ = scene.sue.send(Server.tests.update(scene.presence, Edit.of(presence_test(), longer)))
    }

    tab = scene.copy_dana(scene.sam, to: "Wealth")
    expect facts_in(tab, ["Net worth", "Income"]) == [" [..]", "90000 [..130000]"]
    expect not_carried_over(tab) == ["Days abroad", "US stay"]
    tab.click("Save the client")
    expect scene.clients_of(scene.wealth).size == 1

    tab.type("Net worth", "1,500,000")
    tab.click("Save the client")
    expect tab.texts(css(".client h3")) == ["Walt", "Dana"]
    expect tab.texts(css(".client:last-child .result")) == ["Doesn't qualify"]
    expect tab.texts(css(".client:last-child .worked li")) == ["Net worth: $1,500,000 → $2,000,000"]
  })
}

test "days don't come across as months" {
  play(() => {
    scene = set_up()
    var in_months = next_year_test()
    in_months.rule.conditions[2].unit = :months
    _ = scene.sue.send(Server.tests.update(scene.next_year, Edit.of(next_year_test(), in_months)))
    tab = scene.copy_dana(scene.sue, to: "Next year")
    expect facts_in(tab, ["US Stay", "Income", "Days abroad"])
      == ["10 [..31]", "90000 [..130000]", " [..]"]
    expect not_carried_over(tab) == ["Days abroad"]
  })
}

test "a frozen client's copy has none of their attempts, and isn't frozen" {
  play(() => {
    (scene, jo) = (set_up(), joined("jo"))
    answer(jo, scene.wealth, scene.walt, [true, false], true, [])
    answer(jo, scene.presence, scene.dana, [true, true, true], true, [[340, 90_000, 31]])
    answered = [scene.presence, scene.wealth]
    reports = answered.map(id => scene.sue.send(Server.results.report(id)))

    tab = scene.copy_dana(scene.sam, to: "Wealth")
    tab.type("Net worth", "1,500,000")
    tab.click("Save the client")
    practice = jo.open_tab("/")
    expect practice.texts(css("article h2")) == ["Presence", "Wealth"]
    expect practice.texts(css(".case-row"))
      == ["Dana Full credit", "Walt Under way", "Dana Not begun"]
    expect answered.map(id => scene.sue.send(Server.results.report(id))) == reports

    tab.click("Edit Dana")
    tab.type("Income", "95,000")
    tab.click("Save the client")
    expect scene.clients_of(scene.wealth)[1].facts.map(it => it.value) == [1_500_000, 95_000]
    expect scene.clients_of(scene.presence) == [dana()]
    original = scene.sue.open_tab("/tests/{scene.presence}")
    expect original.is_visible("Frozen, with 1 answer") and not original.is_visible("Edit Dana")
  })
}

test "nothing is saved until she saves, and the copy then outlives the original" {
  play(() => {
    scene = set_up()
    tab = scene.copy_dana(scene.sue, to: "Next year")
    tab.type("Name", "Dee")
    tab.click("Cancel")
    expect tab.texts(css("h1")) == ["Next year"] and scene.clients_of(scene.next_year).is_empty()

    tab.visit("/tests/{scene.presence}")
    tab.click("Dana: Copy to…")
    tab.click("Next year")
    expect tab.value("Name") == "Dana"
    tab.type("Income", "125,000")
    tab.click("Save the client")
    expect tab.texts(css(".result")) == ["Doesn't qualify"]
    expect tab.texts(css(".worked li")) == ["Income: $125,000 → $120,000"]
    expect scene.clients_of(scene.presence) == [dana()]

    saved = scene.clients_of(scene.next_year)
    scene.sue.send(Server.clients.remove(scene.presence, scene.dana, Seen.of(dana())))
    expect scene.clients_of(scene.next_year) == saved
  })
}
