// What the tests of "Copy to…" share.
import test_tabs { BrowserTab, css }
import ../share/eligibility { Condition, Rule }
import ./examples { client_under, dana }
import ./people { invited }
import ./saved_test { drafted, opened, SavedTest, sues_presence }
import ./state { Definition }

fn next_year_test() -> Definition {
  conditions: List<Condition> = [
    Condition { id: 1, fact: "US Stay", comparison: :less_than, threshold: 36, unit: :days },
    Condition { id: 2, fact: "Income", comparison: :at_most, threshold: 120_000, unit: :dollars },
    Condition { id: 3, fact: "Days abroad", comparison: :at_least, threshold: 330, unit: :days },
  ]

  Definition { title: "Next year", rule: Rule { needs: :all_of, conditions } }
}

fn wealth_test() -> Definition {
  conditions: List<Condition> = [
    Condition { id: 2, fact: "Net worth", threshold: 2_000_000, unit: :dollars },
    Condition { id: 3, fact: "Income", comparison: :more_than, threshold: 200_000, unit: :dollars },
  ]

  Definition { title: "Wealth", rule: Rule { needs: :any_of, conditions } }
}

// Sue has Presence, with Dana, and the draft Next year. Sam has Wealth, with Walt.
pub fn three_tests() -> (SavedTest, SavedTest, SavedTest) {
  presence = sues_presence([dana()])
  next_year = drafted(presence.author, next_year_test())
  walt = client_under(wealth_test().rule, "Walt", [2_500_000, 50_000])
  (presence, next_year, opened(invited("sam", :senior).0, wealth_test(), [walt]))
}

// Has the author of the test `to` open the form for a copy under it.
pub fn copy_dana(from: SavedTest, to: SavedTest) -> BrowserTab {
  tab = to.author.open_tab("/tests/{from.id}")
  tab.click("Dana: Copy to…")
  tab.click(to.definition().title)
  tab
}

pub fn words_in(form: BrowserTab) -> List<Text> {
  ["Name", "Story", "Teaching note"].map(field => form.value(field))
}

pub fn not_carried_over(form: BrowserTab) -> List<Text> {
  facts = form.texts(css(".not-carried-over li"))
  expect form.is_visible("Not carried over") == not facts.is_empty()
  facts
}
