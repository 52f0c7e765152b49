// What a junior and a senior are told of a try that changes more facts than it has to.
import test_tabs { BrowserTab, css }
import server/scenarios { kill, start }
import ../share/eligibility { Amount }
import ./account { joined }
import ./examples { maya, noah }
import ./main { play }
import ./practice
import ./saved_test { sues_presence }
import ./tab_steps { findings }

with scenarios, test_tabs

// The grade of each try, followed by what it says of each move.
fn marks(tab: BrowserTab) -> List<Text> { tab.texts(css(".try .badge")) }

test "a fact that's only nudged beside a reversal should have stayed, and counts against no threshold" {
  play(() => {
    (presence, jo) = (sues_presence([maya(), noah()]), joined("jo"))
    presence.answer(jo, "Maya", [true, true, true], true, [[329, 100_000, 5]])
    expect marks(presence.open_case(jo, "Maya"))
      == ["Changed too much", "Just far enough", "Should have stayed", "Should have stayed"]
    report = presence.open_report()
    expect findings(report) == [
      "Days abroad: 0 of 1 answer",
      "Income: 0 of 1 answer",
      "US stay: 0 of 1 answer",
      "All or any: 1 of 1 answer",
    ]
    expect report.count(css(".chart")) == 1
    expect report.texts(css(".chart li:not(.zero)")) == ["Exact 1"]

    jo.send(Server.practice.try_reversal(presence.id, presence.id_of("Maya"), [329, 90_000, 10]))
    home = jo.open_tab("/")
    expect home.is_visible("Full credit") and home.count(css(".revisit")) == 0
  })
}

test "tries that the server starts with keep their grades, and are marked in the same way" {
  play(() => {
    (presence, jo) = (sues_presence([maya(), noah()]), joined("jo"))
    tries: List<List<Amount>> = [[329, 100_000, 5], [329, 90_000, 10]]
    presence.answer(jo, "Maya", [true, true, true], true, tries)
    kill()
    start([])
    attempt = jo.send(Server.practice.get(presence.id, presence.id_of("Maya"))).attempt
    marked = (attempt else panic("their attempt is missing")).tries.filter_map(
      it => if it is :reversal(_, mark) { mark } else { none }
    )
    expect marked.map(it => it.grade) == [:too_much, :full_credit]
    expect marked[0].moves == [:exact, :needless, :needless]
  })
}

test "an extra fact that went well past its threshold still counts against it" {
  play(() => {
    (presence, jo) = (sues_presence([maya(), noah()]), joined("jo"))
    presence.answer(jo, "Maya", [true, true, true], true, [[329, 150_000, 30]])
    expect marks(presence.open_case(jo, "Maya"))
      == ["Changed too much", "Just far enough", "Too far", "Should have stayed"]
    expect findings(presence.open_report()) == [
      "Income: 1 of 1 answer",
      "Days abroad: 0 of 1 answer",
      "US stay: 0 of 1 answer",
      "All or any: 1 of 1 answer",
    ]
  })
}

test "misreading a threshold counts against it, though its fact should have stayed" {
  play(() => {
    (presence, jo) = (sues_presence([maya(), noah()]), joined("jo"))
    presence.answer(jo, "Maya", [true, false, true], false, [[329, 100_000, 10]])
    expect findings(presence.open_report())[0] == "Income: 1 of 1 answer"
  })
}

test "in a try that doesn't reverse the result, a nudge isn't far enough" {
  play(() => {
    (presence, jo) = (sues_presence([maya(), noah()]), joined("jo"))
    presence.answer(jo, "Maya", [true, true, true], true, [[330, 100_000, 10]])
    presence.answer(jo, "Noah", [false, false, true], false, [[330, 135_000, 10]])
    expect marks(presence.open_case(jo, "Maya"))
      == ["Not reversed", "Not far enough", "Not far enough"]
    expect marks(presence.open_case(jo, "Noah"))
      == ["Not reversed", "Just far enough", "Not far enough"]
    expect findings(presence.open_report()) == [
      "Income: 2 of 2 answers",
      "Days abroad: 1 of 2 answers",
      "US stay: 0 of 2 answers",
      "All or any: 1 of 2 answers",
    ]
  })
}
