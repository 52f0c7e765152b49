import calls { Edit }
import test_tabs { css }
import server/scenarios { becomes_true }
import ../share/eligibility { Condition }
import ./account { joined }
import ./clients
import ./examples { client, open_test, presence_test }
import ./main { play }
import ./people { invited }
import ./tests

with scenarios, test_tabs

test "a junior sees a test only while it's open" {
  play(() => {
    ((sue, _), junior) = (invited("sue", :senior), joined("jo").open_tab("/"))
    id = sue.send(Server.tests.add(presence_test()))
    senior = sue.open_tab("/tests/{id}")
    senior.click("Open to juniors")
    expect senior.has_text(css("body"), "Add a client, with every fact filled in, before you open")

    _ = sue.send(Server.clients.add(id, client("Maya", [300, 90_000, 10])))
    junior.reload()
    expect junior.count(css("article")) == 0
    senior.click("Open to juniors")
    expect becomes_true(15s, () => junior.is_visible("Presence")) and junior.is_visible("Maya")
    senior.click("Close to juniors")
    expect becomes_true(15s, () => junior.count(css("article")) == 0)
  })
}

test "a client who lacks a fact is hidden from juniors" {
  play(() => {
    ((sue, _), jo) = (invited("sue", :senior), joined("jo"))
    (id, _) = open_test(sue, presence_test(), [client("Maya", [300, 90_000, 10])])
    var longer = presence_test()
    longer.rule.conditions.push(Condition { id: 4, fact: "Age", threshold: 18 })
    _ = sue.send(Server.tests.update(id, Edit.of(presence_test(), longer)))
    expect jo.send(Server.practice.list()).is_empty()

    _ = sue.send(Server.clients.add(id, client("Lee", [300, 90_000, 10, 40])))
    expect jo.send(Server.practice.list())[0].cases.map(case => case.name) == ["Lee"]
  })
}

test "only its author opens or closes a test" {
  play(() => {
    (id, _) = open_test(invited("sue", :senior).0, presence_test(), [client("Maya", [1, 2, 3])])
    for other in [invited("sam", :senior).0, joined("jo")] {
      expect other.send(Server.tests.set_open(id, false)) fails e and e.kind is :forbidden
    }
  })
}
