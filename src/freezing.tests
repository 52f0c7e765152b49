// What happens between a senior who edits a test and a junior who answers it.
import calls { Edit, Seen }
import tasks
import test_tabs { css }
import server/scenarios { becomes_true, kill, start }
import ./account { joined, signed_in }
import ./clients
import ./examples { deciding, open_test, presence_client, presence_test }
import ./main { play }
import ./people { invited }
import ./practice
import ./state { Definition }
import ./tests

with scenarios, test_tabs

const frozen_test = "This test is frozen, since someone has answered a case under it."

fn stricter() -> Definition {
  var definition = presence_test()
  definition.rule.conditions[0].threshold = 350
  definition
}

test "one answer freezes the test and that client, for good" {
  play(() => {
    ((sue, _), jo, mia) =
      (invited("sue", :senior), joined("jo"), presence_client("Mia", [340, 9, 9]))
    (id, client_ids) = open_test(sue, presence_test(), [mia])
    jo.send(deciding(jo, id, client_ids[0], [true, true, true], true))
    sue.send(Server.tests.set_open(id, false))
    kill()
    start([])

    for senior in [sue, signed_in("admin")] {
      expect senior.send(Server.tests.update(id, Edit.of(presence_test(), stricter()))) fails e
        and e.message == frozen_test
      expect senior.send(examples.deleting(senior, id)) fails e and e.message == frozen_test
      change = Edit.of(mia, presence_client("Mia", [1, 9, 9]))
      expect senior.send(Server.clients.update(id, client_ids[0], change)) fails e
        and e.message == "This client is frozen, since someone has answered their case."
      expect senior.send(Server.clients.remove(id, client_ids[0], Seen.of(mia))) fails e
        and e.kind is :forbidden
    }
  })
}

test "the senior's screens follow the freeze, and unanswered clients can still change" {
  play(() => {
    ((sue, _), jo) = (invited("sue", :senior), joined("jo"))
    both = [presence_client("Mia", [340, 9, 9]), presence_client("Lee", [1, 9, 9])]
    (id, client_ids) = open_test(sue, presence_test(), both)
    (tab, editor) = (sue.open_tab("/tests/{id}"), sue.open_tab("/tests/{id}/edit"))
    editor.type("Threshold 1", "350")
    jo.send(deciding(jo, id, client_ids[0], [true, true, true], true))
    editor.click("Save")
    expect editor.has_text(css("main"), frozen_test)

    expect becomes_true(15s, () => tab.is_visible("Frozen, with 1 answer"))
    expect tab.texts(css(".byline .badge")) == ["Open", "Frozen"]
    expect not tab.is_visible("Delete") and not tab.is_visible("Edit Mia")
    tab.click("Remove Lee")
    tab.click("Remove")
    expect tab.texts(css(".client h3")) == ["Mia"]
    tab.click("Close to juniors")
    expect tab.texts(css(".byline .badge")) == ["Closed", "Frozen"]
  })
}

test "of an edit and a first answer that race, exactly one is saved" {
  play(() => {
    simulate(only: [], () => {
      ((sue, _), jo) = (invited("sue", :senior), joined("jo"))
      (id, client_ids) = open_test(sue, presence_test(), [presence_client("Mia", [340, 9, 9])])
      answer = deciding(jo, id, client_ids[0], [true, true, true], true)
      editing = Server.tests.update(id, Edit.of(presence_test(), stricter()))
      replies =
        tasks.map_index(2, i => if i == 0 { jo.post_call(answer) } else { sue.post_call(editing) })
      expect replies.count(reply => reply.status() == 200) == 1

      case = jo.send(Server.practice.get(id, client_ids[0]))
      expect (case.attempt is none) == (case.brief.definition == stricter())
    })
  })
}

test "a decision isn't marked against a client who has changed since they were read" {
  play(() => {
    ((sue, _), jo, mia) =
      (invited("sue", :senior), joined("jo"), presence_client("Mia", [340, 9, 9]))
    (id, client_ids) = open_test(sue, presence_test(), [mia])
    answer = deciding(jo, id, client_ids[0], [true, true, true], true)
    _ = sue.send(Server.clients.update(id, client_ids[0], Edit.of(mia, presence_client("Mia", [
      1, 9, 9,
    ]))))
    expect jo.send(answer) fails e
      and e.message == "This case has just been edited. Read it again before you decide."
  })
}

test "another senior corrects a frozen test by copying it, which leaves the original alone" {
  play(() => {
    ((sue, _), (sam, _), jo) = (invited("sue", :senior), invited("sam", :senior), joined("jo"))
    (id, client_ids) = open_test(sue, presence_test(), [presence_client("Mia", [340, 9, 9])])
    jo.send(deciding(jo, id, client_ids[0], [true, true, true], true))
    tab = sam.open_tab("/tests/{id}")
    tab.click("Copy")
    expect tab.is_visible("Presence (copy)") and tab.texts(css(".byline .badge")) == ["Draft"]
    tab.click("Edit")
    tab.type("Threshold 1", "350")
    tab.click("Save")
    expect tab.texts(css(".client h3")) == ["Mia"]
      and tab.texts(css(".result")) == ["Doesn't qualify"]
    expect sue.send(Server.tests.get(id)).definition == presence_test()
  })
}
