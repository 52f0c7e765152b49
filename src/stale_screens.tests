// Nobody loses what they've saved to a button that was pressed by someone who hadn't seen it.
import calls { Edit }
import test_tabs { BrowserTab }
import server/scenarios { TestClient, wait }
import ./account { signed_in }
import ./clients { Details }
import ./examples { accounts_client, accounts_test, open_test }
import ./main { play }
import ./people { invited }
import ./tests { Definition }

with scenarios, test_tabs

type Press = delete_test | remove_client | save_test | save_client
type Change = reword_test | add_client | name | story | note | fact

// Sue's test has one client, Mia.
data Scene { sue: TestClient, test_id: Text, client_id: Text }

fn mia() -> Details { accounts_client("Mia", [1, 2]) }

fn set_up() -> Scene {
  (sue, _) = invited("sue", :senior)
  (test_id, ids) = open_test(sue, accounts_test(), [mia()])
  Scene { sue, test_id, client_id: ids[0] }
}

// An admin presses a button, and the request takes ten seconds to arrive.
fn Scene.press_slowly(self, press: Press) {
  tab = signed_in("admin").open_tab("/tests/{@test_id}")
  button = get_ready(tab, press)
  tab.set_network(:late_request(10s))
  tab.click(button)
}

// Returns the label of the last button to press.
fn get_ready(tab: BrowserTab, press: Press) -> Str {
  match press {
    :delete_test => {
      tab.click("Delete")
      "Delete the test"
    }
    :remove_client => {
      tab.click("Remove Mia")
      "Remove"
    }
    :save_test => {
      tab.click("Edit")
      tab.type("Title", "The admin's")
      "Save"
    }
    :save_client => {
      tab.click("Edit Mia")
      tab.type("Name", "The admin's")
      "Save the client"
    }
  }
}

fn Scene.definitions(self) -> List<Definition> {
  @sue.send(Server.tests.list()).map(it => it.definition)
}

fn Scene.clients(self) -> List<Details> {
  if @definitions().is_empty() { return [] }
  @sue.send(Server.clients.list(@test_id)).map(it => it.details)
}

test "what a senior saves outlasts any press that was made before it" {
  set_time_limit(2m)
  play(() => {
    scene = set_up()
    Scene { sue, test_id, client_id } = scene
    scene.press_slowly(each(Press.all))
    change = each(Change.all)
    if change is :reword_test {
      reworded = Definition { ..accounts_test(), background: "Sue's" }
      _ = sue.send(Server.tests.update(test_id, Edit.of(accounts_test(), reworded)))
      wait(1m)
      expect scene.definitions() == [reworded]
      return
    }

    details = match change {
      :story => Details { ..mia(), story: "Sue's" }
      :note => Details { ..mia(), note: "Sue's" }
      :fact => accounts_client("Mia", [1, 3])
      else => Details { ..mia(), name: "Lee" }
    }

    if change is :add_client {
      _ = sue.send(Server.clients.add(test_id, details))
    } else {
      _ = sue.send(Server.clients.update(test_id, client_id, Edit.of(mia(), details)))
    }

    wait(1m)
    expect scene.clients().has(details)
  })
}

test "a slow press still works if nothing has changed" {
  play(() => {
    (scene, press) = (set_up(), each(Press.all))
    scene.press_slowly(press)
    wait(1m)
    expect match press {
      :delete_test => scene.definitions().is_empty()
      :remove_client => scene.clients().is_empty()
      :save_test => scene.definitions()[0].title == "The admin's"
      :save_client => scene.clients()[0].name == "The admin's"
    }
  })
}
