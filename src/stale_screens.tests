// Nobody loses what they've saved to a button that was pressed by someone who hadn't seen it.
import calls { Edit }
import test_tabs { BrowserTab }
import server/scenarios { TestClient, wait }
import ./account { signed_in }
import ./clients { Details }
import ./examples { accounts_client, accounts_test }
import ./main { play }
import ./people { invited }
import ./saved_test { opened, SavedTest }
import ./tests { Definition }

with scenarios, test_tabs

type Press = delete_test | remove_client | save_test | save_client
type Change = reword_test | add_client | name | story | note | fact

fn mia() -> Details { accounts_client("Mia", [1, 2]) }

fn sues_accounts() -> SavedTest { opened(invited("sue", :senior).0, accounts_test(), [mia()]) }

// An admin presses a button, and the request takes ten seconds to arrive.
fn press_slowly(accounts: SavedTest, press: Press) {
  tab = signed_in("admin").open_tab("/tests/{accounts.id}")
  button = get_ready(tab, press)
  tab.set_network(:late_request(10s))
  tab.click(button)
}

// Returns the label of the last button to press.
fn get_ready(tab: BrowserTab, press: Press) -> Str {
  match press {
    :delete_test => {
      tab.click("Delete")
      "Delete the test"
    }
    :remove_client => {
      tab.click("Remove Mia")
      "Remove"
    }
    :save_test => {
      tab.click("Edit")
      tab.type("Title", "The admin's")
      "Save"
    }
    :save_client => {
      tab.click("Edit Mia")
      tab.type("Name", "The admin's")
      "Save the client"
    }
  }
}

fn definitions(senior: TestClient) -> List<Definition> {
  senior.send(Server.tests.list()).map(it => it.definition)
}

test "what a senior saves outlasts any press that was made before it" {
  set_time_limit(2m)
  play(() => {
    accounts = sues_accounts()
    press_slowly(accounts, each(Press.all))
    change = each(Change.all)
    if change is :reword_test {
      reworded = Definition { ..accounts_test(), background: "Sue's" }
      _ = accounts.author.send(Server.tests.update(accounts.id, Edit.of(accounts_test(), reworded)))
      wait(1m)
      expect definitions(accounts.author) == [reworded]
      return
    }

    details = match change {
      :story => Details { ..mia(), story: "Sue's" }
      :note => Details { ..mia(), note: "Sue's" }
      :fact => accounts_client("Mia", [1, 3])
      else => Details { ..mia(), name: "Lee" }
    }

    if change is :add_client {
      _ = accounts.author.send(Server.clients.add(accounts.id, details))
    } else {
      editing = Server.clients.update(accounts.id, accounts.id_of("Mia"), Edit.of(mia(), details))
      _ = accounts.author.send(editing)
    }

    wait(1m)
    expect accounts.clients().has(details)
  })
}

test "a slow press still works if nothing has changed" {
  play(() => {
    (accounts, press) = (sues_accounts(), each(Press.all))
    press_slowly(accounts, press)
    wait(1m)
    expect match press {
      :delete_test => definitions(accounts.author).is_empty()
      :remove_client => accounts.clients().is_empty()
      :save_test => definitions(accounts.author)[0].title == "The admin's"
      :save_client => accounts.clients()[0].name == "The admin's"
    }
  })
}
