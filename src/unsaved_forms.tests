// What a senior has typed is there when they come back, until they save it or cancel.
import test_tabs { BrowserTab, css }
import server/scenarios { TestClient }
import ./examples { accounts_client, accounts_test, open_test }
import ./main { play }
import ./people { invited }
import ./tab_steps { leave_and_return, ways_to_return }
import ./tests

with scenarios, test_tabs

type Form = new_test | edit_test | new_client | edit_client

// Opens the form and fills it in, adding and removing rows if it has any.
fn filled_in(sue: TestClient, form: Form) -> BrowserTab {
  (id, ids) = open_test(sue, accounts_test(), [accounts_client("Mia", [1, 2])])
  tab = sue.open_tab(match form {
    :new_test => "/new-test"
    :edit_test => "/tests/{id}/edit"
    :new_client => "/tests/{id}/new-client"
    :edit_client => "/tests/{id}/clients/{ids[0]}"
  })

  if form is :new_client | :edit_client {
    for field in ["Name", "Story", "Year end", "Peak", "Teaching note"] { tab.type(field, "7") }
    tab.type("Year end: highest", "9")
    tab.type("Peak: lowest", "5")
    tab.click("Peak: can't change")
    return tab
  }

  tab.type("Title", "Ages")
  tab.click("All the conditions hold")
  tab.click("Add a condition")
  tab.click("Remove condition 1")
  last = tab.count(css(".condition"))
  tab.type("Fact {last}", "Age")
  tab.type("Comparison {last}", "less than")
  tab.type("Threshold {last}", "65")
  tab.type("Unit {last}", "years")
  tab
}

// The lines of the screen that have a field, with what's in it.
fn entries(tab: BrowserTab) -> List<Text> {
  tab.screen().lines().filter(line => line.has('<')).map(line => Text(line))
}

test "each form is as it was left, after a reload or a look at another screen" {
  play(() => {
    tab = filled_in(invited("sue", :senior).0, each(Form.all))
    typed = entries(tab)
    leave_and_return(tab, each(ways_to_return))
    expect typed.size >= 5 and entries(tab) == typed
  })
}

test "a form that was saved or canceled doesn't come back" {
  play(() => {
    ((sue, _), form) = (invited("sue", :senior), each(Form.new_test, :edit_test))
    tab = filled_in(sue, form)
    (address, is_saved) = (tab.address(), each(true, false))
    tab.reload()
    tab.click(if is_saved { css("button.primary") } else { "Cancel" })
    titles = sue.send(Server.tests.list()).map(it => it.definition.title)
    expect titles.count(it => it == "Ages") == if is_saved { 1 } else { 0 }

    tab.visit(address)
    expect tab.value("Title")
      == if form is :new_test { "" } else if is_saved { "Ages" } else { "Accounts" }
  })
}
