// Each "Copy to…" adds one client at most.
import calls { Edit }
import test_server
import test_tabs { BrowserTab }
import server/scenarios { becomes_true, wait }
import ./clients { Details }
import ./copying_helpers { copy_dana, three_tests }
import ./main { play }
import ./saved_test { SavedTest }
import ./tab_steps { facts_in, leave_and_return }

with scenarios, test_tabs

const save = "Save the client"

fn save_and_hear_nothing(tab: BrowserTab) {
  tab.set_network(:lost_reply(test_server.every_time), only: "/_calls/")
  tab.click(save)
  wait(10s)
  tab.set_network(:ok)
}

fn choose_afresh(tab: BrowserTab, presence: SavedTest) {
  tab.visit("/tests/{presence.id}")
  tab.click("Dana: Copy to…")
  tab.click("Next year")
}

test "a copy whose reply was lost isn't saved again after a reload, but a fresh one is" {
  play(() => {
    (presence, next_year, _) = three_tests()
    tab = copy_dana(presence, to: next_year)
    if each(false, true) { tab.type("Teaching note", "Mind the new limit.") }
    save_and_hear_nothing(tab)
    tab.reload()
    if tab.is_visible(save) { tab.click(save) }
    expect next_year.clients().size == 1

    choose_afresh(tab, presence)
    tab.click(save)
    expect next_year.clients().size == 2
  })
}

const saved = "This copy has been saved. To make another, choose “Copy to…” again."

test "a saved copy's form says so in place of its fields, even once the copy has been edited" {
  play(() => {
    (presence, next_year, _) = three_tests()
    tab = copy_dana(presence, to: next_year)
    tab.type("Teaching note", "Mind the new limit.")
    expect not tab.is_visible(saved)
    tab.click(save)
    expect tab.address() == "/tests/{next_year.id}" and not tab.screen().contains("You had typed")

    added = presence.author.send(Server.clients.list(next_year.id))[0]
    renaming = Edit.of(added.details, Details { ..added.details, name: "Dee" })
    _ = presence.author.send(Server.clients.update(next_year.id, added.id, renaming))
    tab.back()
    expect tab.is_visible(saved) and not tab.is_visible(save)
    tab.click("Go to the test")
    expect tab.is_visible("Edit Dee")
  })
}

test "a copy that's removed can be saved again from its form" {
  play(() => {
    (presence, next_year, _) = three_tests()
    tab = copy_dana(presence, to: next_year)
    address = tab.address()
    tab.click(save)
    other = presence.author.open_tab(address)
    expect other.is_visible(saved) and not other.is_visible(save)

    tab.click("Remove Dana")
    tab.click("Remove")
    expect becomes_true(15s, () => other.is_visible(save)) and not other.is_visible(saved)
    other.reload()
    expect facts_in(other, ["US Stay", "Income", "Days abroad"])
      == ["10 [..31]", "90000 [..130000]", "340 [fixed]"]
    other.click(save)
    expect next_year.clients().map(it => it.name) == ["Dana"]
  })
}

test "two tabs that save one copy at once add one client" {
  play(() => {
    (presence, next_year, _) = three_tests()
    tab = copy_dana(presence, to: next_year)
    other = presence.author.open_tab(tab.address())
    tab.set_network(:late_request(1s))
    tab.click(save)
    other.click(save)
    wait(1m)
    expect next_year.clients().size == 1 and tab.is_visible(saved)
  })
}

// How a press of Save goes. After any but the first, she reloads before the page has heard.
type Delivery = prompt | reply_lost | request_lost | request_late

// `second_tab` opens the form's address again, and she goes on there.
type Step = type_note | press_save(Delivery) | reload | look_away | second_tab
type Steps = List<Step> where it.size <= 4

// Leaves the tab at the form's address.
fn press_save(tab: BrowserTab, delivery: Delivery) {
  address = tab.address()
  match delivery {
    :prompt => {}
    :reply_lost => tab.set_network(:lost_reply(test_server.every_time))
    :request_lost => tab.set_network(:lost_request(test_server.every_time))
    :request_late => tab.set_network(:late_request(5s))
  }

  tab.click(save)
  tab.set_network(:ok)
  if tab.address() != address { tab.back() } else if delivery is not :prompt { tab.reload() }
}

test "each choice adds one client, however often and wherever its form is saved" (
  first: Steps,
  second: Steps,
) {
  set_time_limit(5m)
  play(() => {
    (presence, next_year, _) = three_tests()
    var tab = presence.author.open_tab("/tests")
    for earlier, steps in [first, second] {
      choose_afresh(tab, presence)
      var left_open = List<BrowserTab>()
      for step in steps {
        match step {
          :type_note => if tab.is_visible(save) { tab.type("Teaching note", "A note.") }
          :press_save(delivery) => if tab.is_visible(save) { press_save(tab, delivery) }
          :reload => tab.reload()
          :look_away => leave_and_return(tab, :on_another_screen)
          :second_tab => {
            left_open.push(tab)
            tab = presence.author.open_tab(tab.address())
          }
        }
      }

      for form in left_open + [tab] {
        if form.is_visible(save) { form.click(save) }
      }

      wait(10s)
      expect next_year.clients().size == earlier + 1
    }
  })
}
