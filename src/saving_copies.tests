// Each "Copy to…" adds one client at most.
import test_server
import test_tabs { BrowserTab }
import server/scenarios { wait }
import ./copying { Scene, set_up }
import ./main { play }

with scenarios, test_tabs

const save = "Save the client"

fn Scene.copies(self) -> Int { @clients_of(@next_year).size }

fn save_and_hear_nothing(tab: BrowserTab) {
  tab.set_network(:lost_reply(test_server.every_time), only: "/_calls/")
  tab.click(save)
  wait(10s)
  tab.set_network(:ok)
}

fn Scene.choose_afresh(self, tab: BrowserTab) {
  tab.visit("/tests/{@presence}")
  tab.click("Dana: Copy to…")
  tab.click("Next year")
}

test "a copy whose reply was lost isn't saved again after a reload, but a fresh one is" {
  play(() => {
    scene = set_up()
    tab = scene.copy_dana(scene.sue, to: "Next year")
    if each(false, true) { tab.type("Teaching note", "Mind the new limit.") }
    save_and_hear_nothing(tab)
    tab.reload()
    if tab.is_visible(save) { tab.click(save) }
    expect scene.copies() == 1

    scene.choose_afresh(tab)
    tab.click(save)
    expect scene.copies() == 2
  })
}
