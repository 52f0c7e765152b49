// A test's form warns before it erases its clients' values.
import test_tabs { BrowserTab, css }
import server/scenarios { TestClient }
import ./clients { Details }
import ./examples { dana, open_test, presence_test }
import ./main { play }
import ./people { invited }

with scenarios, test_tabs

// `tab` has the form that edits Presence, whose one client is Dana.
data Scene { sue: TestClient, test_id: Text, tab: BrowserTab }

fn set_up() -> Scene {
  (sue, _) = invited("sue", :senior)
  (test_id, _) = open_test(sue, presence_test(), [dana()])
  Scene { sue, test_id, tab: sue.open_tab("/tests/{test_id}/edit") }
}

fn Scene.dana(self) -> Details { @sue.send(Server.clients.list(@test_id))[0].details }
fn Scene.warnings(self) -> List<Text> { @tab.texts(css("form .alert.warning")) }
fn Scene.rows(self) -> Int { @tab.count(css(".condition")) }

fn Scene.add_condition(self, fact: Str) {
  @tab.click("Add a condition")
  @tab.type("Fact {@rows()}", fact)
  @tab.type("Threshold {@rows()}", "330")
}

test "removing a saved condition is warned of, even once another has its name" {
  play(() => {
    scene = set_up()
    warned: List<Text> = [
      "You've removed “Days abroad”, so saving erases every client's value and limits for it.",
    ]
    scene.tab.click("Remove condition 1")
    expect scene.warnings() == warned
    scene.add_condition("Days abroad")
    expect scene.warnings() == warned
    scene.tab.reload()
    expect scene.warnings() == warned
    scene.tab.click("Cancel")
    expect scene.dana() == dana()

    scene.tab.click("Edit")
    scene.tab.click("Add a condition")
    scene.tab.click("Remove condition 4")
    expect scene.warnings().is_empty()
  })
}
