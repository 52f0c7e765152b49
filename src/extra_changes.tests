// What a junior and a senior are told of a try that changes more facts than it has to.
import test_tabs { BrowserTab, css }
import server/scenarios { TestClient, kill, start }
import ../share/eligibility { Amount }
import ./account { joined }
import ./examples { answer, maya, noah, open_test, presence_test }
import ./main { play }
import ./people { invited }
import ./practice
import ./tab_steps { findings }

with scenarios, test_tabs

// Maya qualifies. Noah has too few days abroad, and too much income.
data Scene { sue: TestClient, jo: TestClient, test_id: Text, maya: Text, noah: Text }

fn set_up() -> Scene {
  (sue, _) = invited("sue", :senior)
  all = [maya(), noah()]
  (test_id, ids) = open_test(sue, presence_test(), all)
  Scene { sue, jo: joined("jo"), test_id, maya: ids[0], noah: ids[1] }
}

fn Scene.try_for_maya(self, altered: List<Amount>) {
  answer(@jo, @test_id, @maya, [true, true, true], true, [altered])
}

// The grade of each of Jo's tries, followed by what it says of each move.
fn Scene.marks(self, client_id: Str) -> List<Text> {
  @jo.open_tab("/practice/{@test_id}/{client_id}").texts(css(".try .badge"))
}

fn Scene.report(self) -> BrowserTab { @sue.open_tab("/tests/{@test_id}?part=thresholds") }

test "a fact that's only nudged beside a reversal should have stayed, and counts against no threshold" {
  play(() => {
    scene = set_up()
    scene.try_for_maya([329, 100_000, 5])
    expect scene.marks(scene.maya)
      == ["Changed too much", "Just far enough", "Should have stayed", "Should have stayed"]
    report = scene.report()
    expect findings(report) == [
      "Days abroad: 0 of 1 answer",
      "Income: 0 of 1 answer",
      "US stay: 0 of 1 answer",
      "All or any: 1 of 1 answer",
    ]
    expect report.count(css(".chart")) == 1
    expect report.texts(css(".chart li:not(.zero)")) == ["Exact 1"]

    scene.jo.send(Server.practice.try_reversal(scene.test_id, scene.maya, [329, 90_000, 10]))
    home = scene.jo.open_tab("/")
    expect home.is_visible("Full credit") and home.count(css(".revisit")) == 0
  })
}

test "tries that the server starts with keep their grades, and are marked in the same way" {
  play(() => {
    scene = set_up()
    tries: List<List<Amount>> = [[329, 100_000, 5], [329, 90_000, 10]]
    answer(scene.jo, scene.test_id, scene.maya, [true, true, true], true, tries)
    kill()
    start([])
    attempt = scene.jo.send(Server.practice.get(scene.test_id, scene.maya)).attempt
    marks = (attempt else panic("their attempt is missing")).tries.filter_map(
      it => if it is :reversal(_, mark) { mark } else { none }
    )
    expect marks.map(it => it.grade) == [:too_much, :full_credit]
    expect marks[0].moves == [:exact, :needless, :needless]
  })
}

test "an extra fact that went well past its threshold still counts against it" {
  play(() => {
    scene = set_up()
    scene.try_for_maya([329, 150_000, 30])
    expect scene.marks(scene.maya)
      == ["Changed too much", "Just far enough", "Too far", "Should have stayed"]
    expect findings(scene.report()) == [
      "Income: 1 of 1 answer",
      "Days abroad: 0 of 1 answer",
      "US stay: 0 of 1 answer",
      "All or any: 1 of 1 answer",
    ]
  })
}

test "misreading a threshold counts against it, though its fact should have stayed" {
  play(() => {
    scene = set_up()
    answer(scene.jo, scene.test_id, scene.maya, [true, false, true], false, [[329, 100_000, 10]])
    expect findings(scene.report())[0] == "Income: 1 of 1 answer"
  })
}

test "in a try that doesn't reverse the result, a nudge isn't far enough" {
  play(() => {
    scene = set_up()
    scene.try_for_maya([330, 100_000, 10])
    answer(scene.jo, scene.test_id, scene.noah, [false, false, true], false, [[330, 135_000, 10]])
    expect scene.marks(scene.maya) == ["Not reversed", "Not far enough", "Not far enough"]
    expect scene.marks(scene.noah) == ["Not reversed", "Just far enough", "Not far enough"]
    expect findings(scene.report()) == [
      "Income: 2 of 2 answers",
      "Days abroad: 1 of 2 answers",
      "US stay: 0 of 2 answers",
      "All or any: 1 of 2 answers",
    ]
  })
}
