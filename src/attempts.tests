// Tries at a reversal, or at ruling one out, as anyone could send them.
import calls { ExportCall }
import tasks
import server/scenarios { TestClient, kill, start }
import ./account { joined }
import ./examples { deciding, open_test, presence_client, presence_test }
import ./main { play }
import ./people { invited }
import ./practice { ShownCase, Solution }
import ./tests

with scenarios

// Jo has one case, in which Mia is 30 days abroad short of qualifying.
data Scene { sue: TestClient, jo: TestClient, test_id: Text, client_id: Text }

fn set_up() -> Scene {
  (sue, _) = invited("sue", :senior)
  (test_id, client_ids) = open_test(sue, presence_test(), [presence_client("Mia", [300, 9, 9])])
  Scene { sue, jo: joined("jo"), test_id, client_id: client_ids[0] }
}

fn Scene.decide(self) {
  @jo.send(deciding(@jo, @test_id, @client_id, [false, true, true], false))
}

fn Scene.trying(self, days: Amount) -> ExportCall<()> {
  Server.practice.try_reversal(@test_id, @client_id, [days, 9, 9])
}

fn Scene.ruling(self, ticks: List<Bool>) -> ExportCall<()> {
  Server.practice.rule_out(@test_id, @client_id, ticks)
}

fn Scene.case(self) -> ShownCase { @jo.send(Server.practice.get(@test_id, @client_id)) }

test "the worked answer and the note come only with full credit, or after the third try" {
  play(() => {
    scene = set_up()
    expect scene.case().attempt is none and scene.case().solution is none
    scene.decide()
    (tries, ending): (List<Amount>, Standing) =
      each(([330], :full_credit), ([329, 331, 330], :full_credit), ([329, 331, 332], :out_of_tries))
    for days in tries {
      reply = scene.jo.post_call(Server.practice.get(scene.test_id, scene.client_id))
      expect scene.case().solution is none and not reply.contains("A note on Mia")
      scene.jo.send(scene.trying(days))
    }

    expect scene.case().attempt?.standing == ending
    expect scene.case().solution == Solution { reversals: [[330, 9, 9]], note: "A note on Mia." }
    expect scene.jo.send(scene.trying(340)) fails e
      and e.message == "You've already finished this case."
  })
}

test "a try that makes no sense is refused, and isn't counted" {
  play(() => {
    scene = set_up()
    expect scene.jo.send(scene.trying(330)) fails e
      and e.message == "Decide whether the client qualifies first."
    scene.decide()
    scene.jo.send(scene.trying(329))
    expect scene.jo.send(scene.trying(300)) fails e and e.message == "Change at least one fact."
    expect scene.jo.send(scene.trying(329)) fails e
      and e.message == "You've already tried those numbers."
    expect scene.jo.send(Server.practice.try_reversal(scene.test_id, scene.client_id, [
      330,
    ])) fails e and e.message == "Give a value for each fact."
    expect scene.case().attempt?.tries_left == 2
  })
}

test "a closed test keeps a junior's work, and takes tries again when it's reopened" {
  play(() => {
    scene = set_up()
    scene.decide()
    scene.jo.send(scene.trying(329))
    scene.sue.send(Server.tests.set_open(scene.test_id, false))
    kill()
    start([])
    expect scene.jo.send(scene.trying(330)) fails e and e.kind is :forbidden
    expect scene.case().attempt?.tries_left == 2 and not scene.case().is_open
    scene.sue.send(Server.tests.set_open(scene.test_id, true))
    scene.jo.send(scene.trying(330))
  })
}

test "a ruling that makes no sense is refused, and isn't counted" {
  play(() => {
    scene = set_up()
    expect scene.jo.send(scene.ruling([true, false, false])) fails e
      and e.message == "Decide whether the client qualifies first."
    scene.decide()
    scene.jo.send(scene.ruling([true, false, false]))
    scene.jo.send(scene.trying(329))
    expect scene.jo.send(scene.ruling([true, false, false])) fails e
      and e.message == "You've already tried those ticks."
    expect scene.jo.send(scene.ruling([false, false, false])) fails e
      and e.message == "Tick at least one fact that's stuck."
    expect scene.jo.send(scene.ruling([true])) fails e
      and e.message == "Say whether each fact is stuck."
    expect scene.sue.send(scene.ruling([true, true, true])) fails e and e.kind is :forbidden
    expect scene.case().attempt?.tries_left == 1
  })
}

test "rulings and reversals that are sent at once share the three tries" {
  play(() => {
    simulate(only: [], () => {
      scene = set_up()
      scene.decide()
      replies = tasks.map_index(6, i => {
        call = if i < 3 { scene.ruling([i == 0, i == 1, i == 2]) } else { scene.trying(340 + i) }
        scene.jo.post_call(call)
      })

      expect replies.count(reply => reply.status() == 200) == 3
      expect scene.case().attempt?.standing == :out_of_tries
    })
  })
}

test "of five tries that are sent at once, three count" {
  play(() => {
    simulate(only: [], () => {
      scene = set_up()
      scene.decide()
      replies = tasks.map_index(5, i => scene.jo.post_call(scene.trying(340 + i)))
      expect replies.count(reply => reply.status() == 200) == 3
      expect scene.case().attempt?.standing == :out_of_tries
    })
  })
}

test "a try is saved once, even if the server crashes or its disk fails" {
  play(() => {
    scene = set_up()
    scene.decide()
    same_call = scene.jo.with_header("idempotency-key", "first-try")
    _ = simulate(() => same_call.post_call(scene.trying(329)))
    same_call.send(scene.trying(329))
    expect scene.case().attempt?.tries_left == 2
  })
}
