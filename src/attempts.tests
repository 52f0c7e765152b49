// Tries at a reversal, or at ruling one out, as anyone could send them.
import calls { ExportCall }
import tasks
import server/scenarios { TestClient, kill, start }
import ../share/marks { Standing }
import ./account { joined }
import ./clients { Details }
import ./examples { presence_client }
import ./main { play }
import ./practice { ShownCase, Solution }
import ./saved_test { SavedTest, sues_presence }

with scenarios

// Mia is 30 days abroad short of qualifying.
fn mia() -> Details { presence_client("Mia", [300, 9, 9]) }

fn decide(presence: SavedTest, junior: TestClient) {
  presence.answer(junior, "Mia", [false, true, true], false, [])
}

fn trying(presence: SavedTest, days: Amount) -> ExportCall<()> {
  Server.practice.try_reversal(presence.id, presence.id_of("Mia"), [days, 9, 9])
}

fn ruling(presence: SavedTest, ticks: List<Bool>) -> ExportCall<()> {
  Server.practice.rule_out(presence.id, presence.id_of("Mia"), ticks)
}

fn case(presence: SavedTest, junior: TestClient) -> ShownCase {
  junior.send(Server.practice.get(presence.id, presence.id_of("Mia")))
}

test "the worked answer and the note come only with full credit, or after the third try" {
  play(() => {
    (presence, jo) = (sues_presence([mia()]), joined("jo"))
    expect case(presence, jo).attempt is none and case(presence, jo).solution is none
    decide(presence, jo)
    (tries, ending): (List<Amount>, Standing) =
      each(([330], :full_credit), ([329, 331, 330], :full_credit), ([329, 331, 332], :out_of_tries))
    for days in tries {
      reply = jo.post_call(Server.practice.get(presence.id, presence.id_of("Mia")))
      expect case(presence, jo).solution is none and not reply.contains("A note on Mia")
      jo.send(trying(presence, days))
    }

    expect case(presence, jo).attempt?.standing == ending
    expect case(presence, jo).solution
      == Solution { reversals: [[330, 9, 9]], note: "A note on Mia." }
    expect jo.send(trying(presence, 340)) fails e
      and e.message == "You've already finished this case."
  })
}

test "a try that makes no sense is refused, and isn't counted" {
  play(() => {
    (presence, jo) = (sues_presence([mia()]), joined("jo"))
    expect jo.send(trying(presence, 330)) fails e
      and e.message == "Decide whether the client qualifies first."
    decide(presence, jo)
    jo.send(trying(presence, 329))
    expect jo.send(trying(presence, 300)) fails e and e.message == "Change at least one fact."
    expect jo.send(trying(presence, 329)) fails e
      and e.message == "You've already tried those numbers."
    expect jo.send(Server.practice.try_reversal(presence.id, presence.id_of("Mia"), [330])) fails e
      and e.message == "Give a value for each fact."
    expect case(presence, jo).attempt?.tries_left == 2
  })
}

test "a closed test keeps a junior's work, and takes tries again when it's reopened" {
  play(() => {
    (presence, jo) = (sues_presence([mia()]), joined("jo"))
    decide(presence, jo)
    jo.send(trying(presence, 329))
    presence.set_open(false)
    kill()
    start([])
    expect jo.send(trying(presence, 330)) fails e and e.kind is :forbidden
    expect case(presence, jo).attempt?.tries_left == 2 and not case(presence, jo).is_open
    presence.set_open(true)
    jo.send(trying(presence, 330))
  })
}

test "a ruling that makes no sense is refused, and isn't counted" {
  play(() => {
    (presence, jo) = (sues_presence([mia()]), joined("jo"))
    expect jo.send(ruling(presence, [true, false, false])) fails e
      and e.message == "Decide whether the client qualifies first."
    decide(presence, jo)
    jo.send(ruling(presence, [true, false, false]))
    jo.send(trying(presence, 329))
    expect jo.send(ruling(presence, [true, false, false])) fails e
      and e.message == "You've already tried those ticks."
    expect jo.send(ruling(presence, [false, false, false])) fails e
      and e.message == "Tick at least one fact that's stuck."
    expect jo.send(ruling(presence, [true])) fails e
      and e.message == "Say whether each fact is stuck."
    expect presence.author.send(ruling(presence, [true, true, true])) fails e
      and e.kind is :forbidden
    expect case(presence, jo).attempt?.tries_left == 1
  })
}

test "rulings and reversals that are sent at once share the three tries" {
  play(() => {
    simulate(only: [], () => {
      (presence, jo) = (sues_presence([mia()]), joined("jo"))
      decide(presence, jo)
      replies = tasks.map_index(6, i => {
        call = if i < 3 {
          ruling(presence, [i == 0, i == 1, i == 2])
        } else {
          trying(presence, 340 + i)
        }

        jo.post_call(call)
      })

      expect replies.count(reply => reply.status() == 200) == 3
      expect case(presence, jo).attempt?.standing == :out_of_tries
    })
  })
}

test "of five tries that are sent at once, three count" {
  play(() => {
    simulate(only: [], () => {
      (presence, jo) = (sues_presence([mia()]), joined("jo"))
      decide(presence, jo)
      replies = tasks.map_index(5, i => jo.post_call(trying(presence, 340 + i)))
      expect replies.count(reply => reply.status() == 200) == 3
      expect case(presence, jo).attempt?.standing == :out_of_tries
    })
  })
}

test "a try is saved once, even if the server crashes or its disk fails" {
  play(() => {
    (presence, jo) = (sues_presence([mia()]), joined("jo"))
    decide(presence, jo)
    same_call = jo.with_header("idempotency-key", "first-try")
    _ = simulate(() => same_call.post_call(trying(presence, 329)))
    same_call.send(trying(presence, 329))
    expect case(presence, jo).attempt?.tries_left == 2
  })
}
