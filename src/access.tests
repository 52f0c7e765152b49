import calls { Edit, Seen }
import server/access_test { Customer }
import server/scenarios { Reply, TestClient, anonymous }
import server/two_worlds
import ./account { joined, signed_in }
import ./examples { accounts_test, deciding, open_test, presence_test }
import ./main { play }
import ./practice
import ./people { invited }
import ./tests
import ./clients { Details }
import ./results

// This fails if a user can see or change what's another's, or use what's only for seniors. It
// finds each export by itself. What the app is meant to share is listed here.
test "each route keeps users apart" with scenarios {
  set_time_limit(5m)
  access_test.run(play, set_up_users, [
    :shared("/_calls/account/join"),
    :shared("/_calls/reset/*"),
    // Every junior sees the same open tests. The tests below show that their attempts stay apart.
    :shared_reply("/_calls/practice/list"),
    :shared_input("/_calls/practice/*", "test_id"),
    :shared_input("/_calls/practice/*", "client_id"),
  ])
}

// The test above lets a `:shared` route send anything. This one plays a scene twice, changing only
// a secret, and fails if any route then sends an outsider something different.
test "only seniors can tell what a junior's email address is" with scenarios {
  set_time_limit(5m)
  two_worlds.run(play, worlds => {
    (admin, (bo, _)) = (signed_in("admin"), invited("bo"))
    _ = worlds.secretly_either(
      owner: admin,
      outsiders: [bo, anonymous()],
      () => admin.post_call(Server.people.invite("Ann", "ann@example.com", :junior)),
      () => admin.post_call(Server.people.invite("Ann", "amy@example.com", :junior)),
    )
    expect bo.post_call(Server.clients.copied("any", "any", "any")).status() == 403
    expect bo.post_call(Server.tests.load_samples()).status() == 403
  })
}

test "a junior can't tell that another has answered, or how" with scenarios {
  set_time_limit(5m)
  two_worlds.run(play, worlds => {
    ((sue, _), (jo, jo_id), kit) = (invited("sue", :senior), invited("jo"), joined("kit"))
    cases = [
      examples.presence_client("Mia", [300, 9, 9]),
      examples.presence_client("Lee", [340, 9, 9]),
    ]
    (test_id, client_ids) = open_test(sue, presence_test(), cases)
    answer = deciding(jo, test_id, client_ids[0], [false, true, true], false)
    _ = worlds.secretly(owner: jo, outsiders: [copy kit, anonymous()], () => {
      jo.send(answer)
      jo.send(Server.practice.rule_out(test_id, client_ids[0], [true, false, false]))
      jo.post_call(Server.practice.try_reversal(test_id, client_ids[0], [330, 9, 9]))
    })

    pry(kit, test_id, client_ids, jo_id)
    kit.send(deciding(kit, test_id, client_ids[0], [true, true, true], true))
    kit.send(Server.practice.rule_out(test_id, client_ids[0], [true, false, false]))
    kit.send(Server.practice.try_reversal(test_id, client_ids[0], [330, 9, 9]))
    pry(kit, test_id, client_ids, jo_id)
  })
}

test "a junior can't tell that there's a draft" with scenarios {
  set_time_limit(5m)
  two_worlds.run(play, worlds => {
    ((sue, _), (jo, jo_id)) = (invited("sue", :senior), invited("jo"))
    (open_id, client_ids) =
      open_test(sue, accounts_test(), [examples.accounts_client("Lee", [1, 2])])
    jo.send(deciding(jo, open_id, client_ids[0], [false, false], false))
    hidden = worlds.secretly(owner: sue, outsiders: [copy jo, anonymous()], () => {
      id = sue.send(Server.tests.add(presence_test()))
      reply = sue.post_call(Server.clients.add(id, examples.presence_client("Mia", [300, 9, 9])))

      // Only this reply reaches the other world, so it carries both ids.
      Reply { ..reply, body: `{"test":"` + id + `","client":` + reply.body + "}" }
    })

    pry(jo, hidden.text_at("test"), [hidden.text_at("client")], jo_id)
    jo.send(Server.practice.rule_out(open_id, client_ids[0], [true, false]))
    jo.send(Server.practice.try_reversal(open_id, client_ids[0], [201, 2]))
  })
}

test "a junior can't tell what the note says until they've finished the case" with scenarios {
  set_time_limit(5m)
  two_worlds.run(play, worlds => {
    ((sue, _), (jo, jo_id), kit) = (invited("sue", :senior), invited("jo"), joined("kit"))
    (mia, lee) = (examples.accounts_client("Mia", [1, 2]), examples.accounts_client("Lee", [1, 2]))
    (test_id, ids) = open_test(sue, accounts_test(), [mia, lee])
    _ = worlds.secretly(owner: sue, outsiders: [copy jo, anonymous()], () => {
      sue.post_call(Server.clients.update(test_id, ids[0], Edit.of(mia, Details {
        ..mia,
        note: "Psst.",
      })))
    })

    // It stays hidden when another junior finishes that case, and when Jo finishes another.
    pry(jo, test_id, ids, jo_id)
    examples.answer(kit, test_id, ids[0], [false, false], false, [[201, 2]])
    examples.answer(jo, test_id, ids[1], [false, false], false, [])
    jo.send(Server.practice.rule_out(test_id, ids[1], [true, false]))
    jo.send(Server.practice.try_reversal(test_id, ids[1], [201, 2]))
    examples.answer(jo, test_id, ids[0], [false, false], false, [[200, 2], [202, 2]])
    pry(jo, test_id, ids, jo_id)
  })
}

// two_worlds can't try every pair of ids in these queries, and finds no way to call load_samples.
// So the outsider makes the calls that would find a secret, and it compares those replies too.
fn pry(outsider: TestClient, test_id: Str, client_ids: [Text], junior_id: Str) {
  for client_id in client_ids {
    _ = outsider.post_call(Server.practice.get(test_id, client_id))
    expect outsider.post_call(Server.clients.get(test_id, client_id)).status() == 403
    expect outsider.post_call(Server.clients.copied(test_id, client_id, test_id)).status() == 403
  }

  expect outsider.post_call(Server.results.junior(test_id, junior_id)).status() == 403
  expect outsider.post_call(Server.tests.load_samples()).status() == 403
}

// privacy.stet has a proof for each of these that reads a test, a client or an attempt. Any other
// export has to refuse a junior, so one that's added for them fails here until it's been thought
// about.
const not_for_juniors = """
  /_calls/* except /_calls/practice/list /_calls/practice/get /_calls/practice/decide
  /_calls/practice/try_reversal /_calls/practice/rule_out /_calls/account/profile
  /_calls/account/join /_calls/account/sign_in /_calls/account/change_password
  /_calls/reset/send_link /_calls/reset/set_password /_calls/session /_calls/sign_out
  """

// List what a lower role may use after `except`, so that a route that's added later is refused too.
const only_for_admins = """
  /_calls/people/* except /_calls/people/list /_calls/people/invite /_calls/people/withdraw
  /_calls/people/set_disabled
  """

// This is called for each of two users, on one server. If the test can't make an export work, it
// prints a line to add here, and a release waits for that.
fn set_up_users(name: Str) -> Customer {
  (user, signed_out, admin) = (joined(name), joined("old-{name}"), signed_in("admin"))
  expect signed_out.post("/_calls/sign_out", "").status() == 204
  ((senior, _), (leaver, leaver_id)) =
    (invited("senior-{name}", :senior), invited("left-{name}", :senior))
  work_on_a_draft(senior)
  cases = [
    examples.presence_client("Mia", [300, 9, 9]),
    examples.presence_client("Lee", [340, 9, 9]),
    examples.eli(),
  ]
  (test_id, client_ids) = open_test(senior, presence_test(), cases)
  user.send(deciding(user, test_id, client_ids[0], [false, true, true], false))
  user.send(Server.practice.try_reversal(test_id, client_ids[0], [331, 9, 9]))
  user.send(deciding(user, test_id, client_ids[2], [false, false, true], false))
  user.send(Server.practice.rule_out(test_id, client_ids[2], [true, true, false]))
  user.send(Server.practice.rule_out(test_id, client_ids[2], [false, true, true]))
  Customer {
    people: [copy user],
    staff: [copy admin, copy senior],  // They may see every user's data.
    staff_only: ["/_calls/people/*", "/_calls/tests/*", "/_calls/clients/*", "/_calls/results/*"],
    refused: [
      (signed_out, "/_calls/account/profile"),
      (user, not_for_juniors),
      (senior, only_for_admins),
    ],
    leavers: [(leaver, admin.new_call(Server.people.set_disabled(leaver_id, true)))],
  }
}

// Sends the calls that only work until a test is frozen.
fn work_on_a_draft(senior: TestClient) {
  test_id = senior.send(Server.tests.add(presence_test()))
  _ = senior.send(Server.tests.update(test_id, Edit.of(presence_test(), accounts_test())))
  (mia, lee) = (examples.accounts_client("Mia", [1, 2]), examples.accounts_client("Lee", [3, 4]))
  id = senior.send(Server.clients.add(test_id, mia))
  _ = senior.send(Server.clients.update(test_id, id, Edit.of(mia, lee)))
  senior.send(Server.clients.remove(test_id, id, Seen.of(lee)))
  senior.send(examples.deleting(senior, test_id))
}
