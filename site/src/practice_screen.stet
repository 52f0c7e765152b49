// A junior's first screen, which has the tests that they can practice on.
import router
import ../../src/account
import ../../src/practice { ListedCase, PracticeTest }
import ./layout { Shell }

view PracticeScreen() at "/" in Shell {
  live profile = await Server.account.profile()
  live tests = await Server.practice.list()

  task send_seniors_on {
    run while @profile.role is not :junior

    router.replace("/tests")
  }

  if @profile.role is :junior {
    <title>"Practice"</title>
    <hgroup>
      <h1>"Practice"</h1>
      <p>
        "Decide whether each client qualifies, and then change just enough to reverse the result."
      </p>
    </hgroup>
    if @tests.is_empty() {
      <p class="empty">"No tests are open yet. They'll appear here when a senior opens one."</p>
    }
    <div class="cards">
      for test in @tests { <PracticeCard test={test}/> }
    </div>
  }
}

view PracticeCard(test: PracticeTest) {
  <article class="card stack">
    <h2>{test.definition.title}</h2>
    <ul class="facts">
      for case in test.cases { <CaseRow test_id={test.id} case={case}/> }
    </ul>
  </article>
}

view CaseRow(test_id: Str, case: ListedCase) {
  <li><a href="/practice/{test_id}/{case.client_id}">{case.name}</a></li>
}
