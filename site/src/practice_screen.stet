// A junior's first screen, which has the tests that they can practice on.
import icons { Icon }
import router
import ../../share/wording
import ../../src/account
import ../../src/practice { ListedCase, PracticeTest }
import ./badges { StandingBadge }
import ./layout { Shell }

view PracticeScreen() at "/" in Shell {
  live profile = await Server.account.profile()
  live tests = await Server.practice.list()

  task send_seniors_on {
    run while @profile.role is not :junior

    router.replace("/tests")
  }

  if @profile.role is :junior {
    <title>"Practice"</title>
    <hgroup>
      <h1>"Practice"</h1>
      <p>
        "Decide whether each client qualifies, and then change just enough to reverse the result."
      </p>
    </hgroup>
    if @tests.is_empty() {
      <p class="empty">"No tests are open yet. They'll appear here when a senior opens one."</p>
    } else {
      <Totals cases={@tests.flat_map(test => test.cases)}/>
    }
    <div class="cards">
      for test in @tests { <PracticeCard test={test}/> }
    </div>
  }
}

view Totals(cases: [ListedCase]) {
  live decided = cases.count(case => case.is_decision_right is not none)
  live finished = cases.count(case => case.standing.is_finished())

  <dl class="stats">
    <div><dt>"Cases finished"</dt><dd>"{@finished} of {cases.size}"</dd></div>
    <div>
      <dt>"Right decisions"</dt>
      <dd>"{cases.count(case => case.is_decision_right == true)} of {@decided}"</dd>
    </div>
    <div>
      <dt>"Solved"</dt>
      <dd>"{cases.count(case => case.standing.is_solved())} of {@finished}"</dd>
    </div>
  </dl>
}

view PracticeCard(test: PracticeTest) {
  <article class="card stack">
    <div class="row">
      <h2>{test.title}</h2>
      if not test.is_open { <span class="badge">"Closed"</span> }
    </div>
    <ul class="facts">
      for case in test.cases { <CaseRow test_id={test.id} case={case}/> }
    </ul>
    if not test.misunderstood.is_empty() {
      <div class="revisit card-foot">
        <p class="eyebrow">"Worth another look"</p>
        for condition in test.misunderstood {
          <p><strong>"{condition.fact}: "</strong>{wording.boundary(condition)}</p>
        }
      </div>
    }
  </article>
}

view CaseRow(test_id: Str, case: ListedCase) {
  <li class="case-row">
    <span><a href="/practice/{test_id}/{case.client_id}">{case.name}</a>" "</span>
    if case.is_decision_right == false { <small class="muted">"Wrong decision "</small> }
    <StandingBadge standing={case.standing}/>
    <Icon name={icons.chevron_right}/>
  </li>
}
