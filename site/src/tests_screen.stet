// A senior's list of every test.
import icons { Icon }
import ../../src/account
import ../../src/tests { ShownTest }
import ./layout { Shell }
import ./rule_summary { RuleSummary }

view Home() at "/" in Shell {
  live profile = await Server.account.profile()

  if @profile.role is :junior {
    <p class="empty">"No tests are open yet."</p>
  } else {
    <TestList/>
  }
}

view TestList() {
  live listed = Server.tests.list()

  <title>"Tests"</title>
  <header>
    <h1>"Tests"</h1>
    <a class="button primary" href="/new-test"><Icon name={icons.plus}/>"New test"</a>
  </header>
  <div class="cards">
    for test in @listed else [] { <TestCard test={test}/> }
  </div>
}

view TestCard(test: ShownTest) {
  <article class="card stack">
    <hgroup>
      <h2><a href="/tests/{test.id}">{test.definition.title}</a></h2><p>"By {test.author}"</p>
    </hgroup>
    <RuleSummary rule={test.definition.rule}/>
  </article>
}
