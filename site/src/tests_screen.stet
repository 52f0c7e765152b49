// A senior's list of every test.
import ../../src/account
import ../../src/tests { ListedTest }
import ./layout { Shell }
import ./rule_summary { RuleSummary }

view Home() at "/" in Shell {
  live profile = await Server.account.profile()

  if @profile.role is :junior {
    <p class="empty">"No tests are open yet."</p>
  } else {
    <TestList/>
  }
}

view TestList() {
  live listed = Server.tests.list()

  <title>"Tests"</title>
  <h1>"Tests"</h1>
  <div class="cards">
    for test in @listed else [] { <TestCard test={test}/> }
  </div>
}

view TestCard(test: ListedTest) {
  <article class="card stack">
    <hgroup><h2>{test.definition.title}</h2><p>"By {test.author}"</p></hgroup>
    <RuleSummary rule={test.definition.rule}/>
  </article>
}
