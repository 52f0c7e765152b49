// A senior's list of every test.
import icons { Icon }
import ../../src/tests { ShownTest }
import ./layout { Shell }
import ./rule_summary { RuleSummary }

view TestsScreen() at "/tests" in Shell {
  live listed = await Server.tests.list()

  <title>"Tests"</title>
  <header>
    <h1>"Tests"</h1>
    <a class="button primary" href="/new-test"><Icon name={icons.plus}/>"New test"</a>
  </header>
  if @listed.is_empty() {
    <div class="empty">
      <p>
        "There are no tests yet. Write one, or start with three samples that juniors can answer straight away."
      </p>
      <button on.click={await Server.tests.load_samples()}>"Load the samples"</button>
    </div>
  }
  <div class="cards">
    for test in @listed { <TestCard test={test}/> }
  </div>
}

view TestCard(test: ShownTest) {
  <article class="card stack">
    <hgroup>
      <h2><a class="title" href="/tests/{test.id}">{test.definition.title}</a></h2>
      <TestByline test={test}/>
    </hgroup>
    <RuleSummary rule={test.definition.rule}/>
    if test.answers > 0 {
      <a class="card-foot" href="/tests/{test.id}?part=thresholds">
        "See what {test.answers.with_noun("answer says", "answers say")} about its thresholds"
      </a>
    }
  </article>
}

pub view TestByline(test: ShownTest) {
  <p class="row byline">
    if test.is_open {
      <span class="badge success">"Open"</span>
    } else if test.answers > 0 {
      <span class="badge">"Closed"</span>
    } else {
      <span class="badge warning">"Draft"</span>
    }
    if test.answers > 0 {
      <span class="badge primary"><Icon name={icons.snowflake}/>"Frozen"</span>
    }
    "By {test.author}"
  </p>
}
