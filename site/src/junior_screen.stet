// One junior's attempts at a test, as a senior sees them.
import locale
import ../../share/eligibility { Rule }
import ../../src/results { Work }
import ../../src/tests
import ./badges { StandingBadge }
import ./decision { MarkedDecision }
import ./layout { BackLink, Shell }
import ./marked_tries { MarkedTries }

view JuniorScreen(
  test_id: Text,
  junior_id: Text,
) at "/tests/{test_id}/juniors/{junior_id}" in Shell {
  live test = await Server.tests.get(test_id)
  live junior = await Server.results.junior(test_id, junior_id)

  <title>"{@junior.name}'s attempts"</title>
  <BackLink href="/tests/{test_id}?part=juniors" label={@test.definition.title}/>
  <header><h1>"{@junior.name}'s attempts"</h1></header>
  for work in @junior.cases { <WorkCard rule={@test.definition.rule} work={work}/> }
}

view WorkCard(rule: Rule, work: Work) {
  <article class="card stack">
    <div class="row">
      <h2>{work.client}</h2>
      <StandingBadge standing={work.attempt.standing}/>
      <small class="muted end">"Decided {locale.date_time(work.attempt.decided_at)}"</small>
    </div>
    <div class="columns">
      <div class="stack"><MarkedDecision rule={rule} attempt={work.attempt}/></div>
      <div class="stack">
        if work.attempt.tries.is_empty() {
          <p class="muted">"They haven't tried a reversal yet."</p>
        }
        <MarkedTries rule={rule} attempt={work.attempt}/>
      </div>
    </div>
  </article>
}
