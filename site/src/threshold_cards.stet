// Shows a senior which thresholds are misunderstood, and how.
import ../../share/eligibility { Needs }
import ../../share/wording
import ../../src/misunderstandings {
  Landing, LogicReport, PossibilityReport, Tally, ThresholdReport,
}
import ../../src/results { Report }

pub view ThresholdCards(report: Report, needs: Needs) {
  if report.answers == 0 {
    <p class="empty">
      "Once juniors have answered, you'll see here which thresholds they misunderstand."
    </p>
  } else {
    <p class="muted">
      "The most misunderstood come first. Only a junior's decision and first try count, since later tries follow hints."
    </p>
    for threshold in report.thresholds key threshold.condition.id {
      <ThresholdCard threshold={threshold} answers={report.answers}/>
    }
    <LogicCard logic={report.logic} needs={needs} answers={report.answers}/>
    <PossibilityCard possibility={report.possibility}/>
  }
}

view ThresholdCard(threshold: ThresholdReport, answers: Int) {
  live condition = threshold.condition

  <article class="card finding threshold">
    <div class="stack">
      <hgroup>
        <h3>"{@condition.fact}: {wording.requirement(@condition)}"</h3>
        <p>{wording.boundary(@condition)}</p>
      </hgroup>
      <Share count={threshold.misunderstood} answers={answers}/>
      if threshold.misunderstood > 0 {
        <p class="muted who">
          if threshold.misread > 0 {
            "Misread in {threshold.misread.with_noun("decision", "decisions")}. "
          }
          "Go over it with {threshold.juniors.join(", ")}."
        </p>
      }
    </div>
    <LandingChart landings={threshold.landings}/>
  </article>
}

view Share(count: Int, answers: Int) {
  <div class="share">
    <p>
      "Misunderstood in " <strong>"{count} of {answers.with_noun("answer", "answers")}"</strong>
    </p>
    <div class="track" aria-hidden="true">
      <div style.width="{count * 100 / max(answers, 1)}%"></div>
    </div>
  </div>
}

view LandingChart(landings: [Tally]) {
  live tallest = landings.map(tally => tally.count).max() else 0

  <figure>
    <figcaption class="eyebrow">"Where first tries put it"</figcaption>
    if @tallest == 0 {
      <p class="muted">"No first try to chart yet"</p>
    } else {
      <ol class="chart">
        for tally in landings {
          <li class.exact={tally.landing is :exact} class.zero={tally.count == 0}>
            <span class="label">"{landing_label(tally.landing)} "</span>
            <span class="bar" style.height="{tally.count * 72 / @tallest}px"></span>
            <strong>"{tally.count}"</strong>
          </li>
        }
      </ol>
    }
  </figure>
}

table landing_label(landing: Landing) -> Str {
  :out_of_reach => "Out of reach"
  :wrong_way    => "Wrong way"
  :short        => "Well short"
  :one_short    => "One short"
  :exact        => "Exact"
  :one_too_far  => "One past"
  :too_far      => "Well past"
}

view LogicCard(logic: LogicReport, needs: Needs, answers: Int) {
  <article class="card finding logic">
    <div class="stack">
      <hgroup><h3>"All or any"</h3><p>"{wording.needs(needs)}."</p></hgroup>
      <Share count={logic.misunderstood} answers={answers}/>
    </div>
    <ul class="facts">
      <li>
        <span>"Decided against their own reading "</span><strong>"{logic.inconsistent}"</strong>
      </li>
      <li>
        <span>"Changed a fact that could have stayed "</span>
        <strong>"{logic.changed_extra}"</strong>
      </li>
      <li><span>"Changed too few facts "</span><strong>"{logic.changed_too_few}"</strong></li>
    </ul>
  </article>
}

view PossibilityCard(possibility: PossibilityReport) {
  <article class="card finding possibility">
    <hgroup>
      <h3>"Possible or not"</h3>
      <p>"First tries that mistook whether any reversal fits the client's limits."</p>
    </hgroup>
    <ul class="facts">
      <li>
        <span>"Altered facts where no reversal fits "</span>
        <strong>"{possibility.altered_in_vain}"</strong>
      </li>
      <li>
        <span>"Ruled out where a reversal fits "</span>
        <strong>"{possibility.ruled_out_too_soon}"</strong>
      </li>
    </ul>
  </article>
}
