// Where a junior works on one case.
import avatar { Avatar }
import calls
import ../../share/wording
import ../../src/practice { ShownCase }
import ./decision { DecisionForm, MarkedDecision }
import ./layout { BackLink, Shell }
import ./marked_tries { MarkedTries }
import ./next_try { NextTry }
import ./rule_summary { RuleSummary }
import ./worked_answer { WorkedAnswer }

view CaseScreen(test_id: Text, client_id: Text) at "/practice/{test_id}/{client_id}" in Shell {
  live case = await Server.practice.get(test_id, client_id)
  live brief = @case.brief

  <title>{@brief.name}</title>
  <BackLink href="/" label="All cases"/>
  <div class="case">
    <aside class="stack">
      <div class="row"><Avatar name={@brief.name}/><h1>{@brief.name}</h1></div>
      if not @brief.story.is_blank() { <p class="prose">{@brief.story}</p> }
      <h2>{@brief.definition.title}</h2>
      <RuleSummary rule={@brief.definition.rule}/>
      <p class="prose muted">{@brief.definition.background}</p>
    </aside>
    <div class="stack">
      if not @case.is_open {
        <p class="alert">"This test is closed. You can read your work, but can't add to it."</p>
      }
      <DecisionStep test_id={test_id} client_id={client_id} case={@case}/>
      <ReversalStep test_id={test_id} client_id={client_id} case={@case}/>
    </div>
  </div>
}

view DecisionStep(test_id: Str, client_id: Str, case: ShownCase) {
  live shown = calls.deciding_on(case.brief)

  <Step number={1} title="Decide">
    if case.attempt is some(attempt) {
      <MarkedDecision rule={case.brief.definition.rule} attempt={attempt}/>
    } else {
      // If the senior edits the case meanwhile, the choices start over.
      <DecisionForm
        key={case.brief}
        brief={case.brief}
        on.decide={await Server.practice.decide(test_id, client_id, @shown.seen, value)}
      />
    }
  </Step>
}

view ReversalStep(test_id: Str, client_id: Str, case: ShownCase) {
  live rule = case.brief.definition.rule

  <Step number={2} title="Reverse the result">
    if case.attempt is some(attempt) {
      <p class="goal">
        "Change as few facts as you can, each only as far as it has to go, so that "
        <strong>"{case.brief.name} {wording.result(not attempt.qualifies)}"</strong>
        ". Keep within any limits, and if nothing would do it, rule the case out."
      </p>
      <MarkedTries rule={@rule} attempt={attempt}/>
      if case.solution is some(solution) {
        <WorkedAnswer
          rule={@rule}
          facts={attempt.facts}
          limits={attempt.limits}
          reversals={solution.reversals}
          note={solution.note}
        />
        <div>
          if case.is_open and case.next_client_id is some(next_id) {
            <a class="button primary" href="/practice/{test_id}/{next_id}">"Next case"</a>
          } else {
            <a class="button primary" href="/">"Back to all cases"</a>
          }
        </div>
      } else if case.is_open {
        <NextTry test_id={test_id} client_id={client_id} rule={@rule} attempt={attempt}/>
      }
    } else {
      <p class="muted">
        "Once you've decided, you'll alter the facts just enough to change the answer."
      </p>
    }
  </Step>
}

view Step(number: Int, title: Str, children: view()) {
  <div class="card stack">
    <h2 class="step"><span aria-hidden="true">"{number}"</span>{title}</h2>
    children()
  </div>
}
