// The first step of a case: whether each condition is met, and whether the client qualifies.
import icons { Icon }
import ../../share/eligibility { Rule }
import ../../share/marks { Decision, MarkedAttempt }
import ../../share/wording
import ../../src/practice { Brief }
import ./badges { MetBadge }
import ./fact_labels { FactAndRequirement }

pub view DecisionForm(brief: Brief, on.decide: Decision) {
  // allow(unchecked-edit): A decision is made once, so these fields start blank and replace nothing.
  <form on.submit={await on.decide(form)}>
    <ul class="facts">
      for i, condition in brief.definition.rule.conditions {
        <li>
          <FactAndRequirement
            condition={condition}
            value={brief.facts[i]}
            limits={brief.limits[i]}
          />
          <fieldset class="toggle" name="readings[{i}]" aria-label={condition.fact}>
            <label>
              <input
                type="radio"
                name="readings[{i}]"
                value="true"
                aria-label="{condition.fact}: met"
                required
              />
              "Met"
            </label>
            <label>
              <input
                type="radio"
                name="readings[{i}]"
                value="false"
                aria-label="{condition.fact}: not met"
                required
              />
              "Not met"
            </label>
          </fieldset>
        </li>
      }
      <li class="verdict">
        <strong>"So does {brief.name} qualify?"</strong>
        <fieldset class="toggle" name="qualifies" aria-label="Does {brief.name} qualify?">
          <label><input type="radio" name="qualifies" value="true" required/>"Yes"</label>
          <label><input type="radio" name="qualifies" value="false" required/>"No"</label>
        </fieldset>
      </li>
    </ul>
    <footer>
      <small class="muted">"You decide once."</small>
      <button class="primary">"Send my decision"</button>
    </footer>
  </form>
}

pub view MarkedDecision(rule: Rule, attempt: MarkedAttempt) {
  live is_right = attempt.is_decision_right()

  <p class="alert decided" class.success={@is_right} class.danger={not @is_right} role="status">
    <Icon name={if @is_right { icons.circle_check } else { icons.circle_x }}/>
    <span>
      <strong>
        if @is_right { "Right decision. " } else { "Wrong decision. " }
      </strong>
      "The client {wording.result(attempt.qualifies)}."
    </span>
  </p>
  <ul class="facts readings">
    for i, condition in rule.conditions {
      <li>
        <FactAndRequirement
          condition={condition}
          value={attempt.facts[i]}
          limits={attempt.limits[i]}
        />
        if attempt.decision.readings[i] != attempt.met[i] {
          <span class="badge danger">
            "Misread as {if attempt.met[i] { "not met" } else { "met" }} "
          </span>
        }
        <MetBadge is_met={attempt.met[i]}/>
      </li>
    }
  </ul>
}
