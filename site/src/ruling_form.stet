// Where a junior says that nothing would change the result, and which facts are stuck.
import editing { Draft }
import ../../share/eligibility { Rule }
import ../../src/attempts { MarkedAttempt }
import ./decision { FactAndRequirement }

pub view RulingForm(rule: Rule, attempt: MarkedAttempt, on.rule_out: List<Bool>) {
  var draft = Draft<List<Bool>>.blank().preset((edit new) => new.set(attempt.facts.map(_ => false)))

  <form edits={edit @draft} key={attempt.tries.size} on.submit={await on.rule_out(form)}>
    <p class="muted">
      "Tick each fact that's stuck: it's {if attempt.qualifies { "met" } else { "not met" }} now, and no number within its limits would change that."
    </p>
    <ul class="facts">
      for i, condition in rule.conditions {
        <li>
          <FactAndRequirement
            condition={condition}
            value={attempt.facts[i]}
            limits={attempt.limits[i]}
          />
          <label class="tick">
            <input type="checkbox" aria-label="{condition.fact}: stuck" checked={edit @draft[i]}/>
            "Stuck"
          </label>
        </li>
      }
    </ul>
    <footer>
      <small class="muted tally">"{attempt.tries_left.with_noun("try", "tries")} left"</small>
      <button class="primary">"Rule it out"</button>
    </footer>
  </form>
}
