// Where a junior says that nothing would change the result, and which facts are stuck.
import editing { Draft }
import ../../share/eligibility { Rule }
import ../../share/marks { MarkedAttempt }
import ./fact_labels { FactAndRequirement }

pub view RulingFields(edit ticks: Draft<List<Bool>>, rule: Rule, attempt: MarkedAttempt) {
  <p class="muted">
    "Tick each fact that's stuck: it's {if attempt.qualifies { "met" } else { "not met" }} now, and no number within its limits would change that."
  </p>
  <ul class="facts">
    for i, condition in rule.conditions {
      <li>
        <FactAndRequirement
          condition={condition}
          value={attempt.facts[i]}
          limits={attempt.limits[i]}
        />
        <label class="tick">
          <input type="checkbox" aria-label="{condition.fact}: stuck" checked={edit @ticks[i]}/>
          "Stuck"
        </label>
      </li>
    }
  </ul>
  <footer>
    <small class="muted tally">"{attempt.tries_left.with_noun("try", "tries")} left"</small>
    <button class="primary">"Rule it out"</button>
  </footer>
}
