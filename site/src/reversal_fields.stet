// The second step of a case, where a junior alters the client's facts.
import editing { Draft }
import icons { Icon }
import ../../share/eligibility { Amount, Rule }
import ../../share/marks { MarkedAttempt }
import ./fact_labels { FactAndRequirement }

pub view ReversalFields(edit altered: Draft<List<Amount>>, rule: Rule, attempt: MarkedAttempt) {
  live facts = attempt.facts
  live changed = List.filled_by(@facts.size, i => @altered.get(i)?.value() != @facts[i])
  live count = @changed.count(is_changed => is_changed)

  <ul class="facts">
    for i, condition in rule.conditions {
      <li class.changed={@changed[i]}>
        <FactAndRequirement condition={condition} value={@facts[i]} limits={attempt.limits[i]}/>
        <div class="entry">
          <input
            aria-label={condition.fact}
            inputmode="numeric"
            autocomplete="off"
            value={edit @altered[i]}
            required
          />
        </div>
        <button
          type="button"
          class="ghost icon"
          aria-label="Put back {condition.fact}"
          disabled={not @changed[i]}
          on.click={@altered[i].set(@facts[i])}
        >
          <Icon name={icons.undo_2}/>
        </button>
      </li>
    }
  </ul>
  <footer>
    <small class="muted tally">
      "{@count.with_noun("fact", "facts")} changed · {attempt.tries_left.with_noun("try", "tries")} left"
    </small>
    <button class="primary">"Check my reversal"</button>
  </footer>
}
