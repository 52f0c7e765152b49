// The second step of a case, where a junior alters the client's facts.
import editing { Draft }
import icons { Icon }
import ../../share/eligibility { Amount, Rule }
import ../../src/attempts { MarkedAttempt }
import ./decision { FactAndRequirement }

// Each try starts from the last one that altered the facts.
pub view ReversalForm(rule: Rule, attempt: MarkedAttempt, on.try_out: List<Amount>) {
  live facts = attempt.facts
  live start = attempt.tries
      .filter_map(it => if it is :reversal(altered, _) { altered } else { none })
      .last()
    else @facts
  var draft = Draft<List<Amount>>.blank().preset((edit new) => new.set(@start))
  live changed = List.filled_by(@facts.size, i => @draft.get(i)?.value() != @facts[i])
  live count = @changed.count(is_changed => is_changed)

  <form edits={edit @draft} key={attempt.tries.size} on.submit={await on.try_out(form)}>
    <ul class="facts">
      for i, condition in rule.conditions {
        <li class.changed={@changed[i]}>
          <FactAndRequirement condition={condition} value={@facts[i]} limits={attempt.limits[i]}/>
          <div class="entry">
            <input
              aria-label={condition.fact}
              inputmode="numeric"
              autocomplete="off"
              value={edit @draft[i]}
              required
            />
          </div>
          <button
            type="button"
            class="ghost icon"
            aria-label="Put back {condition.fact}"
            disabled={not @changed[i]}
            on.click={@draft[i].set(@facts[i])}
          >
            <Icon name={icons.undo_2}/>
          </button>
        </li>
      }
    </ul>
    <footer>
      <small class="muted tally">
        "{@count.with_noun("fact", "facts")} changed · {attempt.tries_left.with_noun("try", "tries")} left"
      </small>
      <button class="primary">"Check my reversal"</button>
    </footer>
  </form>
}
