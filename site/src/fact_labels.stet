// How a client's fact and its limits are written out, in any list of facts.
import icons { Icon }
import ../../share/eligibility { Amount, Condition, Unit }
import ../../share/limits { Limits }
import ../../share/wording

pub view FactAndRequirement(condition: Condition, value: Amount, limits: Limits) {
  <div class="fact">
    <span>"{condition.fact}: " <strong>"{wording.amount(value, condition.unit)} "</strong></span>
    <LimitsNote limits={limits} unit={condition.unit}/>
    <small class="muted">"The test asks for {wording.requirement(condition)}. "</small>
  </div>
}

// What goes beside a fact that has limits.
pub view LimitsNote(limits: Limits, unit: Unit) {
  if wording.range(limits, unit) is some(words) {
    <small class="limits"><Icon name={icons.lock}/>"{words} "</small>
  }
}
