import ../../share/eligibility { Rule }
import ../../share/wording

// A test's conditions, and whether all or any of them must hold.
pub view RuleSummary(rule: Rule) {
  <div class="rule">
    <p class="eyebrow needs">{wording.needs(rule.needs)}</p>
    <ul>
      for condition in rule.conditions {
        <li>
          <span>"{condition.fact} "</span>
          <strong>{wording.requirement(condition)}</strong>
        </li>
      }
    </ul>
  </div>
}

// What goes under a test's title.
pub view TestIntro(background: Str, rule: Rule) {
  <div class="columns">
    <RuleSummary rule={rule}/>
    if not background.is_blank() { <p class="prose">{background}</p> }
  </div>
}
