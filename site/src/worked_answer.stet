// The right answers to a case, which a senior sees at once and a junior earns.
import icons { Icon }
import ../../share/eligibility { Amount, Rule }
import ../../share/limits { Limits }
import ../../share/wording

// Each of `reversals` is a whole set of facts that fits the limits and earns full credit.
pub view WorkedAnswer(
  rule: Rule,
  facts: [Amount],
  limits: [Limits],
  reversals: [List<Amount>],
  note: Str,
) {
  live changes = reversals.flat_map(altered => wording.changes(rule, facts, altered))

  <div class="worked">
    if reversals.is_empty() {
      <StuckFacts rule={rule} facts={facts} limits={limits}/>
    } else {
      <p class="eyebrow">
        "What would change the answer"
        if reversals.size > 1 {
          ": any one of these"
        } else if @changes.size > 1 {
          ": all of these"
        }
      </p>
      <ul>
        for i, change in @changes key i { <li>{change}</li> }
      </ul>
    }
    if not note.is_blank() {
      <div class="note"><Icon name={icons.lightbulb}/><p class="prose">{note}</p></div>
    }
  </div>
}

// Says why no reversal fits the limits.
pub view StuckFacts(rule: Rule, facts: [Amount], limits: [Limits]) {
  <p class="eyebrow">"Nothing would change the answer"</p>
  <ul>
    for i, obstacle in wording.obstacles(rule, facts, limits) key i { <li>{obstacle}</li> }
  </ul>
}
