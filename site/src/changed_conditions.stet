// A test's conditions can change while a client's form is open. A fact that's removed or given a
// new unit then has to leave the form, and a new one has to appear. What a form must do about that
// depends on where its facts come from, so the three ways are side by side here.
import editing { Draft }
import ../../share/eligibility { Rule }
import ../../src/clients { Copied, Details, Fact }

// A new client's facts are nowhere but in the draft, so this both drops and adds them. It leaves
// one for each condition, and keeps what's typed in those whose unit is the same.
pub fn fit_new_client(edit client: Draft<Details>, rule: Rule) {
  client.facts.retain(fact => fact.measure.value() is some(measure) and rule.asks_for(measure))
  for at, condition in rule.conditions {
    if not client.facts.any(fact => fact.measure.value() == condition.measure()) {
      client.facts.insert(at, Draft.of(Fact { measure: condition.measure(), value: none }))
    }
  }
}

// A saved client's facts come from the server, and the draft gains and loses untouched ones by
// itself. Doing that here would count as her own edit, and a row that was added would hide the
// saved one. So this drops only what she entered for a fact that has gone, which would otherwise
// stop the form or be asked about. `earlier` and `later` are the saved facts around the change.
pub fn trim_saved_client(edit client: Draft<Details>, earlier: [Fact], later: [Fact]) {
  client.facts.retain(fact => {
    is_untouched = fact.value() is some(whole) and earlier.has(whole)
    is_untouched or later.any(it => it.measure == fact.measure.value())
  })
}

// A copy's form is a new client's, so `fit_new_client` looks after its draft. This trims what that
// draft starts from, so that a dropped value is named, and stays out even if its unit comes back.
pub fn trim_copied(edit copied: Copied, rule: Rule) {
  copied.details.facts.retain(fact => rule.asks_for(fact.measure))
  for edit source in copied.sources {
    if source.carried_to is some(measure) and not rule.asks_for(measure) {
      source.carried_to = none
    }
  }
}
