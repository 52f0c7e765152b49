// The fields of a client's form, whether they're new, copied or saved.
part of client_editor

view ClientFields(edit client: Draft<Details>, rule: Rule, test_id: Str) {
  // These go by measure, since the test's conditions may change while the form is open.
  live drafts = rule.conditions.filter_map(condition => {
    @client.facts.first_where(it => it.measure.value() == condition.measure())
  })

  live facts = @drafts.filter_map(fact => fact.value.value())

  // This leaves out any that are mistyped, or that their own value breaks.
  live limits = @drafts.filter_map(fact => {
    typed = try fact.limits.value()
    if typed.contain(try fact.value.value()) { typed } else { none }
  })

  <Field label="Name" value={edit @client.name} placeholder="Someone invented" required/>
  <div>
    <label>
      "Story"
      <textarea
        value={edit @client.story}
        placeholder="Who are they, and where do they live?"
      ></textarea>
    </label>
  </div>
  <div class="card stack">
    for i, fact in @client.facts {
      condition =
        rule.conditions.first_where(it => it.measure() == fact.measure.value()) else continue
      <FactFields fact={edit @client.facts[i]} condition={condition}/>
    }
    <output class="muted">
      if @facts.size == rule.conditions.size {
        "On these facts, the client {wording.result(rule.qualifies(@facts))}."
      } else {
        "Fill in every fact to see whether the client qualifies."
      }
    </output>
    <div class="stuck" aria-live="polite">
      if @limits.size == rule.conditions.size and not can_reverse(rule, @facts, @limits) {
        <StuckFacts rule={rule} facts={@facts} limits={@limits}/>
      }
    </div>
  </div>
  <div>
    <label>
      "Teaching note"
      <textarea aria-label="Teaching note" value={edit @client.note}></textarea>
      <small>"A junior reads this once they've finished the case."</small>
    </label>
  </div>
  <footer>
    <button class="primary">"Save the client"</button>
    <button type="button" on.click={router.push("/tests/{test_id}")}>"Cancel"</button>
  </footer>
}

view FactFields(edit fact: Draft<Fact>, condition: Condition) {
  // This is false while a limit is mistyped, since that stops the form until it's mended.
  live is_fixed = @fact.limits.value()?.is_fixed == true

  <div class="fact-fields">
    <div class="value">
      <label>
        {condition.fact}
        <input aria-label={condition.fact} inputmode="numeric" value={edit @fact.value} required/>
        <small>"The test asks for {wording.requirement(condition)}."</small>
      </label>
    </div>
    <label class="fixed">
      <input
        type="checkbox"
        aria-label="{condition.fact}: can't change"
        checked={edit @fact.limits.is_fixed}
      />
      "Can't change"
    </label>
    if not @is_fixed {
      <Field
        label="Lowest"
        aria-label="{condition.fact}: lowest"
        inputmode="numeric"
        placeholder="No limit"
        value={edit @fact.limits.lowest}
      />
      <Field
        label="Highest"
        aria-label="{condition.fact}: highest"
        inputmode="numeric"
        placeholder="No limit"
        value={edit @fact.limits.highest}
      />
    }
  </div>
}
