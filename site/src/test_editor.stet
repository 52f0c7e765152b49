// Where a senior writes a test, or edits one. Both forms have an Autosave, since without it a page
// can't put back a form whose rows have changed.
import drafts
import editing { Draft }
import icons { Icon }
import router
import ../../share/eligibility { Comparison, Condition, max_conditions, Needs, Rule, Unit }
import ../../share/wording
import ../../src/tests { Definition }
import ./erasure_warnings { NewUnitWarning, removals, RemovalWarnings }
import ./layout { Field, Shell }

view NewTest() at "/new-test" in Shell {
  var draft =
    Draft<Definition>.blank().preset((edit new) => { new.rule.conditions.add().id.set(0) })

  <title>"New test"</title>
  <h1>"New test"</h1>
  <form
    class="long-form"
    edits={edit @draft}
    key={1}
    on.submit={
      id = await Server.tests.add(form)
      router.push("/tests/{id}")
    }
  >
    <drafts.Autosave name="test"/>
    <TextFields definition={edit @draft}/>
    <RuleFields rule={edit @draft.rule} saved={[]}/>
    <footer>
      <button class="primary">"Save as a draft"</button>
      <button
        type="button"
        on.click={
          form.reset()
          router.push("/tests")
        }
      >
        "Cancel"
      </button>
    </footer>
  </form>
}

view EditTest(id: Text) at "/tests/{id}/edit" in Shell {
  live test = await Server.tests.get(id)
  var draft = Draft.of(@test.definition)
  live saved = @test.definition.rule.conditions
  live removed = removals(id)

  <title>"Edit {@test.definition.title}"</title>
  <h1>"Edit the test"</h1>
  if @test.answers > 0 {
    <p class="alert warning">"Someone has answered a case, so changes can no longer be saved."</p>
  }
  <form
    class="long-form"
    edits={edit @draft}
    key={id}
    on.submit={
      await Server.tests.update(id, form)
      router.push("/tests/{id}")
    }
  >
    <drafts.Autosave name="test"/>
    <TextFields definition={edit @draft}/>
    <RuleFields rule={edit @draft.rule} saved={@saved} on.remove={@removed.add(value)}/>
    <RemovalWarnings saved={@saved} rows={@draft.rule.conditions} removed={@removed}/>
    <footer>
      <button class="primary">"Save"</button>
      <button
        type="button"
        on.click={
          form.reset()
          router.push("/tests/{id}")
        }
      >
        "Cancel"
      </button>
    </footer>
  </form>
}

view TextFields(edit definition: Draft<Definition>) {
  <Field label="Title" value={edit @definition.title} required/>
  <div>
    <label>
      "Background"
      <textarea value={edit @definition.background} placeholder="What is this test for?"></textarea>
    </label>
  </div>
}

// `saved` has the test's conditions as the server has them. `on.remove` is given a condition's id.
view RuleFields(edit rule: Draft<Rule>, saved: [Condition], on.remove: Int) {
  <fieldset class="choices">
    <legend>"A client qualifies if"</legend>
    <label>
      <input type="radio" value={Needs.all_of} checked={edit @rule.needs}/>
      "All the conditions hold"
    </label>
    <label>
      <input type="radio" value={Needs.any_of} checked={edit @rule.needs}/>
      "Any condition holds"
    </label>
  </fieldset>
  for i, row in @rule.conditions {
    number = i + 1
    <div class="card condition" role="group" aria-label="Condition {number}">
      <ConditionFields condition={edit @rule.conditions[i]} number={number}/>
      <NewUnitWarning saved={saved} row={row}/>
      <footer>
        <small class="muted boundary">
          if row.value() is some(whole) { {wording.boundary(whole)} }
        </small>
        if @rule.conditions.size > 1 {
          <button
            type="button"
            class="ghost small"
            aria-label="Remove condition {number}"
            on.click={if @rule.conditions.remove(i).id.value() is some(id) { on.remove(id) }}
          >
            "Remove"
          </button>
        }
      </footer>
    </div>
  }
  if @rule.conditions.size < max_conditions {
    <div>
      // A random id keeps a new condition from inheriting the facts of one that was removed.
      <button type="button" on.click={@rule.conditions.add().id.set(1 + Random.below(1 << 50))}>
        <Icon name={icons.plus}/>
        "Add a condition"
      </button>
    </div>
  }
}

view ConditionFields(edit condition: Draft<Condition>, number: Int) {
  <Field
    label="Fact"
    aria-label="Fact {number}"
    value={edit @condition.fact}
    placeholder="Full days abroad"
    required
  />
  <label>
    "Must be"
    <select aria-label="Comparison {number}" value={edit @condition.comparison}>
      for comparison in Comparison.all {
        <option value={comparison}>{wording.comparison(comparison)}</option>
      }
    </select>
  </label>
  <Field
    label="Threshold"
    aria-label="Threshold {number}"
    inputmode="numeric"
    value={edit @condition.threshold}
    required
  />
  <label>
    "Unit"
    <select aria-label="Unit {number}" value={edit @condition.unit}>
      for unit in Unit.all { <option value={unit}>{unit.name}</option> }
    </select>
  </label>
}
