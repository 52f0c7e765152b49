// Where a senior adds a fictional client to a test, afresh or from another test, or edits one.
import editing { Draft }
import router
import ../../share/eligibility { Condition, FactName, Rule }
import ../../share/limits { can_reverse }
import ../../share/wording
import ../../src/clients { Copied, Details, Fact }
import ./layout { Field, Shell }
import ./worked_answer { StuckFacts }
import ../../src/tests

view NewClient(test_id: Text) at "/tests/{test_id}/new-client" in Shell {
  live test = await Server.tests.get(test_id)

  <title>"New client"</title>
  <hgroup><h1>"New client"</h1><p>{@test.definition.title}</p></hgroup>
  <NewClientForm test_id={test_id} rule={@test.definition.rule}/>
}

view CopyClient(
  test_id: Text,
  from_id: Text,
  id: Text,
  edit copy_key: Int? = none,
) at "/tests/{test_id}/new-client/from/{from_id}/{id}" in Shell {
  live test = await Server.tests.get(test_id)
  live latest = await Server.clients.copied(from_id, id, to_id: test_id)
  live is_saved = await Server.clients.is_copy_saved(test_id, @copy_key)

  // This is a var so that nothing that's later done to the original changes the form.
  var copied = @latest

  task follow_conditions {
    restart on @test.definition.rule

    rule = @test.definition.rule
    if edit @copied is some(copied) { drop_unplaced(edit copied, rule) }
  }

  // "Copy to…" leads here with no key. It's in the address so that a reload or Back keeps it.
  task choose_a_key {
    run while @copy_key is none

    @copy_key = Random.below(1 << 50)
  }

  <title>"New client"</title>
  <hgroup><h1>"New client"</h1><p>{@test.definition.title}</p></hgroup>
  if @is_saved {
    <p class="alert success long-form" role="status">
      "This copy has been saved. To make another, choose “Copy to…” again."
    </p>
    <div><a class="button primary" href="/tests/{test_id}">"Go to the test"</a></div>
    return
  }
  if @copied is some(copied) {
    left_behind = copied.sources.filter(it => it.carried_to is none).map(it => it.fact)
    if not left_behind.is_empty() { <NotCarriedOver facts={left_behind}/> }
  } else {
    <p class="alert warning long-form">"The original has been removed, so nothing was copied."</p>
  }
  <NewClientForm
    test_id={test_id}
    rule={@test.definition.rule}
    start={@copied?.details}
    copy_key={@copy_key}
  />
}

// Drops each value that the rule no longer has a place for. It stays out even if its unit comes
// back.
fn drop_unplaced(edit copied: Copied, rule: Rule) {
  copied.details.facts.retain(fact => rule.asks_for(fact.measure))
  for edit source in copied.sources {
    if source.carried_to is some(measure) and not rule.asks_for(measure) {
      source.carried_to = none
    }
  }
}

view NotCarriedOver(facts: [FactName]) {
  <div class="card stack long-form left-behind">
    <hgroup>
      <h2>"Not carried over"</h2>
      <p>"A value only comes across to a fact that has the same name and unit."</p>
    </hgroup>
    <ul>
      for i, fact in facts key i { <li>{fact}</li> }
    </ul>
  </div>
}

view NewClientForm(test_id: Str, rule: Rule, start: Details? = none, copy_key: Int? = none) {
  var draft = Draft<Details>.blank().preset((edit new) => {
    if start is some(details) { new.set(details) }
    fit_facts(edit new, rule)
  })

  task follow_conditions {
    restart on rule

    fit_facts(edit @draft, rule)
  }

  <form
    class="long-form"
    edits={edit @draft}
    key={test_id}
    on.submit={
      _ = await Server.clients.add(test_id, form, copy_key: copy_key)
      router.push("/tests/{test_id}")
    }
  >
    <ClientFields client={edit @draft} rule={rule} test_id={test_id}/>
  </form>
}

view EditClient(test_id: Text, id: Text) at "/tests/{test_id}/clients/{id}" in Shell {
  live test = await Server.tests.get(test_id)
  live client = await Server.clients.get(test_id, id)

  // The server sends a fact for each condition, and the draft follows that. A row that code added
  // here would count as her own edit, and would hide the saved one.
  var draft = Draft.of(@client.details)
  var earlier = @client.details.facts

  // What she entered for a fact that has gone is dropped, or it would stop the form or be asked
  // about. The draft loses an untouched one by itself, and removing that would count as an edit.
  task drop_entries_for_gone_facts {
    restart on @client.details.facts

    @draft.facts.retain(fact => {
      is_untouched = fact.value() is some(whole) and @earlier.has(whole)
      is_untouched or @client.details.facts.any(it => it.measure == fact.measure.value())
    })

    @earlier = @client.details.facts
  }

  <title>"Edit {@client.details.name}"</title>
  <hgroup><h1>"Edit the client"</h1><p>{@test.definition.title}</p></hgroup>
  <form
    class="long-form"
    edits={edit @draft}
    key={id}
    on.submit={
      await Server.clients.update(test_id, id, form)
      router.push("/tests/{test_id}")
    }
  >
    <ClientFields client={edit @draft} rule={@test.definition.rule} test_id={test_id}/>
  </form>
}

view ClientFields(edit client: Draft<Details>, rule: Rule, test_id: Str) {
  // These go by measure, since the test's conditions may change while the form is open.
  live drafts = rule.conditions.filter_map(condition => {
    @client.facts.first_where(it => it.measure.value() == condition.measure())
  })

  live facts = @drafts.filter_map(fact => fact.value.value())

  // This leaves out any that are mistyped, or that their own value breaks.
  live limits = @drafts.filter_map(fact => {
    typed = try fact.limits.value()
    if typed.contain(try fact.value.value()) { typed } else { none }
  })

  <Field label="Name" value={edit @client.name} placeholder="Someone invented" required/>
  <div>
    <label>
      "Story"
      <textarea
        value={edit @client.story}
        placeholder="Who are they, and where do they live?"
      ></textarea>
    </label>
  </div>
  <div class="card stack">
    for i, fact in @client.facts {
      condition =
        rule.conditions.first_where(it => it.measure() == fact.measure.value()) else continue
      <FactFields fact={edit @client.facts[i]} condition={condition}/>
    }
    <output class="muted">
      if @facts.size == rule.conditions.size {
        "On these facts, the client {wording.result(rule.qualifies(@facts))}."
      } else {
        "Fill in every fact to see whether the client qualifies."
      }
    </output>
    <div class="stuck" aria-live="polite">
      if @limits.size == rule.conditions.size and not can_reverse(rule, @facts, @limits) {
        <StuckFacts rule={rule} facts={@facts} limits={@limits}/>
      }
    </div>
  </div>
  <div>
    <label>
      "Teaching note"
      <textarea aria-label="Teaching note" value={edit @client.note}></textarea>
      <small>"A junior reads this once they've finished the case."</small>
    </label>
  </div>
  <footer>
    <button class="primary">"Save the client"</button>
    <button type="button" on.click={router.push("/tests/{test_id}")}>"Cancel"</button>
  </footer>
}

view FactFields(edit fact: Draft<Fact>, condition: Condition) {
  // This is false while a limit is mistyped, since that stops the form until it's mended.
  live is_fixed = @fact.limits.value()?.is_fixed == true

  <div class="fact-fields">
    <div class="value">
      <label>
        {condition.fact}
        <input aria-label={condition.fact} inputmode="numeric" value={edit @fact.value} required/>
        <small>"The test asks for {wording.requirement(condition)}."</small>
      </label>
    </div>
    <label class="fixed">
      <input
        type="checkbox"
        aria-label="{condition.fact}: can't change"
        checked={edit @fact.limits.is_fixed}
      />
      "Can't change"
    </label>
    if not @is_fixed {
      <Field
        label="Lowest"
        aria-label="{condition.fact}: lowest"
        inputmode="numeric"
        placeholder="No limit"
        value={edit @fact.limits.lowest}
      />
      <Field
        label="Highest"
        aria-label="{condition.fact}: highest"
        inputmode="numeric"
        placeholder="No limit"
        value={edit @fact.limits.highest}
      />
    }
  </div>
}

// Leaves a new client's draft with one fact for each of the rule's conditions, and keeps what's
// typed in those whose unit is the same.
fn fit_facts(edit client: Draft<Details>, rule: Rule) {
  client.facts.retain(fact => fact.measure.value() is some(measure) and rule.asks_for(measure))
  for at, condition in rule.conditions {
    if not client.facts.any(fact => fact.measure.value() == condition.measure()) {
      client.facts.insert(at, Draft.of(Fact { measure: condition.measure(), value: none }))
    }
  }
}
