// Where "Copy to…" leads: a new client's form, filled in from a client of another test.
import ../../share/eligibility { FactName, Rule }
import ../../src/clients { Copied }
import ../../src/tests
import ./changed_conditions { trim_copied }
import ./layout { Shell }
import ./new_client_screen { NewClientForm }

view CopyClient(
  to_test_id: Text,
  from_test_id: Text,
  original_id: Text,
  edit copy_key: Int? = none,
) at "/tests/{to_test_id}/new-client/from/{from_test_id}/{original_id}" in Shell {
  live test = await Server.tests.get(to_test_id)
  live latest = await Server.clients.copied(from_test_id, original_id, to_test_id)
  live is_saved = await Server.clients.is_copy_saved(to_test_id, @copy_key)
  live original = held_original(@latest, @test.definition.rule)

  <title>"New client"</title>
  <hgroup><h1>"New client"</h1><p>{@test.definition.title}</p></hgroup>
  <ChooseKey copy_key={edit @copy_key}/>
  if @is_saved {
    <p class="alert success long-form" role="status">
      "This copy has been saved. To make another, choose “Copy to…” again."
    </p>
    <div><a class="button primary" href="/tests/{to_test_id}">"Go to the test"</a></div>
    return
  }
  if @original.details is none {
    <p class="alert warning long-form">"The original has been removed, so nothing was copied."</p>
  }
  if not @original.not_carried_over.is_empty() {
    <NotCarriedOver facts={@original.not_carried_over}/>
  }
  <NewClientForm
    test_id={to_test_id}
    rule={@test.definition.rule}
    start={@original.details}
    copy_key={@copy_key}
  />
}

// Holds the original as they were when the screen opened, so that nothing that's later done to them
// changes the form. `rule` is the chosen test's. `details` is none if they had already gone.
helper held_original(latest: Copied?, rule: Rule) {
  var copied = latest
  pub live details = @copied?.details

  pub live not_carried_over: List<FactName> = match @copied {
    some(held) => held.sources.filter(it => it.carried_to is none).map(it => it.fact)
    none => []
  }

  task drop_values_that_no_longer_fit {
    restart on rule

    if edit @copied is some(held) { trim_copied(edit held, rule) }
  }
}

// The server saves one client at most under each key. "Copy to…" leads here with none, so this puts
// one in the address, where a reload, Back or another tab will find it. It draws nothing.
view ChooseKey(edit copy_key: Int?) {
  task choose {
    run while @copy_key is none

    @copy_key = Random.below(1 << 50)
  }
}

view NotCarriedOver(facts: [FactName]) {
  <div class="card stack long-form not-carried-over">
    <hgroup>
      <h2>"Not carried over"</h2>
      <p>"A value only comes across to a fact that has the same name and unit."</p>
    </hgroup>
    <ul>
      for i, fact in facts key i { <li>{fact}</li> }
    </ul>
  </div>
}
