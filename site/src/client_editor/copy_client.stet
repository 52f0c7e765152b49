// Where "Copy to…" leads: a new client's form, filled in from a client of another test.
part of client_editor

// This reads the address and asks the server. CopyForm does the rest.
view CopyClient(
  to_test_id: Text,
  from_test_id: Text,
  original_id: Text,
  edit copy_key: Int? = none,
) at "/tests/{to_test_id}/new-client/from/{from_test_id}/{original_id}" in Shell {
  live test = await Server.tests.get(to_test_id)
  live latest = await Server.clients.copied(from_test_id, original_id, to_test_id)
  live is_saved = await Server.clients.is_copy_saved(to_test_id, @copy_key)

  // The server saves one client at most under each key. "Copy to…" leads here with none, and it
  // goes in the address so that a reload, Back or another tab keeps it.
  task choose_a_key {
    run while @copy_key is none

    @copy_key = Random.below(1 << 50)
  }

  <title>"New client"</title>
  <hgroup><h1>"New client"</h1><p>{@test.definition.title}</p></hgroup>
  <CopyForm
    test_id={to_test_id}
    rule={@test.definition.rule}
    latest={@latest}
    copy_key={@copy_key}
    is_saved={@is_saved}
  />
}

// Holds the original as they were when the screen opened, so that nothing that's later done to them
// changes the form. That lasts while the copy is saved too, in case it's then removed.
view CopyForm(test_id: Str, rule: Rule, latest: Copied?, copy_key: Int?, is_saved: Bool) {
  var held = latest

  task drop_values_that_no_longer_fit {
    restart on rule

    if edit @held is some(copied) { trim_copied(edit copied, rule) }
  }

  if is_saved {
    <p class="alert success long-form" role="status">
      "This copy has been saved. To make another, choose “Copy to…” again."
    </p>
    <div><a class="button primary" href="/tests/{test_id}">"Go to the test"</a></div>
    return
  }
  if @held is some(copied) {
    <NotCarriedOver sources={copied.sources}/>
  } else {
    <p class="alert warning long-form">"The original has been removed, so nothing was copied."</p>
  }
  <NewClientForm test_id={test_id} rule={rule} start={@held?.details} copy_key={copy_key}/>
}

view NotCarriedOver(sources: [Source]) {
  live facts = sources.filter(it => it.carried_to is none).map(it => it.fact)

  if @facts.is_empty() { return }
  <div class="card stack long-form not-carried-over">
    <hgroup>
      <h2>"Not carried over"</h2>
      <p>"A value only comes across to a fact that has the same name and unit."</p>
    </hgroup>
    <ul>
      for i, fact in @facts key i { <li>{fact}</li> }
    </ul>
  </div>
}
