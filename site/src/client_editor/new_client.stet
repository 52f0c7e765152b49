// Where a senior adds a fictional client to a test.
part of client_editor

view NewClient(test_id: Text) at "/tests/{test_id}/new-client" in Shell {
  live test = await Server.tests.get(test_id)

  <title>"New client"</title>
  <hgroup><h1>"New client"</h1><p>{@test.definition.title}</p></hgroup>
  <NewClientForm test_id={test_id} rule={@test.definition.rule}/>
}

// Only a copy has a `start` and a `copy_key`.
view NewClientForm(test_id: Str, rule: Rule, start: Details? = none, copy_key: Int? = none) {
  var draft = Draft<Details>.blank().preset((edit new) => {
    if start is some(details) { new.set(details) }
    fit_new_client(edit new, rule)
  })

  task keep_a_fact_for_each_condition {
    restart on rule

    fit_new_client(edit @draft, rule)
  }

  <form
    class="long-form"
    edits={edit @draft}
    key={test_id}
    on.submit={
      _ = await Server.clients.add(test_id, form, copy_key: copy_key)
      router.push("/tests/{test_id}")
    }
  >
    <ClientFields client={edit @draft} rule={rule} test_id={test_id}/>
  </form>
}
