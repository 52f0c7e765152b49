// Where a senior edits a client who has been saved.
part of client_editor

view EditClient(test_id: Text, id: Text) at "/tests/{test_id}/clients/{id}" in Shell {
  live test = await Server.tests.get(test_id)
  live client = await Server.clients.get(test_id, id)
  var draft = Draft.of(@client.details)
  var earlier = @client.details.facts

  task drop_entries_for_gone_facts {
    restart on @client.details.facts

    trim_saved_client(edit @draft, earlier: @earlier, later: @client.details.facts)
    @earlier = @client.details.facts
  }

  <title>"Edit {@client.details.name}"</title>
  <hgroup><h1>"Edit the client"</h1><p>{@test.definition.title}</p></hgroup>
  <form
    class="long-form"
    edits={edit @draft}
    key={id}
    on.submit={
      await Server.clients.update(test_id, id, form)
      router.push("/tests/{test_id}")
    }
  >
    <ClientFields client={edit @draft} rule={@test.definition.rule} test_id={test_id}/>
  </form>
}
