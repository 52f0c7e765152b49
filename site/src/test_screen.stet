// One test, as a senior sees it.
import calls
import icons { Icon }
import router
import widgets/dialog
import ../../src/tests { ShownTest }
import ./client_cards { ClientCards }
import ./layout { BackLink, Shell }
import ./rule_summary { TestIntro }
import ./tests_screen { TestByline }
import ../../src/clients

view TestScreen(id: Text) at "/tests/{id}" in Shell {
  live test = await Server.tests.get(id)
  live clients = await Server.clients.list(id)

  <title>{@test.definition.title}</title>
  <BackLink href="/tests" label="All tests"/>
  <header>
    <hgroup><h1>{@test.definition.title}</h1><TestByline test={@test}/></hgroup>
    <TestButtons test={@test}/>
  </header>
  <TestIntro background={@test.definition.background} rule={@test.definition.rule}/>
  <h2>"Clients"</h2>
  <ClientCards test={@test} clients={@clients}/>
}

view TestButtons(test: ShownTest) {
  live decision = calls.deciding_on(test.definition)

  fn delete() {
    question = "Delete “{test.definition.title}” and its clients?"
    if await dialog.confirm(question, accept: "Delete the test", is_destructive: true) {
      await Server.tests.delete(test.id, @decision.seen)
      router.push("/tests")
    }
  }

  <div class="row">
    <button
      class="ghost"
      on.click={
        copy_id = await Server.tests.duplicate(test.id)
        router.push("/tests/{copy_id}")
      }
    >
      <Icon name={icons.files}/>
      "Copy"
    </button>
    if test.may_change and test.answers == 0 {
      <a class="button ghost" href="/tests/{test.id}/edit"><Icon name={icons.pencil}/>"Edit"</a>
      <button class="ghost" on.click={await delete()}><Icon name={icons.trash_2}/>"Delete"</button>
    }
    if test.may_change {
      <button
        class.primary={not test.is_open}
        on.click={await Server.tests.set_open(test.id, not test.is_open)}
      >
        if test.is_open { "Close to juniors" } else { "Open to juniors" }
      </button>
    }
  </div>
}
