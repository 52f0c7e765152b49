// One test, as a senior sees it.
import calls
import icons { Icon }
import router
import widgets/dialog
import widgets/tabs
import ../../src/clients { ShownClient }
import ../../src/results
import ../../src/tests { Contents, ShownTest }
import ./client_cards { ClientCards }
import ./layout { BackLink, Shell }
import ./rule_summary { TestIntro }
import ./score_tables { CaseScores, JuniorScores }
import ./tests_screen { TestByline }
import ./threshold_cards { ThresholdCards }

type Part = clients | thresholds | juniors | cases

table part_label(part: Part) -> Str {
  :clients    => "Clients"
  :thresholds => "Thresholds"
  :juniors    => "Juniors"
  :cases      => "Difficulty"
}

view TestScreen(id: Text, edit part: Part = :clients) at "/tests/{id}" in Shell {
  live test = await Server.tests.get(id)
  live clients = await Server.clients.list(id)
  live report = await Server.results.report(id)

  <title>{@test.definition.title}</title>
  <BackLink href="/tests" label="All tests"/>
  <header>
    <hgroup><h1>{@test.definition.title}</h1><TestByline test={@test}/></hgroup>
    <TestButtons test={@test} clients={@clients}/>
  </header>
  if @test.answers > 0 {
    <p class="muted">
      "Juniors have answered this test, so it's frozen. To correct it, make a copy."
    </p>
  }
  <TestIntro background={@test.definition.background} rule={@test.definition.rule}/>
  <tabs.Tabs
    id="parts"
    aria-label="This test"
    items={Part.all}
    selected={@part}
    on.select={@part = value}
  >
    view label(item) { {part_label(item)} }
  </tabs.Tabs>
  <tabs.Panel id="parts" class="stack">
    match @part {
      :clients => <ClientCards test={@test} clients={@clients}/>
      :thresholds => <ThresholdCards report={@report} needs={@test.definition.rule.needs}/>
      :juniors => <JuniorScores test_id={id} scores={@report.juniors}/>
      :cases => <CaseScores scores={@report.cases}/>
    }
  </tabs.Panel>
}

view TestButtons(test: ShownTest, clients: [ShownClient]) {
  live client_digests = clients.map(client => client.digest)
  live decision =
    calls.deciding_on(Contents { definition: test.definition, client_digests: @client_digests })

  fn delete() {
    question = "Delete “{test.definition.title}” and its clients?"
    if await dialog.confirm(question, accept: "Delete the test", is_destructive: true) {
      await Server.tests.delete(test.id, @decision.seen)
      router.push("/tests")
    }
  }

  <div class="row">
    <button
      class="ghost"
      on.click={
        copy_id = await Server.tests.duplicate(test.id)
        router.push("/tests/{copy_id}")
      }
    >
      <Icon name={icons.files}/>
      "Copy"
    </button>
    if test.may_change and test.answers == 0 {
      <a class="button ghost" href="/tests/{test.id}/edit"><Icon name={icons.pencil}/>"Edit"</a>
      <button class="ghost" on.click={await delete()}><Icon name={icons.trash_2}/>"Delete"</button>
    }
    if test.may_change {
      <button
        class.primary={not test.is_open}
        on.click={await Server.tests.set_open(test.id, not test.is_open)}
      >
        if test.is_open { "Close to juniors" } else { "Open to juniors" }
      </button>
    }
  </div>
}
