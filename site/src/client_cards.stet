// A test's clients, each with the answer key that a senior sees.
import calls
import icons { Icon }
import widgets/dialog
import ../../share/eligibility { Rule }
import ../../share/wording
import ../../src/clients { ShownClient }
import ../../src/tests { ShownTest }
import ./badges { MetBadge, ResultBadge }
import ./copy_button { CopyButton }
import ./fact_labels { LimitsNote }
import ./worked_answer { WorkedAnswer }

pub view ClientCards(test: ShownTest, clients: [ShownClient]) {
  if test.may_change {
    <div>
      <a class="button" href="/tests/{test.id}/new-client">
        <Icon name={icons.user_plus}/>"Add a client"
      </a>
    </div>
  }
  if clients.is_empty() {
    <p class="empty">
      "There are no clients yet. The best ones sit on a threshold, or just beside it."
    </p>
  }
  <div class="cards">
    for client in clients { <ClientCard test={test} client={client}/> }
  </div>
}

view ClientCard(test: ShownTest, client: ShownClient) {
  live details = client.details
  live rule = test.definition.rule

  // After an edit of the test, its rule and its clients may not arrive together.
  live is_in_step = @details.facts.map(it => it.measure) == @rule.conditions.map(it => it.measure())

  <article class="card stack client">
    <div class="row">
      <h3>{@details.name}</h3>
      if client.key is some(key) { <ResultBadge qualifies={key.qualifies} class="end"/> }
    </div>
    if not @details.story.is_blank() { <p class="prose muted">{@details.story}</p> }
    <FactList rule={@rule} client={client}/>
    if client.key is some(key) {
      if @is_in_step {
        <WorkedAnswer
          rule={@rule}
          facts={key.facts}
          limits={@details.facts.map(fact => fact.limits)}
          reversals={key.reversals}
          note={@details.note}
        />
      }
    } else {
      <p class="alert warning">"Juniors won't see this client until every fact is filled in."</p>
    }
    <div class="row card-foot">
      if client.answers > 0 {
        <p class="row muted">
          <Icon name={icons.snowflake}/>
          "Frozen, with {client.answers.with_noun("answer", "answers")}"
        </p>
      } else if test.may_change {
        <ClientButtons test_id={test.id} client={client}/>
      }
      <CopyButton test_id={test.id} client_id={client.id} name={@details.name}/>
    </div>
  </article>
}

view FactList(rule: Rule, client: ShownClient) {
  <ul class="facts">
    for condition in rule.conditions {
      fact = client.details.facts.first_where(fact => fact.measure == condition.measure())
      <li>
        <div>
          "{condition.fact} "
          if fact is some(found) {
            <LimitsNote limits={found.limits} unit={condition.unit}/>
          }
        </div>
        if fact?.value is some(value) {
          <strong>"{wording.amount(value, condition.unit)} "</strong>
          <MetBadge is_met={condition.is_met(value)}/>
        } else {
          <span class="badge warning">"Missing"</span>
        }
      </li>
    }
  </ul>
}

view ClientButtons(test_id: Str, client: ShownClient) {
  live name = client.details.name
  live decision = calls.deciding_on(client.details)

  <a class="button small" href="/tests/{test_id}/clients/{client.id}" aria-label="Edit {@name}">
    "Edit"
  </a>
  <button
    class="ghost small"
    aria-label="Remove {@name}"
    on.click={
      if await dialog.confirm("Remove {@name}?", accept: "Remove", is_destructive: true) {
        await Server.clients.remove(test_id, client.id, @decision.seen)
      }
    }
  >
    "Remove"
  </button>
}
