// Where a senior chooses the test that a client is copied to.
import icons { Icon }
import widgets/dialog
import ../../src/tests
import ./tests_screen { TestByline }

pub view CopyButton(test_id: Str, client_id: Str, name: Str) {
  var is_choosing = false

  <button class="small end" aria-label="{name}: Copy to…" on.click={@is_choosing = true}>
    "Copy to…"
  </button>
  if @is_choosing {
    <dialog.Dialog aria-label="Copy {name} to…" on.close={@is_choosing = false}>
      <div class="stack choosing">
        <div class="heading">
          <h2>"Copy {name} to…"</h2>
          <button class="ghost icon" aria-label="Close" on.click={@is_choosing = false}>
            <Icon name={icons.x}/>
          </button>
        </div>
        <OtherTests test_id={test_id} client_id={client_id}/>
      </div>
    </dialog.Dialog>
  }
}

// The tests are only fetched once this is drawn, so a screen of clients doesn't wait for them.
view OtherTests(test_id: Str, client_id: Str) {
  live listed = Server.tests.list()

  if @listed is some(listed) {
    offered = listed.filter(test => test.may_change and test.id != test_id)
    if offered.is_empty() {
      <p class="empty">"There's no other test that you can add a client to."</p>
    } else {
      <ul class="list">
        for test in offered {
          <li>
            <div>
              <a href="/tests/{test.id}/new-client/from/{test_id}/{client_id}">
                {test.definition.title}
              </a>
              <TestByline test={test}/>
            </div>
          </li>
        }
      </ul>
    }
  } else {
    <p class="muted">"Finding your tests…"</p>
  }
}
