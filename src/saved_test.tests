// A test that a scene has put on the server, and what's done to it from outside a tab.
import calls { Edit }
import test_tabs { BrowserTab }
import server/scenarios { TestClient }
import ../share/eligibility { Amount, Condition, Rule }
import ./clients { Details }
import ./examples { open_test, presence_test }
import ./people { invited }
import ./state { Definition }
import ./tests

// `client_ids` has the clients that it began with, by the names that they had then.
pub data SavedTest { author: TestClient, id: Text, client_ids: Map<Text, Text> = Map() }

// Most scenes start here. Sue is invited as a senior, and opens Presence with these clients.
pub fn sues_presence(all: [Details]) -> SavedTest {
  opened(invited("sue", :senior).0, presence_test(), all)
}

pub fn opened(author: TestClient, definition: Definition, all: [Details]) -> SavedTest {
  (id, ids) = open_test(author, definition, all)
  var client_ids = Map<Text, Text>()
  for i, details in all { client_ids[details.name] = ids[i] }
  SavedTest { author, id, client_ids }
}

pub fn drafted(author: TestClient, definition: Definition) -> SavedTest {
  SavedTest { author, id: author.send(Server.tests.add(definition)) }
}

pub fn SavedTest.id_of(self, name: Str) -> Text {
  @client_ids.get(name) else panic("the test didn't begin with that client")
}

// ## What the server has now

pub fn SavedTest.definition(self) -> Definition { @author.send(Server.tests.get(@id)).definition }

pub fn SavedTest.conditions(self) -> List<Condition> { @definition().rule.conditions }

pub fn SavedTest.clients(self) -> List<Details> {
  @author.send(Server.clients.list(@id)).map(it => it.details)
}

pub fn SavedTest.client(self, name: Str) -> Details {
  @author.send(Server.clients.get(@id, @id_of(name))).details
}

// ## What its author does, as from another tab

pub fn SavedTest.edit_rule(self, change: fn(edit Rule)) {
  was = @definition()
  var edited = copy was
  change(edit edited.rule)
  _ = @author.send(Server.tests.update(@id, Edit.of(was, edited)))
}

pub fn SavedTest.edit_client(self, name: Str, change: fn(edit Details)) {
  was = @client(name)
  var edited = copy was
  change(edit edited)
  _ = @author.send(Server.clients.update(@id, @id_of(name), Edit.of(was, edited)))
}

pub fn SavedTest.set_open(self, is_open: Bool) { @author.send(Server.tests.set_open(@id, is_open)) }

// ## A junior's work

// Has a junior decide a case, and then send each of `tries`.
pub fn SavedTest.answer(
  self,
  junior: TestClient,
  name: Str,
  readings: [Bool],
  qualifies: Bool,
  tries: [List<Amount>],
) {
  examples.answer(junior, @id, @id_of(name), readings, qualifies, tries)
}

// ## Its screens

pub fn SavedTest.open_form(self) -> BrowserTab { @author.open_tab("/tests/{@id}/edit") }

pub fn SavedTest.open_client_form(self, name: Str) -> BrowserTab {
  @author.open_tab("/tests/{@id}/clients/{@id_of(name)}")
}

pub fn SavedTest.open_report(self) -> BrowserTab {
  @author.open_tab("/tests/{@id}?part=thresholds")
}

pub fn SavedTest.open_case(self, junior: TestClient, name: Str) -> BrowserTab {
  junior.open_tab("/practice/{@id}/{@id_of(name)}")
}
