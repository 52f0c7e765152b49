import test_tabs { css }
import server/scenarios { anonymous }
import ./account { joined }
import ./examples { accounts_test, presence_test }
import ./main { play }
import ./people { invited }

with scenarios, test_tabs

test "a senior sees every test in words, newest first" {
  play(() => {
    ((sue, _), (sam, _)) = (invited("sue", :senior), invited("sam", :senior))
    _ = sue.send(Server.tests.add(presence_test()))
    _ = sam.send(Server.tests.add(accounts_test()))
    tab = sue.open_tab("/")
    expect tab.texts(css("article h2")) == ["Accounts", "Presence"]
    expect tab.texts(css(".needs")) == ["Any one of these is enough", "All of these must hold"]
    expect tab.texts(css(".rule li")) == [
      "Year end more than $200",
      "Peak more than $300",
      "Days abroad at least 330 days",
      "Income at most $130,000",
      "US stay less than 31 days",
    ]
  })
}

test "only a senior can write a test" {
  play(() => {
    adding = Server.tests.add(presence_test())
    expect joined("jo").send(adding) fails e and e.kind is :forbidden
    expect anonymous().send(adding) fails e and e.kind is :signed_out
  })
}

test "two conditions can't be about the same fact" {
  play(() => {
    var definition = presence_test()
    if each(true, false) {
      definition.rule.conditions[1].fact = " DAYS abroad"
    } else {
      definition.rule.conditions[1].id = 1
    }

    expect invited("sue", :senior).0.send(Server.tests.add(definition)) fails e
      and e.message == "Another condition is already about this fact."
  })
}
