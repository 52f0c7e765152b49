// The steps under "Trying it" in README.md. If this has to change, so do they.
import test_tabs { css, open_tab }
import server/scenarios { checkpoint }
import ./account { mailed_code, sign_in_by_form, signed_in }
import ./main { play }
import ./tab_steps { alter, findings }

with scenarios, test_tabs

test "a newcomer gets from the samples to full credit, and then to the report" {
  play(() => {
    (admin, since) = (signed_in("admin").open_tab("/"), checkpoint())
    admin.click("Load the samples")
    admin.click("People")
    admin.type("Their name", "Jo")
    admin.type("Their email", "jo@example.com")
    admin.click("Invite")

    jo = open_tab("/reset#{mailed_code("jo", since)}")
    jo.type("Password", "a-long-password")
    jo.click("Set password")
    jo.click("Sign in with it")
    sign_in_by_form(jo, "jo", "a-long-password")

    jo.click("Daniel Reyes")
    expect jo.texts(css(".fact strong")) == ["348 days", "30 months", "$130,000"]
    income = "Foreign earned income"
    for fact in ["Full days abroad in 12 months", "Time with a tax home abroad", income] {
      jo.click("{fact}: met")
    }

    jo.click("Yes")
    jo.click("Send my decision")
    alter(jo, [(income, "140000")])
    alter(jo, [(income, "130001")])
    expect jo.texts(css(".try summary")) == ["Try 1 Changed too much", "Try 2 Full credit"]

    admin.click("Tests")
    admin.click("See what 1 answer says about its thresholds")
    expect findings(admin)[0] == "{income}: 1 of 1 answer"
    expect admin.texts(css(".who")) == ["Go over it with Jo."]
    admin.click("Juniors")
    admin.click("Jo")
    expect admin.texts(css(".try summary")) == ["Try 1 Changed too much", "Try 2 Full credit"]
  })
}
