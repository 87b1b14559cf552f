// The steps under "Try it" in README.md. If this has to change, so do they.
import test_tabs { css, open_tab, role }
import server/scenarios { becomes_true, checkpoint }
import ./account { mailed_code, sign_in_by_form }
import ./main { play }

test "a newcomer finds a gap, and closes it with a pledge" with scenarios, test_tabs {
  play(() => {
    (tab, since) = (open_tab("/"), checkpoint())
    sign_in_by_form(tab, "admin", "a-password")

    tab.click("Residents")
    tab.click("Add a resident")
    tab.type(role(:field, "Name"), "Edith")
    tab.type(role(:field, "Address"), "4 Mill Lane")
    expect tab.value("Days between visits") == "7"
    tab.click("Add")

    tab.click(css("button", text: "Log a call"))
    tab.click("Log it")

    tab.click("Time away")
    tab.type("First day away", "2027-03-08")
    tab.type("Last day away", "2027-03-19")
    tab.click("Add time away")

    tab.click("Board")
    expect tab.is_visible("Gaps to cover")
    expect tab.texts(css(".when")) == ["Mar 8 – Mar 19 · 12 days unseen"]

    tab.click("Accounts")
    tab.click("Invite someone")
    tab.type("Their name", "Priya")
    tab.type("Their email", "priya@example.com")
    tab.click("Invite")
    link = "/reset#{mailed_code("priya", since)}"

    tab.click("Board")
    tab.click("Ask a volunteer")
    expect tab.count(css(".planned-day")) == 1
    tab.click(css(".choices label", showing: "Priya"))
    tab.click("Ask")
    expect tab.count(css(".gap")) == 1

    hers = open_tab(link, browser: "private window")
    hers.type("Password", "priya-tries-it")
    hers.click("Set password")
    hers.click("Sign in with it")
    sign_in_by_form(hers, "priya", "priya-tries-it")
    hers.click("Yes, I'll visit")
    expect becomes_true(5s, () => tab.is_visible("There are no gaps ahead."))
    expect tab.count(css(".thin")) == 0
  })
}
