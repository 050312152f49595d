// Where the screens' links can take each person.
import test_tabs { BrowserTab, css }
import server/scenarios
import ./main { play }
import ./team { Team, Teammate, teammate }

with scenarios, test_tabs

fn go_to_cart_from_audits(tab: BrowserTab) {
  for link in ["Audits", "Shop", "Cart"] { tab.click(link) }
  expect tab.is_visible("Replace Bo") and tab.is_visible("Call off")
}

test "a lead who audits a first round gets to Replace and Call off, which isn't work" {
  play(() => {
    (team, cy) = (Team(), teammate("Cy"))
    _ = Team { ..team, ann: team.lee }.assign()
    tab = team.lee.client.open_tab("/")
    go_to_cart_from_audits(tab)
    expect tab.texts(css(".auditors li")) == ["A You not started", "B Bo not started"]

    for step in ["Your work", "Cart", "Finish", "I've finished"] { tab.click(step) }
    go_to_cart_from_audits(tab)
    tab.click("Replace Bo")
    tab.type("New auditor", "Cy (cy@example.com)")
    tab.click("Replace")

    cys = cy.client.open_tab("/")
    cys.click("Cart")
    expect cys.is_visible("Add to my notebook") and cys.count(css("main a")) == 0
  })
}
