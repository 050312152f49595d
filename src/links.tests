// Where the screens' links can take each person.
import test_tabs { BrowserTab, css }
import server/scenarios
import ./main { play }
import ./sections
import ./team { Team, Teammate, teammate }

with scenarios, test_tabs

fn go_to_cart_from_audits(tab: BrowserTab) {
  for link in ["Audits", "Shop", "Cart"] { tab.click(link) }
  expect tab.is_visible("Replace Bo") and tab.is_visible("Call off")
}

test "a lead who audits a first round gets to Replace and Call off, which isn't work" {
  play(() => {
    (team, cy) = (Team(), teammate("Cy"))
    _ = team.with_auditors(team.lee, team.bo).assign()
    tab = team.lee.client.open_tab("/")
    go_to_cart_from_audits(tab)
    expect tab.texts(css(".auditors li")) == ["A You not started", "B Bo not started"]

    for step in ["Your work", "Cart", "Finish", "I've finished"] { tab.click(step) }
    go_to_cart_from_audits(tab)
    tab.click("Replace Bo")
    tab.type("New auditor", "Cy (cy@example.com)")
    tab.click("Replace")

    cys = cy.client.open_tab("/")
    cys.click("Cart")
    expect cys.is_visible("Add to my notebook") and cys.count(css("main a")) == 0
  })
}

// The heading that round 2's card is under on one screen, and where it leads.
fn second_rounds_card(tab: BrowserTab, address: Str) -> List<(Text, Text)> {
  tab.visit(address)
  tab.texts(css("main section[aria-label] > h2")).filter_map(heading => {
    at = try tab.texts(css("[aria-label='{heading}'] hgroup > p")).find("Shop · Round 2")
    (
      copy heading,
      try tab.attribute(css("[aria-label='{heading}'] li:nth-child({at + 1}) a"), "href"),
    )
  })
}

test "the card of a round that a lead audits leads to what's next, on each of her two screens" {
  play(() => {
    team = Team()
    _ = team.with_auditors(team.ann, teammate("Cy")).paired(2, 2, 1)
    id = team.with_auditors(team.lee, team.bo).assign()
    team.lee.record(id, ["No label"])
    (round, section): (Text, Text) = ("/rounds/{id}", "/sections/{team.section_id}")
    stages: List<(Text, (Text, Text), List<(Text, Text)>)> = [
      ("assigned", ("To audit", "{round}/notebook"), [("Being audited", section)]),
      ("Lee finished", ("Finished", "{round}/notebook"), [("Being audited", section)]),
      ("Bo finished", ("To pair", round), [("Ready to pair", round)]),
      ("paired", ("To merge", "{round}/merging"), [("To merge", "{round}/merging")]),
      ("merged", ("Finished", round), []),
    ]

    tab = team.lee.client.open_tab("/")
    for (stage, in_her_work, on_the_audit) in stages {
      match stage {
        "Lee finished" => team.lee.finish(id)
        "Bo finished" => team.bo.finish(id)
        "paired" => team.pair_up(id, 0)
        "merged" => team.merge(id, 0)
        else => {}
      }

      expect second_rounds_card(tab, "/") == [in_her_work]
      expect second_rounds_card(tab, "/audits/{team.audit_id}") == on_the_audit
    }
  })
}

// Those of `addresses` that links lead to from the first, by way of no others.
fn reachable(tab: BrowserTab, addresses: [Text]) -> List<Text> {
  var reached: List<Text> = [addresses[0]], visited = 0
  while visited < reached.size {
    tab.visit(reached[visited])
    visited += 1
    reached += addresses.filter(it => not reached.has(it) and tab.count(css("a[href='{it}']")) > 0)
  }

  reached
}

test "in any round, links take a lead to its buttons without work, and no auditor to a lead's screen" {
  set_time_limit(2m)
  play(() => {
    team = Team()
    if each(false, true) { _ = team.paired(2, 2, 1) }
    seated = each(team, Team { ..team, first: team.lee }, Team { ..team, second: team.lee })
    round = seated.assign()
    if each(none, some(seated.first), some(seated.second)) is some(auditor) {
      auditor.finish(round)
    }

    for_leads: List<Text> = ["/audits/{team.audit_id}", "/sections/{team.section_id}", "/audits"]
    rounds: List<Text> = team.lee.client.send(Server.sections.one(team.section_id)).looks
      .map(it => "/rounds/{it.round.id}")

    // Her way mustn't go through a notebook, since opening one is work.
    tab = team.lee.client.open_tab("/")
    expect reachable(tab, for_leads + rounds).any(address => {
      tab.visit(address)
      tab.is_visible("Call off") and tab.count(css("button"), showing: "Replace") > 0
    })

    notebook: Text = "/rounds/{round}/notebook"
    for auditor in [copy seated.first, copy seated.second] {
      reached = reachable(auditor.client.open_tab("/"), ["/", notebook] + rounds + for_leads)
      expect reached[1] == notebook
      expect auditor.id == team.lee.id or not reached.any(it => for_leads.has(it))
    }
  })
}
