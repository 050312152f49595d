// The audit's screen, where sections are ranked.
import test_tabs { BrowserTab, css }
import server/scenarios
import ./main { play }
import ./reflow { fits }
import ./state { Name }
import ./team { Team, teammate }

with scenarios, test_tabs

fn column(tab: BrowserTab, position: Int) -> List<Text> {
  tab.texts(css(".ranking tbody td:nth-child({position})"))
}

test "an audit ranks the sections that are done, and lists the rest by how far they've got" {
  play(() => {
    team = Team()
    _ = team.on_section("Help").paired(0, 0, 0)
    _ = team.on_section("Home").paired(4, 4, 3)
    _ = team.on_section("Search").paired(4, 3, 1)
    _ = team.on_section("Checkout").paired(2, 1, 0)
    _ = team.on_section("Account").audited(2, 2)
    _ = team.on_section("Returns").assign()

    tab = team.lee.client.open_tab("/audits/{team.audit_id}")
    expect column(tab, 1) == ["1", "2", "3", "4"]
    expect tab.texts(css(".ranking a")) == ["Checkout", "Search", "Home", "Help"]
    expect tab.texts(css(".ranking .badge")) == ["No match", "Rough guess", "Nothing found"]
    expect column(tab, 3)[1] == "4 and 3 found, 1 in common"
    expect column(tab, 4) == ["3", "6", "5", "0"]
    expect column(tab, 5) == ["–", "12", "6", "–"]
    expect column(tab, 6) == ["–", "6", "1", "–"]
    expect tab.texts(css(".stats dd"))
      == ["4 of 7", "14", "7", "Leaves out 2 sections with no match"]
    expect tab.texts(css("[aria-label='Ready to pair'] a")) == ["Account"]
    expect tab.texts(css("[aria-label='Being audited'] a")) == ["Returns"]
    expect tab.texts(css("[aria-label='Not assigned'] a")) == ["Cart"]

    tab.click("Search")
    expect tab.is_visible("About 6 barriers missed")
    tab.click("Audits")
    expect tab.is_visible("4 of 7 sections ranked") and tab.is_visible("14 found, about 7 missed")
  })
}

test "a section is ranked by its latest merged round" {
  play(() => {
    team = Team()
    _ = team.paired(5, 4, 3)
    second = team.audited(3, 3)
    tab = team.lee.client.open_tab("/audits/{team.audit_id}")
    expect column(tab, 5) == ["7"] and tab.is_visible("Getting another look")

    team.pair_up(second, 3)
    tab.reload()
    expect column(tab, 5) == ["7"] and tab.texts(css(".ranking .badge")) == ["Round 2 to merge"]

    team.merge(second, 2)
    tab.reload()
    expect column(tab, 5) == ["9"]
    expect tab.texts(css(".ranking .badge")) == ["Rough guess", "Repeat auditor"]

    team.reopen_pairing(second)
    tab.reload()
    expect column(tab, 5) == ["7"]
  })
}

test "merged sections are ranked and added up by the same rules as any other" {
  set_time_limit(2m)
  play(() => {
    team = Team()
    revisit = team.with_auditors(teammate("Cy"), teammate("Di"))
    _ = team.on_section("Footer").paired(8, 8, 8)
    sections: List<(Name, (Int, Int, Int), (Int, Int, Int), Int?)> = [
      ("Home", (12, 9, 3), (2, 2, 2), 2),
      ("Login", (3, 2, 0), (4, 4, 3), 3),
      ("Blog", (0, 0, 0), (10, 8, 4), none),
      ("News", (12, 9, 3), (0, 0, 0), 0),
      ("Help", (12, 9, 3), (10, 8, 4), 0),
    ]

    for (name, first, second, links) in sections {
      at_work = team.on_section(name)
      _ = at_work.paired(first.0, first.1, first.2)
      again = Team { ..revisit, section_id: at_work.section_id }
      round = again.paired(second.0, second.1, second.2)
      if links is some(count) { team.merge(round, count) }
    }

    tab = team.lee.client.open_tab("/audits/{team.audit_id}")
    expect tab.texts(css(".ranking :is(a, .badge)")) == [
      "Help", "No match", "News", "No match", "Blog", "Login", "Home", "Lopsided", "Rough guess",
      "Footer",
    ]
    expect column(tab, 3)[2..4]
      == ["10 and 8 found, 4 in common", "5 in earlier rounds, 5 in round 2 and 3 in common"]
    expect column(tab, 4) == ["32", "18", "14", "7", "18", "8"]
    expect column(tab, 5) == ["–", "–", "20", "9", "18", "8"]
    (left_out, lopsided) = ("Leaves out 2 sections with no match", "1 section is lopsided")
    expect tab.texts(css(".stats dd")) == ["6 of 7", "97", "8", left_out, lopsided]

    tab.click("Audits")
    expect tab.texts(css(".outcome, p.warning")) == ["97 found, about 8 missed", left_out, lopsided]
  })
}

test "a lead assigns a section from the audit's screen" {
  play(() => {
    team = Team()
    tab = team.lee.client.open_tab("/audits/{team.audit_id}")
    tab.click("Assign auditors to Cart")
    tab.type("Auditor A", "Ann (ann@example.com)")
    tab.type("Auditor B", "Bo (bo@example.com)")
    tab.click("Assign them")
    expect tab.texts(css("main h2")) == ["Being audited"]
  })
}

test "the list of audits says when its estimate leaves a section out" {
  play(() => {
    team = Team()
    _ = team.on_section("Home").paired(2, 2, 1)
    _ = team.on_section("Checkout").paired(9, 9, 0)
    tab = team.lee.client.open_tab("/audits")
    expect tab.is_visible("21 found, about 1 missed")
    expect tab.is_visible("Leaves out 1 section with no match")
  })
}

test "wherever an audit is summed up, the sections without an estimate are counted" {
  play(() => {
    team = Team()
    matches = [each(0, 1, 2), each(0, 1)]
    for count in matches { _ = team.on_section("Page").paired(2, 2, count) }
    left_out = matches.count(it => it == 0)
    warning: Text = "Leaves out {left_out.with_noun("section", "sections")} with no match"
    for address in ["/audits", "/audits/{team.audit_id}"] {
      shown = team.lee.client.open_tab(address).texts(css("main :is(p, dd).warning"))
      expect shown == if left_out == 0 { List<Text>() } else { [copy warning] }
    }
  })
}

test "an audit ranks and counts its lopsided sections, even at 320 pixels" {
  set_time_limit(2m)
  play(() => {
    team = Team()
    _ = team.on_section("Footer").paired(8, 8, 8)
    _ = team.on_section("Cart").paired(30, 3, 3)
    _ = team.on_section("Account").paired(10, 1, 1)
    _ = team.on_section("Home").paired(8, 8, 7)
    _ = team.on_section("Search").paired(12, 9, 3)
    _ = team.on_section("Checkout").paired(1, 0, 0)
    (left_out, lopsided) = ("Leaves out 1 section with no match", "2 sections are lopsided")

    tab = team.lee.client.open_tab("/")
    tab.resize(320, 600)
    expect fits(tab, "/audits")
    expect tab.texts(css(".outcome, p.warning"))
      == ["76 found, about 19 missed", left_out, lopsided]

    expect fits(tab, "/audits/{team.audit_id}")
    expect tab.texts(css(".stats dd")) == ["6 of 7", "76", "19", left_out, lopsided]
    expect tab.texts(css(".ranking :is(a, .badge)")) == [
      "Checkout", "No match", "Search", "Home", "Account", "Lopsided", "Rough guess", "Cart",
      "Lopsided", "Footer",
    ]

    results = tab.attribute(css(".ranking a", text: "Cart"), "href") else panic("it's a link")
    expect fits(tab, results)
  })
}

test "only the round that a section is ranked by counts as lopsided" {
  play(() => {
    team = Team()
    _ = team.paired(3, 1, 1)
    second = team.audited(2, 2)
    tab = team.lee.client.open_tab("/audits")
    expect tab.texts(css("p.warning")) == ["1 section is lopsided"]
    team.pair_up(second, 2)
    team.merge(second, 2)
    tab.reload()
    expect tab.is_visible("3 found") and tab.count(css("p.warning")) == 0
  })
}
