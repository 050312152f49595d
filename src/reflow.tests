import test_tabs { BrowserTab, css }
import server/scenarios
import ./main { play }
import ./state { Name, Scope }
import ./team { Team, Teammate, teammate, titled }
import ./audits
import ./notebook

// Whether the screen doesn't scroll sideways, and doesn't get there by cutting something off.
pub fn fits(tab: BrowserTab, address: Str) -> Bool {
  tab.visit(address)
  not tab.overflows_horizontally(css("body"))
    and not tab.overflows_horizontally(css(".shell > header"))
    and tab.bounding_boxes(css("main :is(h1, a, button, .badge, .warning)"))
      .all(it => it.x + it.width <= 320.0)
}

// The second auditor's name, the audit's and the section's have nowhere to break.
fn with_longest_names(team: Team) -> Team {
  name = Name.of("W".repeat(100)) else panic("that's the limit")
  audit_id = team.lee.client.send(Server.audits.add(Scope { name }))
  second = teammate(name.first_bytes(64))  // Her address is made from it, and can be no longer.
  Team { ..team, audit_id, second }.on_section(name)
}

const unbroken = "No name on button#a-very-long-selector-with-nowhere-at-all-to-break_1234567890"

// That's the width that WCAG asks for, and what a laptop has at 400% zoom.
test "no screen scrolls sideways at 320 pixels" with scenarios, test_tabs {
  set_time_limit(2m)
  play(() => {
    team = if each(false, true) { with_longest_names(Team()) } else { Team() }
    (done, pairing) = (team.paired(3, 2, 1), team.on_section("Search").audited(2, 2))
    open = team.assign()
    team.ann.record(open, [unbroken])

    (lead, auditor) = (team.lee.client.open_tab("/"), team.ann.client.open_tab("/"))
    for tab in [lead, auditor] { tab.resize(320, 600) }
    expect fits(auditor, "/")
      and fits(auditor, "/rounds/{open}/notebook")
      and fits(auditor, "/method")
    expect fits(lead, "/audits") and fits(lead, "/audits/{team.audit_id}")
    expect fits(lead, "/sections/{team.section_id}") and fits(lead, "/people")
    expect fits(lead, "/rounds/{done}") and fits(lead, "/rounds/{pairing}")
  })
}

test "merging and the list of barriers fit 320 pixels" with scenarios, test_tabs {
  set_time_limit(2m)
  play(() => {
    team = if each(false, true) { with_longest_names(Team()) } else { Team() }
    findings = titled([unbroken, unbroken, "No label"])
    rounds = List.filled_by(3, _ => team.paired_with(findings, findings, 2))
    team.merge(rounds[1], 2)
    team.link(rounds[2], "R1 A1", "R3 A1")
    tab = team.lee.client.open_tab("/")
    tab.resize(320, 600)
    expect fits(tab, "/") and fits(tab, "/audits/{team.audit_id}")
    for id in rounds {
      expect fits(tab, "/rounds/{id}") and fits(tab, "/rounds/{id}/merging")
    }

    expect fits(tab, "/sections/{team.section_id}")
    tab.click("Findings: R1 A1, R1 B1, R2 A1, R2 B1")
    expect tab.count(css(".known details .title")) == 4
    expect not tab.overflows_horizontally(css("body"))
  })
}

test "a merged section's overlap stays inside its column" with scenarios, test_tabs {
  play(() => {
    team = Team()
    _ = team.paired(3, 2, 1)
    team.merge(team.paired(3, 2, 1), 2)
    tab = team.lee.client.open_tab("/audits/{team.audit_id}")
    tab.resize(1200, 800)
    expect not tab.overflows_horizontally(css(".overlap-cell"))
  })
}

test "at 320 pixels, a long name fits its button, and the ranking can be read"
    with scenarios, test_tabs {
  set_time_limit(2m)
  play(() => {
    team = Team { ..Team(), second: teammate("Maria-Fernanda-de-los-Angeles-Quintanilla") }
    _ = team.paired(3, 2, 1)
    _ = team.assign()
    tab = team.lee.client.open_tab("/")
    tab.resize(320, 600)
    expect fits(tab, "/sections/{team.section_id}") and fits(tab, "/audits/{team.audit_id}")
    expect tab.bounding_boxes(css(".ranking a")).all(name => name.width > name.height)
  })
}

test "at 320 pixels, a long name and when she last worked fit her card" with scenarios, test_tabs {
  set_time_limit(2m)
  play(() => {
    team = with_longest_names(Team())
    round = team.assign()
    team.second.client.send(Server.notebook.note_work(round))
    scenarios.wait(12 * 24h)
    screens: [(Teammate, Text)] = [
      (team.lee, "/audits/{team.audit_id}"),
      (team.lee, "/sections/{team.section_id}"),
      (team.lee, "/rounds/{round}"),
      (team.ann, "/"),
      (team.ann, "/rounds/{round}/notebook"),
    ]

    for (viewer, address) in screens {
      tab = viewer.client.open_tab("/")
      tab.resize(320, 600)
      expect fits(tab, address) and tab.is_visible("last worked 12 days ago")
      card = tab.bounding_box(css(":is(.card, .empty):has(.auditors)"))
      expect tab.bounding_boxes(css(".auditors li > *"))
        .all(it => it.x >= card.x and it.x + it.width <= card.x + card.width)
      tab.close()
    }
  })
}
