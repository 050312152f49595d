// The list of a section's known barriers.
import csv
import test_tabs { css }
import server/scenarios
import ../share/barrier { Barrier }
import ./main { play }
import ./notebook
import ./sections
import ./team { Team, teammate }

with scenarios

// Quantity's label is paired, and each auditor found one more alone.
fn first_round(team: Team) -> Text {
  round = team.assign()
  anns = [
    Barrier { title: "Quantity has no label", criterion: "1.3.1", affects: [:blind] },
    Barrier { title: "Grey prices", severity: :minor },
  ]

  bos = [
    Barrier {
      title: "Unlabelled input",
      severity: :serious,
      criterion: "4.1.2",
      affects: [:motor],
      location: "Cart table",
    },
    Barrier { title: "Trash icon is mouse only", severity: :blocker },
  ]

  for (auditor, findings) in [(copy team.ann, anns), (copy team.bo, bos)] {
    for it in findings { _ = auditor.client.send(Server.notebook.add(round, it)) }
    auditor.finish(round)
  }

  team.pair_up(round, 1)
  round
}

fn listed(team: Team) -> List<Text> {
  team.lee.client.send(Server.sections.one(team.section_id)).known.map(it => it.names)
}

test "a section lists each barrier once, the worst first, with all its findings" with test_tabs {
  play(() => {
    team = Team()
    _ = first_round(team)
    tab = team.lee.client.open_tab("/sections/{team.section_id}")
    expect tab.texts(css(".known h3"))
      == ["Trash icon is mouse only", "Quantity has no label", "Grey prices"]
    expect tab.texts(css(".known li:nth-child(2) > :is(.facts, dl) > *")) == [
      "Serious", "1.3.1 Info and Relationships", "4.1.2 Name, Role, Value", "Where", "Cart table",
      "Affects", "Blind, Motor",
    ]

    tab.click("Findings: R1 A1, R1 B1")
    expect tab.texts(css(".known .finding-title"))
      == ["R1 A1 Quantity has no label", "R1 B1 Unlabelled input"]
    expect tab.texts(css(".known details .badge")) == ["Moderate", "Serious"]
  })
}

test "a barrier that's found again takes in the later finding" with test_tabs {
  play(() => {
    team = Team()
    _ = first_round(team)
    again = team.with_auditors(teammate("Cy"), teammate("Di"))
    round = again.assign()
    no_name = Barrier {
      title: "Field has no name",
      severity: :blocker,
      criterion: "1.3.1",
      affects: [:blind],
      location: "Row 1",
    }

    no_ring = Barrier { title: "No focus ring", severity: :minor }
    for (auditor, finding) in [(copy again.first, no_name), (copy again.second, no_ring)] {
      _ = auditor.client.send(Server.notebook.add(round, finding))
      auditor.finish(round)
    }

    team.pair_up(round, 0)
    team.link(round, "R1 A1", "R2 A1")
    team.merge(round, 0)

    tab = team.lee.client.open_tab("/sections/{team.section_id}")
    expect tab.texts(css(".known h3"))
      == ["Quantity has no label", "Trash icon is mouse only", "Grey prices", "No focus ring"]
    expect tab.texts(css(".known li:first-child > :is(.facts, dl, details) > *")) == [
      "Blocker", "1.3.1 Info and Relationships", "4.1.2 Name, Role, Value", "Where", "Cart table",
      "Affects", "Blind, Motor", "Findings: R1 A1, R1 B1, R2 A1",
    ]

    tab.click("Audits")
    tab.click("Shop")
    address = tab.attribute("Barriers as CSV", "href") else panic("it's a link")
    sheet = team.lee.client.get(address).body
    expect csv.rows(sheet, ',').map(row => row.join("|")) == [
      "Section|What's wrong|Severity|WCAG criteria|Where|Affects|How to reproduce it|Findings",
      "Cart|Quantity has no label|Blocker|1.3.1 Info and Relationships; 4.1.2 Name, Role, Value"
        + "|Cart table|Blind, Motor||R1 A1, R1 B1, R2 A1",
      "Cart|Trash icon is mouse only|Blocker|||||R1 B2",
      "Cart|Grey prices|Minor|||||R1 A2",
      "Cart|No focus ring|Minor|||||R2 B1",
    ]
  })
}

test "barriers that are as bad as each other go by their first findings" {
  play(() => {
    team = Team()
    round = team.audited(3, 3)
    team.pair(round, 3, 1)
    expect listed(team) == []
    team.mark_paired(round)
    expect listed(team) == ["R1 A1", "R1 A2", "R1 A3, R1 B1", "R1 B2", "R1 B3"]
  })
}

test "a later round's barriers are known at once only if nothing was known before" {
  play(() => {
    (team, earlier) = (Team(), each(0, 1))
    team.pair_up(team.audited(0, earlier), 0)
    team.pair_up(team.audited(1, 1), 1)
    expect listed(team) == [if earlier == 0 { "R2 A1, R2 B1" } else { "R1 B1" }]
  })
}
