// The list of a section's known barriers.
import csv
import test_tabs { css }
import server/scenarios
import ../share/description { Description }
import ./main { play }
import ./team { Team, teammate }

with scenarios

// The first of each is the same problem.
const anns: List<Description> = [
  Description { title: "Quantity has no label", criterion: "1.3.1", affects: [:blind] },
  Description { title: "Grey prices", severity: :minor },
]

const bos: List<Description> = [
  Description {
    title: "Unlabelled input",
    severity: :serious,
    criterion: "4.1.2",
    affects: [:motor],
    location: "Cart table",
  },
  Description { title: "Trash icon is mouse only", severity: :blocker },
]

test "a section lists each barrier once, the worst first, with all its findings" with test_tabs {
  play(() => {
    team = Team()
    _ = team.paired_with(anns, bos, 1)
    tab = team.lee.client.open_tab("/sections/{team.section_id}")
    expect tab.texts(css(".known h3"))
      == ["Trash icon is mouse only", "Quantity has no label", "Grey prices"]
    expect tab.texts(css(".known li:nth-child(2) > :is(.facts, dl) > *")) == [
      "Serious", "1.3.1 Info and Relationships", "4.1.2 Name, Role, Value", "Where", "Cart table",
      "Affects", "Blind, Motor",
    ]

    tab.click("Findings: R1 A1, R1 B1")
    expect tab.texts(css(".known .finding-title"))
      == ["R1 A1 Quantity has no label", "R1 B1 Unlabelled input"]
    expect tab.texts(css(".known details .badge")) == ["Moderate", "Serious"]
  })
}

test "a barrier that's found again takes in the later finding" with test_tabs {
  play(() => {
    team = Team()
    _ = team.paired_with(anns, bos, 1)
    again = team.with_auditors(teammate("Cy"), teammate("Di"))
    no_name = Description {
      title: "Field has no name",
      severity: :blocker,
      criterion: "1.3.1",
      affects: [:blind],
      location: "Row 1",
    }

    no_ring = Description { title: "No focus ring", severity: :minor }
    round = again.paired_with([no_name], [no_ring], 0)
    team.link(round, "R1 A1", "R2 A1")
    team.merge(round, 0)

    tab = team.lee.client.open_tab("/sections/{team.section_id}")
    expect tab.texts(css(".known h3"))
      == ["Quantity has no label", "Trash icon is mouse only", "Grey prices", "No focus ring"]
    expect tab.texts(css(".known li:first-child > :is(.facts, dl, details) > *")) == [
      "Blocker", "1.3.1 Info and Relationships", "4.1.2 Name, Role, Value", "Where", "Cart table",
      "Affects", "Blind, Motor", "Findings: R1 A1, R1 B1, R2 A1",
    ]

    tab.click("Audits")
    tab.click("Shop")
    address = tab.attribute("Barriers as CSV", "href") else panic("it's a link")
    sheet = team.lee.client.get(address).body
    expect csv.rows(sheet, ',').map(row => row.join("|")) == [
      "Section|What's wrong|Severity|WCAG criteria|Where|Affects|How to reproduce it|Findings",
      "Cart|Quantity has no label|Blocker|1.3.1 Info and Relationships; 4.1.2 Name, Role, Value"
        + "|Cart table|Blind, Motor||R1 A1, R1 B1, R2 A1",
      "Cart|Trash icon is mouse only|Blocker|||||R1 B2",
      "Cart|Grey prices|Minor|||||R1 A2",
      "Cart|No focus ring|Minor|||||R2 B1",
    ]
  })
}

test "barriers that are as bad as each other go by their first findings" {
  play(() => {
    team = Team()
    round = team.audited(3, 3)
    team.pair(round, 3, 1)
    expect team.known() == []
    team.mark_paired(round)
    expect team.known() == ["R1 A1", "R1 A2", "R1 A3, R1 B1", "R1 B2", "R1 B3"]
  })
}

test "a later round's barriers are known at once only if nothing was known before" {
  play(() => {
    (team, earlier) = (Team(), each(0, 1))
    _ = team.paired(0, earlier, 0)
    _ = team.paired(1, 1, 1)
    expect team.known() == [if earlier == 0 { "R2 A1, R2 B1" } else { "R1 B1" }]
  })
}
