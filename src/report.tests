import csv
import server/scenarios { anonymous }
import ../share/description { Description }
import ./main { play }
import ./team { Team, teammate, titled }

with scenarios

test "the spreadsheet has each finding of the rounds that are done, and no others" {
  play(() => {
    team = Team()
    trap = Description {
      title: "Focus trap",
      location: "Dates",
      criterion: "2.1.2",
      severity: :blocker,
      affects: [:motor, :blind],
      details: "Tab in,\nand \"stay\".",
    }

    _ = team.paired_with([trap], titled(["Stuck", "=1+1"]), 1)
    _ = team.on_section("Not paired").audited(1, 1)
    team.ann.record(team.on_section("Still secret").assign(), ["Secret"])

    reply = team.lee.client.get("/reports/{team.audit_id}")
    expect csv.rows(reply.body, ',')[1..] == [
      [
        "Cart",
        "1",
        "A1",
        "Ann",
        "B1",
        "Focus trap",
        "Blocker",
        "2.1.2 No Keyboard Trap",
        "Dates",
        "Blind, Motor",
        "Tab in,\nand \"stay\".",
      ],
      ["Cart", "1", "B1", "Bo", "A1", "Stuck", "Moderate", "", "", "", ""],
      ["Cart", "1", "B2", "Bo", "", "'=1+1", "Moderate", "", "", "", ""],
    ]
  })
}

test "the findings go by section as added and then by round, with a round's pairs first" {
  play(() => {
    team = Team()
    _ = team.on_section("Search").paired(1, 0, 0)
    first = team.audited(2, 2)
    team.pair(first, 2, 1)
    team.mark_paired(first)
    _ = team.with_auditors(teammate("Cy"), team.bo).paired(1, 0, 0)

    rows = csv.rows(team.lee.client.get("/reports/{team.audit_id}").body, ',')
    expect rows[0] == [
      "Section", "Round", "Finding", "Found by", "Same problem as", "What's wrong", "Severity",
      "WCAG criterion", "Where", "Affects", "How to reproduce it",
    ]
    expect rows[1..].map(row => row[..5].join(",")) == [
      "Cart,1,A2,Ann,B1", "Cart,1,B1,Bo,A2", "Cart,1,A1,Ann,", "Cart,1,B2,Bo,", "Cart,2,A1,Cy,",
      "Search,1,A1,Ann,",
    ]
  })
}

test "the barriers go by section as added, and come only from merged rounds" {
  play(() => {
    team = Team()
    bos = [Description { title: "=1+1" }, Description { title: "Trap", severity: :blocker }]
    _ = team.on_section("About").paired_with([], bos, 0)
    for _ in 1..=2 { _ = team.paired(1, 1, 1) }
    _ = team.on_section("Not paired").audited(1, 1)

    expect csv.rows(team.lee.client.get("/reports/{team.audit_id}/barriers").body, ',')[1..] == [
      ["Cart", "Problem 1", "Moderate", "", "", "", "", "R1 A1, R1 B1"],
      ["About", "Trap", "Blocker", "", "", "", "", "R1 B2"],
      ["About", "'=1+1", "Moderate", "", "", "", "", "R1 B1"],
    ]
  })
}

test "only a lead downloads a spreadsheet" {
  play(() => {
    (team, sheet) = (Team(), each("", "/barriers"))
    expect team.ann.client.get("/reports/{team.audit_id}{sheet}").status() == 403
    expect anonymous().get("/reports/{team.audit_id}{sheet}").status() == 401
    expect team.lee.client.get("/reports/nothing{sheet}").status() == 404
  })
}
