// A section's result, as its screen and the ranking show it.
import calls { Seen }
import csv
import test_tabs { css }
import server/scenarios
import ./main { play }
import ./merging
import ./rounds
import ./team { Team, teammate }

with scenarios, test_tabs

// The marks, the verdict and the numbers on Cart's screen.
fn result_shown(team: Team) -> List<Text> {
  tab = team.lee.client.open_tab("/sections/{team.section_id}")
  shown = tab.texts(css(".result :is(.badge, .verdict, .alert, .summary, .working)"))
  tab.close()
  shown
}

// Cart's marks in the ranking, and then its found, total and missed.
fn ranked(team: Team) -> List<Text> {
  tab = team.lee.client.open_tab("/audits/{team.audit_id}")
  shown = tab.texts(css(".ranking .badge, .ranking tbody td:nth-child(n+4)"))
  tab.close()
  shown
}

fn row_count(team: Team, sheet: Str) -> Int {
  csv.rows(team.lee.client.get("/reports/{team.audit_id}{sheet}").body, ',').size - 1
}

// Cart is 12/9/3 by Ann and Bo, and then 10/8/4 by Cy and Di.
fn two_rounds(team: Team) -> (Text, Text) {
  (team.paired(12, 9, 3), team.with_auditors(teammate("Cy"), teammate("Di")).paired(10, 8, 4))
}

test "another look adds to a section's result once it's merged" {
  set_time_limit(2m)
  play(() => {
    team = Team()
    (_, second) = two_rounds(team)
    expect ranked(team) == ["Round 2 to merge", "18", "36", "18"]
    expect result_shown(team) == [
      "Round 2 to merge",
      "About 18 barriers missed",
      "18 found of an estimated 36, which is 50%.",
      "12 × 9 ÷ 3 matches = 36",
    ]

    team.merge(second, 9)
    expect ranked(team) == ["23", "28", "5"]
    expect result_shown(team) == [
      "About 5 barriers missed",
      "23 found of an estimated 28, which is 82%.",
      "18 × 14 ÷ 9 links = 28",
    ]
    expect row_count(team, "/barriers") == 23 and row_count(team, "") == 39

    tab = team.lee.client.open_tab("/audits/{team.audit_id}")
    expect tab.texts(css(".overlap-cell small"))
      == ["18 in earlier rounds, 14 in round 2 and 9 in common"]
    expect tab.texts(css(".overlap-key > span"))
      == ["Only earlier rounds", "Both", "Only the last merged round", "Missed"]
    tab.click("Cart")
    expect tab.texts(css(".result :is(text, figcaption > span)")) == [
      "9", "only earlier", "9", "both", "5", "only round 2", "5", "missed", "Earlier rounds",
      "Round 2",
    ]
    expect tab.attribute(css(".result svg"), "aria-label")
      == "9 found only by the earlier rounds, 9 by both, and 5 only by round 2"
    expect tab.is_visible("Known barriers (23)") and tab.count(css(".known li")) == 23

    tab.visit("/rounds/{second}")
    expect tab.is_visible("14 found of an estimated 20, which is 70%.")
  })
}

const repeat_warning = "Repeat auditor: Ann had seen earlier findings here before round 3, so the estimate can't be relied on."

test "a result is marked if an auditor of its latest round finished an earlier one" {
  set_time_limit(2m)
  play(() => {
    (team, is_repeat) = (Team(), each(true, false))
    team.merge(two_rounds(team).1, 9)
    first = if is_repeat { copy team.ann } else { teammate("Flo") }
    third = team.with_auditors(first, teammate("Eve")).paired(6, 6, 3)
    expect ranked(team) == ["Round 3 to merge", "23", "28", "5"]

    team.merge(third, 7)
    mark: List<Text> = if is_repeat { ["Repeat auditor"] } else { [] }
    expect ranked(team) == mark + ["25", "30", "5"]
    expect result_shown(team)
      == mark.flat_map(it => [it, repeat_warning]) + [
        "About 5 barriers missed",
        "25 found of an estimated 30, which is 83%.",
        "23 × 9 ÷ 7 links = 30, rounded up",
      ]
  })
}

test "someone who was replaced in an earlier round, or audited elsewhere, isn't a repeat" {
  play(() => {
    (team, cy) = (Team(), teammate("Cy"))
    back = team.with_auditors(teammate("Di"), team.bo)
    _ = back.on_section("Search").paired(0, 0, 0)
    first = team.assign()
    team.lee.client.send(Server.rounds.replace_auditor(first, team.bo.id, cy.id))
    for auditor in [copy team.ann, cy] { auditor.finish(first) }
    team.pair_up(first, 0)
    _ = back.paired(3, 3, 3)
    expect result_shown(team) == [
      "No sign that any were missed",
      "3 found of an estimated 3, which is 100%.",
      "3 × 3 ÷ 3 matches = 3",
    ]
  })
}

test "reopening a pairing takes a section back to what was known before that round" {
  set_time_limit(2m)
  play(() => {
    team = Team()
    (first, second) = two_rounds(team)
    team.merge(second, 9)
    third = team.with_auditors(team.ann, teammate("Eve")).paired(6, 6, 3)
    team.merge(third, 7)

    tab = team.lee.client.open_tab("/rounds/{second}")
    tab.click("Reopen the pairing")
    expect tab.has_text(css("dialog"), "7 links will be deleted from round 3.")
    tab.click("Reopen it")
    expect ranked(team) == ["Round 3 to merge", "Getting another look", "18", "36", "18"]

    tab.click("Unpair A1 and B1")
    team.mark_paired(second)
    expect ranked(team) == ["Round 2 to merge", "18", "36", "18"]
    team.merge(second, 0)
    expect ranked(team) == ["Round 3 to merge", "25", "34", "9"]
    expect result_shown(team).last() == "18 × 15 ÷ 8 links = 34, rounded up"
    expect merging.saved_links(team, third) == []

    tab.visit("/rounds/{first}")
    tab.click("Reopen the pairing")
    expect tab.has_text(css("dialog"), "8 links will be deleted from round 2.")
    tab.click("Reopen it")
    expect ranked(team) == [] and result_shown(team) == [] and row_count(team, "/barriers") == 0

    // The later rounds are still paired, so their findings can still be downloaded.
    tab.visit("/audits/{team.audit_id}")
    expect tab.is_visible("Findings as CSV") and not tab.is_visible("Barriers as CSV")
  })
}

test "a merged result has the same warnings as a round's, in words about rounds" {
  play(() => {
    cases: List<((Int, Int, Int), (Int, Int, Int), Int, List<Text>)> = [
      (
        (12, 9, 3),
        (2, 2, 2),
        2,
        [
          "Lopsided",
          "Rough guess",
          "Too lopsided to tell what was missed",
          "Lopsided: round 2 found far fewer than the earlier rounds, so the estimate can't be relied on.",
          "18 found of an estimated 18, which is 100%.",
          "18 × 2 ÷ 2 links = 18",
          "With so few links, take this as a rough guess.",
        ],
      ),
      (
        (4, 4, 4),
        (6, 6, 0),
        3,
        [
          "Lopsided",
          "About 3 barriers missed",
          "Lopsided: the earlier rounds found far fewer than round 2, so the estimate can't be relied on.",
          "13 found of an estimated 16, which is 81%.",
          "4 × 12 ÷ 3 links = 16",
        ],
      ),
      (
        (12, 9, 3),
        (0, 0, 0),
        0,
        [
          "No match",
          "No estimate",
          "18 found, and none by both the earlier rounds and round 2. An estimate needs a link, and having none suggests that much was missed.",
        ],
      ),
    ]

    ((first, second, links, expected), team) = (cases[each(0..3)], Team())
    _ = team.paired(first.0, first.1, first.2)
    team.merge(
      team.with_auditors(teammate("Cy"), teammate("Di")).paired(second.0, second.1, second.2),
      links,
    )
    expect result_shown(team) == expected
  })
}
