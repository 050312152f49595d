// A lopsided result is never shown without its warning.
import test_tabs { css }
import server/scenarios
import ./main { play }
import ./team { Team, Teammate }

with scenarios, test_tabs

// The text of every screen that can show this round's result, for each person who can open it.
fn screens(team: Team, round: Str) -> List<Text> {
  places: List<(Teammate, Text)> = [
    (team.lee, "/rounds/{round}"),
    (team.ann, "/rounds/{round}"),
    (team.bo, "/rounds/{round}"),
    (team.ann, "/"),
    (team.bo, "/"),
    (team.lee, "/sections/{team.section_id}"),
    (team.lee, "/audits/{team.audit_id}"),
  ]

  places.map(((viewer, address)) => {
    tab = viewer.client.open_tab(address)
    shown = tab.screen()
    tab.close()
    shown
  })
}

test "a result is marked on every screen if it's lopsided, and otherwise on none" {
  set_time_limit(5m)
  play(() => {
    (anns, bos, matches, is_lopsided) = each(
      (9, 3, 3, true),
      (3, 9, 3, true),
      (12, 4, 3, true),
      (10, 1, 1, true),
      (8, 3, 3, false),
      (9, 3, 0, false),
      (9, 0, 0, false),
    )

    team = Team()
    round = team.paired(anns, bos, matches)
    for shown in screens(team, round) {
      expect shown.contains("Lopsided") == is_lopsided
      expect not shown.lower_ascii().contains(if is_lopsided { "no sign" } else { "lopsided" })
    }
  })
}

test "a lopsided round is marked only while its pairing is done" {
  set_time_limit(5m)
  play(() => {
    team = Team()
    round = team.audited(30, 3)
    for number in 1..=3 { team.pair(round, number, number) }
    expect not screens(team, round).any(it => it.lower_ascii().contains("lopsided"))

    team.pair_up(round, 3)
    for shown in screens(team, round) {
      expect shown.contains("Lopsided") and not shown.lower_ascii().contains("no sign")
    }

    team.reopen_pairing(round)
    expect not screens(team, round).any(it => it.lower_ascii().contains("lopsided"))
  })
}

const warning =
  "Lopsided: one auditor found far fewer than the other, so the estimate can't be relied on."

test "with none missed, a lopsided result says that it can't tell" {
  play(() => {
    team = Team()
    round = team.paired(30, 3, 3)
    tab = each(copy team.lee, copy team.ann, copy team.bo).client.open_tab("/rounds/{round}")
    expect tab.texts(css(".verdict, .alert")) == ["Too lopsided to tell what was missed", warning]
    expect tab.texts(css("svg .count")) == ["27", "3", "0", "0"]
    expect tab.is_visible("30 × 3 ÷ 3 matches = 30")

    tab.visit(if tab.is_visible("Audits") { "/sections/{team.section_id}" } else { "/" })
    expect tab.texts(css(".outcome")) == ["Lopsided 30 found. Too lopsided to tell what was missed"]
  })
}

test "a lopsided result keeps its numbers" {
  play(() => {
    team = Team()
    round = team.paired(12, 4, 3)
    tab = team.ann.client.open_tab("/rounds/{round}")
    expect tab.texts(css(".verdict, .alert")) == ["About 3 barriers missed", warning]
    expect tab.is_visible("13 found of an estimated 16, which is 81%.")
    tab.visit("/")
    expect tab.texts(css(".outcome")) == ["Lopsided 13 found, about 3 missed"]
  })
}

test "a rough guess can be lopsided too, but a result with no match can't" {
  play(() => {
    team = Team()
    for (anns, bos, matches) in [(10, 1, 1), (9, 3, 0), (9, 0, 0)] {
      _ = team.on_section("{anns} and {bos}").paired(anns, bos, matches)
    }

    tab = team.lee.client.open_tab("/audits/{team.audit_id}")
    expect tab.texts(css(".ranking .badge")) == ["No match", "No match", "Lopsided", "Rough guess"]
    tab.click("10 and 1")
    expect tab.texts(css(".alert")) == [warning, "With so few matches, take this as a rough guess."]
  })
}
