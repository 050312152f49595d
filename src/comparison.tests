import test_tabs { css }
import server/scenarios { becomes_true }
import ./main { play }
import ./team { Team, teammate }

with scenarios

test "both lists appear when the second auditor finishes, and not before" with test_tabs {
  play(() => {
    team = Team()
    round = team.assign()
    team.ann.record(round, ["No label", "Low contrast"])
    team.bo.record(round, ["Focus trap"])
    team.ann.finish(round)
    tab = each(copy team.ann, copy team.bo, copy team.lee).client.open_tab("/rounds/{round}")
    expect tab.has_text(css(".empty"), "sealed") and tab.count(css(".finding")) == 0

    team.bo.finish(round)
    expect becomes_true(5s, () => tab.count(css(".finding")) == 3)
    expect tab.texts(css(".first .finding-title")) == ["A1 No label", "A2 Low contrast"]
    expect tab.texts(css(".second .finding-title")) == ["B1 Focus trap"]
  })
}

test "an auditor who wasn't assigned never sees a round" {
  play(() => {
    team = Team()
    round = team.audited(0, 0)
    expect teammate("Cy").client.send(Server.comparison.of_round(round)) fails e
      and e.kind is :not_found
  })
}
