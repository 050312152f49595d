import test_tabs { css }
import server/scenarios { anonymous, becomes_true }
import server/two_worlds
import ./main { play }
import ./team { Team, attaching, teammate }

with scenarios

test "both lists appear when the second auditor finishes, and not before" with test_tabs {
  play(() => {
    team = Team()
    round = team.assign()
    team.ann.record(round, ["No label", "Low contrast"])
    team.bo.record(round, ["Focus trap"])
    team.ann.finish(round)
    tab = each(copy team.ann, copy team.bo, copy team.lee).client.open_tab("/rounds/{round}")
    expect tab.has_text(css(".empty"), "sealed") and tab.count(css(".finding")) == 0

    team.bo.finish(round)
    expect becomes_true(5s, () => tab.count(css(".finding")) == 3)
    expect tab.texts(css(".first .finding-title")) == ["A1 No label", "A2 Low contrast"]
    expect tab.texts(css(".second .finding-title")) == ["B1 Focus trap"]
  })
}

test "an auditor who wasn't assigned never sees a round" {
  play(() => {
    team = Team()
    round = team.audited(0, 0)
    expect teammate("Cy").client.send(Server.comparison.of_round(round)) fails e
      and e.kind is :not_found
  })
}

// This runs once with Bo's findings and once without. The others then make every call, including
// any that's added later, and the test fails if a reply differs. The other auditor is Lee, since a
// lead has the most ways to look.
test "until both have finished, nobody can tell what the other auditor has found" {
  set_time_limit(5m)
  two_worlds.run(play, worlds => {
    team = Team()
    (lee, bo) = (copy team.lee.client, copy team.bo.client)
    round = team.with_auditors(team.lee, team.bo).assign()
    team.lee.record(round, ["No label"])

    // A server's very first upload takes a few milliseconds longer, which would shift every later
    // time in one world. So that one is made in both.
    lee.send(attaching(round, 1))
    _ = worlds.secretly(owner: bo, outsiders: [copy lee, copy team.ann.client, anonymous()], () => {
      team.bo.record(round, ["Focus trap", "No captions"])
      bo.post_call(attaching(round, 1))
    })

    team.lee.record(round, ["Low contrast"])
    lee.send(attaching(round, 2))
    lee.send(team.lee.removing_screenshot(round, 1))
    expect team.ann.client.send(attaching(round, 1)) fails e and e.kind is :not_found
    team.lee.finish(round)
  })
}
