import tasks
import test_tabs { css }
import server/scenarios { becomes_true }
import ./comparison
import ./main { play }
import ./rounds
import ./team { Team, teammate, titled }

with scenarios

fn saved_pairs(team: Team, round_id: Str) -> List<(Int, Int)> {
  matches = team.lee.client.send(Server.comparison.of_round(round_id)).matches
  matches.map(it => (it.first.number, it.second.number))
}

test "a lead pairs two findings, and unpairs them" with test_tabs {
  play(() => {
    team = Team()
    _ = team.audited(2, 3)
    tab = team.lee.client.open_tab("/")
    tab.click("Cart")
    tab.click("A1 Problem 1")
    expect tab.is_disabled("Pair these two")
    tab.click("B3 Problem 3")
    tab.click("Pair these two")
    expect tab.texts(css(".pairs h3")) == ["A1 Problem 1", "B3 Problem 3"]
    expect tab.texts(css(".choices .tag")) == ["A2", "B1", "B2"]
    expect tab.texts(css(".choices legend")) == ["Ann (1)", "Bo (2)"]

    tab.click("Unpair A1 and B3")
    expect tab.texts(css(".choices .tag")) == ["A1", "A2", "B1", "B2", "B3"]
    expect tab.is_visible("Pairs (0)") and tab.is_disabled("Pair these two")
  })
}

test "a lead takes one suggestion and dismisses another" with test_tabs {
  play(() => {
    team = Team()
    round = team.audited_with(
      titled(["No captions", "Date picker traps focus", "Menu button has no name"]),
      titled(["Focus trap in the date picker", "Search button has no name"]),
    )

    tab = team.lee.client.open_tab("/rounds/{round}")
    expect tab.texts(css(".suggestions .tag")) == ["A2", "B1", "A3", "B2"]
    tab.click("Same problem: A2 and B1")
    tab.click("Not the same: A3 and B2")
    expect tab.count(css(".suggestions .tag")) == 0 and saved_pairs(team, round) == [(2, 1)]
    expect tab.texts(css(".choices .tag")) == ["A1", "A3", "B2"]
  })
}

test "suggestions come three at a time" with test_tabs {
  play(() => {
    team = Team()
    tab = team.lee.client.open_tab("/rounds/{team.audited(5, 5)}")
    expect tab.is_visible("These look alike (5)") and tab.is_visible("2 more will follow these.")
    tab.click("Same problem: A1 and B1")
    expect tab.texts(css(".suggestions .tag")) == ["A2", "B2", "A3", "B3", "A4", "B4"]
  })
}

test "a finding that's paired can't be paired with another" {
  play(() => {
    team = Team()
    round = team.audited(2, 2)
    team.pair(round, 1, 2)
    team.pair(round, 1, 2)
    expect team.pair(round, 1, 1) fails e and e.message == "A1 is already paired with B2."
    expect team.pair(round, 2, 2) fails e
      and e.message == "B2 is already paired with another finding."
    expect team.pair(round, 3, 1) fails e and e.message == "There's no such finding."
    expect team.pair(round, 2, 3) fails e and e.message == "There's no such finding."
    expect saved_pairs(team, round) == [(1, 2)]
  })
}

test "nothing is paired while an auditor is still at work" {
  play(() => {
    team = Team()
    round = team.assign()
    for auditor in [copy team.ann, copy team.bo] { auditor.record(round, ["No label"]) }
    team.ann.finish(round)

    // The answer is the same for a finding that doesn't exist, so it can't be used to count them.
    expect team.pair(round, 1, each(1, 2)) fails e
      and e.message == "Findings can't be paired until both auditors have finished."
    expect team.lee.client.send(Server.rounds.my_work()).to_pair.is_empty()
  })
}

test "an auditor sees the pairs, but can't change them" with test_tabs {
  play(() => {
    team = Team()
    (round, ann) = (team.audited(2, 2), copy team.ann.client)
    team.pair(round, 2, 1)
    tab = ann.open_tab("/rounds/{round}")
    expect tab.texts(css(".match .tag")) == ["A2", "B1"] and tab.count(css("main button")) == 0
    expect ann.send(Server.pairing.pair(round, Pair { first: 1, second: 2 })) fails e
      and e.kind is :forbidden
    expect ann.send(Server.pairing.unpair(round, Pair { first: 2, second: 1 })) fails e
      and e.kind is :forbidden
    expect ann.send(Server.rounds.my_work()).to_pair.is_empty()
  })
}

test "of three leads who pair the same finding at once, one succeeds" {
  play(() => {
    team = Team()
    round = team.audited(3, 1)
    leads = [copy team.lee, teammate("Max", :lead), teammate("Noor", :lead)]
    replies = simulate(only: [], () => tasks.map_index(3, i => {
      leads[i].client.post_call(Server.pairing.pair(round, Pair { first: i + 1, second: 1 }))
    }))

    expect replies.count(reply => reply.contains("already paired")) == 2
    winner = replies.find_where(reply => reply.status() == 200) else panic("one succeeds")
    expect saved_pairs(team, round) == [(winner + 1, 1)]
  })
}

test "a lead who is overtaken by another is told so" with test_tabs {
  play(() => {
    team = Team()
    round = team.audited(1, 2)
    tab = teammate("Max", :lead).client.open_tab("/rounds/{round}")
    tab.click("A1 Problem 1")
    tab.click("B1 Problem 1")
    tab.set_network(:late_request(2s))
    tab.click("Pair these two")
    team.pair(round, 1, 2)
    expect becomes_true(10s, () => tab.is_visible("A1 is already paired with B2."))
  })
}

test "a late Unpair leaves a newer pair alone" {
  play(() => {
    team = Team()
    round = team.audited(1, 2)
    team.pair(round, 1, 2)
    team.lee.client.send(Server.pairing.unpair(round, Pair { first: 1, second: 1 }))
    expect saved_pairs(team, round) == [(1, 2)]
  })
}
