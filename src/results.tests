// What a round shows once its pairing is done.
import calls { Seen }
import test_tabs { css }
import server/scenarios { kill, start }
import ./comparison
import ./main { play }
import ./pairing { Pair }
import ./team { Team, teammate }

with scenarios

test "the result has what each found alone, what both found, and the estimate" with test_tabs {
  play(() => {
    team = Team()
    round = team.audited(7, 5)
    for (first, second) in [(6, 1), (2, 5), (3, 2)] { team.pair(round, first, second) }
    desk = team.lee.client.open_tab("/rounds/{round}")
    expect team.ann.client.send(Server.comparison.of_round(round)).round.tally is none
    desk.click("Done pairing")
    expect desk.is_visible("Done, with 3 pairs?")
    desk.click("Show the result")
    kill()
    start([])

    tab = each(copy team.lee, copy team.bo).client.open_tab("/rounds/{round}")
    expect tab.texts(css(".alone h2")) == ["Only Ann (4)", "Only Bo (2)"]
    expect tab.texts(css(".alone .tag")) == ["A1", "A4", "A5", "A7", "B3", "B4"]
    expect tab.texts(css(".both .tag")) == ["A2", "B5", "A3", "B2", "A6", "B1"]
    expect tab.texts(css("svg .count")) == ["4", "3", "2", "3"]
    expect tab.texts(css("figcaption > span")) == ["A Ann", "B Bo"]
    expect tab.is_visible("About 3 barriers missed")
    expect tab.is_visible("9 found of an estimated 12, which is 75%.")
    expect tab.is_visible("7 × 5 ÷ 3 matches = 12, rounded up")

    tab.visit(if tab.is_visible("Audits") { "/sections/{team.section_id}" } else { "/" })
    expect tab.texts(css(".outcome")) == ["9 found, about 3 missed"]
  })
}

test "an auditor's first screen sums up each result" with test_tabs {
  play(() => {
    team = Team()
    for (anns, bos, matches) in [(2, 2, 1), (3, 2, 2), (1, 1, 0)] {
      _ = team.paired(anns, bos, matches)
    }

    tab = team.ann.client.open_tab("/")
    expect tab.texts(css(".outcome")) == [
      "2 found, no match to estimate from",
      "3 found, no sign of more",
      "3 found, about 1 missed",
    ]
    expect tab.count(css(".overlap-bar")) == 2
  })
}

test "the bar is drawn to scale" with test_tabs {
  play(() => {
    team = Team()
    round = team.paired(7, 4, 3)
    parts = team.ann.client.open_tab("/rounds/{round}").bounding_boxes(css(".overlap-bar > span"))
    whole = parts.sum(part => part.width)
    expect parts.map(part => (part.width / whole * 10.0).round()) == [4.0, 3.0, 1.0, 2.0]
  })
}

test "with no match there's no estimate" with test_tabs {
  play(() => {
    team = Team()
    (anns, bos, words) = each((3, 2, "5 found, and none by both."), (0, 0, "Neither auditor found"))
    round = team.paired(anns, bos, 0)
    tab = team.ann.client.open_tab("/rounds/{round}")
    expect tab.is_visible("No estimate") and tab.has_text(css(".summary"), words)
    expect tab.texts(css("svg .count")) == ["{anns}", "0", "{bos}", "?"]
  })
}

test "a pairing that's done can't be changed until a lead reopens it" with test_tabs {
  play(() => {
    team = Team()
    round = team.paired(2, 2, 1)
    expect team.pair(round, 2, 2) fails e and e.message.contains("already marked as done")
    expect team.lee.client.send(Server.pairing.unpair(round, Pair { first: 1, second: 1 })) fails e
      and e.message.contains("already marked as done")
    expect not team.ann.client.open_tab("/rounds/{round}").is_visible("Reopen the pairing")
    expect team.ann.client.send(Server.pairing.reopen(round, team.seen_loss(round))) fails e
      and e.kind is :forbidden

    tab = team.lee.client.open_tab("/rounds/{round}")
    tab.click("Reopen the pairing")
    expect tab.is_visible("Pairs (1)") and tab.count(css(".verdict")) == 0
    team.pair(round, 2, 2)
  })
}

test "a pairing isn't marked as done by an auditor, early, or from a page that's behind" {
  play(() => {
    team = Team()
    (round, lee) = (team.assign(), copy team.lee.client)
    with_no_pairs = Server.pairing.mark_done(round, Seen.of(List<Pair>()))
    expect lee.send(with_no_pairs) fails e and e.message.contains("until both auditors")
    for auditor in [copy team.ann, copy team.bo] { auditor.record(round, ["No label"]) }
    team.finish_both(round)
    expect team.ann.client.send(with_no_pairs) fails e and e.kind is :forbidden
    teammate("Max", :lead).client.send(Server.pairing.pair(round, Pair { first: 1, second: 1 }))
    expect lee.send(with_no_pairs) fails e and e.code == "changed_elsewhere"
  })
}

test "another look is a new round, and warns of an auditor who has read the last" with test_tabs {
  play(() => {
    team = Team()
    _ = teammate("Cy")
    round = team.paired(2, 2, 1)
    address: Text = each("/rounds/{round}", "/sections/{team.section_id}")
    tab = team.lee.client.open_tab(address)
    tab.click("Take another look")
    tab.type("Auditor A", "Cy (cy@example.com)")
    name: Text = each("Ann", "Lee")
    tab.type("Auditor B", "{name} ({name.lower_ascii()}@example.com)")
    expect tab.texts(css("dialog .alert"))
      == ["{name} can read this section's earlier findings, which may make the estimate too low."]
    tab.click("Assign them")
    expect tab.texts(css(".round h2")) == ["Round 2", "Round 1"]
    expect tab.texts(css(".round .badge")) == ["Being audited", "Paired"]
  })
}
