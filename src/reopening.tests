// Reopening a pairing or a merging.
import test_tabs { css }
import server/scenarios { becomes_true, wait }
import ../share/stage { MergeStage }
import ./main { play }
import ./merging { saved_links }
import ./pairing { Pair }
import ./team { Team, teammate }

with scenarios

// How far each round's merging has got, and how many links a lead is shown for it.
fn progress(team: Team, rounds: [Text]) -> List<(MergeStage, Int)> {
  rounds.map(id => {
    shown = team.lee.client.send(Server.merging.of_round(id))
    (shown.stage, shown.barriers.linked.size)
  })
}

test "a reopened round keeps its links, and later ones lose theirs and wait" {
  play(() => {
    (team, is_pairing) = (Team(), each(false, true))
    (rounds, other) = (List.filled_by(4, _ => team.paired(3, 0, 0)), team.on_section("Search"))
    elsewhere = List.filled_by(3, _ => other.paired(1, 0, 0))
    for id in [copy rounds[1], copy rounds[2], copy elsewhere[1], copy elsewhere[2]] {
      team.merge(id, 1)
    }

    team.link(rounds[3], "R1 A1", "R4 A1")
    loss = team.lee.client.send(Server.merging.status(rounds[1])).loss
    expect loss.links == 2 and loss.rounds == [3, 4]
    if is_pairing {
      team.reopen_pairing(rounds[1])
      team.mark_paired(rounds[1])
    } else {
      team.lee.client.send(Server.merging.reopen(rounds[1], team.seen_loss(rounds[1])))
    }

    expect progress(team, rounds[..2]) == [(:unneeded, 0), (:waiting, 1)]
    for at in 1..=2 {
      team.merge(rounds[at], 0)
      expect progress(team, [copy rounds[at + 1]]) == [(:waiting, 0)]
    }

    expect progress(team, elsewhere) == [(:unneeded, 0), (:merged, 1), (:merged, 1)]
  })
}

test "making or undoing a pair drops those findings' links, and no others" {
  play(() => {
    team = Team()
    (_, round, lee) = (team.paired(5, 0, 0), team.paired(4, 3, 2), copy team.lee.client)
    team.merge(round, 5)
    team.reopen_pairing(round)
    lee.send(Server.pairing.unpair(round, Pair { first: 1, second: 1 }))
    team.pair(round, 3, 3)

    // Neither of these changes a pair.
    team.pair(round, 2, 2)
    lee.send(Server.pairing.unpair(round, Pair { first: 4, second: 2 }))

    team.mark_paired(round)
    expect saved_links(team, round) == ["R1 A2 = R2 A2, R2 B2", "R1 A4 = R2 A4"]
  })
}

test "nothing is reopened from a page that's behind, even if it has as many links" {
  play(() => {
    team = Team()
    (rounds, lee) = (List.filled_by(3, _ => team.paired(2, 0, 0)), copy team.lee.client)
    team.merge(rounds[1], 0)
    team.link(rounds[2], "R1 A1", "R3 A1")
    seen = team.seen_loss(rounds[1])
    if each(false, true) {
      lee.send(Server.merging.unlink(team.link_of(rounds[2], "R1 A1", "R3 A1")))
    }

    link = team.link_of(rounds[2], "R1 A2", "R3 A2")
    teammate("Max", :lead).client.send(Server.merging.link(link))
    before = progress(team, rounds)
    for late in [Server.merging.reopen(rounds[1], seen), Server.pairing.reopen(rounds[1], seen)] {
      expect lee.send(late) fails e and e.code == "changed_elsewhere"
    }

    expect progress(team, rounds) == before
  })
}

test "a link that's made while the dialog is open isn't deleted unannounced" with test_tabs {
  play(() => {
    team = Team()
    (first, second) = (team.paired(2, 0, 0), team.paired(2, 0, 0))
    team.link(second, "R1 A1", "R2 A1")
    tab = teammate("Max", :lead).client.open_tab("/rounds/{first}")
    tab.click("Reopen the pairing")
    expect tab.has_text(css("dialog"), "1 link will be deleted from round 2.")
    team.link(second, "R1 A2", "R2 A2")
    if each(false, true) { wait(5s) }
    tab.click("Reopen it")
    wait(5s)
    expect saved_links(team, second).size == 2

    tab.click("Reopen the pairing")
    expect tab.has_text(css("dialog"), "2 links will be deleted from round 2.")
    tab.click("Reopen it")
    expect becomes_true(5s, () => tab.is_visible("Done pairing"))
  })
}
