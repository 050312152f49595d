import tasks
import server/scenarios { kill, start }
import ./main { play }
import ./team { Team, teammate }

with scenarios

pub fn saved_links(team: Team, round_id: Str) -> List<Text> {
  linked = team.lee.client.send(Server.merging.of_round(round_id)).barriers.linked
  linked.map(it => "{it.known.names} = {it.barrier.names}")
}

fn refusal(team: Team, link: Link) -> Text {
  team.lee.client.send(Server.merging.link(link)) catch e { return e.message }
  "accepted"
}

test "a merged round's barriers join the known ones that they're linked to, or become known" {
  play(() => {
    team = Team()
    (_, second, third) = (team.paired(2, 2, 1), team.paired(2, 2, 1), team.paired(1, 1, 0))
    team.link(second, "R1 B2", "R2 B1")
    team.link(second, "R1 A1", "R2 A2")
    team.lee.client.send(Server.merging.unlink(team.link_of(second, "R1 A1", "R2 A2")))
    expect team.known() == ["R1 A1, R1 B1", "R1 A2", "R1 B2"]
    team.merge(second, 0)

    team.link(third, "R2 A1", "R3 B1")
    team.link(third, "R2 B2", "R3 A1")
    team.merge(third, 0)
    kill()
    start([])
    expect team.known()
      == ["R1 A1, R1 B1", "R1 A2", "R1 B2, R2 A1, R2 B1, R3 B1", "R2 A2", "R2 B2, R3 A1"]
  })
}

test "links are one to one" {
  play(() => {
    team = Team()
    (_, round) = (team.paired(2, 0, 0), team.paired(2, 0, 0))
    for _ in 1..=2 { team.link(round, "R1 A1", "R2 A1") }
    expect refusal(team, team.link_of(round, "R1 A1", "R2 A2"))
      == "That known barrier is already linked to another of this round's."
    expect refusal(team, team.link_of(round, "R1 A2", "R2 A1"))
      == "That barrier is already linked to another known one."

    // Nor does a late Unlink touch a newer link.
    team.lee.client.send(Server.merging.unlink(team.link_of(round, "R1 A2", "R2 A1")))
    expect saved_links(team, round) == ["R1 A1 = R2 A1"]
  })
}

test "a link joins one of the round's barriers to one that its section knew before" {
  play(() => {
    (team, ann, bo) = with_ids(Team())
    elsewhere = team.on_section("Search").paired(1, 1, 1)
    (first, second) = (team.paired(1, 1, 1), team.paired(2, 0, 0))
    team.merge(second, 1)
    (round, later) = (team.paired(2, 1, 1), team.paired(1, 1, 1))
    misfits: List<(FindingKey, FindingKey)> = [
      ((elsewhere, ann, 1), (round, ann, 1)),
      ((round, ann, 2), (round, ann, 1)),
      ((later, ann, 1), (round, ann, 1)),
      ((first, ann, 2), (round, ann, 1)),
      ((first, ann, 1), (round, ann, 3)),

      // These findings are in barriers that go by another.
      ((first, bo, 1), (round, ann, 1)),
      ((second, ann, 1), (round, ann, 1)),
      ((first, ann, 1), (round, bo, 1)),
    ]

    for (earlier, barrier) in misfits {
      expect refusal(team, Link { known: earlier, barrier })
        == "There's no such barrier in this section."
    }

    expect saved_links(team, round) == []
  })
}

fn with_ids(team: Team) -> (Team, Text, Text) { (team, team.ann.id, team.bo.id) }

test "a round is linked only once it's paired and its turn has come, and until it's merged" {
  play(() => {
    (team, ann, _) = with_ids(Team())
    (first, second, third) = (team.paired(2, 0, 0), team.paired(2, 0, 0), team.audited(2, 0))
    reasons: List<(Text, Text)> = [
      (first, "Nothing was known before this round, so it needs no merging."),
      (third, "A round can't be merged until its pairing is done."),
      (third, "Rounds are merged in order, and an earlier one has to be finished first."),
      (second, "This merging is already marked as done. Reopen it to make a change."),
    ]

    for step, (round, reason) in reasons {
      if step == 2 { team.pair_up(third, 0) }
      if step == 3 { team.merge(second, 1) }
      (lee, before) = (copy team.lee.client, team.known())
      expect refusal(team, Link { known: (first, ann, 2), barrier: (round, ann, 2) }) == reason
      unlinking = Server.merging.unlink(Link { known: (first, ann, 1), barrier: (round, ann, 1) })
      expect lee.send(unlinking) fails e and e.message == reason
      expect lee.send(team.finishing_merge(round)) fails e and e.message == reason
      expect team.known() == before
    }

    expect saved_links(team, second) == ["R1 A1 = R2 A1"] and saved_links(team, third) == []
  })
}

test "a merging isn't finished from a page that's behind, even if it has as many links" {
  play(() => {
    team = Team()
    (_, round, lee) = (team.paired(2, 0, 0), team.paired(2, 0, 0), copy team.lee.client)
    team.link(round, "R1 A1", "R2 A1")
    late = team.finishing_merge(round)
    if each(false, true) {
      lee.send(Server.merging.unlink(team.link_of(round, "R1 A1", "R2 A1")))
    }

    teammate("Max", :lead).client.send(Server.merging.link(team.link_of(round, "R1 A2", "R2 A2")))
    expect lee.send(late) fails e and e.code == "changed_elsewhere"
    expect lee.send(Server.merging.of_round(round)).stage is :waiting
  })
}

test "of three leads who link to the same known barrier at once, one succeeds" {
  play(() => {
    team = Team()
    (_, round) = (team.paired(1, 0, 0), team.paired(3, 0, 0))
    leads = [copy team.lee, teammate("Max", :lead), teammate("Noor", :lead)]
    links = List.filled_by(3, i => team.link_of(round, "R1 A1", "R2 A{i + 1}"))
    replies = simulate(only: [], () => tasks.map_index(3, i => {
      leads[i].client.post_call(Server.merging.link(links[i]))
    }))

    expect replies.count(reply => reply.contains("already linked")) == 2
    winner = replies.find_where(reply => reply.status() == 200) else panic("one succeeds")
    expect saved_links(team, round) == ["R1 A1 = R2 A{winner + 1}"]
  })
}
