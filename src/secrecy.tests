// Each scene runs in two worlds that differ only in one secret. The others then make
// every call, including any that's added later, and the test fails if a reply differs. That covers
// what the proof leaves out: mutations, the spreadsheet, and the replies as they're sent.
import calls { Edit, Seen }
import server/scenarios { Reply, TestClient, anonymous }
import server/two_worlds
import ../share/description { Description }
import ./main { play }
import ./merging { Link }
import ./pairing { Pair }
import ./state { Scope }
import ./team { Team, Teammate, attaching, teammate }
import ./activity

with scenarios

// Uses every way of changing a notebook, which has to hold just one finding, titled "Draft".
fn rework(auditor: Teammate, round: Str) -> Reply {
  client = copy auditor.client
  auditor.record(round, ["Focus trap", "No captions", "No heading"])
  renaming =
    Edit.of(Description { title: "Draft" }, Description { title: "No name", affects: [:blind] })
  _ = client.send(Server.notebook.update(round, 1, renaming))
  for number in [1, 2, 3] { client.send(attaching(round, number)) }
  client.send(auditor.removing_screenshot(round, 1))
  unwanted = copy client.send(Server.notebook.mine(round)).entries[1]
  client.post_call(Server.notebook.delete(round, Seen.of(unwanted)))
}

// A server's very first upload takes a few milliseconds longer, which would shift every later time
// in one world. So this makes one in both.
fn draft(auditor: Teammate, round: Str) {
  auditor.record(round, ["Draft"])
  auditor.client.send(attaching(round, 1))
}

// The test can't make up these calls by itself, so it needs one of each to start from.
fn delete_spares(lead: TestClient) {
  spare = Scope { name: "Spare" }
  audit_id = lead.send(Server.audits.add(spare))
  lead.send(Server.sections.delete(lead.send(Server.sections.add(audit_id, spare)), Seen.of(spare)))
  lead.send(Server.audits.delete(audit_id, Seen.of(spare)))
}

// Uses every way of merging, on a section that has one round.
fn merge_another(team: Team) {
  round = team.paired(1, 0, 0)
  team.lee.client.send(Server.merging.unlink(team.link_of(round, "R1 A1", "R2 A1")))
  team.merge(round, 1)
}

// The calls that follow a scene only see how it ended, so this makes some partway through.
fn pry(outsiders: [TestClient], team: Team, round: Str, author_id: Str) {
  for client in outsiders {
    _ = client.post_call(Server.rounds.my_work())
    _ = client.post_call(Server.activity.current(:round(round)))
    _ = client.post_call(Server.notebook.mine(round))
    _ = client.post_call(Server.comparison.of_round(round))
    _ = client.post_call(Server.sections.one(team.section_id))
    _ = client.post_call(Server.audits.list())
    _ = client.post_call(Server.pairing.pair(round, Pair { first: 3, second: 1 }))
    _ = client.post_call(Server.pairing.unpair(round, Pair { first: 3, second: 1 }))
    _ = client.post_call(Server.merging.of_round(round))
    _ = client.post_call(Server.merging.mark_done(round, Seen.of("")))
    _ = client.post_call(Server.merging.status(round))
    _ = client.post_call(Server.merging.reopen(round, Seen.of("")))
    _ = client.post_call(Server.pairing.reopen(round, Seen.of("")))
    for sheet in ["", "/barriers"] { _ = client.get("/reports/{team.audit_id}{sheet}") }
    for number in 1..=3 { _ = client.get("/screenshots/{round}/{author_id}/{number}") }
  }
}

// Bo's partner is Lee, since a lead has the most ways to look.
test "until both have finished, nobody can tell what the other auditor has found" {
  set_time_limit(5m)
  two_worlds.run(play, worlds => {
    team = Team()
    (lee, bo) = (copy team.lee.client, copy team.bo.client)
    round = team.with_auditors(team.lee, team.bo).assign()
    team.lee.record(round, ["No label"])

    // A server's very first upload takes a few milliseconds longer, which would shift every later
    // time in one world. So that one is made in both.
    lee.send(attaching(round, 1))
    _ = worlds.secretly(owner: bo, outsiders: [copy lee, copy team.ann.client, anonymous()], () => {
      team.bo.record(round, ["Focus trap", "No captions"])
      bo.post_call(attaching(round, 1))
    })

    team.lee.record(round, ["Low contrast"])
    lee.send(attaching(round, 2))
    lee.send(team.lee.removing_screenshot(round, 1))
    expect team.ann.client.send(attaching(round, 1)) fails e and e.kind is :not_found
    team.lee.finish(round)
  })
}

test "in a third round, nobody can tell what an auditor has found, as she finishes and reopens" {
  set_time_limit(10m)
  two_worlds.run(play, worlds => {
    (team, cy) = (Team(), teammate("Cy"))
    (ann, lee) = (copy team.ann.client, copy team.lee.client)
    earlier = team.audited(2, 2)
    lee.send(Server.pairing.unpair(earlier, Pair { first: 1, second: 2 }))
    team.pair_up(earlier, 1)
    merge_another(team)
    round = team.with_auditors(team.ann, cy).assign()
    draft(team.ann, round)
    delete_spares(lee)
    outsiders = [copy cy.client, copy lee]
    _ = worlds.secretly(owner: ann, outsiders: outsiders, () => rework(team.ann, round))

    draft(cy, round)
    team.ann.finish(round)
    pry(outsiders, team, round, team.ann.id)
    ann.send(Server.notebook.reopen(round))
    cy.finish(round)
    pry(outsiders, team, round, team.ann.id)
    cy.client.send(Server.notebook.reopen(round))
  })
}

test "nobody can tell what a replaced auditor found, even once the round has a result" {
  set_time_limit(10m)
  two_worlds.run(play, worlds => {
    (team, cy) = (Team(), teammate("Cy"))
    round = team.assign()
    draft(team.bo, round)
    delete_spares(team.lee.client)
    spare = team.on_section("Spare")
    _ = spare.paired(1, 0, 0)
    merge_another(spare)
    outsiders = [copy cy.client, copy team.lee.client]
    _ = worlds.secretly(owner: team.bo.client, outsiders: outsiders, () => rework(team.bo, round))

    _ = team.bo.client.send(Server.notebook.mine(round))
    team.lee.client.send(Server.rounds.replace_auditor(round, team.bo.id, cy.id))
    pry(outsiders, team, round, team.bo.id)
    for auditor in [copy team.ann, copy cy] {
      draft(auditor, round)
      auditor.finish(round)
    }

    // Bo has a third finding in just one of the worlds.
    expect team.pair(round, 1, 3) fails e and e.kind is :not_found
    pry(outsiders, team, round, team.bo.id)
    team.pair_up(round, 1)
  })
}

// Cy, who is `again.first`, audits the second round with Di, and makes every call that an auditor
// can.
fn second_round(again: Team) -> Text {
  (round, cy) = (again.assign(), copy again.first)
  draft(cy, round)
  _ = rework(cy, round)
  cy.client.send(Server.notebook.reopen(round))
  again.second.record(round, ["No name"])
  again.finish_both(round)
  again.pair_up(round, 1)
  round
}

fn pry_from_second_round(team: Team, again: Team, first: Str, second: Str) {
  cy = copy again.first.client
  for round in [first, second] { pry([copy cy], team, round, team.ann.id) }
  link = Link { known: (first, team.ann.id, 1), barrier: (second, again.first.id, 1) }
  for call in [Server.merging.link(link), Server.merging.unlink(link)] {
    expect cy.send(call) fails e and e.kind is :forbidden
  }

  expect cy.send(Server.sections.one(team.section_id)) fails e and e.kind is :forbidden
  expect cy.get("/reports/{team.audit_id}/barriers").status() == 403
}

test "an auditor can't tell what an earlier round found, or so whether hers needs merging" {
  set_time_limit(10m)
  two_worlds.run(play, worlds => {
    team = Team()
    lee = copy team.lee.client
    (again, first) = (team.with_auditors(teammate("Cy"), teammate("Di")), team.assign())
    _ = worlds.secretly(owner: lee, outsiders: [copy again.first.client], () => {
      draft(team.ann, first)
      rework(team.ann, first)
    })

    team.finish_both(first)
    team.pair_up(first, 0)
    pry_from_second_round(team, again, first, second_round(again))
  })
}

test "an auditor can't tell what's linked, or whether her round has been merged" {
  set_time_limit(10m)
  two_worlds.run(play, worlds => {
    team = Team()
    lee = copy team.lee.client
    again = team.with_auditors(teammate("Cy"), teammate("Di"))
    (first, second) = (team.paired(2, 2, 1), second_round(again))
    _ = worlds.secretly(owner: lee, outsiders: [copy again.first.client], () => {
      team.link(second, "R1 A1", "R2 A1")
      lee.post_call(team.finishing_merge(second))
    })

    pry_from_second_round(team, again, first, second)
  })
}
