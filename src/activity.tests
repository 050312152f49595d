import tasks
import server/scenarios { kill, start, wait }
import ./main { play }
import ./notebook
import ./rounds
import ./state { Round, Seat }
import ./team { Team, Teammate, attaching, teammate }

with scenarios

test "days are whole days of 24 hours, rounded down" {
  (elapsed, days) =
    each((-48h, 0), (0s, 0), (24h - 1ms, 0), (24h, 1), (48h - 1ms, 1), (48h, 2), (96_000h, 4_000))
  worked_at = Moment.epoch() + 1_000h + 30m
  expect as_of(:at(worked_at), worked_at + elapsed) == :days_ago(days)
}

test "in a round that an earlier release saved, nobody's last work is known" {
  var db = State {}
  (first, second) = (Seat { auditor_id: "ann" }, Seat { auditor_id: "bo" })
  db.rounds.insert("r", Round { section_id: "cart", number: 1, first, second })
  expect db.last_work_of("r", each("ann", "bo")) == :unknown
  expect db.last_work_of("r", "cy") == :not_started
}

// What the viewer is told of a round's unfinished auditors, A before B.
fn told(viewer: Teammate, round_id: Str) -> List<Activity> {
  viewer.client.send(Server.activity.current(:round(round_id))).get(round_id)?.values() else []
}

fn work(auditor: Teammate, round_id: Str) {
  auditor.client.send(Server.notebook.note_work(round_id))
}

test "only a round's auditors work in it, and only they and the leads are told" {
  play(() => {
    (team, cy) = (Team(), teammate("Cy"))
    round = team.assign()
    expect work(team.lee, round) fails e and e.kind is :forbidden
    expect work(cy, round) fails e and e.kind is :not_found
    work(team.ann, round)
    for viewer in [team.lee, team.ann, team.bo] {
      expect told(viewer, round) == [:days_ago(0), :not_started]
    }

    among =
      each(Among.own, :round(round), :section(copy team.section_id), :audit(copy team.audit_id))
    expect cy.client.send(Server.activity.current(among)).is_empty()
  })
}

test "of her devices' reports at once, the latest work counts, and none from the future" {
  play(() => {
    team = Team()
    (round, ann) = (team.assign(), copy team.ann.client)
    now = ann.send(Server.activity.time())
    (latest, days) = each((-49h, 2), (96_000h, 0))
    racing = [-96_000h, latest, -73h].map(it => Server.notebook.note_work(round, now + it))
    _ = simulate(only: [], () => tasks.map_index(3, i => ann.post_call(racing[i])))
    expect told(team.lee, round)[0] == :days_ago(days)
    wait(24h)
    expect told(team.lee, round)[0] == :days_ago(days + 1)
  })
}

test "work is noted for both auditors at once, and never for the one who takes a seat meanwhile" {
  play(() => {
    (team, cy) = (Team(), teammate("Cy"))
    round = team.assign()
    racing = [
      (copy team.ann.client, Server.notebook.note_work(round)),
      (copy team.bo.client, Server.notebook.note_work(round)),
      (copy team.lee.client, Server.rounds.replace_auditor(round, team.ann.id, cy.id)),
    ]

    replies = simulate(only: [], () => tasks.map_index(3, i => racing[i].0.post_call(racing[i].1)))
    expect told(team.lee, round) == [:not_started, :days_ago(0)]
    team.lee.client.send(Server.rounds.replace_auditor(round, cy.id, team.ann.id))
    anns: Activity = if replies[0].status() == 200 { :days_ago(0) } else { :not_started }
    expect told(team.lee, round) == [anns, :days_ago(0)]
  })
}
