import calls { Edit }
import server/access_test { Customer }
import server/scenarios { TestClient, anonymous }
import server/two_worlds
import ../share/description { Description }
import ./account { signed_in }
import ./main { play }
import ./pairing { Pair }
import ./people { invited }
import ./state { Scope }
import ./team { Team, Teammate, attaching, teammate }
import ./audits
import ./sections
import ./rounds
import ./notebook

// This fails if an auditor can see or change what's another's, or use what's only for leads. It
// finds each export by itself. The shared ones are those that anyone may call without signing in.
test "each route keeps users apart" with scenarios {
  set_time_limit(5m)
  access_test.run(play, set_up_users, [
    :shared("/_calls/account/join"),
    :shared("/_calls/reset/*"),
  ])
}

// The test above lets a `:shared` route send anything. This one plays a scene twice, changing only
// Cy's address, and fails if any route then sends an outsider something different. secrecy.tests
// does the same for findings and links.
test "only leads can tell what a member's email address is" with scenarios {
  set_time_limit(5m)
  two_worlds.run(play, worlds => {
    (admin, team) = (signed_in("admin"), Team())
    round = team.assign()
    _ = worlds.secretly_either(
      owner: admin,
      outsiders: [copy team.bo.client, anonymous()],
      () => admin.post_call(Server.people.invite("Cy", "cy@example.com", :auditor)),
      () => admin.post_call(Server.people.invite("Cy", "cyd@example.com", :auditor)),
    )

    revise(team.bo.client, round, "Bo")
    team.bo.client.send(attaching(round, 1))
    expect team.bo.client.send(
      Server.rounds.assign(team.section_id, team.bo.id, team.ann.id)
    ) fails _
  })
}

// What a lead may use follows `except`, so a route that's added later has to be refused too.
const only_for_admins = """
  /_calls/people/* except /_calls/people/list /_calls/people/invite /_calls/people/withdraw
  /_calls/people/set_disabled
  """

// This is called for each of two auditors, on one server. If the test can't make an export work, it
// prints a line to add here.
fn set_up_users(name: Str) -> Customer {
  (auditor, signed_out, admin) = (teammate(name), invited("old-{name}").0, signed_in("admin"))
  expect signed_out.post("/_calls/sign_out", "").status() == 204
  ((lead, _), (leaver, leaver_id)) = (invited("lead-{name}", :lead), invited("left-{name}", :lead))
  give_work(admin, name, auditor)
  Customer {
    people: [auditor.client],
    staff: [copy admin, copy lead],  // They may see every round.
    staff_only: [
      "/_calls/people/*", "/_calls/audits/*", "/_calls/sections/*", "/_calls/pairing/*",
      "/_calls/merging/*", "/reports/*", "/_calls/rounds/assign", "/_calls/rounds/replace_auditor",
      "/_calls/rounds/call_off", "/_calls/rounds/candidates",
    ],
    refused: [(signed_out, "/_calls/account/my_name"), (lead, only_for_admins)],
    leavers: [(leaver, admin.new_call(Server.people.set_disabled(leaver_id, true)))],
  }
}

// Gives an auditor one round that both have finished, and one that she's still working on.
fn give_work(lead: TestClient, name: Str, auditor: Teammate) {
  partner = teammate("partner-{name}")
  audit_id = lead.send(Server.audits.add(Scope { name: "Site of {name}" }))
  for is_finished in [true, false] {
    section_id = lead.send(Server.sections.add(audit_id, Scope { name: "Page of {name}" }))
    round = lead.send(Server.rounds.assign(section_id, auditor.id, partner.id))
    for author in [copy auditor, copy partner] {
      author.record(round, ["Barrier of {name}", "Another of {name}"])
      revise(author.client, round, name)
      author.client.send(attaching(round, 1))
      if is_finished { author.finish(round) }
    }

    if is_finished {
      lead.send(Server.pairing.pair(round, Pair { first: 1, second: 2 }))
    }
  }
}

// The tests can't make up a criterion or two groups, so this adds and edits a finding with those.
fn revise(author: TestClient, round: Str, name: Str) {
  draft = Description { title: "Draft of {name}", criterion: "2.1.1", affects: [:blind, :motor] }
  number = author.send(Server.notebook.add(round, draft))
  _ = author.send(Server.notebook.update(round, number, Edit.of(draft, Description {
    ..draft,
    criterion: "2.1.2",
  })))
}
