import json
import tasks
import test_tabs { css }
import server/scenarios { kill, start, wait }
import ../share/description { Group }
import ./main { play }
import ./team { Team, Teammate, teammate }
import ./audits
import ./sections

with scenarios

fn entries(auditor: Teammate, round_id: Str) -> List<Entry> {
  auditor.client.send(Server.notebook.mine(round_id)).entries
}

test "an auditor records a barrier, and reads back all that she entered" with test_tabs {
  play(() => {
    team = Team()
    _ = team.assign()
    tab = team.bo.client.open_tab("/")
    tab.click("Cart")
    tab.type("What's wrong", "The date picker traps focus")
    tab.type("Where on the page (optional)", "Delivery step")
    tab.type("WCAG criterion (optional)", "trap")
    tab.click("2.1.2 No Keyboard Trap")
    tab.type("Severity", "blocker")
    tab.click("Motor")
    tab.click("Blind")
    tab.type("How to reproduce it (optional)", "Tab into it.")
    tab.click("Add to my notebook")

    expect tab.texts(css(".finding h3")) == ["B1 The date picker traps focus"]
    expect tab.texts(css(".finding p")) == ["Blocker 2.1.2 No Keyboard Trap", "Tab into it."]
    expect tab.texts(css(".finding dd")) == ["Delivery step", "Blind, Motor"]
    expect tab.value("What's wrong") == "" and tab.is_focused("What's wrong")
    expect tab.value("WCAG criterion (optional)") == ""
  })
}

test "a notebook has the lead's instructions for the audit and for the section" with test_tabs {
  play(() => {
    team = Team()
    lee = copy team.lee.client
    audit_id = lee.send(Server.audits.add(Scope { name: "Bank", instructions: "Use NVDA." }))
    loans = Scope { name: "Loans", instructions: "Borrow $5." }
    section_id = lee.send(Server.sections.add(audit_id, loans))
    round = Team { ..team, audit_id, section_id }.assign()
    tab = team.ann.client.open_tab("/rounds/{round}/notebook")
    expect tab.texts(css(".instructions")) == ["Use NVDA.", "Borrow $5."]
  })
}

test "an auditor edits a finding, but not to a blank, and deletes another" with test_tabs {
  play(() => {
    team = Team()
    round = team.assign()
    team.ann.record(round, ["No label", "Low contrast", "No captions"])
    tab = team.ann.client.open_tab("/rounds/{round}/notebook")
    tab.click("Edit A1")
    tab.type(css("dialog #edited-title"), " ")
    tab.click("Save")
    expect tab.is_visible("Say what's wrong, in up to 200 characters.")
    tab.type(css("dialog #edited-title"), "No name")
    tab.click("Save")
    tab.click("Delete A2")
    tab.click("Delete")
    expect tab.texts(css(".finding h3")) == ["A3 No captions", "A1 No name"]
    expect tab.is_visible("Your findings (2)")

    team.ann.record(round, ["No heading"])
    expect entries(team.ann, round).map(it => it.number) == [1, 3, 4]
  })
}

test "a finding isn't edited or deleted from a page that's behind" {
  play(() => {
    team = Team()
    (round, ann) = (team.assign(), copy team.ann.client)
    team.ann.record(round, ["No label"])
    seen = copy entries(team.ann, round)[0]
    _ = ann.send(Server.notebook.update(round, 1, Edit.of(seen.barrier, Description {
      title: "New",
    })))

    late_edit = Edit.of(seen.barrier, Description { title: "Late" })
    expect ann.send(Server.notebook.update(round, 1, late_edit)) fails e
      and e.code == "changed_elsewhere"
    expect ann.send(Server.notebook.delete(round, Seen.of(seen))) fails e
      and e.code == "changed_elsewhere"
  })
}

test "a finding is recorded once whatever the network does, and outlasts a restart" with test_tabs {
  play(() => {
    team = Team()
    round = team.assign()
    tab = team.ann.client.open_tab("/rounds/{round}/notebook")
    tab.type("What's wrong", "No label")
    tab.set_network(each(:lost_request(1), :lost_reply(1), :repeat(5s)))
    tab.click("Add to my notebook")
    wait(45s)
    kill()
    start([])
    expect entries(team.ann, round).map(it => it.barrier.title) == ["No label"]
  })
}

test "only a round's auditors have notebooks in it" {
  play(() => {
    team = Team()
    (round, cy) = (team.assign(), teammate("Cy").client)
    adding = Server.notebook.add(round, Description { title: "Mine" })
    expect cy.send(adding) fails e and e.kind is :not_found
    expect cy.send(Server.notebook.mine(round)) fails e and e.kind is :not_found
    expect team.lee.client.send(adding) fails e and e.kind is :forbidden
    expect team.lee.client.send(Server.notebook.mine(round)) fails e and e.kind is :forbidden
  })
}

test "a finding can affect every group, but names none twice" {
  play(() => {
    team = Team()
    (round, ann) = (team.assign(), copy team.ann.client)
    everyone = Description { title: "No label", affects: Group.all.reversed() }
    _ = ann.send(Server.notebook.add(round, everyone))

    affects = json.encode(List.filled(each(2, 50_000), "blind"))
    arguments = `{"round_id":"ID","barrier":{"title":"Padded","affects":LIST}}`
    reply =
      ann.post("/_calls/notebook/add", arguments.replace("ID", round).replace("LIST", affects))
    expect reply.status() == 400 and reply.contains("Choose each group just once.")
    expect entries(team.ann, round).map(it => it.barrier) == [everyone]
  })
}

test "a finding is saved once, even if the server crashes or its disk fails" {
  set_time_limit(2m)
  play(() => {
    team = Team()
    round = team.assign()
    same_call = team.ann.client.with_header("idempotency-key", "first-finding")
    adding = Server.notebook.add(round, Description { title: "No label" })
    _ = simulate(() => same_call.post_call(adding))
    expect same_call.send(adding) == 1
    expect entries(team.ann, round).map(it => it.barrier.title) == ["No label"]
  })
}

// ## Finishing
// Its warnings of unsaved work are in finish_warnings.tests.

test "an auditor finishes, and can reopen her notebook until the other has too" with test_tabs {
  play(() => {
    team = Team()
    round = team.assign()
    team.ann.record(round, ["No label", "Low contrast"])
    tab = team.ann.client.open_tab("/rounds/{round}/notebook")
    tab.click("Finish")
    expect tab.is_visible("Finish with 2 findings?")
    expect tab.has_text(css("dialog"), "You can reopen your notebook until Bo finishes too.")
    tab.click("I've finished")
    expect tab.is_visible("Waiting for Bo")
    expect not tab.is_visible("Add to my notebook") and not tab.is_visible("Edit A1")
    tab.click("Reopen my notebook")
    expect tab.is_visible("Add to my notebook") and tab.is_visible("Edit A1")

    team.ann.finish(round)
    team.bo.finish(round)
    expect scenarios.becomes_true(5s, () => tab.is_visible("You've both finished"))
    expect not tab.is_visible("Reopen my notebook")
    expect team.ann.client.send(Server.notebook.reopen(round)) fails e
      and e.message == "You've both finished now, so your notebook can't be reopened."
  })
}

test "the second to finish is told that it's final" with test_tabs {
  play(() => {
    team = Team()
    round = team.assign()
    team.ann.finish(round)
    wait(2h)
    tab = team.bo.client.open_tab("/rounds/{round}/notebook")
    expect tab.texts(css(".auditors li"))
      == ["A Ann finished 2 hours ago", "B You worked in the last day"]
    tab.click("Finish")
    expect tab.has_text(css("dialog"), "Ann has finished, so this is final")
  })
}

test "a finished notebook can't be changed" {
  play(() => {
    team = Team()
    (round, ann) = (team.assign(), copy team.ann.client)
    team.ann.record(round, ["No label"])
    team.ann.finish(round)
    (seen, late) = (copy entries(team.ann, round)[0], Description { title: "Late" })
    refusal = "You've finished this notebook, so it can't be changed."
    expect ann.send(Server.notebook.add(round, late)) fails e and e.message == refusal
    expect ann.send(Server.notebook.update(round, 1, Edit.of(seen.barrier, late))) fails e
      and e.message == refusal
    expect ann.send(Server.notebook.delete(round, Seen.of(seen))) fails e and e.message == refusal
  })
}

test "a notebook isn't finished from a page that's missing a finding, or by the lead" {
  play(() => {
    team = Team()
    round = team.assign()
    finishing = team.ann.finishing(round)
    team.ann.record(round, ["From her phone"])
    expect team.ann.client.send(finishing) fails e and e.code == "changed_elsewhere"
    expect team.lee.client.send(finishing) fails e and e.kind is :forbidden
  })
}

test "a notebook isn't finished from a page that has a deleted finding in a new one's place" {
  play(() => {
    team = Team()
    (round, ann) = (team.assign(), copy team.ann.client)
    team.ann.record(round, ["No label"])
    finishing = team.ann.finishing(round)
    ann.send(Server.notebook.delete(round, Seen.of(entries(team.ann, round)[0])))
    team.ann.record(round, ["From her phone"])
    expect ann.send(finishing) fails e and e.code == "changed_elsewhere"
  })
}

test "if one reopens as the other finishes, she's either back at work or told that it's too late" {
  play(() => {
    team = Team()
    round = team.assign()
    team.ann.finish(round)
    racing = [
      (copy team.ann.client, Server.notebook.reopen(round)),
      (copy team.bo.client, team.bo.finishing(round)),
    ]

    replies = simulate(only: [], () => tasks.map_index(2, i => racing[i].0.post_call(racing[i].1)))
    summary = team.bo.client.send(Server.notebook.mine(round)).round
    expect summary.second.finished_at is not none
    expect (summary.stage is :auditing) == (replies[0].status() == 200)
    expect (summary.stage is :pairing) == replies[0].contains("can't be reopened")
  })
}
