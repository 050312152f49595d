import tasks
import test_tabs { css }
import server/scenarios
import ../share/estimate { Tally }
import ./main { play }
import ./team { Team, teammate }
import ./people
import ./sections
import ./notebook
import ./comparison

with scenarios

test "a lead assigns two different auditors, and each is shown the section" with test_tabs {
  play(() => {
    team = Team()
    waiting = team.bo.client.open_tab("/")
    tab = team.lee.client.open_tab("/sections/{team.section_id}")
    tab.click("Assign auditors")
    tab.type("Auditor A", "Ann (ann@example.com)")
    tab.type("Auditor B", "Ann (ann@example.com)")
    tab.click("Assign them")
    expect tab.is_visible("Choose two different people.")
    tab.type("Auditor B", "Bo (bo@example.com)")
    tab.click("Assign them")
    expect tab.texts(css(".auditors li")) == ["A Ann not started", "B Bo not started"]
    expect not tab.is_visible("Assign auditors") and not tab.is_visible("Delete")

    expect scenarios.becomes_true(5s, () => waiting.texts(css("h3")) == ["Cart"])
    expect waiting.texts(css(".auditors li")) == ["A Ann not started", "B You not started"]
    expect teammate("Cy").client.send(Server.rounds.my_work()).own.is_empty()
  })
}

test "only someone who can sign in is assigned" {
  play(() => {
    team = Team()
    team.lee.client.send(Server.people.set_disabled(team.bo.id, true))
    offered = team.lee.client.send(Server.rounds.candidates(team.section_id))
    expect offered.map(it => it.name).sorted() == ["Admin", "Ann", "Lee"]
    for id in [copy team.bo.id, "nobody"] {
      expect team.lee.client.send(Server.rounds.assign(team.section_id, team.ann.id, id)) fails e
        and e.message == "Choose someone who can sign in."
    }
  })
}

test "of two leads who assign a section at once, one succeeds" {
  play(() => {
    team = Team()
    leads = [copy team.lee, teammate("Max", :lead)]
    assigning = Server.rounds.assign(team.section_id, team.ann.id, team.bo.id)
    replies = tasks.map_index(2, i => leads[i].client.post_call(assigning))
    expect replies.count(reply => reply.status() == 200) == 1
    expect replies.any(reply => reply.contains("already has a round under way"))
  })
}

test "a section that has a round isn't deleted" {
  play(() => {
    team = Team()
    _ = team.assign()
    seen = Seen.of(team.lee.client.send(Server.sections.one(team.section_id)).scope)
    expect team.lee.client.send(Server.sections.delete(team.section_id, seen)) fails e
      and e.message == "This section has been assigned, so it can't be deleted."
  })
}

// ## Changing plans

test "a replaced auditor's findings are neither shown nor counted" with test_tabs {
  play(() => {
    (team, cy) = (Team(), teammate("Cy"))
    round = team.assign()
    team.ann.record(round, ["Ann's"])
    team.ann.finish(round)
    team.bo.record(round, ["Bo's", "Bo's other"])

    tab = team.lee.client.open_tab("/sections/{team.section_id}")
    expect not tab.is_visible("Replace Ann")
    tab.click("Replace Bo")
    tab.type("New auditor", "Cy (cy@example.com)")
    tab.click("Replace")
    expect team.bo.record(round, ["Late"]) fails e and e.kind is :not_found
    expect cy.client.send(Server.notebook.mine(round)).entries.is_empty()

    cy.record(round, ["Cy's"])
    cy.finish(round)
    compared = team.ann.client.send(Server.comparison.of_round(round))
    expect compared.only_second.map(it => it.barrier.title) == ["Cy's"]
    expect team.pair(round, 1, 2) fails e and e.kind is :not_found
    team.pair_up(round, 1)
    expect cy.client.send(Server.rounds.my_work()).own[0].tally
      == Tally { first: 1, second: 1, matches: 1 }
    expect team.bo.client.send(Server.comparison.of_round(round)) fails e and e.kind is :not_found
  })
}

test "an auditor who is put back has her notebook again" {
  play(() => {
    (team, cy) = (Team(), teammate("Cy"))
    round = team.assign()
    team.ann.record(round, ["No label"])
    team.lee.client.send(Server.rounds.replace_auditor(round, team.ann.id, cy.id))
    team.lee.client.send(Server.rounds.replace_auditor(round, cy.id, team.ann.id))
    expect team.ann.client.send(Server.notebook.mine(round)).entries.size == 1
  })
}

const notebook_promise =
  "Someone new starts with an empty notebook, and someone who is put back gets her notebook back."

test "the dialog that puts an auditor back says that she gets her notebook back" with test_tabs {
  play(() => {
    (team, cy) = (Team(), teammate("Cy"))
    round = team.assign()
    team.ann.record(round, ["No label", "Low contrast"])
    team.lee.client.send(Server.rounds.replace_auditor(round, team.ann.id, cy.id))
    tab = team.lee.client.open_tab("/sections/{team.section_id}")
    tab.click("Replace Cy")
    tab.type("New auditor", "Ann (ann@example.com)")
    expect tab.has_text(css("dialog"), notebook_promise)
    tab.click("Replace")
    expect team.ann.client.send(Server.notebook.mine(round)).entries.map(it => it.barrier.title)
      == ["No label", "Low contrast"]
  })
}

// Words that depended on her notebook would tell the lead whether she had found anything.
test "the Replace dialog makes one promise, which is kept, whoever is chosen" with test_tabs {
  play(() => {
    (team, cy, di) = (Team(), teammate("Cy"), teammate("Di"))
    (round, recorded) = (team.assign(), each(0, 2))
    for _ in 0..recorded { team.ann.record(round, ["No label"]) }
    team.lee.client.send(Server.rounds.replace_auditor(round, team.ann.id, cy.id))
    (chosen, option, starts_with) =
      each((copy team.ann, "Ann (ann@example.com)", recorded), (di, "Di (di@example.com)", 0))

    tab = team.lee.client.open_tab("/sections/{team.section_id}")
    tab.click("Replace Cy")
    tab.type("New auditor", option)
    expect tab.texts(css("dialog :is(h2, p)"))
      == ["Replace Cy", "{notebook_promise} What Cy has recorded is set aside, unseen."]
    tab.click("Replace")
    expect chosen.client.send(Server.notebook.mine(round)).entries.size == starts_with
  })
}

test "an auditor isn't replaced by her partner, or once she has finished" {
  play(() => {
    (team, cy) = (Team(), teammate("Cy"))
    (round, lee) = (team.assign(), copy team.lee.client)
    expect lee.send(Server.rounds.replace_auditor(round, team.ann.id, team.bo.id)) fails e
      and e.message == "Choose someone who isn't in this round already."
    replacing = Server.rounds.replace_auditor(round, team.ann.id, cy.id)
    expect team.bo.client.send(replacing) fails e and e.kind is :forbidden
    team.ann.finish(round)
    expect lee.send(replacing) fails e and e.message.contains("has finished")
  })
}

test "calling off a round frees its section, and leaves other rounds alone" with test_tabs {
  play(() => {
    team = Team()
    (round, other) = (team.assign(), team.on_section("Search").assign())
    for id in [copy round, copy other] { team.ann.record(id, ["No label"]) }
    tab = team.lee.client.open_tab("/sections/{team.section_id}")
    tab.click("Call off")
    tab.click("Call it off")
    expect tab.is_visible("Assign auditors")
    expect team.ann.record(round, ["Late"]) fails e and e.kind is :not_found
    expect team.ann.client.send(Server.notebook.mine(other)).entries.size == 1
  })
}

test "the Call off dialog always says that a replaced auditor's notebook goes too" with test_tabs {
  play(() => {
    team = Team()
    (round, partner) = (team.assign(), each("Bo", "Cy"))
    if partner == "Cy" {
      team.lee.client.send(Server.rounds.replace_auditor(round, team.bo.id, teammate("Cy").id))
    }

    tab = team.lee.client.open_tab("/sections/{team.section_id}")
    tab.click("Call off")
    expect tab.texts(css("dialog p")) == [
      "Whatever Ann and {partner} have recorded in it is deleted. Any replaced auditor's notebook is deleted too.",
    ]
  })
}

test "a round isn't called off from a page that's behind, or once both have finished" {
  play(() => {
    team = Team()
    (round, lee) = (team.assign(), copy team.lee.client)
    seen = copy lee.send(Server.sections.one(team.section_id)).looks[0].round
    calling_off = Server.rounds.call_off(Seen.of(seen))
    expect team.ann.client.send(calling_off) fails e and e.kind is :forbidden
    team.ann.finish(round)
    expect lee.send(calling_off) fails e and e.code == "changed_elsewhere"
    team.bo.finish(round)
    expect lee.send(calling_off) fails e and e.message.contains("can't be called off")
  })
}

test "a lead who also audits has each round under the right heading" with test_tabs {
  play(() => {
    team = Team()
    with_lee = team.with_auditors(team.lee, team.bo)
    _ = with_lee.assign()
    _ = with_lee.on_section("Search").audited(1, 1)
    _ = team.on_section("Help").audited(1, 1)
    _ = team.on_section("Returns").assign()
    team.lee.finish(with_lee.on_section("Home").assign())

    tab = team.lee.client.open_tab("/")
    expect tab.texts(css("main h2, main h3"))
      == ["To audit", "Cart", "To pair", "Search", "Help", "Finished", "Home"]
  })
}
