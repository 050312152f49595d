import tasks
import test_tabs { css }
import server/scenarios
import ./main { play }
import ./team { Team, teammate }
import ./people
import ./sections

with scenarios

test "a lead assigns two different auditors, and each is shown the section" with test_tabs {
  play(() => {
    team = Team()
    waiting = team.bo.client.open_tab("/")
    tab = team.lee.client.open_tab("/sections/{team.section_id}")
    tab.click("Assign auditors")
    tab.type("Auditor A", "Ann (ann@example.com)")
    tab.type("Auditor B", "Ann (ann@example.com)")
    tab.click("Assign them")
    expect tab.is_visible("Choose two different people.")
    tab.type("Auditor B", "Bo (bo@example.com)")
    tab.click("Assign them")
    expect tab.texts(css(".auditors li")) == ["A Ann not finished", "B Bo not finished"]
    expect not tab.is_visible("Assign auditors") and not tab.is_visible("Delete")

    expect scenarios.becomes_true(5s, () => waiting.texts(css("h3")) == ["Cart"])
    expect waiting.texts(css(".auditors li")) == ["A Ann not finished", "B You not finished"]
    expect teammate("Cy").client.send(Server.rounds.mine()).is_empty()
  })
}

test "only someone who can sign in is assigned" {
  play(() => {
    team = Team()
    team.lee.client.send(Server.people.set_disabled(team.bo.id, true))
    offered = team.lee.client.send(Server.rounds.candidates(team.section_id))
    expect offered.map(it => it.name).sorted() == ["Admin", "Ann", "Lee"]
    for id in [copy team.bo.id, "nobody"] {
      expect team.lee.client.send(Server.rounds.assign(team.section_id, team.ann.id, id)) fails e
        and e.message == "Choose someone who can sign in."
    }
  })
}

test "of two leads who assign a section at once, one succeeds" {
  play(() => {
    team = Team()
    leads = [copy team.lee, teammate("Max", :lead)]
    assigning = Server.rounds.assign(team.section_id, team.ann.id, team.bo.id)
    replies = tasks.map_index(2, i => leads[i].client.post_call(assigning))
    expect replies.count(reply => reply.status() == 200) == 1
    expect replies.any(reply => reply.contains("already has a round under way"))
  })
}

test "a section that has a round isn't deleted" {
  play(() => {
    team = Team()
    _ = team.assign()
    expect team.lee.client.send(Server.sections.delete(team.section_id)) fails e
      and e.message == "This section has been assigned, so it can't be deleted."
  })
}
