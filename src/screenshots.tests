import test_tabs { css }
import server/scenarios { kill, start, wait }
import ./main { play }
import ./notebook
import ./rounds
import ./team { Team, attaching, png, teammate }

with scenarios

test "an auditor adds a screenshot, which an edit keeps, and then removes it" with test_tabs {
  play(() => {
    team = Team()
    round = team.assign()
    team.ann.record(round, ["No label"])
    tab = team.ann.client.open_tab("/rounds/{round}/notebook")
    tab.add_file("shot.png", "image/png", png())
    tab.type(css("input[type=file]"), "shot.png")
    tab.click("Edit A1")
    tab.type(css("#edited-title"), "No name")
    tab.click("Save")
    path = tab.attribute(css(".screenshot img"), "src") else panic("it's shown")
    expect team.ann.client.get(path).status() == 200

    tab.click("Remove the screenshot from A1")
    expect tab.count(css(".screenshot")) == 0 and team.ann.client.get(path).status() == 404
  })
}

test "a screenshot is its author's alone until both have finished, and it lasts" {
  play(() => {
    (team, cy) = (Team(), teammate("Cy"))
    round = team.assign()
    team.ann.record(round, ["No label"])
    team.ann.client.send(attaching(round, 1))
    team.ann.finish(round)
    path: Text = "/screenshots/{round}/{team.ann.id}/1"
    everyone = [copy team.ann, copy team.bo, copy team.lee, cy]
    expect everyone.map(it => it.client.get(path).status()) == [200, 404, 404, 404]

    team.bo.finish(round)
    kill()
    start([])
    wait(26h)
    expect everyone.map(it => it.client.get(path).status()) == [200, 200, 200, 404]
  })
}

test "a replaced auditor can't fetch her screenshot until she's put back" {
  play(() => {
    (team, cy) = (Team(), teammate("Cy"))
    (round, ann) = (team.assign(), copy team.ann.client)
    team.ann.record(round, ["No label"])
    ann.send(attaching(round, 1))
    path: Text = "/screenshots/{round}/{team.ann.id}/1"
    team.lee.client.send(Server.rounds.replace_auditor(round, team.ann.id, cy.id))
    expect ann.get(path).status() == 404
    team.lee.client.send(Server.rounds.replace_auditor(round, cy.id, team.ann.id))
    expect ann.get(path).status() == 200
  })
}

test "only a picture is attached, and only to a finding in her own open notebook" {
  play(() => {
    team = Team()
    (round, ann) = (team.assign(), copy team.ann.client)
    team.ann.record(round, ["No label"])
    expect ann.send(attaching(round, 1, bytes: "<script>".bytes)) fails e
      and e.message == "Choose a PNG, JPEG, GIF or WebP picture."
    expect team.bo.client.send(attaching(round, 1)) fails e and e.kind is :not_found
    team.ann.finish(round)
    expect ann.send(attaching(round, 1)) fails e and e.message.contains("You've finished")
    expect ann.send(Server.screenshots.remove(round, 1)) fails e
      and e.message.contains("You've finished")
  })
}

test "a slow upload for a deleted finding doesn't land on the next one" with test_tabs {
  play(() => {
    team = Team()
    round = team.assign()
    team.ann.record(round, ["A mistake"])
    tab = team.ann.client.open_tab("/rounds/{round}/notebook")
    tab.add_file("shot.png", "image/png", png())
    tab.set_network(:late_request(10s), only: "attach")
    tab.type(css("input[type=file]"), "shot.png")
    tab.set_allowed(:dialogs, true)  // The browser asks before it deletes during an upload.
    tab.click("Delete A1")
    tab.click("Delete")
    tab.type("What's wrong", "No label")
    tab.click("Add to my notebook")
    wait(20s)

    entries = team.ann.client.send(Server.notebook.mine(round)).entries
    expect entries.map(it => it.barrier.title) == ["No label"] and entries[0].screenshot is none
  })
}
