import codec
import test_tabs { css }
import server/scenarios { kill, start, wait }
import ../share/entry { Picture }
import ./main { play }
import ./notebook
import ./rounds
import ./team { Team, attaching, marked_png, png, teammate }

with scenarios

test "an auditor adds a screenshot, which an edit keeps, and then removes it" with test_tabs {
  play(() => {
    team = Team()
    round = team.assign()
    team.ann.record(round, ["No label"])
    tab = team.ann.client.open_tab("/rounds/{round}/notebook")
    tab.add_file("shot.png", "image/png", png())
    tab.type(css("input[type=file]"), "shot.png")
    tab.click("Edit A1")
    tab.type(css("#edited-title"), "No name")
    tab.click("Save")
    path = tab.attribute(css(".screenshot img"), "src") else panic("it's shown")
    expect team.ann.client.get(path).status() == 200

    tab.click("Remove the screenshot from A1")
    expect tab.count(css(".screenshot")) == 0 and team.ann.client.get(path).status() == 404
  })
}

// A JPEG of one pixel, whose Exif data gives a latitude and a longitude.
fn photo() -> List<u8> {
  codec.from_base64(
    "/9j/4QBwRXhpZgAATU0AKgAAAAgAAYglAAQAAAABAAAAGgAAAAAABAABAAIAAAACTgAAAAACAAUAAAADAAAAUAAD"
      + "AAIAAAACRQAAAAAEAAUAAAADAAAAUAAAAAAAAAAtAAAAAQAAAB4AAAABAAAAAAAAAAH/2wBDAAEBAQEBAQEBAQEB"
      + "AQEBAQEBAQEBAQEBAQEBAQEBAQEBAQEBAQEBAQEBAQEBAQEBAQEBAQEBAQEBAQEBAQEBAQH/wAALCAABAAEBAREA"
      + "/8QAFAABAAAAAAAAAAAAAAAAAAAAAP/EABQQAQAAAAAAAAAAAAAAAAAAAAD/2gAIAQEAAD8AP//Z"
  ) else panic("it's base64")
}

const notice = "A screenshot will be shared as it is, and a photo may say where it was taken."

test "an auditor is told that a photo is shared as it is, and it comes back whole" with test_tabs {
  play(() => {
    team = Team()
    round = team.assign()
    team.ann.record(round, ["No label"])
    tab = team.ann.client.open_tab("/rounds/{round}/notebook")
    expect tab.is_visible(notice) and tab.texts(css("#photo-notice")) == [notice]
    expect tab.attribute("Add a screenshot to A1", "aria-describedby") == "photo-notice"

    tab.add_file("photo.jpg", "image/jpeg", photo())
    tab.type(css("input[type=file]"), "photo.jpg")
    path = tab.attribute(css(".screenshot img"), "src") else panic("it's shown")
    expect team.ann.client.get(path).bytes() == photo()
  })
}

test "an open notebook has the notice once, outside its findings" with test_tabs {
  play(() => {
    team = Team()
    round = team.assign()
    team.ann.record(round, ["No label", "No name", "No captions"])
    tab = team.ann.client.open_tab("/rounds/{round}/notebook")
    expect tab.screen().split_text(notice).list().size == 2
    expect not tab.texts(css(".finding")).any(it => it.contains(notice))
    expect tab.count(css("[aria-describedby=photo-notice]")) == 3

    team.ann.finish(round)
    tab.reload()
    expect not tab.is_visible(notice)
  })
}

test "a screenshot is its author's alone until both have finished, and it lasts" {
  play(() => {
    (team, cy) = (Team(), teammate("Cy"))
    round = team.assign()
    team.ann.record(round, ["No label"])
    team.ann.client.send(attaching(round, 1))
    team.ann.finish(round)
    path: Text = "/screenshots/{round}/{team.ann.id}/1"
    everyone = [copy team.ann, copy team.bo, copy team.lee, cy]
    expect everyone.map(it => it.client.get(path).status()) == [200, 404, 404, 404]

    team.bo.finish(round)
    kill()
    start([])
    wait(26h)
    expect everyone.map(it => it.client.get(path).status()) == [200, 200, 200, 404]
  })
}

test "a replaced auditor can't fetch her screenshot until she's put back" {
  play(() => {
    (team, cy) = (Team(), teammate("Cy"))
    (round, ann) = (team.assign(), copy team.ann.client)
    team.ann.record(round, ["No label"])
    ann.send(attaching(round, 1))
    path: Text = "/screenshots/{round}/{team.ann.id}/1"
    team.lee.client.send(Server.rounds.replace_auditor(round, team.ann.id, cy.id))
    expect ann.get(path).status() == 404
    team.lee.client.send(Server.rounds.replace_auditor(round, cy.id, team.ann.id))
    expect ann.get(path).status() == 200
  })
}

test "only a picture is attached, and only to a finding in her own open notebook" {
  play(() => {
    team = Team()
    (round, ann) = (team.assign(), copy team.ann.client)
    team.ann.record(round, ["No label"])
    expect ann.send(attaching(round, 1, bytes: "<script>".bytes)) fails e
      and e.message == "Choose a PNG, JPEG, GIF or WebP picture."
    expect team.bo.client.send(attaching(round, 1)) fails e and e.kind is :not_found
    team.ann.finish(round)
    expect ann.send(attaching(round, 1)) fails e and e.message.contains("You've finished")
    expect ann.send(team.ann.removing_screenshot(round, 1)) fails e
      and e.message.contains("You've finished")
  })
}

test "a screenshot can be 8 MB, and no more" with test_tabs {
  set_time_limit(2m)
  play(() => {
    (team, size) = (Team(), each(8_000_000, 8_000_001))
    round = team.assign()
    team.ann.record(round, ["No label"])
    tab = team.ann.client.open_tab("/rounds/{round}/notebook")
    tab.add_file("shot.png", "image/png", png() + List.filled(size - png().size, u8(0)))
    tab.type(css("input[type=file]"), "shot.png")
    is_too_large = size > 8_000_000
    expect (shown_picture(team, round) is none) == is_too_large
    expect tab.screen().contains("too large") == is_too_large
    expect tab.screen().contains("A file can be up to 8 MB.") == is_too_large
  })
}

test "a slow upload for a deleted finding doesn't land on the next one" with test_tabs {
  play(() => {
    team = Team()
    round = team.assign()
    team.ann.record(round, ["A mistake"])
    tab = team.ann.client.open_tab("/rounds/{round}/notebook")
    tab.add_file("shot.png", "image/png", png())
    tab.set_network(:late_request(10s), only: "attach")
    tab.type(css("input[type=file]"), "shot.png")
    tab.set_allowed(:dialogs, true)  // The browser asks before it deletes during an upload.
    tab.click("Delete A1")
    tab.click("Delete")
    tab.type("What's wrong", "No label")
    tab.click("Add to my notebook")
    wait(20s)

    entries = team.ann.client.send(Server.notebook.mine(round)).entries
    expect entries.map(it => it.barrier.title) == ["No label"] and entries[0].screenshot is none
  })
}

fn shown_picture(team: Team, round_id: Str) -> Picture? {
  team.ann.client.send(Server.notebook.mine(round_id)).entries[0].screenshot
}

test "a slow upload doesn't replace the screenshot that overtook it" with test_tabs {
  play(() => {
    team = Team()
    round = team.assign()
    team.ann.record(round, ["No label"])
    tab = team.ann.client.open_tab("/rounds/{round}/notebook")
    tab.add_file("wrong.png", "image/png", marked_png(1))
    tab.add_file("right.png", "image/png", marked_png(2))
    tab.set_network(:late_request(10s), only: "attach")
    for name in ["wrong.png", "right.png"] { tab.type(css("input[type=file]"), name) }
    right = shown_picture(team, round) else panic("the second has arrived")
    wait(20s)
    expect shown_picture(team, round) == right
    expect tab.has_text(css(".uploads"), "This finding already has a screenshot.")
  })
}

test "a page that's behind doesn't remove a newer screenshot" with test_tabs {
  play(() => {
    team = Team()
    (round, ann) = (team.assign(), copy team.ann.client)
    team.ann.record(round, ["No label"])
    ann.send(attaching(round, 1))
    laptop = ann.open_tab("/rounds/{round}/notebook")
    laptop.set_network(:late_request(10s))
    laptop.click("Remove the screenshot from A1")

    ann.open_tab("/rounds/{round}/notebook", browser: "phone")
      .click("Remove the screenshot from A1")
    ann.send(attaching(round, 1, bytes: marked_png(1)))
    wait(20s)
    expect shown_picture(team, round) is not none
  })
}
