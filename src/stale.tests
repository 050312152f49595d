// A call can arrive late, and then mustn't destroy what its page hadn't shown. These scenes press
// whatever a screen has, so they cover a button that's added later too.
import calls { Edit }
import test_server { NetworkMode }
import test_tabs { BrowserTab, css, in_row }
import server/scenarios { TestClient, wait }
import ./audits
import ./main { play }
import ./notebook
import ./sections
import ./state { Scope }
import ./team { Team, attaching, marked_png, png }

with scenarios, test_tabs

// Presses each of a screen's buttons in turn, and agrees if it's asked whether to destroy
// something. `change` then overtakes the call, which has to leave what `saved` gives as it is.
fn press_each_late<T: Equal + Owned>(
  client: TestClient,
  address: Str,
  change: fn(Int),
  saved: fn() -> T,
) {
  for position in 1..100 {
    tab = client.open_tab(address, browser: "behind {position}")
    tab.focus(css("#content"))
    for _ in 0..position { tab.press("tab") }
    if tab.count(css("main :focus")) == 0 {
      expect position > 2
      return
    }

    tab.set_network(:late_request(5s), optional: true)
    if tab.count(css("main button:focus")) == 1 { tab.press("enter") }
    if tab.count(css("dialog button.danger")) == 1 { tab.click(css("dialog button.danger")) }
    change(position)
    expected = saved()
    wait(10s)
    expect saved() == expected
    tab.close()
  }

  panic("the screen has a last control")
}

fn rewritten(scope: Scope, version: Int) -> Edit<Scope> {
  Edit.of(scope, Scope {
    ..scope,
    instructions: state.Notes.of("Take {version}") else panic("it's short"),
  })
}

test "no button on an audit's screen destroys a change that it hasn't shown" {
  play(() => {
    lee = Team().lee.client
    id = lee.send(Server.audits.add(Scope { name: "Bank" }))
    press_each_late(
      lee,
      "/audits/{id}",
      version => {
        scope = lee.send(Server.audits.overview(id)).scope
        _ = lee.send(Server.audits.update(id, rewritten(scope, version)))
      },
      () => lee.send(Server.audits.list()),
    )
  })
}

test "no button on a section's screen destroys a change that it hasn't shown" {
  play(() => {
    team = Team()
    (lee, id) = (copy team.lee.client, copy team.section_id)
    press_each_late(
      lee,
      "/sections/{id}",
      version => {
        scope = lee.send(Server.sections.one(id)).scope
        _ = lee.send(Server.sections.update(id, rewritten(scope, version)))
      },
      () => lee.send(Server.audits.list()),
    )
  })
}

test "no button in a notebook destroys a screenshot that it hasn't shown" {
  set_time_limit(2m)
  play(() => {
    team = Team()
    (round, ann) = (team.assign(), copy team.ann.client)
    team.ann.record(round, ["No label"])
    ann.send(attaching(round, 1))
    press_each_late(
      ann,
      "/rounds/{round}/notebook",
      version => {
        ann.send(team.ann.removing_screenshot(round, 1))
        ann.send(attaching(round, 1, bytes: marked_png(version)))
      },
      () => ann.send(Server.notebook.mine(round)).entries,
    )
  })
}

// ## Whose change may stop a press

// Every way to change a notebook that has just A1. That has a screenshot only before `remove`.
type Change = attach | edit_words | remove | add

fn notebook_before(team: Team, change: Change) -> Text {
  round = team.assign()
  team.ann.record(round, ["No label"])
  if change is :remove { team.ann.client.send(attaching(round, 1)) }
  round
}

fn make(tab: BrowserTab, change: Change) {
  match change {
    :attach => {
      tab.add_file("shot.png", "image/png", png())
      tab.type(css("input[type=file]"), "shot.png")
    }
    :edit_words => {
      tab.click("Edit A1")
      tab.type(css("#edited-title"), "No name")
      tab.click("Save")
    }
    :remove => tab.click("Remove the screenshot from A1")
    :add => {
      tab.type("What's wrong", "No captions")
      tab.click("Add to my notebook")
    }
  }
}

// The page ends that with "opened it", and the server with "saw it".
fn is_stopped(tab: BrowserTab) -> Bool { tab.screen().contains("this has changed since you") }

test "a change that she made in this tab, and is shown, never stops her next press" {
  set_time_limit(2m)
  play(() => {
    (team, change) = (Team(), Change.all[each(0..Change.all.size)])
    round = notebook_before(team, change)
    tab = team.ann.client.open_tab("/rounds/{round}/notebook")
    network: NetworkMode = each(:ok, :late_reply(1s), :late_reply(8s), :lost_reply(1))
    tab.set_network(network)
    tab.set_allowed(:dialogs, true)  // The browser asks first while an upload is unanswered.
    make(tab, change)
    wait(5s)
    (presses, gone): (List<Text>, Text) = each(
      (["Delete A1", "Delete"], "Delete A1"),
      (["Finish", "I've finished"], "Finish"),
      (["Remove the screenshot from A1"], "Remove the screenshot from A1"),
    )

    if presses.size == 2 or change is :attach {
      for button in presses { tab.click(button) }
      expect not is_stopped(tab) and not tab.is_visible(gone)
    }

    wait(2m)  // A scene can't end while a request is on its way.
  })
}

test "another tab's change to a finding stops its Delete once, whenever that comes" {
  set_time_limit(2m)
  play(() => {
    (team, change) = (Team(), each(Change.attach, :edit_words, :remove))
    round = notebook_before(team, change)
    tab = team.ann.client.open_tab("/rounds/{round}/notebook")
    other = team.ann.client.open_tab("/rounds/{round}/notebook", browser: "phone")
    wait(1m)
    when = each("before", "while she confirms", "while her work is reported")
    if when == "before" { make(other, change) }
    if when == "while her work is reported" {
      tab.set_network(:late_request(1s), only: "note_work")
    }

    wait(1s)
    tab.click("Delete A1")
    tab.hide()
    if when != "before" { make(other, change) }
    wait(3s)
    tab.show()
    tab.click("Delete")
    expect is_stopped(tab) and tab.is_visible("Delete A1")

    wait(1s)
    for button in ["Delete A1", "Delete"] { tab.click(button) }
    expect not is_stopped(tab) and not tab.is_visible("Delete A1")
  })
}

test "a finding is deleted at the first try after she adds a screenshot, unless another tab adds one" {
  play(() => {
    team = Team()
    round = team.assign()
    team.ann.record(round, ["No label", "No name"])
    [tab, other] = List.filled_by(2, _ => team.ann.client.open_tab("/rounds/{round}/notebook"))
      else panic("there are two")
    for it in [tab, other] { it.add_file("shot.png", "image/png", png()) }

    // In a real browser, the picture is shown before the upload is answered.
    tab.set_network(:late_reply(1s), only: "attach")
    tab.type(in_row("No label", css("input[type=file]")), "shot.png")
    wait(5s)
    expect tab.count(css(".screenshot")) == 1
    for button in ["Delete A1", "Delete"] { tab.click(button) }
    expect tab.texts(css(".finding h3")) == ["A2 No name"] and tab.count(css("[role=alert]")) == 0

    wait(1s)
    tab.click("Delete A2")
    other.type(css("input[type=file]"), "shot.png")
    wait(1s)
    tab.click("Delete")
    expect tab.texts(css(".finding h3")) == ["A2 No name"]
    expect tab.has_text(css("[role=alert]"), "this has changed since you opened it")
  })
}
