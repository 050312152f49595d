// A call can arrive late, and then mustn't destroy what its page hadn't shown. These scenes press
// whatever a screen has, so they cover a button that's added later too.
import calls { Edit }
import test_tabs { css }
import server/scenarios { TestClient, wait }
import ./audits
import ./main { play }
import ./notebook
import ./sections
import ./state { Scope }
import ./team { Team, attaching, marked_png }

with scenarios, test_tabs

// Presses each of a screen's buttons in turn, and agrees if it's asked whether to destroy
// something. `change` then overtakes the call, which has to leave what `saved` gives as it is.
fn press_each_late<T: Equal + Owned>(
  client: TestClient,
  address: Str,
  change: fn(Int),
  saved: fn() -> T,
) {
  for position in 1..100 {
    tab = client.open_tab(address, browser: "behind {position}")
    tab.focus(css("#content"))
    for _ in 0..position { tab.press("tab") }
    if tab.count(css("main :focus")) == 0 {
      expect position > 2
      return
    }

    tab.set_network(:late_request(5s), optional: true)
    if tab.count(css("main button:focus")) == 1 { tab.press("enter") }
    if tab.count(css("dialog button.danger")) == 1 { tab.click(css("dialog button.danger")) }
    change(position)
    expected = saved()
    wait(10s)
    expect saved() == expected
    tab.close()
  }

  panic("the screen has a last control")
}

fn rewritten(scope: Scope, version: Int) -> Edit<Scope> {
  Edit.of(scope, Scope {
    ..scope,
    instructions: state.Notes.of("Take {version}") else panic("it's short"),
  })
}

test "no button on an audit's screen destroys a change that it hasn't shown" {
  play(() => {
    lee = Team().lee.client
    id = lee.send(Server.audits.add(Scope { name: "Bank" }))
    press_each_late(
      lee,
      "/audits/{id}",
      version => {
        scope = lee.send(Server.audits.overview(id)).scope
        _ = lee.send(Server.audits.update(id, rewritten(scope, version)))
      },
      () => lee.send(Server.audits.list()),
    )
  })
}

test "no button on a section's screen destroys a change that it hasn't shown" {
  play(() => {
    team = Team()
    (lee, id) = (copy team.lee.client, copy team.section_id)
    press_each_late(
      lee,
      "/sections/{id}",
      version => {
        scope = lee.send(Server.sections.one(id)).scope
        _ = lee.send(Server.sections.update(id, rewritten(scope, version)))
      },
      () => lee.send(Server.audits.list()),
    )
  })
}

test "no button in a notebook destroys a screenshot that it hasn't shown" {
  set_time_limit(2m)
  play(() => {
    team = Team()
    (round, ann) = (team.assign(), copy team.ann.client)
    team.ann.record(round, ["No label"])
    ann.send(attaching(round, 1))
    press_each_late(
      ann,
      "/rounds/{round}/notebook",
      version => {
        ann.send(team.ann.removing_screenshot(round, 1))
        ann.send(attaching(round, 1, bytes: marked_png(version)))
      },
      () => ann.send(Server.notebook.mine(round)).entries,
    )
  })
}
