// What the screens say of when each auditor last worked, and what counts as her work.
import random { Rng }
import test_tabs { BrowserTab, css }
import server/scenarios { kill, start, wait }
import ./activity { Activity }
import ./chance { pick }
import ./main { play }
import ./rounds
import ./sections
import ./state { Scope }
import ./team { Team, Teammate, png, teammate }

with scenarios, test_tabs

const lately = "worked in the last day"

// A tab that follows changes through a long wait can send more requests than a scene allows, so
// these are hidden meanwhile. Coming back to one isn't work either.
fn skip(time: Duration, tabs: [BrowserTab]) {
  for tab in tabs { tab.hide() }
  wait(time, jumps: 2)
  for tab in tabs { tab.show() }
}

// What a screen says beside each auditor's name.
fn statuses(tab: BrowserTab) -> List<Text> { tab.texts(css(".auditors small")) }

fn shown(viewer: Teammate, address: Str) -> List<Text> {
  tab = viewer.client.open_tab(address)
  said = statuses(tab)
  tab.close()
  said
}

// The lead's three screens and the auditors' lists of work all have to agree.
fn shown_everywhere(team: Team, round: Str) -> List<Text> {
  said = shown(team.lee, "/rounds/{round}")
  expect shown(team.lee, "/audits/{team.audit_id}") == said
  expect shown(team.lee, "/sections/{team.section_id}") == said
  expect shown(team.ann, "/") == said and shown(team.bo, "/") == said
  said
}

fn notebook_tab(auditor: Teammate, round: Str) -> BrowserTab {
  auditor.client.open_tab("/rounds/{round}/notebook")
}

// Opens her notebook, records a finding, and leaves the tab open.
fn record_on_page(auditor: Teammate, round: Str) -> BrowserTab {
  tab = notebook_tab(auditor, round)
  tab.type("What's wrong", "No label")
  tab.click("Add to my notebook")
  tab
}

test "nobody has started just by signing in, or looking at her work or the round" {
  play(() => {
    team = Team()
    round = team.assign()
    expect shown_everywhere(team, round) == ["not started", "not started"]

    tab = scenarios.anonymous().open_tab("/", browser: "Bo's phone")
    tab.type("Email", "bo@example.com")
    tab.type("Password", "a-password")
    tab.click("Sign in")
    tab.hover("Cart")
    tab.visit("/rounds/{round}")
    expect tab.is_visible("Open my notebook")
    expect shown_everywhere(team, round) == ["not started", "not started"]
  })
}

test "the days since she worked are counted on open screens and new ones, and after a restart" {
  set_time_limit(8m)
  play(() => {
    team = Team()
    round = team.assign()
    lees = team.lee.client.open_tab("/sections/{team.section_id}")
    bos = team.bo.client.open_tab("/")
    record_on_page(team.ann, round).close()
    restarts = each(false, true)
    stretches: [(Duration, Str)] = [
      (0s, lately),
      (23h + 59m - 10s, lately),
      (1m - 10s, "last worked 1 day ago"),
      (23h, "last worked 1 day ago"),
      (1h, "last worked 2 days ago"),
    ]

    for (stretch, expected) in stretches {
      if stretch > 1m { skip(stretch, [lees, bos]) } else { wait(stretch) }
      if restarts {
        kill()
        start([])
      }

      wait(10s)
      for tab in [lees, bos] { expect statuses(tab) == [expected, "not started"] }
      expect shown(team.lee, "/rounds/{round}") == [expected, "not started"]
    }
  })
}

test "work goes by notebook, outlasts being replaced, and includes taking back a finish" {
  set_time_limit(5m)
  play(() => {
    (team, cy) = (Team(), teammate("Cy"))
    (cart, search) = (team.assign(), team.on_section("Search").assign())
    left_open = record_on_page(team.ann, cart)
    skip(120h, [left_open])
    record_on_page(team.ann, search).close()
    expect shown(team.lee, "/audits/{team.audit_id}")
      == ["last worked 5 days ago", "not started", lately, "not started"]

    team.lee.client.send(Server.rounds.replace_auditor(cart, team.ann.id, cy.id))
    expect shown(team.lee, "/rounds/{cart}") == ["not started", "not started"]
    skip(48h, [left_open])
    team.lee.client.send(Server.rounds.replace_auditor(cart, cy.id, team.ann.id))
    wait(1m)
    expect shown(team.lee, "/rounds/{cart}") == ["last worked 7 days ago", "not started"]

    left_open.close()
    tab = notebook_tab(team.ann, cart)
    tab.click("Finish")
    tab.click("I've finished")
    skip(72h, [tab])
    expect shown(team.bo, "/")
      == ["last worked 5 days ago", "not started", "finished 3 days ago", "not started"]
    expect shown(team.ann, "/") == shown(team.bo, "/")
    tab.click("Reopen my notebook")
    expect statuses(tab) == [lately, "not started"]
    expect shown(team.lee, "/rounds/{cart}") == [lately, "not started"]
  })
}

test "using a notebook that was left open is work, and leaving it isn't" {
  set_time_limit(2m)
  play(() => {
    team = Team()
    round = team.assign()
    team.ann.record(round, ["No label"])
    tab = notebook_tab(team.ann, round)
    use = each("type", "click", "drop", "edit", "leave")
    if use == "edit" { tab.click("Edit A1") }
    skip(49h, [tab])
    tab.add_file("shot.png", "image/png", png())
    match use {
      "type" => tab.type("What's wrong", "No")
      "click" => tab.click("Delete A1")
      "drop" => tab.drop_files(css(".drop-zone"), ["shot.png"])
      "edit" => tab.type(css("dialog #edited-title"), "No name")
      else => tab.click("Your work")
    }

    expect shown(team.bo, "/")[0] == if use == "leave" { "last worked 2 days ago" } else { lately }
  })
}

test "a notebook that comes back to her tab when she's put back isn't opened until she goes to it" {
  play(() => {
    (team, cy) = (Team(), teammate("Cy"))
    round = team.assign()
    tab = notebook_tab(team.ann, round)
    tab.type("Where on the page (optional)", "Footer")  // Nor is it work when this is put back.
    skip(25h, [tab])
    team.lee.client.send(Server.rounds.replace_auditor(round, team.ann.id, cy.id))
    expect scenarios.becomes_true(5s, () => tab.is_visible("Go to your work"))
    team.lee.client.send(Server.rounds.replace_auditor(round, cy.id, team.ann.id))
    expect scenarios.becomes_true(5s, () => tab.is_visible("Add to my notebook"))
    wait(5s)
    expect shown(team.bo, "/")[0] == "last worked 1 day ago"

    if each(false, true) {
      tab.type("What's wrong", "No label")
    } else {
      tab.click("Your work")
      tab.click("Cart")
    }

    expect shown(team.bo, "/")[0] == lately
  })
}

test "a notebook that she's refused isn't opened when she's put back, but one she goes back to is" {
  play(() => {
    (team, cy) = (Team(), teammate("Cy"))
    (cart, search) = (team.assign(), team.on_section("Search").assign())
    team.lee.client.send(Server.rounds.replace_auditor(cart, team.ann.id, cy.id))
    tab = notebook_tab(team.ann, cart)
    team.lee.client.send(Server.rounds.replace_auditor(cart, cy.id, team.ann.id))
    expect scenarios.becomes_true(5s, () => tab.is_visible("Add to my notebook"))
    wait(5s)
    expect shown(team.lee, "/rounds/{cart}")[0] == "not started"

    for link in ["Your work", "Search", "Your work", "Cart"] { tab.click(link) }
    skip(25h, [tab])
    team.lee.client.send(Server.rounds.replace_auditor(cart, team.ann.id, cy.id))
    expect scenarios.becomes_true(5s, () => tab.is_visible("Go to your work"))
    for _ in 0..2 { tab.back() }
    expect shown(team.lee, "/rounds/{search}")[0] == lately
  })
}

test "a notebook that's reloaded out of sight isn't opened until it's shown" {
  play(() => {
    team = Team()
    tab = notebook_tab(team.ann, team.assign())
    tab.hide()
    wait(25h)
    tab.reload()
    expect shown(team.bo, "/")[0] == "last worked 1 day ago"
    tab.show()
    expect shown(team.bo, "/")[0] == lately
  })
}

// Otherwise "not started" would say that she has no findings, and anything else that she has some.
test "an auditor who has found nothing is shown just as one who has found something" {
  play(() => {
    team = Team()
    round = team.assign()
    _ = (record_on_page(team.ann, round), notebook_tab(team.bo, round))
    expect shown_everywhere(team, round) == [lately, lately]
  })
}

test "a round is called off at the first press, though an auditor has worked meanwhile" {
  play(() => {
    team = Team()
    round = team.assign()
    tab = team.lee.client.open_tab("/sections/{team.section_id}")
    record_on_page(team.ann, round).close()
    skip(25h, [tab])
    tab.click("Call off")
    tab.click("Call it off")
    expect tab.is_visible("Assign auditors")
  })
}

// ## Outages, and the rest of the screen

test "she has worked after typing in a short outage, and isn't told of the reports that failed" {
  play(() => {
    team = Team()
    tab = notebook_tab(team.ann, team.assign())
    skip(25h, [tab])
    tab.set_network(:offline)
    tab.type("What's wrong", "No label")
    wait(35s)
    tab.set_network(:ok)
    wait(10s)
    tab.click("Add to my notebook")
    expect shown(team.bo, "/")[0] == lately and tab.count(css("[role=alert]")) == 0
  })
}

test "a notebook that opens after an outage was opened when she clicked it" {
  set_time_limit(2m)
  play(() => {
    team = Team()
    round = team.assign()
    tab = team.ann.client.open_tab("/")
    tab.set_network(:offline)
    tab.click("Cart")
    (outage, expected) = each((5s, lately), (49h, "last worked 2 days ago"))
    wait(5s)
    if outage > 5s { skip(outage, [tab]) }
    tab.set_network(:ok)
    expect scenarios.becomes_true(1m, () => tab.is_visible("Add to my notebook"))
    wait(10s)
    expect shown(team.lee, "/rounds/{round}")[0] == expected
  })
}

// Assigns Ann and Bo to a section that has a web address and instructions.
fn assign_described(team: Team) -> Text {
  scope = Scope { name: "Search", address: "https://example.com/", instructions: "Use NVDA." }
  Team {
    ..team,
    section_id: team.lee.client.send(Server.sections.add(team.audit_id, scope)),
  }.assign()
}

test "pressing Finish is work, and so is adding a finding during an outage" {
  set_time_limit(2m)
  play(() => {
    team = Team()
    round = team.assign()
    tab = notebook_tab(team.ann, round)
    skip(49h, [tab])
    expect shown(team.lee, "/rounds/{round}")[0] == "last worked 2 days ago"
    if each(false, true) {
      tab.click("Finish")
      tab.click("Not yet")
    } else {
      tab.set_network(:offline)
      tab.type("What's wrong", "No label")
      wait(20s)
      tab.click("Add to my notebook")
      wait(15s)
      tab.set_network(:ok)
      wait(10s)
      expect tab.is_visible("Your findings (1)")
    }

    expect shown(team.lee, "/rounds/{round}")[0] == lately
  })
}

test "clicking the section's web address is work, though that hides her tab" {
  set_time_limit(2m)
  play(() => {
    team = Team()
    round = assign_described(team)
    tab = notebook_tab(team.ann, round)
    skip(49h, [tab])
    tab.set_network(:late_reply(1s), only: "/_calls/notebook/")
    tab.click(css("hgroup a"))
    tab.hide()
    wait(10s)
    expect shown(team.lee, "/rounds/{round}")[0] == lately
    wait(120h, jumps: 2)
    tab.show()
    wait(10s)
    expect shown(team.lee, "/rounds/{round}")[0] == "last worked 5 days ago"
  })
}

test "work during a long outage dates from when she did it, and doesn't replace later work" {
  set_time_limit(2m)
  play(() => {
    team = Team()
    round = team.assign()
    tab = notebook_tab(team.ann, round)
    skip(120h, [tab])
    tab.set_network(:offline)
    tab.type("What's wrong", "No label")
    wait(1m)
    skip(48h, [tab])
    uses_phone = each(false, true)
    if uses_phone {
      team.ann.client.open_tab("/rounds/{round}/notebook", browser: "phone").close()
    }

    skip(1h, [tab])
    tab.set_network(:ok)
    wait(10s)
    expect shown(team.lee, "/rounds/{round}")[0]
      == if uses_phone { lately } else { "last worked 2 days ago" }
  })
}

test "using any part of her notebook's screen is work, and using the app's bars isn't" {
  set_time_limit(3m)
  play(() => {
    team = Team()
    round = assign_described(team)
    team.ann.record(round, ["No label"])
    tab = notebook_tab(team.ann, round)
    tab.click("Edit A1")
    tab.type(css("dialog textarea"), "Tab into it")
    tab.press("escape")
    use = each("h1", ".instructions", "menu", "Discard", "Not yet", "escape", "skip", "bar")
    if use == "Not yet" or use == "escape" { tab.click("Finish") }
    skip(49h, [tab])
    match use {
      "Discard" | "Not yet" => tab.click(use)
      "menu" => tab.right_click(css("hgroup a"))
      "escape" => tab.press("escape")
      "skip" => tab.press_in("Skip to the content", "enter")
      "bar" => tab.click("How it works")
      else => tab.click(css(use))
    }

    wait(10s)
    expect shown(team.bo, "/")[0]
      == if use == "skip" or use == "bar" { "last worked 2 days ago" } else { lately }
  })
}

// Ann uses her notebook on two devices, through outages, restarts and reports that arrive late.
// Returns when she last did.
fn work_through_faults(team: Team, round: Str, edit rng: Rng) -> MonotonicTime {
  address: Text = "/rounds/{round}/notebook"
  tabs = ["laptop", "phone"].map(name => team.ann.client.open_tab(address, browser: name))
  var last_use = Clock.monotonic()
  for step in 0..10 {
    tab = pick(edit rng, tabs)
    match rng.below(7) {
      0 | 1 => tab.set_network(:offline)
      2 => tab.set_network(
        pick(edit rng, [:ok, :late_request(2m), :late_reply(2m), :lost_request(20)]),
        optional: true,
      )
      3 => {
        kill()
        wait(40s)
        start([])
      }
      else => {
        tab.type("What's wrong", "Take {step}")
        last_use = Clock.monotonic()
      }
    }

    pause = pick(edit rng, [0s, 5s, 15s, 25s, 45s, 5m])
    if rng.below(3) == 0 { skip(pause, [tab]) } else { wait(pause) }
  }

  for tab in tabs {
    tab.set_network(:ok)
    wait(3m)
  }

  for tab in tabs { tab.close() }
  last_use
}

// Only whole days are told, so this looks at when the first one ends.
test "whatever goes wrong meanwhile, she last worked when she last used her notebook" {
  set_time_limit(3m)
  play(() => {
    var rng = random.new(each(0..12))
    scenarios.move_clock(pick(edit rng, [0s, 3h, -3h]))  // Her devices' clocks may be wrong.
    team = Team()
    round = team.assign()
    last_use = work_through_faults(team, round, edit rng)
    for (elapsed, days) in [(24h - 31s, 0), (24h + 1s, 1)] {
      wait(last_use + elapsed - Clock.monotonic(), jumps: 2)
      told = team.lee.client.send(Server.activity.current(:round(round)))
      expect told[round][team.ann.id] == :days_ago(days)
    }
  })
}
