import test_tabs { BrowserTab, css }
import server/scenarios { wait }
import ./main { play }
import ./merging { saved_links }
import ./team { Team, teammate, titled }

with scenarios, test_tabs

// In each, A1 is paired with B1. Returns the second round's id.
fn two_rounds(team: Team) -> Text {
  _ = team.paired_with(
    titled(["Quantity has no label", "Grey prices"]),
    titled(["Unlabelled input", "Mouse only"]),
    1,
  )

  team.paired_with(
    titled(["Input is unlabelled", "Grey links"]),
    titled(["Silent field", "Needs a pointer"]),
    1,
  )
}

test "a lead takes one suggestion, dismisses another, links and unlinks, and sees no estimate" {
  play(() => {
    team = Team()
    round = two_rounds(team)
    tab = team.lee.client.open_tab(each("/rounds/{round}", "/sections/{team.section_id}"))
    tab.click("Merge round 2")
    expect tab.texts(css(".suggestions .tag")) == ["R1 A1", "R2 A1", "R1 A2", "R2 A2"]
    tab.click("Not the same: R1 A2 and R2 A2")
    tab.click("Same problem: R1 A1 and R2 A1")
    expect tab.texts(css(".choices legend"))
      == ["Known from earlier rounds (2)", "Found in round 2 (2)"]

    tab.click("R1 B2 Mouse only")
    expect tab.is_disabled("Link these two")
    tab.click("R2 B2 Needs a pointer")
    tab.click("Link these two")
    expect saved_links(team, round) == ["R1 A1, R1 B1 = R2 A1, R2 B1", "R1 B2 = R2 B2"]
    tab.click("Unlink R1 A1 and R2 A1")
    expect tab.texts(css(".pairs h3")) == ["R1 B2 Mouse only", "R2 B2 Needs a pointer"]
    shown = tab.texts(css("main"))[0].lower_ascii()
    expect not shown.contains("missed") and not shown.contains("estimate")

    tab.click("Done merging")
    expect tab.is_visible("Done, with 1 link?")
    expect tab.has_text(css("dialog"), "2 barriers will become known as new.")
    tab.click("Show the result")
    expect tab.is_visible("3 × 3 ÷ 1 link = 9") and tab.is_visible("Known barriers (5)")
  })
}

test "a round that waits is in the leads' list of work, with no estimate, until it's merged" {
  play(() => {
    team = Team()
    blog = team.on_section("Blog")
    _ = (blog.paired(0, 0, 0), blog.paired(2, 2, 1))
    round = two_rounds(team.with_auditors(team.ann, team.lee))
    expect team.ann.client.open_tab("/").texts(css("main h2")) == ["Finished"]

    tab = team.lee.client.open_tab(each("/", "/audits/{team.audit_id}"))
    expect tab.texts(css("[aria-label='To merge'] :is(hgroup > *, .outcome)"))
      == ["Cart", "Shop · Round 2"]
    expect not tab.texts(css("[aria-label='Finished'] hgroup > p")).has("Shop · Round 2")
    tab.click(css("[aria-label='To merge'] a"))
    expect tab.is_visible("Done merging")

    team.merge(round, 0)
    tab.back()
    wait(5s)
    expect tab.count(css("[aria-label='To merge']")) == 0
  })
}

test "a merging that's done can be read, and reopened with its links" {
  play(() => {
    team = Team()
    (second, third) = (two_rounds(team), team.paired(2, 2, 1))
    team.merge(second, 1)
    has_later_links = each(false, true)
    if has_later_links { team.merge(third, 3) }
    tab = team.lee.client.open_tab("/rounds/{second}")
    tab.click("See the merging")
    expect tab.is_visible("This round is merged, and added 2 new barriers.")
    expect tab.texts(css(".pairs .tag")) == ["R1 A1", "R2 A1"]
    tab.click("Reopen the merging")
    if has_later_links {
      expect tab.has_text(css("dialog"), "3 links will be deleted from round 3.")
      tab.click("Reopen it")
    }

    expect tab.is_visible("Unlink R1 A1 and R2 A1") and tab.is_visible("Done merging")
  })
}

test "a round that can't be merged says why, and leads to what's in its way" {
  play(() => {
    team = Team()
    rounds = [team.paired(1, 1, 1), team.paired(1, 1, 1), team.paired(1, 1, 1), team.assign()]
    tab = team.lee.client.open_tab("/rounds/{rounds[0]}/merging")
    expect tab.is_visible("This round needs no merging")
    tab.visit("/rounds/{rounds[3]}/merging")
    expect tab.is_visible("A round is merged once its pairing is done")
    tab.visit("/rounds/{rounds[2]}/merging")
    expect not tab.is_visible("Done merging")
    tab.click("Merge round 2 first")
    expect tab.is_visible("Done merging")

    team.reopen_pairing(rounds[0])
    wait(5s)
    tab.click("Pair round 1 first")
    expect tab.is_visible("Done pairing")
  })
}

test "a link that another lead makes while the dialog is open isn't settled unseen" {
  play(() => {
    team = Team()
    round = two_rounds(team)
    tab = teammate("Max", :lead).client.open_tab("/rounds/{round}/merging")
    tab.click("Done merging")
    team.link(round, "R1 A2", "R2 A2")
    if each(false, true) { wait(5s) }
    tab.click("Show the result")
    wait(5s)
    expect team.lee.client.send(Server.merging.status(round)).stage is :waiting
    expect tab.is_visible("Links (1)")
  })
}

fn tab_to(tab: BrowserTab, label: Str) {
  for _ in 0..100 {
    if tab.is_focused(label) { return }
    tab.press("tab")
  }

  panic("the keyboard reaches it")
}

test "merging and the list work by keyboard alone" {
  play(() => {
    team = Team()
    tab = team.lee.client.open_tab("/rounds/{two_rounds(team)}/merging")
    steps: List<(Text, Text)> = [
      ("R1 A1 Quantity has no label", "down"),
      ("R2 A1 Input is unlabelled", "space"),
      ("Link these two", "enter"),
      ("Done merging", "enter"),
      ("Show the result", "enter"),
      ("Findings: R1 A2, R2 A1, R2 B1", "enter"),
    ]

    for (label, key) in steps {
      tab_to(tab, label)
      tab.press(key)
    }

    expect tab.texts(css(".known .finding-title"))
      == ["R1 A2 Grey prices", "R2 A1 Input is unlabelled", "R2 B1 Silent field"]
  })
}
