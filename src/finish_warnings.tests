// Nobody finishes without being told of the typing and the screenshots that she hasn't saved.
import random { Rng }
import test_server { NetworkMode }
import test_tabs { BrowserTab, css }
import server/scenarios { wait }
import ./account { sign_in_by_form }
import ./chance { pick }
import ./main { play }
import ./team { Team, numbered, png }

with scenarios, test_tabs

const not_added = "What you've typed in the form hasn't been added."

fn not_saved(number: Int) -> Text { "Your changes to A{number} haven't been saved." }

// The open dialog's sentences about what finishing would leave out.
fn warnings_shown(tab: BrowserTab) -> List<Text> {
  sentences = tab.texts(css("dialog p")).join(" ").split_text(". ").list()
  sentences.filter(it => it.contains("n't been")).map(it => "{it}.")
}

fn finish_warnings(tab: BrowserTab) -> List<Text> {
  tab.click("Finish")
  warnings = warnings_shown(tab)
  tab.click("Not yet")
  warnings
}

test "an auditor is warned of a finding that she has typed and not added" {
  play(() => {
    team = Team()
    tab = team.ann.client.open_tab("/rounds/{team.assign()}/notebook")
    tab.type("What's wrong", "No label")
    tab.click("Finish")
    expect tab.has_text(css("dialog"), "hasn't been added")
  })
}

test "Finish names a finding whose edit was closed with Escape, until that's saved" {
  play(() => {
    team = Team()
    round = team.assign()
    team.bo.finish(round)
    team.ann.record(round, ["No label", "Low contrast", "No captions"])
    tab = team.ann.client.open_tab("/rounds/{round}/notebook")
    for (name, ending) in [("A1", ""), ("A2", "Cancel"), ("A3", "Save")] {
      tab.click("Edit {name}")
      tab.type(css("dialog textarea"), "Tab into it")
      if ending == "" { tab.press("escape") } else { tab.click(ending) }
    }

    expect finish_warnings(tab) == ["Your changes to A1 haven't been saved."]
    tab.reload()
    second = team.ann.client.open_tab("/rounds/{round}/notebook")
    for it in [tab, second] { expect finish_warnings(it) == [not_saved(1)] }

    tab.click("Edit A1")
    tab.click("Save")
    for it in [tab, second] { expect finish_warnings(it).is_empty() }
  })
}

test "Finish warns of a new finding in another tab of the notebook, until that's added" {
  play(() => {
    team = Team()
    (cart, search) = (team.assign(), team.on_section("Search").assign())
    first = team.ann.client.open_tab("/rounds/{cart}/notebook")
    first.type("What's wrong", "No label")
    second = team.ann.client.open_tab("/rounds/{cart}/notebook")
    expect finish_warnings(second) == [not_added]
    expect finish_warnings(team.ann.client.open_tab("/rounds/{search}/notebook")).is_empty()

    first.click("Add to my notebook")
    wait(1s)
    expect finish_warnings(second).is_empty()
  })
}

test "Finish warns of the form and then of each edit by number, but not of an untouched editor" {
  play(() => {
    team = Team()
    round = team.assign()
    team.bo.record_all(round, numbered(10))
    tab = team.bo.client.open_tab("/rounds/{round}/notebook")
    for name in ["B10", "B2", "B1"] {
      tab.click("Edit {name}")
      if name != "B1" { tab.type(css("dialog textarea"), "Tab into it") }
      tab.press("escape")
    }

    tab.type("What's wrong", "No label")
    tab.click("Finish")
    expect tab.texts(css("dialog p")) == [
      "{not_added} Your changes to B2 haven't been saved. Your changes to B10 haven't been saved. "
        + "You can reopen your notebook until Ann finishes too. After that it's final.",
    ]
  })
}

test "her partner isn't shown, or warned of, the typing that she left in the same browser" {
  play(() => {
    team = Team()
    round = team.assign()
    team.ann.record(round, ["No label"])
    tab = test_tabs.open_tab("/rounds/{round}/notebook")
    sign_in_by_form(tab, "ann", "a-password")
    tab.click("Edit A1")
    tab.type(css("dialog textarea"), "Tab into it")
    tab.press("escape")
    tab.type("What's wrong", "Low contrast")
    expect finish_warnings(tab) == [not_added, not_saved(1)]
    tab.click("Sign out")

    sign_in_by_form(tab, "bo", "a-password")
    tab.click("Cart")
    expect tab.value("What's wrong") == ""
    expect not tab.screen().contains("Tab into it") and not tab.screen().contains("Low contrast")
    expect finish_warnings(tab).is_empty()
  })
}

// A piece of unsaved typing. `number` is its finding's, or 0 in the form for a new one. No two
// have the same text, so a field's text says which one it has.
data Typing { round: Text, number: Int, text: Text }

// Types over what one of the tab's forms has, and then leaves it, saves it or takes it back.
fn type_somewhere(tab: BrowserTab, edit rng: Rng, typed: Typing, edit unsaved: List<Typing>) {
  is_new = typed.number == 0
  if not is_new { tab.click("Edit A{typed.number}") }
  field = css(if is_new { "#new-title" } else { "#edited-title" })
  unsaved.retain(it => it.text != tab.value(field))
  tab.type(field, typed.text)
  match pick(edit rng, ["leave", "save", "take back"]) {
    "save" => tab.click(if is_new { "Add to my notebook" } else { "Save" })
    "take back" => if is_new { tab.type(field, "") } else { tab.click("Cancel") }
    else => if is_new { unsaved.push(typed) }
  }

  // A save is stopped if another tab has saved that finding since this edit began.
  if tab.count(css("dialog")) > 0 {
    unsaved.push(typed)
    tab.press("escape")
  }
}

test "whatever she does in her tabs, Finish lists just that notebook's unsaved typing" {
  set_time_limit(2m)
  play(() => {
    team = Team()
    rounds = [team.assign(), team.on_section("Search").assign()]
    for round in rounds { team.ann.record(round, ["No label", "Low contrast"]) }
    var rng = random.new(each(0..12)), unsaved = List<Typing>()
    var tabs = List.filled_by(2, _ => team.ann.client.open_tab("/rounds/{rounds[0]}/notebook"))
    for step in 0..12 {
      at = rng.below(2)
      address: Text = "/rounds/{pick(edit rng, rounds)}/notebook{pick(edit rng, ["", "", "/"])}"
      match rng.below(6) {
        0 => tabs[at].visit(address)
        1 => {
          tabs[at].close()
          tabs[at] = team.ann.client.open_tab(address)
        }
        else => {
          typed = Typing { round: round_in(tabs[at]), number: rng.below(3), text: "Take {step}" }
          type_somewhere(tabs[at], edit rng, typed, edit unsaved)
        }
      }

      wait(1s)
      for tab in tabs {
        left_out = [0, 1, 2].filter(number => {
          unsaved.any(it => it.round == round_in(tab) and it.number == number)
        })

        expect finish_warnings(tab)
          == left_out.map(number => if number == 0 { not_added } else { not_saved(number) })
      }
    }
  })
}

fn round_in(tab: BrowserTab) -> Text { tab.address().split('/').list()[2] }

test "she's asked again if she types in another tab while she's being asked to finish" {
  play(() => {
    team = Team()
    address: Text = "/rounds/{team.assign()}/notebook"
    (first, second) = (team.ann.client.open_tab(address), team.ann.client.open_tab(address))
    first.click("Finish")
    second.type("What's wrong", "No label")
    first.click("I've finished")
    expect warnings_shown(first) == [not_added]
    wait(1s)
    first.click("I've finished")
    expect first.is_visible("Waiting for Bo")
  })
}

test "Finish warns of typing that the device couldn't store, or whose finding is gone" {
  play(() => {
    team = Team()
    round = team.assign()
    team.ann.record(round, ["No label"])
    tab = team.ann.client.open_tab("/rounds/{round}/notebook")
    tab.set_storage_full(each(false, true))
    tab.type("What's wrong", "Low contrast")
    tab.click("Edit A1")
    tab.type(css("dialog textarea"), "Tab into it")
    tab.press("escape")
    tab.click("Delete A1")
    tab.click("Delete")
    expect finish_warnings(tab) == [not_added, not_saved(1)]
  })
}

test "an auditor is warned of a screenshot that isn't saved, before she finishes" {
  play(() => {
    team = Team()
    round = team.assign()
    team.ann.record(round, ["No label"])
    tab = team.ann.client.open_tab("/rounds/{round}/notebook")
    (network, bytes, is_saved): (NetworkMode, List<u8>, Bool) = each(
      (:offline, png(), false),
      (:late_request(5m), png(), false),
      (:ok, concat(["not a picture"]), false),
      (:ok, png(), true),
    )

    tab.add_file("shot.png", "image/png", bytes)
    tab.set_network(network)
    tab.type(css("input[type=file]"), "shot.png")
    wait(1m)
    tab.set_network(:ok)
    tab.click("Finish")
    expect tab.has_text(css("dialog"), "A screenshot for A1 hasn't been saved.") != is_saved
    wait(5m)  // A scene can't end while a request is on its way.
  })
}
