// What's typed in a dialog stays until it's saved or canceled.
import test_tabs { BrowserTab, css }
import server/scenarios { wait }
import ./main { play }
import ./team { Team, Teammate }

with scenarios, test_tabs

// Every dialog that's typed in, by who opens it, where, and with which button.
fn dialogs(team: Team) -> List<(Teammate, Text, Text)> {
  round = team.assign()
  team.ann.record(round, ["No label"])
  [
    (team.ann, "/rounds/{round}/notebook", "Edit A1"),
    (team.lee, "/audits", "New audit"),
    (team.lee, "/audits/{team.audit_id}", "Edit"),
    (team.lee, "/audits/{team.audit_id}", "Add a section"),
    (team.lee, "/sections/{team.section_id}", "Edit"),
  ]
}

test "typing outlasts Escape or a click beside its dialog, but not Cancel" {
  play(() => {
    for (author, address, opener) in dialogs(Team()) {
      (tab, field) = (author.client.open_tab(address), css("dialog textarea"))
      tab.click(opener)
      tab.type(field, "Ten minutes' work")
      tab.press("escape")  // The dialog sends the same event for a click beside it.
      tab.click(opener)
      expect tab.value(field) == "Ten minutes' work"

      tab.click("Cancel")
      tab.click(opener)
      expect tab.value(field) == ""
      tab.close()
    }
  })
}

test "what a dialog has saved isn't offered again as unsaved" {
  play(() => {
    for (author, address, opener) in dialogs(Team()) {
      tab = author.client.open_tab(address)
      tab.click(opener)
      tab.type(css("dialog input[required]"), "{opener} again")
      wait(2s)
      tab.click(css("dialog button.primary"))
      tab.visit(address)
      expect tab.count(css("dialog")) == 0 and not tab.screen().contains("hasn't been saved")
      tab.close()
    }
  })
}

// ## Finishing

const not_added = "What you've typed in the form hasn't been added."

fn not_saved(number: Int) -> Text { "Your changes to A{number} haven't been saved." }

// The open dialog's sentences about what finishing would leave out.
fn warnings_shown(tab: BrowserTab) -> List<Text> {
  sentences = tab.texts(css("dialog p")).join(" ").split_text(". ").list()
  sentences.filter(it => it.contains("n't been")).map(it => "{it}.")
}

fn finish_warnings(tab: BrowserTab) -> List<Text> {
  tab.click("Finish")
  warnings = warnings_shown(tab)
  tab.click("Not yet")
  warnings
}

test "Finish names a finding whose edit was closed with Escape, until that's saved" {
  play(() => {
    team = Team()
    round = team.assign()
    team.bo.finish(round)
    team.ann.record(round, ["No label", "Low contrast", "No captions"])
    tab = team.ann.client.open_tab("/rounds/{round}/notebook")
    for (name, ending) in [("A1", ""), ("A2", "Cancel"), ("A3", "Save")] {
      tab.click("Edit {name}")
      tab.type(css("dialog textarea"), "Tab into it")
      if ending == "" { tab.press("escape") } else { tab.click(ending) }
    }

    expect finish_warnings(tab) == ["Your changes to A1 haven't been saved."]
    tab.reload()
    second = team.ann.client.open_tab("/rounds/{round}/notebook")
    for it in [tab, second] { expect finish_warnings(it) == [not_saved(1)] }

    tab.click("Edit A1")
    tab.click("Save")
    for it in [tab, second] { expect finish_warnings(it).is_empty() }
  })
}

test "Finish warns of a new finding in another tab of the notebook, until that's added" {
  play(() => {
    team = Team()
    (cart, search) = (team.assign(), team.on_section("Search").assign())
    first = team.ann.client.open_tab("/rounds/{cart}/notebook")
    first.type("What's wrong", "No label")
    second = team.ann.client.open_tab("/rounds/{cart}/notebook")
    expect finish_warnings(second) == [not_added]
    expect finish_warnings(team.ann.client.open_tab("/rounds/{search}/notebook")).is_empty()

    first.click("Add to my notebook")
    wait(1s)
    expect finish_warnings(second).is_empty()
  })
}
