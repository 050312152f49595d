// What's typed in a form stays until it's saved or canceled.
import test_tabs { css }
import server/scenarios { wait }
import ./main { play }
import ./team { Team, Teammate }

with scenarios, test_tabs

// Every dialog that's typed in, by who opens it, where, and with which button.
fn dialogs(team: Team) -> List<(Teammate, Text, Text)> {
  round = team.assign()
  team.ann.record(round, ["No label"])
  [
    (team.ann, "/rounds/{round}/notebook", "Edit A1"),
    (team.lee, "/audits", "New audit"),
    (team.lee, "/audits/{team.audit_id}", "Edit"),
    (team.lee, "/audits/{team.audit_id}", "Add a section"),
    (team.lee, "/sections/{team.section_id}", "Edit"),
  ]
}

test "typing outlasts Escape or a click beside its dialog, but not Cancel" {
  play(() => {
    for (author, address, opener) in dialogs(Team()) {
      (tab, field) = (author.client.open_tab(address), css("dialog textarea"))
      tab.click(opener)
      tab.type(field, "Ten minutes' work")
      tab.press("escape")  // The dialog sends the same event for a click beside it.
      tab.click(opener)
      expect tab.value(field) == "Ten minutes' work"

      tab.click("Cancel")
      tab.click(opener)
      expect tab.value(field) == ""
      tab.close()
    }
  })
}

test "what a dialog has saved isn't offered again as unsaved" {
  play(() => {
    for (author, address, opener) in dialogs(Team()) {
      tab = author.client.open_tab(address)
      tab.click(opener)
      tab.type(css("dialog input[required]"), "{opener} again")
      wait(2s)
      tab.click(css("dialog button.primary"))
      tab.visit(address)
      expect tab.count(css("dialog")) == 0 and not tab.screen().contains("hasn't been saved")
      tab.close()
    }
  })
}

test "a half-written finding is still in the form after a reload" {
  play(() => {
    team = Team()
    tab = team.ann.client.open_tab("/rounds/{team.assign()}/notebook")
    tab.type("What's wrong", "No label")
    tab.click("Blind")
    wait(2s)
    tab.reload()
    expect tab.value("What's wrong") == "No label" and tab.is_checked("Blind")
  })
}

test "an audit's editor and a section's each keep and save their own typing" {
  play(() => {
    team = Team()
    notebook: Text = "/rounds/{team.assign()}/notebook"
    (tab, field) = (team.lee.client.open_tab("/audits/{team.audit_id}"), css("dialog textarea"))
    tab.click("Edit")
    tab.type(field, "Use NVDA.")
    tab.press("escape")

    for step in ["Cart", "Edit"] { tab.click(step) }
    expect tab.texts(css("dialog h2")) == ["Edit the section"] and tab.value(field) == ""
    tab.type(field, "Buy one item.")
    tab.click("Save")
    expect team.ann.client.open_tab(notebook).texts(css(".instructions")) == ["Buy one item."]

    for step in ["Shop", "Edit"] { tab.click(step) }
    expect tab.texts(css("dialog h2")) == ["Edit the audit"] and tab.value(field) == "Use NVDA."
    tab.click("Save")
    expect team.ann.client.open_tab(notebook).texts(css(".instructions"))
      == ["Use NVDA.", "Buy one item."]
  })
}
