// The keyboard's focus is never hidden behind a bar. List a new screen here.
import test_tabs { BrowserTab, css }
import server/scenarios
import ../share/description { Description }
import ./account { signed_in }
import ./main { play }
import ./team { Team, numbered, teammate }

with scenarios, test_tabs

// A phone, a laptop at 200% and 400% zoom, the laptop itself, and a small tablet.
const windows = [(320, 568), (640, 360), (320, 180), (1280, 720), (720, 540)]

// The part of the window's height that no bar covers. In a narrow window the nav is at the bottom,
// and the pairing desk has a bar of its own, which lies over its lists.
fn room(tab: BrowserTab, height: F64) -> (F64, F64) {
  header = tab.bounding_box(css(".shell > header"))
  bars = tab.bounding_boxes(css(".shell > header > nav, .sides:focus-within + .pair-bar"))
  below = bars.map(it => it.y).filter(y => y > header.y + header.height)
  (header.y + header.height, min(height, below.min() else height))
}

// Whether all of the focused control shows, to the nearest pixel. One that's too tall for that has
// to fill the room, but for 4 pixels at each end for its ring.
fn is_focus_clear(tab: BrowserTab, height: F64) -> Bool {
  (control, (top, bottom)) = (tab.bounding_box(css(":focus")), room(tab, height))
  shown = min(bottom, control.y + control.height) - max(top, control.y)
  shown > 0.0 and shown + 1.0 >= min(control.height, bottom - top - 8.0)
}

fn focused(tab: BrowserTab) -> Text { tab.name_of(css(":focus")) }

// Tabs to the end of a screen and back, and names each control that was hidden when it was reached.
fn hidden_controls(tab: BrowserTab, address: Str, window: (Int, Int)) -> List<Text> {
  (width, height) = window
  tab.resize(width, height)
  tab.visit(address)
  var hidden = List<Text>()
  for key in ["tab", "shift+tab"] {
    while tab.count(css("main :focus")) == 0 { tab.press(key) }
    while tab.count(css("main :focus")) > 0 {
      // Tab stops once in a group of radio buttons, and the arrows reach the rest.
      if key == "tab" and tab.count(css("[type=radio]:focus")) == 1 {
        for arrow in ["down", "down", "down", "up", "up", "up", "up"] {
          tab.press(arrow)
          if not is_focus_clear(tab, F64(height)) { hidden.push("{arrow} to {focused(tab)}") }
        }
      }

      if not is_focus_clear(tab, F64(height)) { hidden.push("{key} to {focused(tab)}") }
      tab.press(key)
    }
  }

  hidden
}

fn six_findings() -> List<Description> {
  numbered(6).map(it => Description { ..it, details: "One\nTwo\nThree\nFour\nFive" })
}

test "no control in a notebook is hidden when it's tabbed to" {
  set_time_limit(2m)
  play(() => {
    team = Team()
    round = team.assign()
    if each(false, true) { team.ann.record_all(round, six_findings()) }
    window = windows[each(0..windows.size)]
    tab = team.ann.client.open_tab("/")
    expect hidden_controls(tab, "/rounds/{round}/notebook", window) == []
  })
}

test "no control on any other screen is hidden when it's tabbed to" {
  set_time_limit(5m)
  play(() => {
    team = Team { ..Team(), second: teammate("W".repeat(64)) }  // The pairing bar has her name.
    (six, pictured) = (six_findings(), [2, 4, 6])
    first = team.audited_with(six, six, pictured: pictured)
    team.pair_up(first, 1)
    pairing = team.on_section("Search").audited_with(six, six, pictured: pictured)
    team.pair(pairing, 1, 1)
    merging = team.audited_with(six, six, pictured: pictured)
    team.pair_up(merging, 1)
    for number in 1..=2 {
      _ = team.on_section("Ranked {number}").paired(2, 2, 1)
      _ = team.on_section("Open {number}").assign()
      _ = team.on_section("Unassigned {number}")
    }

    addresses: List<Text> = [
      "/", "/audits", "/audits/{team.audit_id}", "/sections/{team.section_id}", "/rounds/{first}",
      "/rounds/{pairing}", "/rounds/{merging}/merging", "/people", "/method", "/account",
    ]

    (tab, window) = (signed_in("admin").open_tab("/"), windows[each(0..windows.size)])
    hidden = addresses.flat_map(address => {
      hidden_controls(tab, address, window).map(it => "{address}: {it}")
    })

    expect hidden == []
  })
}
