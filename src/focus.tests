// The keyboard's focus is never hidden behind a bar. List a new screen here.
import test_tabs { BrowserTab, css }
import server/scenarios
import ../share/barrier { Barrier }
import ./main { play }
import ./notebook
import ./team { Team, Teammate }

with scenarios, test_tabs

// The part of the window's height that no bar covers. In a narrow window the nav is at the bottom,
// and the pairing desk has a bar of its own, which lies over its lists.
fn room(tab: BrowserTab, height: F64) -> (F64, F64) {
  header = tab.bounding_box(css(".shell > header"))
  bars = tab.bounding_boxes(css(".shell > header > nav, .sides:focus-within + .pair-bar"))
  below = bars.map(it => it.y).filter(y => y > header.y + header.height)
  (header.y + header.height, min(height, below.min() else height))
}

// Whether all of the focused control shows, or as much as there's room for, to the nearest pixel.
fn is_focus_clear(tab: BrowserTab, height: F64) -> Bool {
  (focused, (top, bottom)) = (tab.bounding_box(css(":focus")), room(tab, height))
  shown = min(bottom, focused.y + focused.height) - max(top, focused.y)
  shown > 0.0 and shown + 1.0 >= min(focused.height, bottom - top)
}

// Tabs to the end of a screen and back, and names each control that was hidden when it was reached.
fn hidden_controls(tab: BrowserTab, address: Str, window: (Int, Int)) -> List<Text> {
  (width, height) = window
  tab.resize(width, height)
  tab.visit(address)
  var hidden = List<Text>()
  for key in ["tab", "shift+tab"] {
    while tab.count(css("main :focus")) == 0 { tab.press(key) }
    while tab.count(css("main :focus")) > 0 {
      if not is_focus_clear(tab, F64(height)) {
        hidden.push("{key} to {tab.name_of(css(":focus"))}")
      }

      tab.press(key)
    }
  }

  hidden
}

fn record_six(auditor: Teammate, round: Str) {
  for number in 1..=6 {
    barrier = Barrier { title: "Problem {number}", details: "One\nTwo\nThree\nFour\nFive" }
    _ = auditor.client.send(Server.notebook.add(round, barrier))
  }
}

test "no control in a notebook is hidden when it's tabbed to" {
  set_time_limit(2m)
  play(() => {
    team = Team()
    round = team.assign()
    if each(false, true) { record_six(team.ann, round) }
    window = each((320, 568), (640, 360), (1280, 720))
    tab = team.ann.client.open_tab("/")
    expect hidden_controls(tab, "/rounds/{round}/notebook", window) == []
  })
}
