// Tells the server when an auditor opens her notebook or uses it, whether or not a finding comes of
// that. A click gets there in three steps, which this file has in order:
// 1. `noticing_use` hears it.
// 2. `note` keeps its time in `used_at`.
// 3. `reporting_work` sees that a report is due, and sends one until the server takes it.
import browser
import calls { CallError }
import router
import tab
import ../../src/activity
import ../../src/notebook

// A notebook's screen has one of these for as long as it's shown.
pub helper work_in(round_id: Text, is_open: Bool) {
  var path = path_of(router.url)
  live _use = noticing_use(@path)
  live _reports = reporting_work(round_id, @path, is_open)
}

fn path_of(url: Str) -> Text { url.cut('#').0.cut('?').0 }

// ## Noticing what she does

// The screen is all but the app's own bars. The layout draws some of it, such as the dialog that
// asks her to confirm, so this listens on the document.
helper noticing_use(path: Text) {
  task listen {
    document.on_pointerdown(event => hear(event), capture: true)
    document.on_click(event => hear(event), capture: true)
    document.on_input(event => hear(event), capture: true)
    document.on_paste(event => hear(event), capture: true)
    document.on_drop(event => hear(event), capture: true)
    document.on_cancel(event => hear(event), capture: true)
  }

  fn hear(event: browser.Event) {
    if event.target_element?.closest("main, dialog:not(.sign-in-again)") is not none {
      note(path, :used)
    }
  }
}

// This isn't left to the notebook's screen, since in an outage that may not appear until long
// afterward. It waits for the tab to be shown, since a browser can reload one that she isn't
// looking at.
task notice_arrival {
  restart on path_of(router.url)

  await until tab.visible
  note(path_of(router.url), :arrived)
}

// The error page has one of these, since only it learns that a screen was refused.
pub helper noticing_refusal(error: CallError) {
  live path = path_of(router.shown_url())

  task notice {
    run while error.kind is :not_found | :forbidden and @used_at.has(@path)

    note(@path, :refused)
  }
}

// ## Keeping the time

// A time by both of the device's clocks, since one can be set back and the other may stop in sleep.
data Instant { wall: Moment, steady: MonotonicTime }

fn Instant.now() -> Instant { Instant { wall: Clock.now(), steady: Clock.monotonic() } }

fn Instant.since(self, earlier: Instant) -> Duration {
  max(@wall - earlier.wall, @steady - earlier.steady)
}

// When she last went to each screen, or used it if it's a notebook, by path.
// Only `note` changes this.
var used_at = Map<Text, Instant>()

type Sign = arrived | used | refused

fn note(path: Str, sign: Sign) {
  match sign {
    :arrived | :used => @used_at[path] = Instant.now()
    // A notebook that was refused comes back by itself when a lead puts her back in its round. She
    // hasn't opened it, though she may have tried to.
    :refused => _ = @used_at.swap_remove(path)
  }
}

// ## Reporting it

// Each report is a save, so there isn't one for every key. These two add up to the half minute that
// the saved time may be behind by.
const report_interval = 20s
const slowest_clock_reading = 10s

const retry_interval = 5s

helper reporting_work(round_id: Text, path: Text, is_open: Bool) {
  var reported: Instant? = none

  live is_due = is_open
    and @used_at.get(path) is some(used)
    and (@reported is not some(earlier) or used.since(earlier) >= report_interval)

  // If a handler made these calls, a screen reader would say "Done".
  task report {
    run while @is_due

    while @is_due {
      await try_to_report() catch _ {
        await sleep(retry_interval)
        await until tab.visible and tab.online
      }
    }
  }

  // The time is sent by the server's clock, so it's right however late the report arrives, and
  // however the device's clock is set.
  fn try_to_report() {
    asked = Instant.now()
    server_time = await Server.activity.time()
    (now, used) = (Instant.now(), copy (@used_at.get(path) else return))
    if now.since(asked) > slowest_clock_reading { return }
    await Server.notebook.note_work(round_id, server_time - now.since(used))
    @reported = used
  }
}
