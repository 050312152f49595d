// Tells the server when an auditor opens her notebook or uses it, whether or not a finding comes of
// that.
import browser
import calls { CallError }
import router
import tab
import ../../src/activity
import ../../src/notebook

// Each report is a save, so there isn't one for every key. These two add up to the half minute that
// the saved time may be behind by.
const report_interval = 20s
const slowest_clock_reading = 10s

const retry_interval = 5s

// A time by both of the device's clocks, since one can be set back and the other may stop in sleep.
data Instant { wall: Moment, steady: MonotonicTime }

fn Instant.now() -> Instant { Instant { wall: Clock.now(), steady: Clock.monotonic() } }

fn Instant.since(self, earlier: Instant) -> Duration {
  max(@wall - earlier.wall, @steady - earlier.steady)
}

// When she last went to each screen, or used it if it's a notebook, by path. It's kept here since
// in an outage the screen may not appear until long afterward.
var used_at = Map<Text, Instant>()

fn path_of(url: Str) -> Text { url.cut('#').0.cut('?').0 }

// It waits for the tab to be shown, since a browser can reload one that she isn't looking at.
task note_arrival {
  restart on path_of(router.url)

  await until tab.visible
  @used_at[path_of(router.url)] = Instant.now()
}

// A notebook that was refused comes back by itself when a lead puts her back in its round. She
// hasn't opened it, though she may have tried to.
pub helper forgetting_if_refused(error: CallError) {
  live path = path_of(router.shown_url())

  task forget {
    run while error.kind is :not_found | :forbidden and @used_at.has(@path)

    _ = @used_at.swap_remove(@path)
  }
}

pub helper work_in(round_id: Text, is_open: Bool) {
  var path = path_of(router.url)
  var reported: Instant? = none

  live is_due = is_open
    and @used_at.get(@path) is some(used)
    and (@reported is not some(earlier) or used.since(earlier) >= report_interval)

  // The screen is all but the app's own bars. The layout draws some of it, such as the dialog that
  // asks her to confirm, so this listens on the document.
  task listen {
    document.on_pointerdown(event => note(event), capture: true)
    document.on_click(event => note(event), capture: true)
    document.on_input(event => note(event), capture: true)
    document.on_paste(event => note(event), capture: true)
    document.on_drop(event => note(event), capture: true)
    document.on_cancel(event => note(event), capture: true)
  }

  fn note(event: browser.Event) {
    if event.target_element?.closest("main, dialog:not(.sign-in-again)") is not none {
      @used_at[@path] = Instant.now()
    }
  }

  // If a handler made these calls, a screen reader would say "Done".
  task report {
    run while @is_due

    while @is_due {
      await try_to_report() catch _ {
        await sleep(retry_interval)
        await until tab.visible and tab.online
      }
    }
  }

  // The time is sent by the server's clock, so it's right however late the report arrives, and
  // however the device's clock is set.
  fn try_to_report() {
    asked = Instant.now()
    server_time = await Server.activity.time()
    (now, used) = (Instant.now(), copy (@used_at.get(@path) else return))
    if now.since(asked) > slowest_clock_reading { return }
    await Server.notebook.note_work(round_id, server_time - now.since(used))
    @reported = used
  }
}
