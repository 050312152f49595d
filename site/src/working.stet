// Tells the server when an auditor opens her notebook or uses it, whether or not a finding comes of
// that.
import router
import tab
import ../../src/notebook

// Each report is a save, so there isn't one for every key.
const report_interval = 30s

// A screen that was refused comes back by itself, as when a lead puts her back in a round. That
// isn't her opening it, so this has its path until she goes elsewhere.
var refused_path: List<Text>? = none

pub fn note_refusal() { @refused_path = router.segments() }

task forget_refusal {
  run while @refused_path is some(path) and path != router.segments()

  @refused_path = none
}

pub helper work_in(round_id: Text, is_open: Bool) {
  var has_worked = is_open and @refused_path != router.segments()
  var reported_at = Moment.epoch()

  pub fn note() {
    is_just_reported = @reported_at <= Clock.now() < @reported_at + report_interval
    if is_open and not is_just_reported { @has_worked = true }
  }

  // If a handler made this call, a screen reader would say "Done". It waits for the tab to be
  // shown, since a browser can reload one that she isn't looking at.
  task report {
    run while @has_worked and tab.visible

    {
      await Server.notebook.note_work(round_id)
      @reported_at = Clock.now()
    } catch _ {}  // She didn't ask for this, and her next use tries again.

    @has_worked = false
  }
}
