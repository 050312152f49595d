// Finishing a notebook, and waiting for the other auditor.
import calls
import icons { Icon }
import uploads
import widgets/dialog
import ../../src/activity { RoundActivity }
import ../../src/notebook { Notebook }
import ../../src/summaries { Auditor, RoundSummary }
import ./finding
import ./notebook_drafts
import ./round_parts { Auditors }

fn partner(round: RoundSummary) -> Auditor {
  if round.first.is_you { round.second } else { round.first }
}

pub view FinishButton(book: Notebook) {
  live decision = calls.deciding_on(book.entries.map(entry => entry.number))

  // She can type in another tab while she's being asked, and is then asked again.
  fn finish() {
    loop {
      question: Text = "Finish with {book.entries.size.with_noun("finding", "findings")}?"
      warnings = unsaved_work(book)
      detail = (warnings + [what_follows(partner(book.round))]).join(" ")
      is_sure =
        await dialog.confirm(question, detail: detail, accept: "I've finished", decline: "Not yet")
      if not is_sure { return }
      if unsaved_work(book).all(it => warnings.has(it)) { break }
    }

    await Server.notebook.finish(book.round.id, @decision.seen)
  }

  <button on.click={await finish()}><Icon name={icons.check}/>"Finish"</button>
}

// Has a sentence for each piece of her work that finishing would leave out.
fn unsaved_work(book: Notebook) -> List<Text> {
  side = if book.round.first.is_you { book.round.first.side } else { book.round.second.side }
  var warnings = notebook_drafts.unsaved_forms(book.round.id).map(unsaved => match unsaved {
    :new_finding => "What you've typed in the form hasn't been added."
    :editor(number) => "Your changes to {side.finding_name(number)} haven't been saved."
  })

  for entry in book.entries {
    if uploads.queue.any(it => it.group == finding.upload_group(book.round.id, entry)) {
      warnings.push("A screenshot for {entry.name()} hasn't been saved.")
    }
  }

  warnings
}

fn what_follows(other: Auditor) -> Text {
  if other.finished_at is none {
    "You can reopen your notebook until {other.name} finishes too. After that it's final."
  } else {
    "{other.name} has finished, so this is final, and you'll see each other's findings."
  }
}

pub view Progress(round: RoundSummary, activity: read RoundActivity?) {
  other = partner(round)

  <div class="card stack progress" tabindex="-1">
    if round_parts.is_open(round) {
      <p><Icon name={icons.lock}/>" Only you can see this until you've both finished."</p>
    } else if round.stage is :auditing {
      <h2>"Waiting for {other.name}"</h2>
      <p>"Your findings are still private. Please don't discuss them yet."</p>
    } else {
      <h2>"You've both finished"</h2>
    }
    <Auditors round={round} activity={activity}/>
    if round.stage is :auditing and not round_parts.is_open(round) {
      <button on.click={await Server.notebook.reopen(round.id)}>"Reopen my notebook"</button>
    } else if round.stage is not :auditing {
      <a class="button primary" href="/rounds/{round.id}">"Compare your findings"</a>
    }
  </div>
}
