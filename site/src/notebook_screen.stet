// An auditor's notebook for one round.
import calls
import icons { Icon }
import uploads
import widgets/dialog
import ../../share/entry { Entry, Picture }
import ../../src/activity
import ../../src/notebook
import ../../src/screenshots
import ./finding { FindingBody, FindingTitle }
import ./finding_forms { FindingEditor, NewFindingForm }
import ./finishing { FinishButton, Progress }
import ./layout { Empty, Shell }
import ./round_parts
import ./scope { Instructions, ScopeHeading }
import ./working { work_in }

view NotebookScreen(id: Text) at "/rounds/{id}/notebook" in Shell {
  live book = await Server.notebook.mine(id)
  live activity = await Server.activity.current(:round(id))
  live is_open = round_parts.is_open(@book.round)
  live _work = work_in(id, @is_open)

  <header>
    <ScopeHeading scope={@book.section}>"{@book.audit.name} · Your notebook"</ScopeHeading>
    if @is_open { <FinishButton book={@book}/> }
  </header>
  <Instructions scope={@book.audit}/>
  <Instructions scope={@book.section}/>
  <div class="notebook">
    <div class="stack">
      <Progress round={@book.round} activity={@activity.get(id)}/>
      if @is_open { <NewFindingForm round_id={id}/> }
    </div>
    <div class="stack" tabindex="-1">
      <h2>"Your findings ({@book.entries.size})"</h2>
      if @book.entries.is_empty() and @is_open {
        <Empty icon={icons.scan_search} title="Nothing yet">
          <p>"Record each barrier once, however many times it appears."</p>
        </Empty>
      } else if @is_open {
        <small id="photo-notice" class="muted">
          "A screenshot will be shared as it is, and a photo may say where it was taken."
        </small>
      }
      <ul class="findings">
        for entry in @book.entries.reversed() {
          <OwnFinding round_id={id} entry={entry} is_open={@is_open}/>
        }
      </ul>
    </div>
  </div>
}

// What she has seen of a finding, for deleting it. Her screenshot can be shown before its upload is
// answered, when `deciding_on` would take it for someone else's change. So that watches the finding
// without it until then.
helper deciding_to_delete(round_id: Text, entry: Entry) {
  live is_arriving =
    entry.screenshot is not none and uploads.is_sending(finding.upload_group(round_id, entry))

  live watched = if @is_arriving { Entry { ..entry, screenshot: none } } else { entry }
  live decision = calls.deciding_on(@watched)

  // The server compares the whole finding.
  // allow(unchecked-edit): It's taken before she's asked, so any later change still stops her.
  pub live seen = if @watched == entry { @decision.seen } else { calls.Seen.of(entry) }
}

view OwnFinding(round_id: Text, entry: Entry, is_open: Bool) {
  live name = entry.name()
  live deletion = deciding_to_delete(round_id, entry)
  var is_editing = false

  fn delete() {
    (title, seen) = (entry.barrier.title, copy @deletion.seen)
    if await dialog.confirm(
      "Delete {@name}?",
      detail: title,
      accept: "Delete",
      is_destructive: true,
    ) {
      await Server.notebook.delete(round_id, seen)
    }
  }

  <li class="card finding">
    <div class="finding-head">
      <h3><FindingTitle entry={entry}/></h3>
      if is_open {
        <button class="ghost icon small" aria-label="Edit {@name}" on.click={@is_editing = true}>
          <Icon name={icons.pencil}/>
        </button>
        <button class="ghost icon small" aria-label="Delete {@name}" on.click={await delete()}>
          <Icon name={icons.trash_2}/>
        </button>
      }
    </div>
    <FindingBody entry={entry}/>
    if is_open {
      <ScreenshotControls round_id={round_id} entry={entry}/>
    }
    if @is_editing {
      <FindingEditor round_id={round_id} entry={entry} on.close={@is_editing = false}/>
    }
  </li>
}

action attach(round_id: Text, entry: Entry, files: List<File>) {
  overlap if running

  file = files.first() else return
  _ = await uploads.send(
    file,
    () => await Server.screenshots.attach(round_id, entry.number, file),
    group: finding.upload_group(round_id, entry),
  )
}

view ScreenshotControls(round_id: Text, entry: Entry) {
  live name = entry.name()

  <div class="screenshot-controls" tabindex="-1">
    if entry.screenshot is some(picture) {
      <RemoveButton entry={entry} picture={picture}/>
    } else {
      <uploads.DropZone on.files={attach(round_id, entry, value)}>
        <uploads.FileButton
          class="ghost small"
          accept="image/*"
          multiple={false}
          aria-label="Add a screenshot to {@name}"
          aria-describedby="photo-notice"
          on.files={attach(round_id, entry, value)}
        >
          <Icon name={icons.image_plus}/>
          "Add a screenshot"
        </uploads.FileButton>
      </uploads.DropZone>
    }
    <uploads.UploadList group={finding.upload_group(round_id, entry)}/>
  </div>
}

view RemoveButton(entry: Entry, picture: Picture) {
  live decision = calls.deciding_on(picture.version)

  <button
    class="ghost small"
    aria-label="Remove the screenshot from {entry.name()}"
    on.click={await Server.screenshots.remove(picture.round_id, entry.number, @decision.seen)}
  >
    <Icon name={icons.image_minus}/>
    "Remove the screenshot"
  </button>
}
