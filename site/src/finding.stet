// Shows a finding, or a barrier that has several.
import ../../share/description { Combined, Severity }
import ../../share/entry { Entry, Picture }
import ../../share/stage { Side }
import ../../share/wcag
import ../../src/barriers { Barrier }

// What a finding's files go by in the queue of uploads.
pub fn upload_group(round_id: Str, entry: Entry) -> Text { "{round_id} {entry.number}" }

pub view FindingTitle(entry: Entry) {
  <TaggedTitle side={entry.side} tag={entry.name()} title={entry.barrier.title}/>
}

pub view TaggedTitle(side: Side, tag: Str, title: Str) {
  <span class="finding-title {side.name}">
    <b class="tag">{tag}</b>
    " "
    <span class="title">{title}</span>
  </span>
}

view Facts(said: Combined) {
  <p class="facts">
    <SeverityBadge severity={said.severity}/>
    for number in said.criteria { <span>" {wcag.label(number)}"</span> }
  </p>
  <dl>
    if not said.location.is_blank() {
      <dt>"Where"</dt>
      <dd>{said.location}</dd>
    }
    if not said.affects.is_empty() {
      <dt>"Affects"</dt>
      <dd>{description.names_of(said.affects)}</dd>
    }
  </dl>
  if not said.details.is_blank() { <p class="typed details">{said.details}</p> }
}

// Everything but the title.
pub view FindingBody(entry: Entry) {
  <Facts said={Combined([entry.barrier])}/>
  if entry.screenshot is some(Picture { round_id, author_id, version }) {
    address: Url = "/screenshots/{round_id}/{author_id}/{entry.number}?v={version}"
    <a class="screenshot" href="{address}" target="_blank">
      <img src={address} alt="Screenshot of {entry.name()} (opens in a new tab)" loading="lazy"/>
    </a>
  }
}

// Everything but the title. The findings are drawn only once they're asked for, since a section can
// have thousands.
pub view BarrierBody(barrier: Barrier) {
  var was_opened = false

  <Facts said={barrier.combined}/>
  <details on.toggle={@was_opened = true}>
    <summary>"Findings: {barrier.names}"</summary>
    if @was_opened {
      for placed in barrier.findings {
        entry = placed.entry
        name = entry.side.finding_name_in(placed.round, entry.number)
        <div class="finding">
          <p><TaggedTitle side={entry.side} tag={name} title={entry.barrier.title}/></p>
          <FindingBody entry={entry}/>
        </div>
      }
    }
  </details>
}

view SeverityBadge(severity: Severity) {
  <span class="badge" class.danger={severity is :blocker} class.warning={severity is :serious}>
    {severity.label}
  </span>
}
