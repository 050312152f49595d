// Shows a finding.
import ../../share/barrier { Severity }
import ../../share/wcag
import ../../src/found_by { Match }
import ../../src/notebook { Entry, Picture }

pub fn name_of(entry: Entry) -> Text { entry.side.finding_name(entry.number) }

// What a finding's files go by in the queue of uploads.
pub fn upload_group(round_id: Str, entry: Entry) -> Text { "{round_id} {entry.number}" }

pub view FindingTitle(entry: Entry) {
  <span class="finding-title {entry.side.name}">
    <b class="tag">{name_of(entry)}</b>
    " "
    <span class="title">{entry.barrier.title}</span>
  </span>
}

// Everything but the title.
pub view FindingBody(entry: Entry) {
  barrier = entry.barrier

  <p class="facts">
    <SeverityBadge severity={barrier.severity}/>
    if barrier.criterion is some(number) { <span>" {wcag.label(number)}"</span> }
  </p>
  <dl>
    if not barrier.location.is_blank() {
      <dt>"Where"</dt>
      <dd>{barrier.location}</dd>
    }
    if not barrier.affects.is_empty() {
      <dt>"Affects"</dt>
      <dd>{barrier.affected()}</dd>
    }
  </dl>
  if not barrier.details.is_blank() { <p class="typed details">{barrier.details}</p> }
  if entry.screenshot is some(Picture { round_id, author_id, version }) {
    address: Url = "/screenshots/{round_id}/{author_id}/{entry.number}?v={version}"
    <a class="screenshot" href="{address}" target="_blank">
      <img src={address} alt="Screenshot of {name_of(entry)} (opens in a new tab)" loading="lazy"/>
    </a>
  }
}

// Two findings side by side. Its children are what can be done with them.
pub view MatchCard(found: Match, children: view() = view() {}) {
  <li class="card match">
    for entry in [found.first, found.second] key entry.side {
      <div class="finding">
        <h3><FindingTitle entry={entry}/></h3>
        <FindingBody entry={entry}/>
      </div>
    }
    children()
  </li>
}

view SeverityBadge(severity: Severity) {
  <span class="badge" class.danger={severity is :blocker} class.warning={severity is :serious}>
    {severity.label}
  </span>
}
