// The leads' list of audits.
import icons { Icon }
import router
import ../../share/ranking
import ../../src/audits { Overview }
import ./layout { Empty, Shell }
import ./scope { NewScopeDialog }

view AuditsScreen() at "/audits" in Shell {
  live listed = await Server.audits.list()
  var is_adding = false

  <title>"Audits"</title>
  <header>
    <hgroup><h1>"Audits"</h1><p>"One for each website that your team is testing."</p></hgroup>
    <button class="primary" on.click={@is_adding = true}>
      <Icon name={icons.plus}/>
      "New audit"
    </button>
  </header>
  if @listed.is_empty() {
    <Empty icon={icons.globe} title="No audits yet">
      <p>"Start one, split the site into sections, and give each section to two auditors."</p>
    </Empty>
  }
  <ul class="cards">
    for audit in @listed { <AuditCard audit={audit}/> }
  </ul>
  if @is_adding {
    <NewScopeDialog
      title="New audit"
      button="Start the audit"
      on.add={
        id = await Server.audits.add(value)
        router.push("/audits/{id}")
      }
      on.close={@is_adding = false}
    />
  }
}

view AuditCard(audit: Overview) {
  <li class="card audit-card">
    <h2><a class="card-link" href="/audits/{audit.id}">{audit.scope.name}</a></h2>
    <p class="muted">{audit.scope.address}</p>
    if audit.section_count == 0 {
      <p>"No sections yet"</p>
    } else {
      <label>
        "{audit.ranked.size} of {audit.section_count.with_noun("section", "sections")} ranked"
        <progress value={audit.ranked.size} max={audit.section_count}></progress>
      </label>
    }
    if not audit.ranked.is_empty() {
      totals = ranking.totals(audit.ranked)
      <p class="outcome">
        "{totals.found} found"
        if totals.missed is some(missed) and missed > 0 {
          ", " <strong>"about {missed} missed"</strong>
        }
      </p>
      for caveat in totals.caveats() { <p class="warning">{caveat}</p> }
    }
  </li>
}
