// The leads' list of audits.
import icons { Icon }
import widgets/dialog
import ../../src/audits { ListedAudit }
import ./layout { Empty, Field, Shell }

view AuditsScreen() at "/audits" in Shell {
  live listed = await Server.audits.list()
  var is_adding = false

  <title>"Audits"</title>
  <header>
    <hgroup><h1>"Audits"</h1><p>"One for each website that your team is testing."</p></hgroup>
    <button class="primary" on.click={@is_adding = true}>
      <Icon name={icons.plus}/>
      "New audit"
    </button>
  </header>
  if @listed.is_empty() {
    <Empty icon={icons.globe} title="No audits yet">
      <p>"Start one, split the site into sections, and give each section to two auditors."</p>
    </Empty>
  }
  <ul class="cards">
    for audit in @listed { <AuditCard audit={audit}/> }
  </ul>
  if @is_adding { <NewAuditDialog on.close={@is_adding = false}/> }
}

view AuditCard(audit: ListedAudit) {
  <li class="card audit-card">
    <h2>{audit.details.name}</h2>
    <p class="muted">{audit.details.address}</p>
  </li>
}

view NewAuditDialog(on.close) {
  <dialog.Dialog aria-label="New audit" on.close={on.close()}>
    <h2>"New audit"</h2>
    <form
      on.submit={
        _ = await Server.audits.add(form)
        on.close()
      }
    >
      <Field label="Name" name="name" required autocomplete="off" autofocus/>
      <Field label="Website (optional)" name="address" inputmode="url" placeholder="https://"/>
      <footer>
        <button type="button" on.click={on.close()}>"Cancel"</button>
        <button class="primary">"Start the audit"</button>
      </footer>
    </form>
  </dialog.Dialog>
}
