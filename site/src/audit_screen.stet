// One audit, as a lead sees it.
import calls
import icons { Icon }
import router
import widgets/dialog
import ../../src/activity
import ../../src/audits { Unassigned }
import ../../src/sections
import ./assign_dialog { AssignDialog }
import ./layout { Empty, Shell }
import ./ranking_table { RankingTable, Totals }
import ./round_parts { RoundGroup }
import ./scope { Instructions, NewScopeDialog, ScopeEditor, ScopeHeading }

view AuditScreen(id: Text) at "/audits/{id}" in Shell {
  live audit = await Server.audits.overview(id)
  live activity = await Server.activity.current(:audit(id))
  live decision = calls.deciding_on(@audit.scope)
  var is_adding = false
  var is_editing = false

  fn delete() {
    question = "Delete this audit?"
    if await dialog.confirm(question, accept: "Delete the audit", is_destructive: true) {
      await Server.audits.delete(id, @decision.seen)
      router.replace("/audits")
    }
  }

  <header>
    <ScopeHeading scope={@audit.scope}><a href="/audits">"All audits"</a></ScopeHeading>
    if @audit.section_count == 0 {
      <button class="ghost" on.click={await delete()}>"Delete"</button>
    }
    <button class="ghost" on.click={@is_editing = true}>"Edit"</button>
    if not @audit.ranked.is_empty() or not @audit.to_merge.is_empty() {
      <a class="button ghost" href="/reports/{id}" download="findings.csv">
        <Icon name={icons.download}/>
        "Findings as CSV"
      </a>
    }
    if not @audit.ranked.is_empty() {
      <a class="button ghost" href="/reports/{id}/barriers" download="barriers.csv">
        <Icon name={icons.download}/>
        "Barriers as CSV"
      </a>
    }
    <button class="primary" on.click={@is_adding = true}>
      <Icon name={icons.plus}/>
      "Add a section"
    </button>
  </header>
  <Instructions scope={@audit.scope}/>
  if @audit.section_count == 0 {
    <Empty icon={icons.layout_template} title="No sections yet">
      <p>"A section is a page or a journey that one auditor can test in a sitting."</p>
    </Empty>
  }
  if not @audit.ranked.is_empty() {
    <Totals audit={@audit}/>
    <RankingTable audit={@audit}/>
  }
  <RoundGroup title="To merge" rounds={@audit.to_merge} purpose={:merge}/>
  <RoundGroup
    title="Ready to pair"
    rounds={@audit.under_way.filter(it => it.stage is :pairing)}
    purpose={:oversee}
  />
  <RoundGroup
    title="Being audited"
    rounds={@audit.under_way.filter(it => it.stage is :auditing)}
    purpose={:oversee}
    activity={@activity}
  />
  if not @audit.unassigned.is_empty() {
    <section aria-label="Not assigned">
      <h2>"Not assigned"</h2>
      <ul class="list">
        for section in @audit.unassigned { <UnassignedRow section={section}/> }
      </ul>
    </section>
  }

  if @is_editing {
    <ScopeEditor subject={:audit} id={id} scope={@audit.scope} on.close={@is_editing = false}/>
  }
  if @is_adding {
    <NewScopeDialog
      title="New section"
      button="Add the section"
      on.add={
        _ = await Server.sections.add(id, value)
        @is_adding = false
      }
      on.close={@is_adding = false}
    />
  }
}

view UnassignedRow(section: Unassigned) {
  var is_assigning = false

  <li>
    <div><a href="/sections/{section.id}">{section.name}</a></div>
    <button aria-label="Assign auditors to {section.name}" on.click={@is_assigning = true}>
      "Assign auditors"
    </button>
    if @is_assigning {
      <AssignDialog
        section_id={section.id}
        section_name={section.name}
        on.close={@is_assigning = false}
      />
    }
  </li>
}
