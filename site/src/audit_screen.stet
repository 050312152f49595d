// One audit, as a lead sees it.
import editing { Draft }
import icons { Icon }
import router
import widgets/dialog
import ../../src/audits
import ../../src/sections
import ../../src/state { Scope }
import ./layout { Empty, Shell }
import ./scope { Instructions, NewScopeDialog, ScopeFields, ScopeHeading }

view AuditScreen(id: Text) at "/audits/{id}" in Shell {
  live audit = await Server.audits.overview(id)
  var is_adding = false
  var is_editing = false

  <header>
    <ScopeHeading scope={@audit.scope}><a href="/audits">"All audits"</a></ScopeHeading>
    if @audit.sections.is_empty() {
      <button class="ghost" on.click={await delete(id)}>"Delete"</button>
    }
    <button class="ghost" on.click={@is_editing = true}>"Edit"</button>
    <button class="primary" on.click={@is_adding = true}>
      <Icon name={icons.plus}/>
      "Add a section"
    </button>
  </header>
  <Instructions scope={@audit.scope}/>
  if @audit.sections.is_empty() {
    <Empty icon={icons.layout_template} title="No sections yet">
      <p>"A section is a page or a journey that one auditor can test in a sitting."</p>
    </Empty>
  }
  <ul class="list">
    for section in @audit.sections {
      <li><a href="/sections/{section.id}">{section.name}</a></li>
    }
  </ul>

  if @is_editing {
    <AuditEditor id={id} scope={@audit.scope} on.close={@is_editing = false}/>
  }
  if @is_adding {
    <NewScopeDialog
      title="New section"
      button="Add the section"
      on.add={
        _ = await Server.sections.add(id, value)
        @is_adding = false
      }
      on.close={@is_adding = false}
    />
  }
}

fn delete(id: Text) {
  if await dialog.confirm("Delete this audit?", accept: "Delete the audit", is_destructive: true) {
    await Server.audits.delete(id)
    router.replace("/audits")
  }
}

view AuditEditor(id: Text, scope: Scope, on.close) {
  var draft = Draft.of(scope)

  <dialog.Dialog aria-label="Edit the audit" on.close={on.close()}>
    <h2>"Edit the audit"</h2>
    <form
      edits={edit @draft}
      key={id}
      on.submit={
        await Server.audits.update(id, form)
        on.close()
      }
    >
      <ScopeFields scope={edit @draft} button="Save" on.cancel={on.close()}/>
    </form>
  </dialog.Dialog>
}
