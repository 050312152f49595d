// One section, as a lead sees it.
import editing { Draft }
import router
import widgets/dialog
import ../../src/sections
import ../../src/state { Scope }
import ./layout { Shell }
import ./scope { Instructions, ScopeFields, ScopeHeading }

view SectionScreen(id: Text) at "/sections/{id}" in Shell {
  live section = await Server.sections.one(id)
  var is_editing = false

  <header>
    <ScopeHeading scope={@section.scope}>
      <a href="/audits/{@section.audit_id}">{@section.audit_name}</a>
    </ScopeHeading>
    <button class="ghost" on.click={await delete(id, @section.audit_id)}>"Delete"</button>
    <button class="ghost" on.click={@is_editing = true}>"Edit"</button>
  </header>
  <Instructions scope={@section.scope}/>

  if @is_editing {
    <SectionEditor id={id} scope={@section.scope} on.close={@is_editing = false}/>
  }
}

fn delete(id: Text, audit_id: Text) {
  question = "Delete this section?"
  if await dialog.confirm(question, accept: "Delete the section", is_destructive: true) {
    await Server.sections.delete(id)
    router.replace("/audits/{audit_id}")
  }
}

view SectionEditor(id: Text, scope: Scope, on.close) {
  var draft = Draft.of(scope)

  <dialog.Dialog aria-label="Edit the section" on.close={on.close()}>
    <h2>"Edit the section"</h2>
    <form
      edits={edit @draft}
      key={id}
      on.submit={
        await Server.sections.update(id, form)
        on.close()
      }
    >
      <ScopeFields scope={edit @draft} button="Save" on.cancel={on.close()}/>
    </form>
  </dialog.Dialog>
}
