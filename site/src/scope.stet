// Shows and edits what a lead says about an audit or a section.
import drafts
import editing { Draft }
import icons { Icon }
import widgets/dialog
import ../../src/audits
import ../../src/sections
import ../../src/state { Scope }
import ./layout { DraftFooter, Field }

// The heading of a screen. Its children are the way back.
pub view ScopeHeading(scope: Scope, children: view()) {
  <title>{scope.name}</title>
  <hgroup>
    <p class="trail">children()</p>
    <h1>{scope.name}</h1>
    if not scope.address.is_blank() { <p><AddressLink address={scope.address}/></p> }
  </hgroup>
}

view AddressLink(address: Str) {
  is_web_page = address.starts_with("https://") or address.starts_with("http://")

  if is_web_page {
    <a href={safe_href(address)} target="_blank" rel="noreferrer">
      "{address} "
      <Icon name={icons.external_link}/>
      <span class="sr-only">"(opens in a new tab)"</span>
    </a>
  } else {
    {address}
  }
}

pub view Instructions(scope: Scope) {
  if not scope.instructions.is_blank() { <p class="instructions typed">{scope.instructions}</p> }
}

pub view NewScopeDialog(title: Str, button: Str, on.add: Scope, on.close) {
  var draft = Draft<Scope>.blank()

  <dialog.Dialog aria-label={title} on.close={on.close()}>
    <h2>{title}</h2>
    <form
      edits={edit @draft}
      key={1}
      on.submit={
        await on.add(form)
        form.reset()
      }
    >
      <drafts.Autosave name={title}/>
      <ScopeFields scope={edit @draft} button={button} on.cancel={on.close()}/>
    </form>
  </dialog.Dialog>
}

// Browsers have stored typing under each `draft_name`, so changing one would lose that.
pub table Subject | title: Str         | draft_name: Str {
  audit           | "Edit the audit"   | "audit"
  section         | "Edit the section" | "section"
}

pub view ScopeEditor(subject: Subject, id: Text, scope: Scope, on.close) {
  var draft = Draft.of(scope)

  <dialog.Dialog aria-label={subject.title} on.close={on.close()}>
    <h2>{subject.title}</h2>
    <form
      edits={edit @draft}
      key={id}
      on.submit={
        match subject {
          :audit => await Server.audits.update(id, form)
          :section => await Server.sections.update(id, form)
        }

        on.close()
      }
    >
      <drafts.Autosave name={subject.draft_name}/>
      <ScopeFields scope={edit @draft} button="Save" on.cancel={on.close()}/>
    </form>
  </dialog.Dialog>
}

view ScopeFields(edit scope: Draft<Scope>, button: Str, on.cancel) {
  <Field label="Name" value={edit @scope.name} required autocomplete="off" autofocus/>
  <Field label="Web address (optional)" value={edit @scope.address} placeholder="https://"/>
  <label>
    "Instructions for the auditors (optional)"
    <textarea rows="3" value={edit @scope.instructions}></textarea>
  </label>
  <DraftFooter button={button} on.cancel={on.cancel()}/>
}
