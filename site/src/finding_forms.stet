// The forms that record a finding and edit one.
import drafts
import editing { Draft }
import text_search
import widgets/combobox
import widgets/dialog
import widgets/toasts
import ../../share/description { Description, Group, Severity }
import ../../share/entry { Entry }
import ../../share/wcag
import ../../src/notebook
import ./layout { DraftFooter, Field }
import ./notebook_drafts { NotebookForm }

pub view NewFindingForm(round_id: Text) {
  var draft = Draft<Description>.blank()

  <form
    class="card"
    aria-label="Record a barrier"
    edits={edit @draft}
    key={round_id}
    on.submit={
      _ = await Server.notebook.add(round_id, form)
      form.reset()
      toasts.show("Added to your notebook", kind: :success, duration: 2s)
      Window.focus("new-title")
    }
  >
    <h2>"Record a barrier"</h2>
    <DescriptionFields description={edit @draft} title_id="new-title"/>
    <drafts.Autosave name={NotebookForm.new_finding.draft_name()}/>
    <button class="primary">"Add to my notebook"</button>
  </form>
}

pub view FindingEditor(round_id: Text, entry: Entry, on.close) {
  var draft = Draft.of(entry.barrier)

  <dialog.Dialog aria-label="Edit {entry.name()}" on.close={on.close()}>
    <h2>"Edit {entry.name()}"</h2>
    <form
      edits={edit @draft}
      key={entry.number}
      on.submit={
        await Server.notebook.update(round_id, entry.number, form)
        on.close()
      }
    >
      <DescriptionFields description={edit @draft} title_id="edited-title"/>
      <drafts.Autosave name={NotebookForm.editor(entry.number).draft_name()}/>
      <DraftFooter button="Save" on.cancel={on.close()}/>
    </form>
  </dialog.Dialog>
}

view DescriptionFields(edit description: Draft<Description>, title_id: HtmlName) {
  var search = ""
  live chosen = @description.criterion.value().map(number => criterion_option(number))

  <Field
    label="What's wrong"
    id={title_id}
    value={edit @description.title}
    required
    autocomplete="off"
  />
  <Field
    label="Where on the page (optional)"
    value={edit @description.location}
    autocomplete="off"
  />
  <label>
    "WCAG criterion (optional)"
    <combobox.SelectField
      value={edit @description.criterion}
      options={criteria_matching(@search)}
      saved={@chosen}
      mode={:auto_highlight}
      placeholder="Search by number or name"
      on.search={@search = value}
    />
  </label>
  <label>
    "Severity"
    <select value={edit @description.severity}>
      for severity in Severity.all {
        <option value={severity.name}>"{severity.label}: {severity.meaning.lower_ascii()}"</option>
      }
    </select>
  </label>
  <fieldset class="groups">
    <legend>"Who it affects"</legend>
    for group in Group.all {
      <label>
        <input type="checkbox" value={group.name} checked={edit @description.affects}/>
        {group.label}
      </label>
    }
  </fieldset>
  <label>
    "How to reproduce it (optional)"
    <textarea rows="3" value={edit @description.details}></textarea>
  </label>
}

fn criterion_option(number: Str) -> combobox.Option {
  combobox.Option { value: number, label: wcag.label(number) }
}

fn criteria_matching(search: Str) -> List<combobox.Option> {
  options = wcag.criteria.map(it => criterion_option(it.0))
  options.filter(option => text_search.contains(option.label, search))
}
