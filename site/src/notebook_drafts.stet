// What a notebook's drafts are called. A browser stores each under its screen's path and its form's
// name, so changing either would lose typing that's already stored.
import drafts
import ./round_parts

pub type NotebookForm = new_finding | editor(number: Int)

const editor_prefix = "finding "

pub fn NotebookForm.draft_name(self) -> Text {
  match self {
    :new_finding => "new finding"
    :editor(number) => "{editor_prefix}{number}"
  }
}

// The forms of this round's notebook that have unsaved typing, in any of her browser's tabs. Each
// is listed once, with the new finding first and then the editors by number.
pub fn unsaved_forms(round_id: Str) -> List<NotebookForm> {
  path: Text = "{round_parts.notebook_address(round_id)}"
  forms = drafts.all.filter(it => it.path.starts_with(path)).filter_map(form_of)
  ordered = forms.sorted_by(it => if it is :editor(number) { number } else { 0 })
  Set.of(ordered).keys()
}

// The reverse of `draft_name`. A draft's place ends with "#" and its form's name, which is all that
// there is to go by once a finding has been deleted.
fn form_of(draft: drafts.Summary) -> NotebookForm? {
  name = try draft.place.cut_last('#').1
  if name == NotebookForm.new_finding.draft_name() { return :new_finding }
  :editor(try (try name.strip_prefix(editor_prefix)).to_int())
}
