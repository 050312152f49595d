test "drafts keep the names that browsers have stored them under, and are known by those" {
  (form, name) = each((NotebookForm.new_finding, "new finding"), (:editor(12), "finding 12"))
  expect form.draft_name() == name
  path = "/rounds/r/notebook"
  expect form_of(drafts.Summary { id: "1", place: "{path}#{name}", path }) == form
}
