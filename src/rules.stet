// The rules that every change has to follow, whichever mutation, job or sign-up makes it. A change
// that breaks one isn't saved, and each `proved require` shows that no mutation ever tries.
part of state

pub State is saved_state.Stored {
  keeps_members = true
  keeps_jobs = true
  staff_role = Role.lead.rank()  // An export that takes `Staff` is for leads and admins.

  fn rules(before: State, after: State, edit tx: saved_state.Tx) {
    // A new table won't compile until it's listed here.
    State { names, audits } = after
    is_lead = tx.role >= Role.lead.rank()

    only_own_name = names.all_changes(before.names, (member_id, _, _) => member_id == tx.user_id)
    tx.guard_rule("only a lead can set someone else's name", only_own_name or is_lead)

    same_audits = audits.all_changes(before.audits, (_, _, _) => false)
    kept_set_up = tx.keeps_rule("only a lead sets up audits", is_lead or same_audits)
    proved require kept_set_up
  }
}
