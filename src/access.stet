// Who may see and do what. Queries and mutations get their rows from these functions, and don't
// test the user themselves. A function that takes `Staff` can only be reached by a lead.
import calls
import server/backend { Staff, User }
import ./roles { Role }
import ./state { Audit, Section, State }

pub fn is_lead(user: User) -> Bool { user.role >= Role.lead.rank() }

// ## Audits and sections
// Every lead works on all of them.

pub fn audits(db: State, _lead: Staff) -> List<(Text, Audit)> {
  db.audits.all().reversed().to_list()
}

pub fn audit(db: State, _lead: Staff, id: Str) -> Audit {
  db.audits.get(id) else fail calls.not_found("There's no such audit. It may have been deleted.")
}

pub fn sections(db: State, _lead: Staff, audit_id: Str) -> List<(Text, Section)> {
  db.sections.all_with_key(it => it.audit, audit_id).to_list()
}

pub fn section(db: State, _lead: Staff, id: Str) -> Section {
  db.sections.get(id)
    else fail calls.not_found("There's no such section. It may have been deleted.")
}
