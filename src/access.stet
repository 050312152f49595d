// Who may see and do what. Queries and mutations get their rows from these functions, and don't
// test the user themselves. A function that takes `Staff` can only be reached by a lead.
import calls
import server/backend { Staff, User }
import ./roles { Role }
import ./state { Audit, Round, Scope, Section, State }

pub fn is_lead(user: User) -> Bool { user.role >= Role.lead.rank() }

// ## Audits and sections
// Every lead works on all of them.

pub fn audits(db: State, _lead: Staff) -> List<(Text, Audit)> {
  db.audits.all().reversed().to_list()
}

pub fn audit(db: State, _lead: Staff, id: Str) -> Audit {
  db.audits.get(id) else fail calls.not_found("There's no such audit. It may have been deleted.")
}

pub fn sections(db: State, _lead: Staff, audit_id: Str) -> List<(Text, Section)> {
  db.sections.all_with_key(it => it.audit, audit_id).to_list()
}

pub fn section(db: State, _lead: Staff, id: Str) -> Section {
  db.sections.get(id)
    else fail calls.not_found("There's no such section. It may have been deleted.")
}

// ## Rounds
// A lead sees every round, and an auditor sees those that she's assigned to.

// A round that someone may see. Only this module can make one, so whatever takes one is past that
// check.
pub check OpenedRound {
  pub readonly id: Text,
  pub readonly round: Round,
  pub readonly viewer_id: Text,
}

// Gives the newest first.
pub fn own_rounds(db: State, user: User) -> List<OpenedRound> {
  own = db.rounds.all_with_key(it => it.auditor, user.id).reversed().to_list()
  own.map(((id, round)) => OpenedRound { id, round, viewer_id: user.id })
}

// Gives the newest first.
pub fn rounds_of(db: State, lead: Staff, section_id: Str) -> List<OpenedRound> {
  found = db.rounds.all_with_key(it => it.section, section_id).reversed().to_list()
  found.map(((id, round)) => OpenedRound { id, round, viewer_id: lead.id })
}

// Whoever sees a round also sees what the lead has said about its audit and its section.
pub fn OpenedRound.scopes(self, db: State) -> (Scope, Scope) {
  section = db.sections.get(@round.section_id) else panic("a round's section exists")
  audit = db.audits.get(section.audit_id) else panic("a section's audit exists")
  (audit.scope, section.scope)
}
