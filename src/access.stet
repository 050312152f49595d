// Who may see and do what. Queries and mutations get their rows from these functions, and don't
// test the user themselves. A function that takes `Staff` can only be reached by a lead.
import server/backend { Staff, User }
import ./roles { Role }
import ./state { Audit, State }

pub fn is_lead(user: User) -> Bool { user.role >= Role.lead.rank() }

// ## Audits
// Every lead works on all of them.

pub fn audits(db: State, _lead: Staff) -> List<(Text, Audit)> {
  db.audits.all().reversed().to_list()
}
