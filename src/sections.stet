// The sections that a lead splits an audit into.
import calls { Edit }
import server/backend { Staff, Tx }
import ./access
import ./state { Scope, Section, State }

pub data SectionPage { audit_id: Text, audit_name: Text, scope: Scope }

export query one(lead: Staff, db: State, id: Text) -> SectionPage {
  section = access.section(db, lead, id)
  SectionPage {
    audit_id: section.audit_id,
    audit_name: access.audit(db, lead, section.audit_id).scope.name,
    scope: section.scope,
  }
}

export mutation add(
  lead: Staff,
  edit db: State,
  edit tx: Tx,
  audit_id: Text,
  scope: Scope,
) -> Text {
  _ = access.audit(db, lead, audit_id)
  id = tx.new_id()
  db.sections.insert(id, Section { audit_id, scope })
  id
}

export mutation update(lead: Staff, edit db: State, id: Text, change: Edit<Scope>) -> Scope {
  section = access.section(db, lead, id)
  scope = change.over(section.scope)
  db.sections.put(id, Section { ..section, scope })
  scope
}

export mutation delete(_: Staff, edit db: State, id: Text) { db.sections.remove(id) }
