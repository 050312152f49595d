// The sections that a lead splits an audit into.
import calls { Edit, Seen }
import server/backend { Staff, Tx }
import ../share/ranking { Standing }
import ./access
import ./barriers { Barrier }
import ./standings { Look }
import ./state { Scope, Section, State }

// The newest round is first.
pub data SectionPage {
  audit_id: Text,
  audit_name: Text,
  scope: Scope,
  looks: List<Look>,
  standing: Standing?,
  known: List<Barrier>,
}

export query one(lead: Staff, db: State, id: Text) -> SectionPage {
  section = access.section(db, lead, id)
  looks = standings.looks_at(db, lead, id)
  SectionPage {
    audit_id: section.audit_id,
    audit_name: access.audit(db, lead, section.audit_id).scope.name,
    scope: section.scope,
    standing: standings.standing(looks),
    looks,
    known: barriers.known(db, lead, id),
  }
}

export mutation add(
  lead: Staff,
  edit db: State,
  edit tx: Tx,
  audit_id: Text,
  scope: Scope,
) -> Text {
  _ = access.audit(db, lead, audit_id)
  id = tx.new_id()
  db.sections.insert(id, Section { audit_id, scope })
  id
}

export mutation update(lead: Staff, edit db: State, id: Text, change: Edit<Scope>) -> Scope {
  section = access.section(db, lead, id)
  scope = change.over(section.scope)
  db.sections.put(id, Section { ..section, scope })
  scope
}

export mutation delete(lead: Staff, edit db: State, id: Text, seen: Seen<Scope>) {
  if not access.rounds_of(db, lead, id).is_empty() {
    fail calls.invalid("This section has been assigned, so it can't be deleted.")
  }

  seen.check_unchanged(access.section(db, lead, id).scope)
  db.sections.remove(id)
}
