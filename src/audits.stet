// The audits, which leads set up.
import calls { Edit }
import server/backend { Staff, Tx }
import ./access
import ./state { Audit, Scope, State }

pub data ListedAudit { key id: Text, scope: Scope, section_count: Int }

// Gives the newest first.
export query list(lead: Staff, db: State) -> List<ListedAudit> {
  access.audits(db, lead).map(((id, audit)) => ListedAudit {
    id,
    scope: audit.scope,
    section_count: access.sections(db, lead, id).size,
  })
}

pub data ListedSection { key id: Text, name: Text }
pub data Overview { scope: Scope, sections: List<ListedSection> }

export query overview(lead: Staff, db: State, id: Text) -> Overview {
  Overview {
    scope: access.audit(db, lead, id).scope,
    sections: access.sections(db, lead, id).map(((section_id, section)) => {
      ListedSection { id: section_id, name: section.scope.name }
    }),
  }
}

export mutation add(_: Staff, edit db: State, edit tx: Tx, scope: Scope) -> Text {
  id = tx.new_id()
  db.audits.insert(id, Audit { scope })
  id
}

export mutation update(lead: Staff, edit db: State, id: Text, change: Edit<Scope>) -> Scope {
  scope = change.over(access.audit(db, lead, id).scope)
  db.audits.put(id, Audit { scope })
  scope
}

export mutation delete(lead: Staff, edit db: State, id: Text) {
  if not access.sections(db, lead, id).is_empty() {
    fail calls.invalid("Delete this audit's sections first.")
  }

  db.audits.remove(id)
}
