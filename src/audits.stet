// The audits, which leads set up.
import server/backend { Staff, Tx }
import ./access
import ./state { Address, Audit, Name, State }

pub data AuditDetails { name: Name, address: Address = "" }

pub data ListedAudit { key id: Text, details: AuditDetails }

pub fn AuditDetails.new(audit: Audit) -> AuditDetails {
  AuditDetails { name: audit.name, address: audit.address }
}

// Gives the newest first.
export query list(lead: Staff, db: State) -> List<ListedAudit> {
  access.audits(db, lead).map(((id, audit)) => ListedAudit { id, details: AuditDetails(audit) })
}

export mutation add(_: Staff, edit db: State, edit tx: Tx, details: AuditDetails) -> Text {
  id = tx.new_id()
  db.audits.insert(id, Audit { name: details.name, address: details.address })
  id
}
