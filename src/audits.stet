// The audits, which leads set up.
import calls { Edit }
import server/backend { Staff, Tx }
import ../share/ranking { Standing }
import ./access
import ./state { Audit, Scope, State }
import ./summaries { RoundSummary }

pub data Unassigned { key id: Text, name: Text }

// A section that's getting another look is both ranked and under way.
pub data Overview {
  key id: Text,
  scope: Scope,
  section_count: Int,
  ranked: List<Standing> = [],
  under_way: List<RoundSummary> = [],
  unassigned: List<Unassigned> = [],
}

// Gives the newest first.
export query list(lead: Staff, db: State) -> List<Overview> {
  access.audit_ids(db, lead).map(id => overview(lead, db, id))
}

export query overview(lead: Staff, db: State, id: Text) -> Overview {
  sections = access.sections(db, lead, id)
  var audit = Overview { id, scope: access.audit(db, lead, id).scope, section_count: sections.size }
  for (section_id, section) in sections {
    rounds = access.rounds_of(db, lead, section_id).map(round => RoundSummary(db, round))
    if rounds.is_empty() {
      audit.unassigned.push(Unassigned { id: section_id, name: section.scope.name })
    }

    audit.under_way.append(rounds.filter(round => round.stage is not :done))
    if rounds.filter_map(round => standing(round)).first() is some(latest) {
      audit.ranked.push(latest)
    }
  }

  audit.ranked = ranking.ranked(audit.ranked)
  audit
}

fn standing(round: RoundSummary) -> Standing? {
  tally = try round.tally
  Standing { section_id: round.section_id, name: round.section_name, round_id: round.id, tally }
}

export mutation add(_: Staff, edit db: State, edit tx: Tx, scope: Scope) -> Text {
  id = tx.new_id()
  db.audits.insert(id, Audit { scope })
  id
}

export mutation update(lead: Staff, edit db: State, id: Text, change: Edit<Scope>) -> Scope {
  scope = change.over(access.audit(db, lead, id).scope)
  db.audits.put(id, Audit { scope })
  scope
}

export mutation delete(lead: Staff, edit db: State, id: Text) {
  if not access.sections(db, lead, id).is_empty() {
    fail calls.invalid("Delete this audit's sections first.")
  }

  db.audits.remove(id)
}
