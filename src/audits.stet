// The audits, which leads set up.
import calls { Edit }
import server/backend { Staff, Tx }
import ../share/ranking { Standing }
import ./access
import ./state { Audit, Scope, State }
import ./summaries { RoundSummary }

pub data Unassigned { key id: Text, name: Text }

// A section that's getting another look is both ranked and under way.
pub data Overview {
  key id: Text,
  scope: Scope,
  section_count: Int,
  ranked: List<Standing> = [],
  under_way: List<RoundSummary> = [],
  unassigned: List<Unassigned> = [],
}

// Gives the newest first.
export query list(lead: Staff, db: State) -> List<Overview> {
  access.audit_ids(db, lead).map(id => overview(lead, db, id))
}

export query overview(lead: Staff, db: State, id: Text) -> Overview {
  // Each of its sections that has a result is ranked once, by its latest result.
  claim if succeeds {
    every it in result.ranked {
      is_in_audit(db, it.section_id, id) and is_latest_result(db, it)
    }
  }

  claim if succeeds {
    every section_id: Text {
      if is_in_audit(db, section_id, id) and has_result(db, section_id) {
        any it in result.ranked { it.section_id == section_id }
      }
    }
  }

  claim if succeeds {
    result.ranked.all_distinct(it => it.section_id) and ranking.is_ranked(result.ranked)
  }

  sections = access.sections(db, lead, id)
  var audit = Overview { id, scope: access.audit(db, lead, id).scope, section_count: sections.size }
  for at, (section_id, section) in sections {
    invariant every it in audit.ranked {
      is_latest_result(db, it) and any done in sections[..at] { done.0 == it.section_id }
    }

    invariant every i in 0..at {
      if has_result(db, sections[i].0) {
        any it in audit.ranked { it.section_id == sections[i].0 }
      }
    }

    invariant audit.ranked.all_distinct(it => it.section_id)

    rounds = summaries.of_section(db, lead, section_id)
    if rounds.is_empty() {
      audit.unassigned.push(Unassigned { id: section_id, name: section.scope.name })
    }

    audit.under_way.append(rounds.filter(round => round.stage is not :done))
    if standing(rounds) is some(latest) { audit.ranked.push(latest) }
  }

  audit.ranked = ranking.ranked(audit.ranked)
  audit
}

fn standing(rounds: [RoundSummary]) -> Standing? {
  claim (result is none) == (every it in rounds { it.tally is none })
  claim if result is some(latest) {
    any it in rounds {
      it.id == latest.round_id
        and it.section_id == latest.section_id
        and it.tally == latest.tally
        and every other in rounds { other.tally is none or other.number <= it.number }
    }
  }

  round = try rounds.filter(it => it.tally is not none).max_by(it => it.number)
  tally = try round.tally
  Standing { section_id: round.section_id, name: round.section_name, round_id: round.id, tally }
}

spec fn is_in_audit(db: State, section_id: Str, audit_id: Str) -> Bool {
  db.sections.row(section_id)?.audit_id == audit_id
}

spec fn has_result(db: State, section_id: Str) -> Bool {
  any id: Text {
    db.rounds.row(id) is some(it) and it.section_id == section_id and it.paired_at is not none
  }
}

// Whether this is the result of one of the section's rounds, and no later one has a result.
spec fn is_latest_result(db: State, it: Standing) -> Bool {
  round = db.rounds.row(it.round_id) else return false
  round.section_id == it.section_id
    and access.is_result_of(db, it.round_id, it.tally)
    and every id: Text {
      if db.rounds.row(id) is some(other) and other.section_id == it.section_id {
        other.paired_at is none or other.number <= round.number
      }
    }
}

export mutation add(_: Staff, edit db: State, edit tx: Tx, scope: Scope) -> Text {
  id = tx.new_id()
  db.audits.insert(id, Audit { scope })
  id
}

export mutation update(lead: Staff, edit db: State, id: Text, change: Edit<Scope>) -> Scope {
  scope = change.over(access.audit(db, lead, id).scope)
  db.audits.put(id, Audit { scope })
  scope
}

export mutation delete(lead: Staff, edit db: State, id: Text) {
  if not access.sections(db, lead, id).is_empty() {
    fail calls.invalid("Delete this audit's sections first.")
  }

  db.audits.remove(id)
}
