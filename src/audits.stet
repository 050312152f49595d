// The audits, which leads set up.
import calls { Edit, Seen }
import server/backend { Staff, Tx }
import ../share/ranking { Standing }
import ../share/stage { MergeStage }
import ./access
import ./standings { Look }
import ./state { Audit, Scope, State }
import ./summaries { RoundSummary }

pub data Unassigned { key id: Text, name: Text }

// A section that's getting another look is both ranked and under way.
pub data Overview {
  key id: Text,
  scope: Scope,
  section_count: Int,
  ranked: List<Standing>,
  under_way: List<RoundSummary>,
  to_merge: List<RoundSummary>,
  unassigned: List<Unassigned>,
}

// Gives the newest first.
export query list(lead: Staff, db: State) -> List<Overview> {
  claim succeeds

  access.audit_ids(db, lead).map(id => overview(lead, db, id))
}

export query overview(lead: Staff, db: State, id: Text) -> Overview {
  claim succeeds == (db.audits.row(id) is not none)

  // Each of its sections that has a result is ranked once, by its latest result.
  claim if succeeds {
    every it in result.ranked {
      is_in_audit(db, it.section_id, id) and standings.is_latest_result(db, it)
    }
  }

  claim if succeeds {
    every section_id: Text {
      if is_in_audit(db, section_id, id) and has_result(db, section_id) {
        any it in result.ranked { it.section_id == section_id }
      }
    }
  }

  claim if succeeds {
    result.ranked.all_distinct(it => it.section_id) and ranking.is_ranked(result.ranked)
  }

  scope = access.audit(db, lead, id).scope
  sections = progress_of_each(db, lead, id)
  Overview {
    id,
    scope,
    section_count: sections.size,
    ranked: ranking.ranked(latest_results(sections)),
    under_way: sections.flat_map(it => it.rounds_at(:unpaired)),
    to_merge: sections.flat_map(it => it.rounds_at(:waiting).reversed()),
    unassigned: sections
      .filter(it => it.looks.is_empty())
      .map(it => Unassigned { id: it.id, name: it.name }),
  }
}

// How far a section has got.
pub data Progress { id: Text, name: Text, looks: List<Look>, latest: Standing? }

fn Progress.rounds_at(self, stage: MergeStage) -> List<RoundSummary> {
  @looks.filter(it => it.stage == stage).map(it => it.round)
}

fn progress_of_each(db: State, lead: Staff, audit_id: Str) -> List<Progress> {
  claim result.all_distinct(it => it.id)
  claim every it in result { is_in_audit(db, it.id, audit_id) and it.is_true_of(db) }
  claim every id: Text {
    if is_in_audit(db, id, audit_id) {
      any it in result { it.id == id }
    }
  }

  access.sections(db, lead, audit_id)
    .map(((id, section)) => Progress(db, lead, id, section.scope.name))
}

pub fn Progress.new(db: State, lead: Staff, id: Str, name: Str) -> Progress {
  claim result.id == id and result.is_true_of(db)

  looks = standings.looks_at(db, lead, id)
  Progress { id, name, latest: standings.standing(looks), looks }
}

spec fn Progress.is_true_of(self, db: State) -> Bool {
  if @latest is some(it) {
    it.section_id == @id and standings.is_latest_result(db, it)
  } else {
    not has_result(db, @id)
  }
}

fn latest_results(sections: [Progress]) -> List<Standing> {
  spec are_apart = sections.all_distinct(it => it.id)
    and every it in sections { it.latest is none or it.latest?.section_id == it.id }
  claim every latest in result {
    any it in sections { it.latest == latest }
  }

  claim every it in sections {
    if it.latest is some(latest) { result.has(latest) }
  }

  claim if are_apart { result.all_distinct(it => it.section_id) }

  var results = List<Standing>()
  for at, section in sections {
    invariant every latest in results {
      any it in sections[..at] { it.latest == latest }
    }

    if section.latest is some(latest) { results.push(latest) }
  }

  results
}

spec fn is_in_audit(db: State, section_id: Str, audit_id: Str) -> Bool {
  db.sections.row(section_id)?.audit_id == audit_id
}

spec fn has_result(db: State, section_id: Str) -> Bool {
  any id: Text { standings.is_merged_in(db, section_id, id) }
}

export mutation add(_: Staff, edit db: State, edit tx: Tx, scope: Scope) -> Text {
  id = tx.new_id()
  db.audits.insert(id, Audit { scope })
  id
}

export mutation update(lead: Staff, edit db: State, id: Text, change: Edit<Scope>) -> Scope {
  scope = change.over(access.audit(db, lead, id).scope)
  db.audits.put(id, Audit { scope })
  scope
}

export mutation delete(lead: Staff, edit db: State, id: Text, seen: Seen<Scope>) {
  if not access.sections(db, lead, id).is_empty() {
    fail calls.invalid("Delete this audit's sections first.")
  }

  seen.check_unchanged(access.audit(db, lead, id).scope)
  db.audits.remove(id)
}
