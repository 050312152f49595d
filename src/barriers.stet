// Gathers findings into the barriers that they describe.
import server/backend { Staff }
import ../share/description { Combined }
import ../share/entry { Entry }
import ../share/stage { Side }
import ./access { OpenedRound }
import ./notebook
import ./state { FindingKey, Round, State }

// A finding and its place in the section: the number of its round, and the barrier that it's in.
pub data PlacedFinding { key id: FindingKey, round: Int, entry: Entry, barrier_id: FindingKey }

// A barrier and its findings, which go by round, then A before B, then number. `names` lists them,
// as in "R1 A1, R1 B1, R2 A1". Its id is the key of its first finding in the whole section.
pub data Barrier {
  key id: FindingKey,
  names: Text,
  combined: Combined,
  findings: List<PlacedFinding>,
}

// A section's known barriers. The worst are first, and then they go by their first findings.
pub fn known(db: State, lead: Staff, section_id: Str) -> List<Barrier> {
  // Each finding of a merged round is in a barrier.
  claim if db.is_valid() {
    every key: FindingKey {
      if counts_in(db, section_id, key) {
        any it in result { it.has(key) }
      }
    }
  }

  // It's in only one, and no barrier has any other finding.
  claim result.all_distinct(it => it.id)
  claim if db.is_valid() {
    every one in result {
      every other in result {
        every placed in one.findings { one.id == other.id or not other.has(placed.id) }
      }
    }
  }

  claim every it in result {
    every placed in it.findings {
      counts_in(db, section_id, placed.id) and db.is_known_as(placed.id, it.id)
    }
  }

  // No barrier has two findings from one notebook.
  claim if db.is_valid() {
    every it in result {
      every one in it.findings {
        every other in it.findings { are_apart(one.id, other.id) }
      }
    }
  }

  // The worst are first, and none is made out to be milder than one of its findings.
  claim result.is_sorted_by(it => Int(it.combined.severity))
  claim every it in result { it.is_as_bad_as_its_findings() }

  placed = placed_in_rounds(db, lead, merged_rounds(db, lead, section_id))
  prove every it in placed {
    counts_in(db, section_id, it.id) and db.is_known_as(it.id, it.barrier_id)
  }

  proof findings_stay_apart(db)
  worst_first(placed)
}

// Whether this is a finding of one of the two auditors of a round that the section has merged.
spec fn counts_in(db: State, section_id: Str, key: FindingKey) -> Bool {
  round = db.rounds.row(key.0) else return false
  round.section_id == section_id and db.merge_stage(key.0).is_merged() and is_seated(db, round, key)
}

spec fn is_seated(db: State, round: Round, key: FindingKey) -> Bool {
  (key.1 == round.first.auditor_id or key.1 == round.second.auditor_id)
    and db.findings.row(key) is not none
}

spec fn Barrier.has(self, key: FindingKey) -> Bool {
  any it in @findings { it.id == key }
}

spec fn Barrier.is_as_bad_as_its_findings(self) -> Bool {
  every it in @findings { Int(@combined.severity) <= Int(it.entry.barrier.severity) }
}

// Whether these aren't two findings from one notebook.
spec fn are_apart(one: FindingKey, other: FindingKey) -> Bool {
  (one.0, one.1) != (other.0, other.1) or one == other
}

// A finding leads to only one barrier, and no other in its notebook leads there.
proof fn findings_stay_apart(db: State) {
  claim every one: FindingKey {
    every other: FindingKey {
      every x: FindingKey {
        every y: FindingKey {
          if db.is_valid() and db.is_known_as(one, x) and db.is_known_as(other, y) {
            if one == other { x == y } else { are_apart(one, other) or x != y }
          }
        }
      }
    }
  }
}

pub fn known_before(db: State, lead: Staff, round: Round) -> List<Barrier> {
  merged = merged_rounds(db, lead, round.section_id)
  worst_first(placed_in_rounds(db, lead, merged.filter(it => it.round.number < round.number)))
}

// One round's pairs and unpaired findings. Each that's linked has its known barrier's id.
pub fn of_round(db: State, lead: Staff, opened: OpenedRound) -> List<Barrier> {
  grouped(placed_in_rounds(db, lead, [opened]))
}

// Gives the oldest first.
pub fn merged_rounds(db: State, lead: Staff, section_id: Str) -> List<OpenedRound> {
  claim every it in result {
    db.rounds.row(it.id) == it.round
      and it.round.section_id == section_id
      and db.merge_stage(it.id).is_merged()
  }

  claim every id: Text {
    if db.rounds.row(id)?.section_id == section_id and db.merge_stage(id).is_merged() {
      any it in result { it.id == id }
    }
  }

  rounds = access.with_stages(db, access.rounds_of(db, lead, section_id))
  rounds.filter(it => it.1.is_merged()).map(it => it.0).sorted_by(it => it.round.number)
}

pub fn placed_in_rounds(db: State, lead: Staff, rounds: [OpenedRound]) -> List<PlacedFinding> {
  claim every it in result {
    any opened in rounds { it.is_from(db, opened) }
  }

  claim every opened in rounds { has_all_of(db, opened, result) }

  pieces = rounds.map(
    it => placed_in_notebook(db, lead, it, :first) + placed_in_notebook(db, lead, it, :second)
  )
  prove every i in 0..rounds.size { has_all_of(db, rounds[i], pieces[i]) }
  pieces.flatten()
}

spec fn PlacedFinding.is_from(self, db: State, opened: OpenedRound) -> Bool {
  @id.0 == opened.id and is_seated(db, opened.round, @id) and db.is_known_as(@id, @barrier_id)
}

// Whether `placed` has each finding of this round, once both its auditors have finished.
spec fn has_all_of(db: State, opened: OpenedRound, placed: [PlacedFinding]) -> Bool {
  every key: FindingKey {
    if is_readable(db, opened) and key.0 == opened.id and is_seated(db, opened.round, key) {
      any it in placed { it.id == key }
    }
  }
}

spec fn is_readable(db: State, opened: OpenedRound) -> Bool {
  db.is_valid() and db.rounds.row(opened.id) == opened.round and opened.round.is_revealed()
}

pub fn placed_in_notebook(
  db: State,
  lead: Staff,
  opened: OpenedRound,
  side: Side,
) -> List<PlacedFinding> {
  claim every number: Int {
    key: FindingKey = (opened.id, opened.round.seat(side).auditor_id, number)
    if is_readable(db, opened) and db.findings.row(key) is not none {
      any it in result { it.id == key }
    }
  }

  author_id = opened.round.seat(side).auditor_id
  access.findings(db, access.as_user(lead), opened.id, author_id)
    .map(((key, finding)) => PlacedFinding {
      id: key,
      round: opened.round.number,
      entry: notebook.entry_of(side, key, finding),
      barrier_id: db.known_as(key),
    })
}

fn worst_first(placed: [PlacedFinding]) -> List<Barrier> {
  claim is_grouping_of(result, placed) and result.is_sorted_by(it => Int(it.combined.severity))
  claim every it in result { it.is_as_bad_as_its_findings() }

  grouped(placed).sorted_by(it => Int(it.combined.severity))
}

// Whether each barrier is there once, and has just the findings that name it.
spec fn is_grouping_of(listed: [Barrier], placed: [PlacedFinding]) -> Bool {
  listed.all_distinct(it => it.id)
    and (every it in listed {
      every one in it.findings { placed.has(one) and one.barrier_id == it.id }
    })
    and every one in placed {
      any it in listed { it.findings.has(one) }
    }
}

// The barriers come in the order of their first findings.
fn grouped(placed: [PlacedFinding]) -> List<Barrier> {
  claim is_grouping_of(result, placed)
  claim every it in result { it.is_as_bad_as_its_findings() }

  var groups = Map<FindingKey, List<PlacedFinding>>()
  for at, it in placed {
    invariant every id, group in groups {
      every one in group { placed.has(one) and one.barrier_id == id }
    }

    invariant every i in 0..at {
      groups.get(placed[i].barrier_id) is some(group) and group.has(placed[i])
    }

    groups.get_or_insert(it.barrier_id, []).push(it)
  }

  groups.map((id, findings) => Barrier {
    id,
    names: findings.map(it => it.entry.side.finding_name_in(it.round, it.entry.number)).join(", "),
    combined: Combined(findings.map(it => it.entry.barrier)),
    findings,
  })
}
