// Gathers findings into the barriers that they describe.
import server/backend { Staff, User }
import ../share/barrier { Combined }
import ../share/stage { Side }
import ./access { OpenedRound }
import ./notebook { Entry }
import ./state { FindingKey, Round, State }

// A finding, with the number of its round and the barrier that it's in.
pub data Found { key id: FindingKey, round: Int, entry: Entry, barrier_id: FindingKey }

// A barrier and its findings, which go by round, then A before B, then number. `names` lists them,
// as in "R1 A1, R1 B1, R2 A1". Its id is the key of its first finding in the whole section.
pub data Problem { key id: FindingKey, names: Text, combined: Combined, findings: List<Found> }

// A section's known barriers. The worst are first, and then they go by their first findings.
pub fn known(db: State, lead: Staff, section_id: Str) -> List<Problem> {
  known_from(db, lead, access.rounds_of(db, lead, section_id))
}

pub fn known_before(db: State, lead: Staff, round: Round) -> List<Problem> {
  rounds = access.rounds_of(db, lead, round.section_id)
  known_from(db, lead, rounds.filter(it => it.round.number < round.number))
}

// One round's pairs and unpaired findings. Each that's linked has its known barrier's id.
pub fn of_round(db: State, lead: Staff, opened: OpenedRound) -> List<Problem> {
  grouped(found_in(db, lead, opened))
}

fn known_from(db: State, lead: Staff, rounds: [OpenedRound]) -> List<Problem> {
  merged = rounds.filter(it => db.merge_stage(it.id).is_merged())
  found = merged.sorted_by(it => it.round.number).flat_map(it => found_in(db, lead, it))
  grouped(found).sorted_by(it => Int(it.combined.severity))
}

fn found_in(db: State, lead: Staff, opened: OpenedRound) -> List<Found> {
  found_by(db, lead, opened, :first) + found_by(db, lead, opened, :second)
}

fn found_by(db: State, lead: Staff, opened: OpenedRound, side: Side) -> List<Found> {
  author_id = opened.round.seat(side).auditor_id
  access.findings(db, User.of_staff(lead), opened.id, author_id).map(((key, finding)) => Found {
    id: key,
    round: opened.round.number,
    entry: Entry(side, key, finding),
    barrier_id: db.known_as(key),
  })
}

// The barriers come in the order of their first findings.
fn grouped(found: [Found]) -> List<Problem> {
  var groups = Map<FindingKey, List<Found>>()
  for it in found { groups.get_or_insert(it.barrier_id, []).push(it) }
  groups.map((id, findings) => Problem {
    id,
    names: findings.map(it => it.entry.side.finding_name_in(it.round, it.entry.number)).join(", "),
    combined: Combined(findings.map(it => it.entry.barrier)),
    findings,
  })
}
