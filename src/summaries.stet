// What the page is told about a round, wherever one is shown.
import server/backend { Staff }
import ../share/estimate { Tally }
import ../share/stage { Side, Stage }
import ./access { OpenedRound }
import ./account
import ./state { State }

pub data Auditor { id: Text, side: Side, name: Text, finished_at: Moment?, is_you: Bool }

pub data RoundSummary {
  key id: Text,
  number: Int,
  section_id: Text,
  section_name: Text,
  audit_id: Text,
  audit_name: Text,
  stage: Stage,
  first: Auditor,
  second: Auditor,
  tally: Tally?,  // none until the pairing is done
}

pub fn RoundSummary.new(db: State, opened: OpenedRound) -> RoundSummary {
  claim result.id == opened.id
  claim if db.rounds.row(opened.id) == opened.round { result.is_true_of(db) }

  (audit, section) = opened.place(db)
  RoundSummary {
    id: opened.id,
    number: opened.round.number,
    section_id: opened.round.section_id,
    section_name: section.scope.name,
    audit_id: section.audit_id,
    audit_name: audit.scope.name,
    stage: opened.round.stage(),
    first: auditor(db, opened, :first),
    second: auditor(db, opened, :second),
    tally: opened.tally(db),
  }
}

// Gives the newest first.
pub fn of_section(db: State, lead: Staff, section_id: Str) -> List<RoundSummary> {
  claim every it in result { it.section_id == section_id and it.is_true_of(db) }
  claim every id: Text {
    if db.rounds.row(id)?.section_id == section_id {
      any it in result { it.id == id }
    }
  }

  access.rounds_of(db, lead, section_id).map(round => RoundSummary(db, round))
}

// Whether this agrees with the saved round that has its id.
pub spec fn RoundSummary.is_true_of(self, db: State) -> Bool {
  round = db.rounds.row(@id) else return false
  (@section_id, @number, @stage) == (round.section_id, round.number, round.stage())
    and (@first.id, @first.finished_at) == (round.first.auditor_id, round.first.finished_at)
    and (@second.id, @second.finished_at) == (round.second.auditor_id, round.second.finished_at)
    and if @tally is some(tally) {
      access.is_result_of(db, @id, tally)
    } else {
      round.paired_at is none
    }
}

fn auditor(db: State, opened: OpenedRound, side: Side) -> Auditor {
  seat = opened.round.seat(side)
  Auditor {
    id: seat.auditor_id,
    side,
    name: account.name_of(db, seat.auditor_id),
    finished_at: seat.finished_at,
    is_you: seat.auditor_id == opened.viewer_id,
  }
}
