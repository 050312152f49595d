// A round's two notebooks, side by side.
import server/backend { User }
import ../share/stage { Side }
import ./access { OpenedRound }
import ./notebook { Entry }
import ./state { Scope, State }
import ./summaries { RoundSummary }

// The lists are empty until both auditors have finished.
pub data Comparison {
  round: RoundSummary,
  section: Scope,
  is_lead: Bool,
  only_first: List<Entry>,
  only_second: List<Entry>,
}

export query of_round(user: User, db: State, round_id: Text) -> Comparison {
  opened = access.round(db, user, round_id)
  Comparison {
    round: RoundSummary(db, opened),
    section: opened.place(db).1.scope,
    is_lead: access.is_lead(user),
    only_first: entries(db, user, opened, :first),
    only_second: entries(db, user, opened, :second),
  }
}

fn entries(db: State, user: User, opened: OpenedRound, side: Side) -> List<Entry> {
  if not opened.round.is_revealed() { return [] }
  author_id = opened.round.seat(side).auditor_id
  access.findings(db, user, opened.id, author_id).map(it => Entry(side, it.0, it.1))
}
