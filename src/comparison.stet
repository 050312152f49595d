// A round's two notebooks, side by side.
import server/backend { User }
import ../share/stage { Side }
import ./access { OpenedRound }
import ./notebook { Entry }
import ./state { Scope, State }
import ./summaries { RoundSummary }

// Two findings that describe the same problem.
pub data Match { first: Entry, second: Entry }

// Each finding is in one of the three lists, which are empty until both auditors have finished.
pub data Comparison {
  round: RoundSummary,
  section: Scope,
  is_lead: Bool,
  matches: List<Match>,
  only_first: List<Entry>,
  only_second: List<Entry>,
}

export query of_round(user: User, db: State, round_id: Text) -> Comparison {
  claim succeeds == (db.rounds.row(round_id) is some(it) and access.may_see(user.id, user.role, it))

  opened = access.round(db, user, round_id)
  (firsts, seconds) = (entries(db, user, opened, :first), entries(db, user, opened, :second))
  pairs = opened.pairs(db)
  paired_seconds = Set.of(pairs.values())
  Comparison {
    round: RoundSummary(db, opened),
    section: opened.place(db).1.scope,
    is_lead: access.is_lead(user),
    matches: firsts.filter_map(first => {
      number = try pairs.get(first.number)
      Match { first, second: try seconds.first_where(it => it.number == number) }
    }),
    only_first: firsts.filter(it => not pairs.has(it.number)),
    only_second: seconds.filter(it => not paired_seconds.has(it.number)),
  }
}

fn entries(db: State, user: User, opened: OpenedRound, side: Side) -> List<Entry> {
  claim if not opened.round.is_revealed() { result.is_empty() }
  claim if db.is_valid()
      and db.rounds.row(opened.id) == opened.round
      and opened.round.is_revealed()
      and access.may_see(user.id, user.role, opened.round) {
    is_notebook(db, opened.id, opened.round.seat(side).auditor_id, result)
  }

  if not opened.round.is_revealed() { return [] }
  author_id = opened.round.seat(side).auditor_id
  access.findings(db, user, opened.id, author_id).map(it => Entry(side, it.0, it.1))
}

// Whether these are all of one author's findings in a round, with each there once.
spec fn is_notebook(db: State, round_id: Str, author_id: Str, listed: [Entry]) -> Bool {
  listed.all_distinct(it => it.number)
    and listed.size == db.findings.count_in(:under((round_id, author_id)))
    and (every it in listed {
      db.findings.row((round_id, author_id, it.number)) is not none
    })
    and (every number: Int {
      if db.findings.row((round_id, author_id, number)) is not none {
        any it in listed { it.number == number }
      }
    })
}
