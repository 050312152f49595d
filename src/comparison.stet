// A round's two notebooks, side by side.
import server/backend { User }
import ../share/entry { Entry }
import ../share/stage { Side }
import ./access { OpenedRound }
import ./notebook
import ./pairing_lists { Match, PairingLists }
import ./state { Scope, State }
import ./summaries { RoundSummary }

// Each finding is in one of the three lists, which are empty until both auditors have finished.
pub data Comparison {
  round: RoundSummary,
  section: Scope,
  is_lead: Bool,
  matches: List<Match>,
  only_first: List<Entry>,
  only_second: List<Entry>,
}

export query of_round(user: User, db: State, round_id: Text) -> Comparison {
  claim succeeds == (db.rounds.row(round_id) is some(it) and access.may_see(user.id, user.role, it))
  claim if succeeds { result.round.id == round_id and result.round.is_true_of(db) }
  claim if succeeds and result.round.stage is :auditing {
    result.matches.is_empty() and result.only_first.is_empty() and result.only_second.is_empty()
  }

  // The matches are the saved pairs, and each finding is in a match or was found alone, but not
  // both.
  claim if succeeds and db.is_valid() and result.round.stage is not :auditing {
    result.matches.size == db.pairs.count_in(:under(round_id))
      and (every it in result.matches {
        db.pairs.row((round_id, it.first.number)) == it.second.number
      })
      and is_notebook(
        db,
        user,
        round_id,
        result.round.first.id,
        result.matches.map(it => it.first) + result.only_first,
      )
      and is_notebook(
        db,
        user,
        round_id,
        result.round.second.id,
        result.matches.map(it => it.second) + result.only_second,
      )
  }

  // The estimate is made from the lists that are shown beside it.
  claim if succeeds and db.is_valid() and result.round.tally is some(tally) {
    tally.matches == result.matches.size
      and tally.first == result.matches.size + result.only_first.size
      and tally.second == result.matches.size + result.only_second.size
  }

  opened = access.round(db, user, round_id)
  (firsts, seconds) = (entries(db, user, opened, :first), entries(db, user, opened, :second))
  pairs = opened.pairs(db)
  PairingLists { matches, only_first, only_second } = PairingLists(firsts, seconds, pairs)
  spec is_shown = db.is_valid() and opened.round.is_revealed()
  prove if is_shown { pairing_lists.do_pairs_fit(firsts, seconds, pairs) }
  spec all_firsts = matches.map(it => it.first) + only_first
  spec all_seconds = matches.map(it => it.second) + only_second
  prove if is_shown {
    all_firsts.size == firsts.size and all_seconds.size == seconds.size
  } by {
    pairing_lists.same_entries_same_size(all_firsts, firsts)
    pairing_lists.same_entries_same_size(all_seconds, seconds)
  }

  prove if is_shown {
    is_notebook(db, user, round_id, opened.round.first.auditor_id, all_firsts)
  }

  prove if is_shown {
    is_notebook(db, user, round_id, opened.round.second.auditor_id, all_seconds)
  }

  Comparison {
    round: RoundSummary(db, opened),
    section: opened.place(db).1.scope,
    is_lead: access.is_lead(user),
    matches,
    only_first,
    only_second,
  }
}

fn entries(db: State, user: User, opened: OpenedRound, side: Side) -> List<Entry> {
  claim if not opened.round.is_revealed() { result.is_empty() }
  claim if db.is_valid()
      and db.rounds.row(opened.id) == opened.round
      and opened.round.is_revealed()
      and access.may_see(user.id, user.role, opened.round) {
    is_notebook(db, user, opened.id, opened.round.seat(side).auditor_id, result)
  }

  if not opened.round.is_revealed() { return [] }
  author_id = opened.round.seat(side).auditor_id
  access.findings(db, user, opened.id, author_id).map(it => notebook.entry_of(side, it.0, it.1))
}

// Whether these are all of one author's findings in a round, with each there once.
spec fn is_notebook(db: State, user: User, round_id: Str, author_id: Str, listed: [Entry]) -> Bool {
  listed.all_distinct(it => it.number)
    and listed.size == db.findings.count_in(:under((round_id, author_id)))
    and (every it in listed {
      db.findings.row((round_id, author_id, it.number)) is not none
        and access.finding(db, user, (round_id, author_id, it.number))?.barrier == it.barrier
    })
    and (every number: Int {
      if db.findings.row((round_id, author_id, number)) is not none {
        any it in listed { it.number == number }
      }
    })
}
