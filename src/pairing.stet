// A lead pairs up the findings that describe the same problem.
import calls { Seen }
import server/backend { Now, Staff }
import ./access
import ./merging
import ./state { Round, State }

// The numbers of two findings, one in each notebook.
pub data Pair { first: Int, second: Int }

export mutation pair(lead: Staff, edit db: State, round_id: Text, chosen: Pair) {
  Pair { first, second } = chosen
  round = round_to_pair(db, lead, round_id)
  if not db.has_findings(round_id, round, first, second) {
    fail calls.not_found("There's no such finding.")
  }

  if db.pairs.get((round_id, first)) is some(taken) {
    if taken == second { return }  // Another lead has had the same thought.
    fail calls.invalid("A{first} is already paired with B{taken}.")
  }

  if db.pairs.count_by(it => it.second, (round_id, second)) > 0 {
    fail calls.invalid("B{second} is already paired with another finding.")
  }

  db.pairs.insert((round_id, first), second)
  drop_links(edit db, round_id, round, chosen)
}

// This names both findings, so a page that's behind can't undo a newer pair that has one of them.
export mutation unpair(lead: Staff, edit db: State, round_id: Text, chosen: Pair) {
  round = round_to_pair(db, lead, round_id)
  if db.pairs.get((round_id, chosen.first)) == chosen.second {
    db.pairs.remove((round_id, chosen.first))
    drop_links(edit db, round_id, round, chosen)
  }
}

// These findings are now in other barriers than the ones that a lead linked.
fn drop_links(edit db: State, round_id: Str, round: Round, changed: Pair) {
  db.links.remove((round_id, round.first.auditor_id, changed.first))
  db.links.remove((round_id, round.second.auditor_id, changed.second))
}

// The estimate rests on the pairs, so they have to be the ones that the lead was shown.
export mutation mark_done(
  lead: Staff,
  edit db: State,
  now: Now,
  round_id: Text,
  seen: Seen<List<Pair>>,
) {
  round = round_to_pair(db, lead, round_id)
  pairs = access.round_for_lead(db, lead, round_id).pairs(db)
  seen.check_unchanged(pairs.map((first, second) => Pair { first, second }))
  db.rounds.put(round_id, Round { ..round, paired_at: now })
}

// `seen` is the version of what `merging.status` said would be lost.
export mutation reopen(lead: Staff, edit db: State, round_id: Text, seen: Seen<Text>) {
  round = access.round_for_lead(db, lead, round_id).round
  merging.check_loss_seen(db, lead, round, seen)
  db.unmerge(round_id, round)
  db.rounds.put(round_id, Round { ..round, paired_at: none })
}

fn round_to_pair(db: State, lead: Staff, round_id: Str) -> Round {
  round = access.round_for_lead(db, lead, round_id).round
  match round.stage() {
    :auditing => fail calls.invalid("Findings can't be paired until both auditors have finished.")
    :pairing => round
    :done =>
      fail calls.invalid("This pairing is already marked as done. Reopen it to make a change.")
  }
}
