// An auditor's own notebook. Nothing here depends on what the other auditor has found, so no answer
// or refusal can give that away.
import calls { Edit, Seen }
import server/backend { Now, User }
import server/private_rows { Private }
import ../share/barrier { Barrier }
import ../share/stage { Side }
import ./access
import ./state { Finding, Scope, State }
import ./summaries { RoundSummary }

// A finding as the page shows it.
pub data Entry { side: Side, key number: Int, barrier: Barrier }

pub fn Entry.new(side: Side, number: Int, finding: Finding) -> Entry {
  Entry { side, number, barrier: finding.barrier }
}

pub data Notebook { round: RoundSummary, audit: Scope, section: Scope, entries: List<Entry> }

export query mine(user: User, db: State, round_id: Text) -> Notebook {
  (opened, side) = access.notebook(db, user, round_id)
  (audit, section) = opened.place(db)
  entries = access.findings(db, user, round_id, user.id).map(it => Entry(side, it.0, it.1))
  Notebook { round: RoundSummary(db, opened), audit: audit.scope, section: section.scope, entries }
}

// Returns the new finding's number.
export mutation add(user: User, edit db: State, round_id: Text, barrier: Barrier) -> Int {
  access.check_can_write(db, user, round_id)
  number = (access.findings(db, user, round_id, user.id).last()?.0 else 0) + 1
  db.findings.insert((round_id, user.id, number), Private(user.id, Finding { barrier }))
  number
}

export mutation update(
  user: User,
  edit db: State,
  round_id: Text,
  number: Int,
  change: Edit<Barrier>,
) -> Barrier {
  access.check_can_write(db, user, round_id)
  var finding = access.finding(db, user, (round_id, user.id, number))
    else fail calls.not_found("That finding has been deleted.")
  finding.barrier = change.over(finding.barrier)
  db.findings.put((round_id, user.id, number), Private(user.id, finding))
  finding.barrier
}

export mutation delete(user: User, edit db: State, round_id: Text, seen: Seen<Entry>) {
  access.check_can_write(db, user, round_id)
  Entry { side, number, .. } = seen.value
  finding = access.finding(db, user, (round_id, user.id, number)) else return
  seen.check_unchanged(Entry(side, number, finding))
  db.findings.remove((round_id, user.id, number))
}

// `seen` has the numbers of the findings that she was shown, so a page that's behind can't hand in
// a notebook that she hasn't read.
export mutation finish(
  user: User,
  edit db: State,
  now: Now,
  round_id: Text,
  seen: Seen<List<Int>>,
) {
  (opened, side) = access.notebook(db, user, round_id)
  if not opened.round.is_open_to(user.id) { return }
  seen.check_unchanged(access.findings(db, user, round_id, user.id).map(it => it.0))
  db.rounds.put(round_id, opened.round.with_finish(side, now))
}

export mutation reopen(user: User, edit db: State, round_id: Text) {
  (opened, side) = access.notebook(db, user, round_id)
  if opened.round.is_revealed() {
    fail calls.invalid("You've both finished now, so your notebook can't be reopened.")
  }

  db.rounds.put(round_id, opened.round.with_finish(side, none))
}
