// An auditor's own notebook. Nothing here depends on what the other auditor has found, so no answer
// or refusal can give that away.
import calls { Edit, Seen }
import server/backend { Now, User }
import server/private_rows { Private }
import ../share/description { Description }
import ../share/entry { Entry, Picture }
import ../share/stage { Side }
import ./access
import ./state { Finding, FindingKey, Scope, State }
import ./summaries { RoundSummary }

pub fn entry_of(side: Side, key: FindingKey, finding: Finding) -> Entry {
  (round_id, author_id, number) = key
  screenshot =
    finding.screenshot.map(it => Picture { round_id, author_id, version: it.file.sha256 })
  Entry { side, number, barrier: finding.barrier, screenshot }
}

pub data Notebook { round: RoundSummary, audit: Scope, section: Scope, entries: List<Entry> }

export query mine(user: User, db: State, round_id: Text) -> Notebook {
  // Only a round's two auditors have notebooks in it, whatever anyone's role.
  claim succeeds
    == (db.rounds.row(round_id) is some(it)
      and (user.id == it.first.auditor_id or user.id == it.second.auditor_id))

  (opened, side) = access.notebook(db, user, round_id)
  (audit, section) = opened.place(db)
  entries = access.findings(db, user, round_id, user.id).map(it => entry_of(side, it.0, it.1))
  Notebook { round: RoundSummary(db, opened), audit: audit.scope, section: section.scope, entries }
}

fn own_numbers(db: State, user: User, round_id: Str) -> List<Int> {
  access.findings(db, user, round_id, user.id).map(((key, _)) => key.2)
}

// Returns the new finding's number.
export mutation add(user: User, edit db: State, round_id: Text, barrier: Description) -> Int {
  access.check_can_write(db, user, round_id)
  highest_kept = own_numbers(db, user, round_id).last() else 0
  number = max(highest_kept, db.highest_deleted_from(round_id, user.id)) + 1
  db.findings.insert((round_id, user.id, number), Private(user.id, Finding { barrier }))
  number
}

export mutation update(
  user: User,
  edit db: State,
  round_id: Text,
  number: Int,
  change: Edit<Description>,
) -> Description {
  var finding = access.finding_to_change(db, user, round_id, number)
  finding.barrier = change.over(finding.barrier)
  db.findings.put((round_id, user.id, number), Private(user.id, finding))
  finding.barrier
}

export mutation delete(user: User, edit db: State, round_id: Text, seen: Seen<Entry>) {
  access.check_can_write(db, user, round_id)
  key: FindingKey = (round_id, user.id, seen.value.number)
  finding = access.finding(db, user, key) else return
  seen.check_unchanged(entry_of(seen.value.side, key, finding))
  db.findings.remove(key)
  db.highest_deleted.put(
    (round_id, user.id),
    max(key.2, db.highest_deleted_from(round_id, user.id)),
  )
}

// Her page calls this when she opens or uses her notebook, whatever comes of that. The mutations
// above don't, since then the time that others are shown would give her findings away. A page
// that was loaded before reports had a time leaves out `at`, and means now.
export mutation note_work(
  user: User,
  edit db: State,
  now: Now,
  round_id: Text,
  at: Moment? = none,
) {
  run in background

  // Her time becomes that of the work, unless she has worked since, and is never in the future.
  claim if succeeds and (old db).rounds.row(round_id)?.is_open_to(user.id) == true {
    db.last_work_of(round_id, user.id) is :at(saved)
      and min(at else now, now) <= saved <= now
      and (saved <= (at else now)
        or ((old db).last_work_of(round_id, user.id) is :at(earlier) and saved <= earlier))
  }

  (opened, _) = access.notebook(db, user, round_id)
  if not opened.round.is_open_to(user.id) { return }
  var latest: Moment = at else now
  if db.last_work_of(round_id, user.id) is :at(earlier) { latest = max(latest, earlier) }
  db.last_work.put((round_id, user.id), :at(min(latest, now)))
}

// `seen` has the numbers of the findings that she was shown, so a page that's behind can't hand in
// a notebook that has gained or lost one since.
export mutation finish(
  user: User,
  edit db: State,
  now: Now,
  round_id: Text,
  seen: Seen<List<Int>>,
) {
  (opened, side) = access.notebook(db, user, round_id)
  if not opened.round.is_open_to(user.id) { return }
  seen.check_unchanged(own_numbers(db, user, round_id))
  db.rounds.put(round_id, opened.round.with_finish(side, now))
}

export mutation reopen(user: User, edit db: State, now: Now, round_id: Text) {
  (opened, side) = access.notebook(db, user, round_id)
  if opened.round.is_revealed() {
    fail calls.invalid("You've both finished now, so your notebook can't be reopened.")
  }

  db.rounds.put(round_id, opened.round.with_finish(side, none))
  db.last_work.put((round_id, user.id), :at(now))
}
