// Who may see and do what. Queries and mutations get their rows from these functions, and don't
// test the user themselves. A function that takes `Staff` can only be reached by a lead.
import calls
import server/backend { Staff, User }
import server/private_rows { Private }
import server/store
import ../share/estimate { Tally }
import ../share/stage { MergeStage, Side }
import ./roles { Role }
import ./state { Audit, Finding, FindingKey, Round, Section, State }

pub fn is_lead(user: User) -> Bool { user.role >= Role.lead.rank() }

// A lead reads findings as any user does. The proofs can't see inside `of_staff`, so this checks
// it.
pub fn as_user(lead: Staff) -> User {
  claim result.id == lead.id and result.role >= 1

  user = User.of_staff(lead)
  if user.id != lead.id or not is_lead(user) { panic("a lead is still herself, and still a lead") }
  user
}

// ## Audits and sections
// Every lead works on all of them.

pub fn audit_ids(db: State, _lead: Staff) -> List<Text> { db.audits.all().reversed().keys() }

pub fn audit(db: State, _lead: Staff, id: Str) -> Audit {
  db.audits.get(id) else fail calls.not_found("There's no such audit. It may have been deleted.")
}

pub fn sections(db: State, _lead: Staff, audit_id: Str) -> List<(Text, Section)> {
  claim every (id, it) in result { db.sections.row(id) == it and it.audit_id == audit_id }
  claim every id: Text {
    if db.sections.row(id)?.audit_id == audit_id {
      any it in result { it.0 == id }
    }
  }

  claim result.all_distinct(it => it.0)

  db.sections.all_with_key(it => it.audit, audit_id).to_list()
}

pub fn section(db: State, _lead: Staff, id: Str) -> Section {
  db.sections.get(id)
    else fail calls.not_found("There's no such section. It may have been deleted.")
}

// ## Rounds
// A lead sees every round, and an auditor sees those that she's assigned to.

// A round that someone may see. Only this module can make one, so whatever takes one is past that
// check.
pub check OpenedRound {
  pub readonly id: Text,
  pub readonly round: Round,
  pub readonly viewer_id: Text,
}

// An auditor sees only the rounds that she's assigned to. A role of 1 or more is a lead's.
pub spec fn may_see(user_id: Str, role: Int, it: Round) -> Bool {
  role >= 1 or user_id == it.first.auditor_id or user_id == it.second.auditor_id
}

pub fn may_see_round(user_id: Str, role: Int, it: Round) -> Bool {
  claim result == may_see(user_id, role, it)

  role >= Role.lead.rank() or it.side_of(user_id) is not none
}

// A stranger can't tell a round that exists from one that doesn't.
pub fn round(db: State, user: User, id: Str) -> OpenedRound {
  claim succeeds == (db.rounds.row(id) is some(it) and may_see(user.id, user.role, it))
  claim if succeeds { result.id == id and db.rounds.row(id) == result.round }

  if db.rounds.get(id) is some(found) and may_see_round(user.id, user.role, found) {
    return OpenedRound { id, round: found, viewer_id: user.id }
  }

  fail calls.not_found("There's no such round, or you aren't assigned to it.")
}

pub fn round_for_lead(db: State, lead: Staff, id: Str) -> OpenedRound {
  found = db.rounds.get(id)
    else fail calls.not_found("There's no such round. It may have been called off.")
  OpenedRound { id, round: found, viewer_id: lead.id }
}

// Which rounds a screen shows.
pub type Among = own | round(id: Text) | section(id: Text) | audit(id: Text)

// Gives those of them that the user may see.
pub fn rounds_being_audited(db: State, user: User, among: Among) -> List<OpenedRound> {
  claim every it in result {
    db.rounds.row(it.id) == it.round and watches(db, user, among, it.id)
  }

  claim every id: Text {
    if watches(db, user, among, id) {
      any it in result { it.id == id }
    }
  }

  found = match among {
    :own => db.rounds.all_with_key(it => it.auditor, user.id).to_list()
    :round(id) => if db.rounds.get(id) is some(it) { [(id, it)] } else { [] }
    :section(id) => db.rounds.all_with_key(it => it.under_way, id).to_list()
    :audit(id) => under_way_in_audit(db, id)
  }

  prove every id: Text {
    if watches(db, user, among, id) and db.rounds.row(id) is some(it) { found.has((id, it)) }
  }

  shown = found.filter(((_, it)) => not it.is_revealed() and may_see_round(user.id, user.role, it))
  shown.map(((id, it)) => OpenedRound { id, round: it, viewer_id: user.id })
}

fn under_way_in_audit(db: State, audit_id: Str) -> List<(Text, Round)> {
  claim every (id, it) in result {
    db.rounds.row(id) == it and db.sections.row(it.section_id)?.audit_id == audit_id
  }

  claim every id: Text {
    if db.rounds.row(id) is some(it)
        and it.paired_at is none
        and db.sections.row(it.section_id)?.audit_id == audit_id {
      result.has((id, it))
    }
  }

  under_way = db.rounds.all_by(it => it.under_way).to_list()
  under_way.filter(((_, it)) => db.sections.get(it.section_id)?.audit_id == audit_id)
}

pub spec fn watches(db: State, user: User, among: Among, round_id: Str) -> Bool {
  it = db.rounds.row(round_id) else return false
  may_see(user.id, user.role, it)
    and (it.first.finished_at is none or it.second.finished_at is none)
    and match among {
      :own => user.id == it.first.auditor_id or user.id == it.second.auditor_id
      :round(id) => round_id == id
      :section(id) => it.section_id == id
      :audit(id) => db.sections.row(it.section_id)?.audit_id == id
    }
}

// The rounds that a lead could pair now. An auditor gets none.
pub fn rounds_to_pair(db: State, user: User) -> List<OpenedRound> {
  claim succeeds and (user.role >= 1 or result.is_empty())

  if not is_lead(user) { return [] }
  found = db.rounds.all().to_list().filter(((_, it)) => it.stage() is :pairing)
  found.map(((id, it)) => OpenedRound { id, round: it, viewer_id: user.id })
}

// The paired rounds that wait to be merged. An auditor gets none.
pub fn rounds_to_merge(db: State, user: User) -> List<OpenedRound> {
  claim succeeds and (user.role >= 1 or result.is_empty())
  claim every it in result { db.rounds.row(it.id) == it.round }

  if not is_lead(user) { return [] }

  // Most rounds are their section's first, which never waits.
  later = db.rounds.all().to_list().filter(((_, it)) => it.number > 1)
  opened = later.map(((id, it)) => OpenedRound { id, round: it, viewer_id: user.id })
  with_stages(db, opened).filter(it => it.1 is :waiting).map(it => it.0)
}

// This is for secrecy.stet, which proves that a hidden finding changes no list of rounds. Its proof
// can follow a `map` that reads `db`, but not a `filter` that does, so callers filter these pairs.
pub fn with_stages(db: State, rounds: [OpenedRound]) -> List<(OpenedRound, MergeStage)> {
  rounds.map(it => (it, db.merge_stage(it.id)))
}

// Gives the newest first.
pub fn own_rounds(db: State, user: User) -> List<OpenedRound> {
  own = db.rounds.all_with_key(it => it.auditor, user.id).reversed().to_list()
  own.map(((id, it)) => OpenedRound { id, round: it, viewer_id: user.id })
}

// Gives the newest first.
pub fn rounds_of(db: State, lead: Staff, section_id: Str) -> List<OpenedRound> {
  claim every it in result {
    db.rounds.row(it.id) == it.round and it.round.section_id == section_id
  }

  claim every id: Text {
    if db.rounds.row(id)?.section_id == section_id {
      any it in result { it.id == id }
    }
  }

  found = db.rounds.all_with_key(it => it.section, section_id).reversed().to_list()
  found.map(((id, it)) => OpenedRound { id, round: it, viewer_id: lead.id })
}

// Whoever sees a round also sees the audit and the section that it's in.
pub fn OpenedRound.place(self, db: State) -> (Audit, Section) {
  section = db.sections.get(@round.section_id) else panic("a round's section exists")
  audit = db.audits.get(section.audit_id) else panic("a section's audit exists")
  (audit, section)
}

// Maps each paired finding of the first auditor's to the second's, by their numbers.
pub fn OpenedRound.pairs(self, db: State) -> Map<Int, Int> {
  claim every first: Int { result.get(first) == db.pairs.row((@id, first)) }
  claim result.size == db.pairs.count_in(:under(@id))

  keys = db.pairs.keys_in(:under(@id))
  prove keys.all_distinct(key => key.1)
  Map.of(keys, key => (key.1, db.pairs.get(key) else panic("it was just listed")))
}

// Even a count of findings is secret until both have finished, and the number of matches means
// nothing until the pairing is done.
pub fn OpenedRound.tally(self, db: State) -> Tally? {
  claim (result is none) == (@round.stage() is not :done)

  // It counts the findings of the two who are seated, and so not those of anyone who was replaced.
  claim if result is some(it) {
    it.first == db.findings.count_in(:under((@id, @round.first.auditor_id)))
      and it.second == db.findings.count_in(:under((@id, @round.second.auditor_id)))
      and it.matches == db.pairs.count_in(:under(@id))
  }

  if @round.stage() is not :done { return none }
  Tally {
    first: db.findings.count_under((@id, @round.first.auditor_id)),
    second: db.findings.count_under((@id, @round.second.auditor_id)),
    matches: db.pairs.count_under(@id),
  }
}

// Whether this round's pairing is done, and these are its counts.
pub spec fn is_result_of(db: State, round_id: Str, tally: Tally) -> Bool {
  it = db.rounds.row(round_id) else return false
  it.paired_at is not none
    and tally.first == db.findings.count_in(:under((round_id, it.first.auditor_id)))
    and tally.second == db.findings.count_in(:under((round_id, it.second.auditor_id)))
    and tally.matches == db.pairs.count_in(:under(round_id))
}

// ## Findings

// The round whose notebook the user asks for, and which of its auditors she is.
pub fn notebook(db: State, user: User, round_id: Str) -> (OpenedRound, Side) {
  opened = round(db, user, round_id)
  side = opened.round.side_of(user.id)
    else fail calls.forbidden("Only a round's two auditors have notebooks in it.")
  (opened, side)
}

pub fn check_can_write(db: State, user: User, round_id: Str) {
  (opened, _) = notebook(db, user, round_id)
  if not opened.round.is_open_to(user.id) {
    fail calls.invalid("You've finished this notebook, so it can't be changed.")
  }
}

pub fn finding_to_change(db: State, user: User, round_id: Str, number: Int) -> Finding {
  check_can_write(db, user, round_id)
  finding(db, user, (round_id, user.id, number))
    else fail calls.not_found("That finding has been deleted.")
}

// This is the only way to look inside a finding, as main.stet claims. It returns none unless the
// user may see it.
pub fn finding(db: State, user: User, key: FindingKey) -> Finding? {
  claim (result is not none) == may_read(db, user, key)

  // Until both have finished, a finding is shown to nobody but its author, whatever their role.
  claim if db.rounds.row(key.0) is some(it)
      and (it.first.finished_at is none or it.second.finished_at is none)
      and result is not none {
    db.findings.row(key)?.owner == user.id
  }

  // Whoever is shown a finding may see its round.
  claim if result is not none {
    db.rounds.row(key.0) is some(it) and may_see(user.id, user.role, it)
  }

  // A row takes longer to fetch than a gap, so a refusal that came after that would count them.
  claim before store.Table<FindingKey, Private<Finding>>.get(_, fetched) {
    may_open_notebook(db, user, fetched.0, fetched.1)
  }

  (round_id, author_id, _) = key
  its_round = try db.rounds.get(round_id)
  if its_round.side_of(author_id) is none { return none }
  is_shared = its_round.is_revealed() and may_see_round(user.id, user.role, its_round)
  if author_id != user.id and not is_shared { return none }
  stored = try db.findings.get(key)
  stored.read(private_rows.read_as(author_id))
}

spec fn may_read(db: State, user: User, key: FindingKey) -> Bool {
  db.findings.row(key)?.owner == key.1 and may_open_notebook(db, user, key.0, key.1)
}

// Its author can read a notebook, unless she has been replaced, when nobody can. Once she and the
// other auditor have both finished, so can that auditor and the leads.
spec fn may_open_notebook(db: State, user: User, round_id: Str, author: Str) -> Bool {
  Round { first, second, .. } = db.rounds.row(round_id) else return false
  if author != first.auditor_id and author != second.auditor_id { return false }
  if author == user.id { return true }
  first.finished_at is not none
    and second.finished_at is not none
    and (user.role >= 1 or user.id == first.auditor_id or user.id == second.auditor_id)
}

// The findings in one notebook that the user may see, in the order of their numbers.
pub fn findings(
  db: State,
  user: User,
  round_id: Str,
  author_id: Str,
) -> List<(FindingKey, Finding)> {
  claim every (key, found) in result {
    key.0 == round_id
      and key.1 == author_id
      and may_read(db, user, key)
      and finding(db, user, key) == found
  }

  claim every number: Int {
    if may_read(db, user, (round_id, author_id, number)) {
      any it in result { it.0.2 == number }
    }
  }

  claim result.strictly_sorted((one, other) => one.0.2 < other.0.2)
  claim if may_read_all(db, user, round_id, author_id) {
    result.size == db.findings.count_in(:under((round_id, author_id)))
  }

  keys = notebook_keys(db, round_id, author_id)
  var shown = List<(FindingKey, Finding)>()
  for at, key in keys {
    invariant every (it, found) in shown {
      keys[..at].has(it) and may_read(db, user, it) and finding(db, user, it) == found
    }

    invariant every i in 0..at {
      if may_read(db, user, keys[i]) {
        any it in shown { it.0 == keys[i] }
      }
    }

    invariant if may_read_all(db, user, round_id, author_id) { shown.size == at }

    if finding(db, user, key) is some(found) { shown.push((key, found)) }
  }

  shown
}

pub spec fn may_read_all(db: State, user: User, round_id: Str, author_id: Str) -> Bool {
  every key: FindingKey {
    if key.0 == round_id and key.1 == author_id and db.findings.row(key) is not none {
      may_read(db, user, key)
    }
  }
}

fn notebook_keys(db: State, round_id: Str, author_id: Str) -> List<FindingKey> {
  claim every key in result {
    key.0 == round_id and key.1 == author_id and db.findings.row(key) is not none
  }

  claim every key: FindingKey {
    if key.0 == round_id and key.1 == author_id and db.findings.row(key) is not none {
      result.has(key)
    }
  }

  claim result.strictly_sorted((one, other) => one.2 < other.2)
  claim result.size == db.findings.count_in(:under((round_id, author_id)))

  db.findings.keys_in(:under((round_id, author_id)))
}
