// Proves that no query's reply, or refusal, depends on a finding that's hidden from its caller. So
// nobody can tell what it says, or whether it's there, and so can't count them. Nor does an
// auditor's reply depend on what's linked or merged. And only the query that's about it depends on
// when anyone last worked, so no result or ranking does. Nothing calls this.
part proofs/secrecy

import calls { CallError }
import error
import server/backend { Now, Staff, User }
import ../share/stage { Side }
import ./access { Among, OpenedRound }
import ./activity { RoundActivity }
import ./audits { Overview, Progress }
import ./barriers
import ./comparison { Comparison }
import ./merging { Merging, MergingLists, Status }
import ./notebook { Notebook }
import ./rounds { Work }
import ./sections { SectionPage }
import ./standings { Look }
import ./state { Finding, FindingKey, Round, State }
import ./summaries { RoundSummary }

// Every query that reaches findings, with its arguments. Add a case for each new one.
pub type Query =
  | my_work
  | activity(Now, Among)
  | notebook(round_id: Text)
  | comparison(round_id: Text)
  | screenshot(FindingKey)
  | audits
  | overview(audit_id: Text)
  | section(id: Text)
  | merging(round_id: Text)
  | merge_status(round_id: Text)

type Reply =
  | work(Work)
  | activity(Map<Text, RoundActivity>)
  | notebook(Notebook)
  | comparison(Comparison)
  | finding(Finding?)
  | audits(List<Overview>)
  | overview(Overview)
  | section(SectionPage)
  | merging(Merging)
  | merge_status(Status)
  | refused(CallError)
  | failed(error.Error)

// `user` and `lead` are the same caller. Only a lead's queries look at `lead`.
fn reply_to(db: State, user: User, lead: Staff, query: Query) -> Reply {
  answer(db, user, lead, query) catch failure {
    match failure {
      CallError(it) => :refused(it)
      error.Error(it) => :failed(it)
    }
  }
}

fn answer(db: State, user: User, lead: Staff, query: Query) -> Reply {
  match query {
    :my_work => :work(rounds.my_work(user, db))
    :activity(now, among) => :activity(activity.current(user, db, now, among))
    :notebook(id) => :notebook(notebook.mine(user, db, id))
    :comparison(id) => :comparison(comparison.of_round(user, db, id))
    :screenshot(key) => :finding(access.finding(db, user, key))
    :audits => :audits(audits.list(lead, db))
    :overview(id) => :overview(audits.overview(lead, db, id))
    :section(id) => :section(sections.one(lead, db, id))
    :merging(id) => :merging(merging.of_round(lead, db, id))
    :merge_status(id) => :merge_status(merging.status(lead, db, id))
  }
}

// A finding is hidden from all but its author until both have finished, and then from all but the
// two auditors and the leads. A replaced auditor's is hidden from everyone. This calls nothing in
// access.stet, or a slip there would change the rule along with the code.
spec fn is_hidden(db: State, user_id: Str, role: Int, key: FindingKey) -> Bool {
  (round_id, author_id, _) = key
  Round { first, second, .. } = db.rounds.row(round_id) else return true
  if author_id != first.auditor_id and author_id != second.auditor_id { return true }
  if author_id == user_id { return false }
  first.finished_at is none
    or second.finished_at is none
    or (role < 1 and user_id != first.auditor_id and user_id != second.auditor_id)
}

// Whether `b` is `a` after a finding that's hidden from the user was added, changed or deleted.
// They may also differ in any way in when people last worked, and if she isn't a lead, in what's
// linked and merged.
spec fn differ_in_secret(a: State, b: State, user_id: Str, role: Int, key: FindingKey) -> Bool {
  a.is_valid()
    and b.is_valid()
    and is_hidden(a, user_id, role, key)
    and b.findings.differs_only_at(a.findings, key)
    and identical(b, State {
      ..a,
      findings: b.findings,
      highest_deleted: b.highest_deleted,
      links: b.links,
      merges: b.merges,
      last_work: b.last_work,
    })
    and (role < 1 or (identical(b.links, a.links) and identical(b.merges, a.merges)))
}

// Only a lead gets as far as running one of the leads' queries.
spec fn role_behind(query: Query, user: User) -> Int {
  if query is :audits | :overview(_) | :section(_) | :merging(_) | :merge_status(_) {
    1
  } else {
    user.role
  }
}

pub proof fn hidden_finding_changes_no_reply(
  a: State,
  b: State,
  user: User,
  lead: Staff,
  key: FindingKey,
  query: Query,
) {
  require user.id == lead.id, differ_in_secret(a, b, user.id, role_behind(query, user), key)
  require query is not :activity(_, _) or identical(b.last_work, a.last_work)

  claim if reply_to(a, user, lead, query) returns x and reply_to(b, user, lead, query) returns y {
    identical(x, y)
  }

  match query {
    :my_work => same_work(a, b, user, key)
    :activity(now, among) => same_activity(a, b, user, key, now, among)
    :notebook(id) => same_notebook(a, b, user, key, id)
    :comparison(id) => same_comparison(a, b, user, key, id)
    :screenshot(asked) => same_finding(a, b, user, key, asked)
    :audits => same_audits(a, b, lead, key)
    :overview(id) => same_overview(a, b, lead, key, id)
    :section(id) => same_section(a, b, lead, key, id)
    :merging(id) => same_merging(a, b, lead, key, id)
    :merge_status(id) => same_merge_status(a, b, lead, key, id)
  }
}
