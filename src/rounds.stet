// Assigning two auditors to a section.
import calls { Seen }
import server/backend { Staff, Tx, User }
import ./access
import ./account
import ./state { database, Round, Seat, State }
import ./summaries { RoundSummary }

// `own` has the rounds in which the user is an auditor, newest first.
pub data Work { own: List<RoundSummary>, to_pair: List<RoundSummary>, to_merge: List<RoundSummary> }

export query my_work(user: User, db: State) -> Work {
  // She's shown each round that she's assigned to, and no other unless she's a lead.
  claim succeeds and every shown in result.own { is_assigned(db, user, shown.id) }
  claim succeeds and every id: Text {
    if is_assigned(db, user, id) {
      any shown in result.own { shown.id == id }
    }
  }

  claim succeeds and (user.role >= 1 or result.to_pair.is_empty())
  claim succeeds and (user.role >= 1 or result.to_merge.is_empty())

  Work {
    own: access.own_rounds(db, user).map(round => RoundSummary(db, round)),
    to_pair: access.rounds_to_pair(db, user).map(round => RoundSummary(db, round)),
    to_merge: access.rounds_to_merge(db, user).map(round => RoundSummary(db, round)),
  }
}

spec fn is_assigned(db: State, user: User, round_id: Str) -> Bool {
  round = db.rounds.row(round_id) else return false
  user.id == round.first.auditor_id or user.id == round.second.auditor_id
}

// Someone whom a lead can assign. Two people can have one name, so the lead sees their address too.
// `knows_section` is whether they can read the findings of an earlier round.
pub data Candidate { key id: Text, name: Text, email: Text, knows_section: Bool }

export query candidates(lead: Staff, section_id: Text) -> List<Candidate> {
  db = database.state()
  earlier = access.rounds_of(db, lead, section_id).filter(it => it.round.is_revealed())
  database.members().list().items.filter(member => not member.disabled).map(member => Candidate {
    id: member.id,
    name: account.name_of(db, member.id),
    email: member.name,
    knows_section: earlier.any(it => access.may_see_round(member.id, member.role, it.round)),
  })
}

export mutation assign(
  lead: Staff,
  edit db: State,
  edit tx: Tx,
  section_id: Text,
  first_id: Text,
  second_id: Text,
) -> Text {
  _ = access.section(db, lead, section_id)
  if db.rounds.count_by(it => it.under_way, section_id) > 0 {
    fail calls.invalid("This section already has a round under way.")
  }

  check_can_sign_in(tx, first_id, "first_id")
  check_can_sign_in(tx, second_id, "second_id")
  if first_id == second_id {
    fail calls.invalid("Choose two different people.", field: "second_id")
  }

  id = tx.new_id()
  db.keep_last_work(id, first_id)
  db.keep_last_work(id, second_id)
  db.rounds.insert(id, Round {
    section_id,
    number: db.rounds.count_by(it => it.section, section_id) + 1,
    first: Seat { auditor_id: first_id },
    second: Seat { auditor_id: second_id },
  })

  id
}

// The leaver's findings stay saved, in case she's put back, but they aren't counted or shown.
export mutation replace_auditor(
  lead: Staff,
  edit db: State,
  edit tx: Tx,
  round_id: Text,
  leaver_id: Text,
  newcomer_id: Text,
) {
  var round = access.round_for_lead(db, lead, round_id).round
  if not round.is_open_to(leaver_id) {
    fail calls.invalid("That auditor has finished, or has already been replaced.")
  }

  check_can_sign_in(tx, newcomer_id, "newcomer_id")
  if round.side_of(newcomer_id) is not none {
    fail calls.invalid("Choose someone who isn't in this round already.", field: "newcomer_id")
  }

  db.keep_last_work(round_id, leaver_id)
  db.keep_last_work(round_id, newcomer_id)
  seat = Seat { auditor_id: newcomer_id }
  if round.first.auditor_id == leaver_id { round.first = seat } else { round.second = seat }
  db.rounds.put(round_id, round)
}

// Deletes a round with its findings, which nobody but their authors has seen.
export mutation call_off(lead: Staff, edit db: State, seen: Seen<RoundSummary>) {
  id = seen.value.id
  opened = access.round_for_lead(db, lead, id)
  if opened.round.is_revealed() {
    fail calls.invalid("Both auditors have finished, so this round can't be called off.")
  }

  seen.check_unchanged(RoundSummary(db, opened))
  _ = db.findings.remove_range(:under(id))
  _ = db.highest_deleted.remove_range(:under(id))
  _ = db.last_work.remove_range(:under(id))
  db.rounds.remove(id)
}

fn check_can_sign_in(tx: Tx, member_id: Str, field: Str) {
  if tx.members.get(member_id)?.disabled != false {
    fail calls.invalid("Choose someone who can sign in.", field: field)
  }
}
