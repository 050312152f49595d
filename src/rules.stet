// The rules that every change has to follow, whichever mutation or job makes it. A change that
// breaks one isn't saved, and each `proved require` shows that no mutation ever tries.
//
// `all_changes` gives each changed row's key, and its old and new values. The old one is none if
// the row was added, and the new one if it was removed.
part of state

pub State is saved_state.Stored {
  keeps_members = true
  keeps_jobs = true
  keeps_files = true
  staff_role = Role.lead.rank()  // An export that takes `Staff` is for leads and admins.

  fn rules(before: State, after: State, edit tx: saved_state.Tx) {
    // A new table won't compile until it's listed here. Give it a rule below.
    State {
      names,
      audits: _,
      sections: _,
      rounds: _,
      findings: _,
      pairs: _,
      highest_deleted: _,
      links: _,
      merges: _,
      last_work: _,
    } = after

    (user_id, is_lead) = (tx.user_id, tx.role >= Role.lead.rank())

    only_own_name = names.all_changes(before.names, (member_id, _, _) => member_id == user_id)
    tx.guard_rule("only a lead can set someone else's name", is_lead or only_own_name)

    kept_set_up = tx.keeps_rule(
      "only a lead sets up audits and sections, and assigns auditors",
      is_lead or has_same_set_up(before, after),
    )
    proved require kept_set_up

    kept_place = tx.keeps_rule(
      "a round keeps its section and its number",
      do_rounds_keep_their_place(before, after),
    )
    proved require kept_place

    kept_in_turn = tx.keeps_rule(
      "a section gets its next round only when its others are done",
      do_rounds_start_in_turn(before, after),
    )
    proved require kept_in_turn

    kept_findings = tx.keeps_rule(
      "only its author changes a finding, and only until she has finished",
      are_findings_changed_by_author(before, after, user_id, is_lead),
    )
    proved require kept_findings

    kept_numbers = tx.keeps_rule(
      "a deleted finding's number isn't given to another",
      are_numbers_used_once(before, after),
    )
    proved require kept_numbers

    kept_finishes = tx.keeps_rule(
      "only an auditor says whether she has finished, and then she isn't replaced",
      are_finishes_by(before, after, user_id),
    )
    proved require kept_finishes

    kept_last_work = tx.keeps_rule(
      "only an auditor's own work changes when she last worked",
      is_last_work_changed_by(before, after, user_id, tx.now),
    )
    proved require kept_last_work

    kept_work_apart = tx.keeps_rule(
      "changing a finding doesn't change when anyone last worked",
      is_last_work_apart_from_findings(before, after),
    )
    proved require kept_work_apart

    kept_final =
      tx.keeps_rule("once both have finished, that's final", stays_revealed(before, after))
    proved require kept_final

    kept_pairing = tx.keeps_rule(
      "only a lead pairs findings, from when both have finished until she says that it's done",
      is_paired_in_turn(before, after, is_lead),
    )
    proved require kept_pairing

    kept_merging = tx.keeps_rule(
      "only a lead merges rounds, in order, and a merged round's links are fixed",
      is_merged_in_turn(before, after, is_lead),
    )
    proved require kept_merging

    kept_reopening = tx.keeps_rule(
      "a round that's reopened isn't merged, and the later ones lose their links and merges",
      does_reopening_reach_later_rounds(before, after),
    )
    proved require kept_reopening

    kept_unlinked = tx.keeps_rule(
      "making or undoing a pair drops its findings' links",
      are_changed_pairs_unlinked(before, after),
    )
    proved require kept_unlinked
  }

  // These hold of all the rows, so a release also tests them on the rows that it starts with.
  fn invariants(before: State, after: State, edit checks: saved_state.Checks) {
    kept_parents =
      checks.keeps_rule("no row outlives what it belongs to", has_no_orphans(before, after))
    proved require kept_parents

    one_from_each = after.pairs.all_changes(before.pairs, (key, _, new_second) => {
      second = new_second else return true
      after.rounds.get(key.0) is some(round)
        and round.is_revealed()
        and after.has_findings(key.0, round, key.1, second)
    })

    kept_one_from_each = checks.keeps_rule("a pair has a finding from each notebook", one_from_each)
    proved require kept_one_from_each

    // The table's key already keeps each of the first auditor's findings to one pair.
    paired_once = after.pairs.all_changes(before.pairs, (key, _, new_second) => {
      second = new_second else return true
      after.pairs.count_by(it => it.second, (key.0, second)) <= 1
    })

    kept_paired_once = checks.keeps_rule("each finding pairs with at most one other", paired_once)
    proved require kept_paired_once

    starts_apart = before.pairs.size() > 0 or after.has_no_finding_paired_twice()
    checks.guard_rule("no finding starts out in two pairs", starts_apart)

    kept_merges_whole = checks.keeps_rule(
      "merges and links are of audited rounds, and a link leads to an earlier one of its section",
      are_merges_whole(before, after),
    )
    proved require kept_merges_whole

    linked_once = after.links.all_changes(before.links, (key, _, new_known) => {
      known = new_known else return true
      after.links_to(key.0, known) <= 1
    })

    kept_linked_once = checks.keeps_rule("a round's links are one to one", linked_once)
    proved require kept_linked_once

    links_start_apart = before.links.size() > 0 or after.has_no_barrier_linked_twice()
    checks.guard_rule("no known barrier starts out with two links from a round", links_start_apart)

    in_own_notebook = after.findings.all_changes(before.findings, (key, _, new_finding) => {
      new_finding is none or new_finding?.owner == key.1
    })

    kept_in_own_notebook =
      checks.keeps_rule("a finding is in its author's notebook", in_own_notebook)
    proved require kept_in_own_notebook

    proved require if before.is_valid() and checks.have_passed() { after.is_valid() }
  }
}

fn has_same_set_up(before: State, after: State) -> Bool {
  after.audits.all_changes(before.audits, (_, _, _) => false)
    and after.sections.all_changes(before.sections, (_, _, _) => false)
    and after.rounds.all_changes(before.rounds, (_, old_round, new_round) => {
      old_round?.first.auditor_id == new_round?.first.auditor_id
        and old_round?.second.auditor_id == new_round?.second.auditor_id
        and old_round?.section_id == new_round?.section_id
    })
}

fn do_rounds_keep_their_place(before: State, after: State) -> Bool {
  after.rounds.all_changes(before.rounds, (_, old_round, new_round) => {
    (some(earlier), some(round)) = (old_round, new_round) else return true
    round.section_id == earlier.section_id and round.number == earlier.number
  })
}

fn do_rounds_start_in_turn(before: State, after: State) -> Bool {
  after.rounds.all_changes(before.rounds, (_, old_round, new_round) => {
    (none, some(round)) = (old_round, new_round) else return true
    round.number == before.rounds.count_by(it => it.section, round.section_id) + 1
      and before.rounds.count_by(it => it.under_way, round.section_id) == 0
      and after.rounds.count_by(it => it.under_way, round.section_id) == 1
  })
}

fn are_findings_changed_by_author(
  before: State,
  after: State,
  user_id: Str,
  is_lead: Bool,
) -> Bool {
  after.findings.all_changes(before.findings, (key, _, new_finding) => {
    is_called_off = is_lead and new_finding is none and not after.rounds.has(key.0)
    is_her_own = key.1 == user_id and (new_finding is none or new_finding?.owner == user_id)
    is_called_off
      or (is_her_own and before.rounds.get(key.0) is some(it) and it.is_open_to(user_id))
  })
}

// A call names a finding by its number, and may arrive long after it was sent. So every delete is
// recorded for as long as the round lasts, and a new finding's number is above that record.
fn are_numbers_used_once(before: State, after: State) -> Bool {
  after.findings.all_changes(before.findings, (key, old_finding, new_finding) => {
    (round_id, author_id, number) = key
    if old_finding is none {
      return number > before.highest_deleted_from(round_id, author_id)
    }

    new_finding is not none
      or not after.rounds.has(round_id)
      or number <= after.highest_deleted_from(round_id, author_id)
  })
    and after.highest_deleted.all_changes(
      before.highest_deleted,
      (key, old_highest, new_highest) => {
        not after.rounds.has(key.0) or (old_highest else 0) <= (new_highest else 0)
      },
    )
}

fn are_finishes_by(before: State, after: State, user_id: Str) -> Bool {
  after.rounds.all_changes(before.rounds, (_, old_round, new_round) => {
    round = new_round else return true
    is_finish_by(user_id, old_round?.first, round.first)
      and is_finish_by(user_id, old_round?.second, round.second)
  })
}

// An auditor starts unfinished, and from then on only she can change that. Replacing one who has
// finished would take that back for her.
fn is_finish_by(user_id: Str, old_seat: Seat?, new_seat: Seat) -> Bool {
  if old_seat?.auditor_id != new_seat.auditor_id {
    return old_seat?.finished_at is none and new_seat.finished_at is none
  }

  old_seat == new_seat or new_seat.auditor_id == user_id
}

// A change of seats counts too, since it can change what having no row means.
fn is_last_work_changed_by(before: State, after: State, user_id: Str, now: Moment) -> Bool {
  after.last_work.all_changes(before.last_work, (key, _, new_work) => {
    round = after.rounds.get(key.0) else return true
    has_same_last_work(before, after, key.0, key.1)
      or (key.1 == user_id
        and round.is_open_to(user_id)
        and is_later_work(before.last_work_of(key.0, key.1), new_work, now))
  })
    and after.rounds.all_changes(before.rounds, (id, old_round, new_round) => {
      round = new_round else return true
      is_seat_change_neutral(before, after, id, old_round?.first, round.first)
        and is_seat_change_neutral(before, after, id, old_round?.second, round.second)
    })
}

// Work may be reported late, but never replaces later work, and is never in the future. A time
// that's ahead of the clock, because that was set back, may come back as far as the present.
fn is_later_work(old_work: LastWork, new_work: LastWork?, now: Moment) -> Bool {
  some(:at(worked)) = new_work else return false
  worked <= now and (old_work is not :at(earlier) or min(earlier, now) <= worked)
}

fn is_seat_change_neutral(
  before: State,
  after: State,
  round_id: Str,
  old_seat: Seat?,
  new_seat: Seat,
) -> Bool {
  old_seat?.auditor_id == new_seat.auditor_id
    or (has_same_last_work(before, after, round_id, new_seat.auditor_id)
      and (old_seat is not some(leaver)
        or has_same_last_work(before, after, round_id, leaver.auditor_id)))
}

fn has_same_last_work(before: State, after: State, round_id: Str, auditor_id: Str) -> Bool {
  before.last_work_of(round_id, auditor_id) == after.last_work_of(round_id, auditor_id)
}

// Others are told when she last worked, so they could count the findings that moved it.
fn is_last_work_apart_from_findings(before: State, after: State) -> Bool {
  after.findings.all_changes(before.findings, (_, _, _) => false)
    or after.last_work.all_changes(before.last_work, (key, _, _) => not after.rounds.has(key.0))
}

fn stays_revealed(before: State, after: State) -> Bool {
  after.rounds.all_changes(before.rounds, (_, old_round, new_round) => {
    round = old_round else return true
    not round.is_revealed()
      or (new_round?.first == round.first and new_round?.second == round.second)
  })
}

fn is_paired_in_turn(before: State, after: State, is_lead: Bool) -> Bool {
  after.pairs.all_changes(before.pairs, (key, _, _) => {
    is_lead and before.rounds.get(key.0)?.stage() == :pairing
  })
    and after.rounds.all_changes(before.rounds, (_, old_round, new_round) => {
      is_lead or old_round?.paired_at == new_round?.paired_at
    })
}

fn is_merged_in_turn(before: State, after: State, is_lead: Bool) -> Bool {
  after.merges.all_changes(before.merges, (id, _, new_merge) => {
    is_lead and (new_merge is none or before.can_merge(id))
  })
    and after.links.all_changes(before.links, (key, _, new_known) => {
      known = new_known else return is_lead and not is_merged_by_lead(after, key.0)
      is_lead and before.can_merge(key.0) and before.can_link(key, known)
    })
}

fn is_merged_by_lead(db: State, round_id: Str) -> Bool {
  db.rounds.get(round_id)?.paired_at is not none and db.merges.has(round_id)
}

fn does_reopening_reach_later_rounds(before: State, after: State) -> Bool {
  after.rounds.all_changes(before.rounds, (id, old_round, new_round) => {
    old_round?.paired_at is none or new_round?.paired_at is not none or is_unmerged_from(after, id)
  })
    and after.merges.all_changes(
      before.merges,
      (id, _, new_merge) => new_merge is not none or is_unmerged_from(after, id),
    )
}

fn is_unmerged_from(db: State, round_id: Str) -> Bool {
  round = db.rounds.get(round_id) else return true
  not db.merges.has(round_id)
    and db.rounds_after(round)
      .all(((id, _)) => not db.merges.has(id) and db.links.count_under(id) == 0)
}

fn are_changed_pairs_unlinked(before: State, after: State) -> Bool {
  after.pairs.all_changes(before.pairs, (key, old_second, new_second) => {
    round = after.rounds.get(key.0) else return true
    not after.links.has((key.0, round.first.auditor_id, key.1))
      and not (old_second is some(second)
        and after.links.has((key.0, round.second.auditor_id, second)))
      and not (new_second is some(second)
        and after.links.has((key.0, round.second.auditor_id, second)))
  })
}

// A round that has been audited is never deleted, so these can't outlive theirs.
fn are_merges_whole(before: State, after: State) -> Bool {
  after.merges.all_changes(before.merges, (id, _, new_merge) => {
    new_merge is none or after.rounds.get(id)?.is_revealed() == true
  })
    and after.links.all_changes(before.links, (key, _, new_known) => {
      known = new_known else return true
      after.is_earlier(known.0, key.0)
    })
}

// A reference can be broken from either end: by saving the row that has it, or by removing the row
// that it names.
fn has_no_orphans(before: State, after: State) -> Bool {
  State { audits, sections, rounds, findings, highest_deleted, last_work, .. } = after
  sections.all_new_values(before.sections, section => section.audit_id, id => audits.has(id))
    and audits.all_changes(before.audits, (id, _, audit) => {
      audit is not none or sections.count_by(it => it.audit, id) == 0
    })
    and rounds.all_new_values(before.rounds, round => round.section_id, id => sections.has(id))
    and sections.all_changes(before.sections, (id, _, section) => {
      section is not none or rounds.count_by(it => it.section, id) == 0
    })
    and findings.all_changes(before.findings, (key, _, row) => row is none or rounds.has(key.0))
    and highest_deleted.all_changes(
      before.highest_deleted,
      (key, _, row) => row is none or rounds.has(key.0),
    )
    and last_work.all_changes(before.last_work, (key, _, row) => row is none or rounds.has(key.0))
    and rounds.all_changes(before.rounds, (id, _, round) => {
      round is not none
        or (findings.count_under(id) == 0
          and highest_deleted.count_under(id) == 0
          and last_work.count_under(id) == 0)
    })
}
