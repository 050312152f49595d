// The steps of the proof that replies keep a secret, from single rows up to whole queries.
part of secrecy

proof fn same_finding(a: State, b: State, user: User, key: FindingKey, asked: FindingKey) {
  require differ_in_secret(a, b, user.id, user.role, key)

  claim if access.finding(a, user, asked) returns x and access.finding(b, user, asked) returns y {
    x == y
  }
}

proof fn same_findings(
  a: State,
  b: State,
  user: User,
  key: FindingKey,
  round_id: Str,
  author_id: Str,
) {
  require differ_in_secret(a, b, user.id, user.role, key)

  claim if access.findings(a, user, round_id, author_id) returns x
      and access.findings(b, user, round_id, author_id) returns y {
    x == y
  }

  if access.findings(a, user, round_id, author_id) returns x
      and access.findings(b, user, round_id, author_id) returns y {
    prove every asked: FindingKey {
      access.finding(a, user, asked) == access.finding(b, user, asked)
    } by {
      same_finding(a, b, user, key, asked)
    }

    prove every it in x { y.has(it) }
    prove every it in y { x.has(it) }
    same_members_sorted(x, y, (one, other) => one.0.2 < other.0.2)
  }
}

proof fn same_tally(
  a: State,
  b: State,
  user_id: Str,
  role: Int,
  key: FindingKey,
  opened: OpenedRound,
) {
  require differ_in_secret(a, b, user_id, role, key), a.rounds.row(opened.id) == opened.round
  require access.may_see(user_id, role, opened.round)

  claim if opened.tally(a) returns x and opened.tally(b) returns y { x == y }
}

proof fn same_summary(
  a: State,
  b: State,
  user_id: Str,
  role: Int,
  key: FindingKey,
  opened: OpenedRound,
) {
  require differ_in_secret(a, b, user_id, role, key), a.rounds.row(opened.id) == opened.round
  require access.may_see(user_id, role, opened.round)

  claim if RoundSummary(a, opened) returns x and RoundSummary(b, opened) returns y { x == y }

  same_tally(a, b, user_id, role, key, opened)
}

proof fn same_stages(a: State, b: State, user_id: Str, role: Int, key: FindingKey) {
  require differ_in_secret(a, b, user_id, role, key), role >= 1

  claim every id: Text {
    if a.merge_stage(id) returns x and b.merge_stage(id) returns y { x == y }
  }

  prove every id: Text {
    if a.rounds.row(id) is some(it) and it.paired_at is not none {
      a.findings.count_in(:under((id, it.first.auditor_id)))
          == b.findings.count_in(:under((id, it.first.auditor_id)))
        and a.findings.count_in(:under((id, it.second.auditor_id)))
          == b.findings.count_in(:under((id, it.second.auditor_id)))
    }
  }
}

proof fn same_rounds_to_merge(a: State, b: State, user: User, key: FindingKey) {
  require differ_in_secret(a, b, user.id, user.role, key)

  claim if access.rounds_to_merge(a, user) returns x and access.rounds_to_merge(b, user) returns y {
    x == y
  }

  if user.role >= 1 { same_stages(a, b, user.id, user.role, key) }
}

proof fn same_work(a: State, b: State, user: User, key: FindingKey) {
  require differ_in_secret(a, b, user.id, user.role, key)

  claim if rounds.my_work(user, a) returns x and rounds.my_work(user, b) returns y { x == y }

  if access.own_rounds(a, user) returns listed {
    prove every it in listed {
      if RoundSummary(a, it) returns x and RoundSummary(b, it) returns y { x == y }
    } by {
      same_summary(a, b, user.id, user.role, key, it)
    }
  }

  same_rounds_to_merge(a, b, user, key)
  if access.rounds_to_merge(a, user) returns listed {
    prove every it in listed {
      if RoundSummary(a, it) returns x and RoundSummary(b, it) returns y { x == y }
    } by {
      same_summary(a, b, user.id, user.role, key, it)
    }
  }

  if access.rounds_to_pair(a, user) returns listed {
    prove every it in listed {
      if RoundSummary(a, it) returns x and RoundSummary(b, it) returns y { x == y }
    } by {
      same_summary(a, b, user.id, user.role, key, it)
    }
  }
}

proof fn same_activity(a: State, b: State, user: User, key: FindingKey, now: Now, among: Among) {
  require differ_in_secret(a, b, user.id, user.role, key), identical(b.last_work, a.last_work)

  claim if activity.current(user, a, now, among) returns x
      and activity.current(user, b, now, among) returns y {
    identical(x, y)
  }
}

proof fn same_notebook(a: State, b: State, user: User, key: FindingKey, id: Text) {
  require differ_in_secret(a, b, user.id, user.role, key)

  claim if notebook.mine(user, a, id) returns x and notebook.mine(user, b, id) returns y { x == y }

  same_findings(a, b, user, key, id, user.id)
  if access.round(a, user, id) returns opened {
    same_summary(a, b, user.id, user.role, key, opened)
  }
}

proof fn same_comparison(a: State, b: State, user: User, key: FindingKey, id: Text) {
  require differ_in_secret(a, b, user.id, user.role, key)

  claim if comparison.of_round(user, a, id) returns x
      and comparison.of_round(user, b, id) returns y {
    x == y
  }

  if access.round(a, user, id) returns opened {
    same_summary(a, b, user.id, user.role, key, opened)
    same_findings(a, b, user, key, id, opened.round.first.auditor_id)
    same_findings(a, b, user, key, id, opened.round.second.auditor_id)
  }
}

proof fn same_rounds(a: State, b: State, lead: Staff, key: FindingKey, id: Str) {
  require differ_in_secret(a, b, lead.id, 1, key)

  claim if summaries.of_section(a, lead, id) returns x
      and summaries.of_section(b, lead, id) returns y {
    x == y
  }

  if access.rounds_of(a, lead, id) returns listed {
    prove every it in listed {
      if RoundSummary(a, it) returns x and RoundSummary(b, it) returns y { x == y }
    } by {
      same_summary(a, b, lead.id, 1, key, it)
    }
  }
}

proof fn same_looks(a: State, b: State, lead: Staff, key: FindingKey, id: Str) {
  require differ_in_secret(a, b, lead.id, 1, key)

  claim if standings.looks_at(a, lead, id) returns x and standings.looks_at(b, lead, id) returns y {
    x == y
  }

  same_rounds(a, b, lead, key, id)
  same_stages(a, b, lead.id, 1, key)
}

proof fn same_placed_in_notebook(
  a: State,
  b: State,
  lead: Staff,
  key: FindingKey,
  opened: OpenedRound,
  side: Side,
) {
  require differ_in_secret(a, b, lead.id, 1, key)

  claim if barriers.placed_in_notebook(a, lead, opened, side) returns x
      and barriers.placed_in_notebook(b, lead, opened, side) returns y {
    x == y
  }

  if access.as_user(lead) returns user {
    same_findings(a, b, user, key, opened.id, opened.round.seat(side).auditor_id)
  }
}

proof fn same_placed_in_rounds(
  a: State,
  b: State,
  lead: Staff,
  key: FindingKey,
  listed: [OpenedRound],
) {
  require differ_in_secret(a, b, lead.id, 1, key)

  claim if barriers.placed_in_rounds(a, lead, listed) returns x
      and barriers.placed_in_rounds(b, lead, listed) returns y {
    x == y
  }

  prove every it in listed {
    if barriers.placed_in_notebook(a, lead, it, :first) returns x
        and barriers.placed_in_notebook(b, lead, it, :first) returns y {
      x == y
    }
  } by {
    same_placed_in_notebook(a, b, lead, key, it, :first)
  }

  prove every it in listed {
    if barriers.placed_in_notebook(a, lead, it, :second) returns x
        and barriers.placed_in_notebook(b, lead, it, :second) returns y {
      x == y
    }
  } by {
    same_placed_in_notebook(a, b, lead, key, it, :second)
  }
}

proof fn same_merged_rounds(a: State, b: State, lead: Staff, key: FindingKey, id: Str) {
  require differ_in_secret(a, b, lead.id, 1, key)

  claim if barriers.merged_rounds(a, lead, id) returns x
      and barriers.merged_rounds(b, lead, id) returns y {
    x == y
  }

  same_stages(a, b, lead.id, 1, key)
}

proof fn same_known(a: State, b: State, lead: Staff, key: FindingKey, id: Str) {
  require differ_in_secret(a, b, lead.id, 1, key)

  claim if barriers.known(a, lead, id) returns x and barriers.known(b, lead, id) returns y {
    x == y
  }

  same_merged_rounds(a, b, lead, key, id)
  if barriers.merged_rounds(a, lead, id) returns listed {
    same_placed_in_rounds(a, b, lead, key, listed)
  }
}

proof fn same_known_before(a: State, b: State, lead: Staff, key: FindingKey, round: Round) {
  require differ_in_secret(a, b, lead.id, 1, key)

  claim if barriers.known_before(a, lead, round) returns x
      and barriers.known_before(b, lead, round) returns y {
    x == y
  }

  same_merged_rounds(a, b, lead, key, round.section_id)
  if barriers.merged_rounds(a, lead, round.section_id) returns listed {
    same_placed_in_rounds(a, b, lead, key, listed.filter(it => it.round.number < round.number))
  }
}

proof fn same_merging_lists(a: State, b: State, lead: Staff, key: FindingKey, opened: OpenedRound) {
  require differ_in_secret(a, b, lead.id, 1, key)

  claim if MergingLists(a, lead, opened) returns x and MergingLists(b, lead, opened) returns y {
    x == y
  }

  same_known_before(a, b, lead, key, opened.round)
  same_placed_in_rounds(a, b, lead, key, [opened])
}

proof fn same_merging(a: State, b: State, lead: Staff, key: FindingKey, id: Text) {
  require differ_in_secret(a, b, lead.id, 1, key)

  claim if merging.of_round(lead, a, id) returns x and merging.of_round(lead, b, id) returns y {
    x == y
  }

  same_stages(a, b, lead.id, 1, key)
  if access.round_for_lead(a, lead, id) returns opened {
    same_summary(a, b, lead.id, 1, key, opened)
    same_merging_lists(a, b, lead, key, opened)
    same_looks(a, b, lead, key, opened.round.section_id)
  }
}

proof fn same_merge_status(a: State, b: State, lead: Staff, key: FindingKey, id: Text) {
  require differ_in_secret(a, b, lead.id, 1, key)

  claim if merging.status(lead, a, id) returns x and merging.status(lead, b, id) returns y {
    x == y
  }

  same_stages(a, b, lead.id, 1, key)
  if access.round_for_lead(a, lead, id) returns opened {
    same_looks(a, b, lead, key, opened.round.section_id)
  }
}

proof fn same_section(a: State, b: State, lead: Staff, key: FindingKey, id: Text) {
  require differ_in_secret(a, b, lead.id, 1, key)

  claim if sections.one(lead, a, id) returns x and sections.one(lead, b, id) returns y { x == y }

  same_looks(a, b, lead, key, id)
  same_known(a, b, lead, key, id)
}

proof fn same_progress(a: State, b: State, lead: Staff, key: FindingKey, id: Str, name: Str) {
  require differ_in_secret(a, b, lead.id, 1, key)

  claim if Progress(a, lead, id, name) returns x and Progress(b, lead, id, name) returns y {
    x == y
  }

  same_looks(a, b, lead, key, id)
}

proof fn same_overview(a: State, b: State, lead: Staff, key: FindingKey, id: Text) {
  require differ_in_secret(a, b, lead.id, 1, key)

  claim if audits.overview(lead, a, id) returns x and audits.overview(lead, b, id) returns y {
    x == y
  }

  if access.sections(a, lead, id) returns listed {
    prove every it in listed {
      if Progress(a, lead, it.0, it.1.scope.name) returns x
          and Progress(b, lead, it.0, it.1.scope.name) returns y {
        x == y
      }
    } by {
      same_progress(a, b, lead, key, it.0, it.1.scope.name)
    }
  }
}

proof fn same_audits(a: State, b: State, lead: Staff, key: FindingKey) {
  require differ_in_secret(a, b, lead.id, 1, key)

  claim if audits.list(lead, a) returns x and audits.list(lead, b) returns y { x == y }

  if access.audit_ids(a, lead) returns listed {
    prove every it in listed {
      if audits.overview(lead, a, it) returns x and audits.overview(lead, b, it) returns y {
        x == y
      }
    } by {
      same_overview(a, b, lead, key, it)
    }
  }
}
