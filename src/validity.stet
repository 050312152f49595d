// What's true of the saved rows at all times, which the claims about counts and lists rest on.
// rules.stet proves that every change keeps it, and that the server won't start without it.
part of state

pub spec fn State.is_valid(self) -> Bool {
  @are_findings_owned()
    and @are_pairs_whole()
    and @are_pairs_apart()
    and @do_links_lead_back()
    and @are_links_apart()
}

pub proof fn new_state_is_valid() { claim State {}.is_valid() }

spec fn State.are_findings_owned(self) -> Bool {
  every key: FindingKey {
    if @findings.row(key) is some(stored) { stored.owner == key.1 }
  }
}

spec fn State.are_pairs_whole(self) -> Bool {
  every key: (Text, Int) {
    if @pairs.row(key) is some(second) {
      @rounds.row(key.0) is some(round)
        and round.first.finished_at is not none
        and round.second.finished_at is not none
        and @findings.row((key.0, round.first.auditor_id, key.1)) is not none
        and @findings.row((key.0, round.second.auditor_id, second)) is not none
    }
  }
}

spec fn State.are_pairs_apart(self) -> Bool {
  every one: (Text, Int) {
    every other: (Text, Int) {
      if one.0 == other.0 and @pairs.row(one) is some(second) and @pairs.row(other) == second {
        one == other
      }
    }
  }
}

spec fn State.do_links_lead_back(self) -> Bool {
  every key: FindingKey {
    if @links.row(key) is some(known) { known.0 != key.0 }
  }
}

spec fn State.are_links_apart(self) -> Bool {
  every one: FindingKey {
    every other: FindingKey {
      if one.0 == other.0 and @links.row(one) is some(known) and @links.row(other) == known {
        one == other
      }
    }
  }
}

// Walks every pair, so it's for a start, which can't rely on the rules having been kept before.
fn State.has_no_finding_paired_twice(self) -> Bool {
  claim if result { @are_pairs_apart() }

  rows = @pairs.all().to_list()
  Set.of(rows.map(((key, second)) => (key.0, second))).size == rows.size
}

fn State.has_no_barrier_linked_twice(self) -> Bool {
  claim if result { @are_links_apart() }

  rows = @links.all().to_list()
  Set.of(rows.map(((key, known)) => (key.0, known))).size == rows.size
}
