// What the saved rows say about a section's barriers, and which of its rounds are merged.
part of state

// The rounds of the same section that have lower numbers.
pub fn State.rounds_before(self, round: Round) -> List<(Text, Round)> {
  claim every (id, it) in result { @rounds.row(id) == it and comes_before(it, round) }
  claim every id: Text {
    if @rounds.row(id) is some(it) and comes_before(it, round) { result.has((id, it)) }
  }

  all = @rounds.all_with_key(it => it.section, round.section_id).to_list()
  all.filter(((_, it)) => it.number < round.number)
}

pub fn State.rounds_after(self, round: Round) -> List<(Text, Round)> {
  claim every (id, it) in result { @rounds.row(id) == it and comes_before(round, it) }
  claim every id: Text {
    if @rounds.row(id) is some(it) and comes_before(round, it) { result.has((id, it)) }
  }

  all = @rounds.all_with_key(it => it.section, round.section_id).to_list()
  all.filter(((_, it)) => it.number > round.number)
}

pub spec fn comes_before(one: Round, other: Round) -> Bool {
  one.section_id == other.section_id and one.number < other.number
}

pub fn State.merge_stage(self, round_id: Str) -> MergeStage {
  // The rules, the mutations and the results all go by this, so it needs claims of its own.
  claim (result is :unpaired) == (@rounds.row(round_id)?.paired_at is none)
  claim (result is :merged) == (result is not :unpaired and @merges.row(round_id) is not none)
  claim if result is :unneeded | :waiting and @rounds.row(round_id) is some(its) {
    (result is :unneeded) == @is_nothing_known_before(its)
  }

  round = @rounds.get(round_id) else return :unpaired
  if round.paired_at is none { return :unpaired }
  if @merges.has(round_id) { return :merged }
  if @rounds_before(round).all(((id, it)) => @found_nothing(id, it)) { :unneeded } else { :waiting }
}

spec fn State.is_nothing_known_before(self, round: Round) -> Bool {
  every id: Text {
    if @rounds.row(id) is some(it) and comes_before(it, round) {
      it.paired_at is not none
        and @findings.count_in(:under((id, it.first.auditor_id))) == 0
        and @findings.count_in(:under((id, it.second.auditor_id))) == 0
    }
  }
}

// Whether a round waits, and no earlier one is in its way.
pub fn State.can_merge(self, round_id: Str) -> Bool {
  // The rules and the mutations both call this, so it needs a claim of its own.
  claim result
    == (@merge_stage(round_id) is :waiting and every id: Text {
      if @rounds.row(id) is some(it)
          and @rounds.row(round_id) is some(its)
          and comes_before(it, its) {
        @merge_stage(id) is :unneeded | :merged
      }
    })

  round = @rounds.get(round_id) else return false
  @merge_stage(round_id) is :waiting
    and @rounds_before(round).all(((id, _)) => @merge_stage(id).is_merged())
}

// Whether a round's pairing is done, and neither of its auditors has a finding.
fn State.found_nothing(self, round_id: Str, round: Round) -> Bool {
  round.paired_at is not none
    and @findings.count_under((round_id, round.first.auditor_id)) == 0
    and @findings.count_under((round_id, round.second.auditor_id)) == 0
}

// A barrier goes by the key of its first finding. This gives the one in its own round that a
// finding is in, so both findings of a pair get the first auditor's.
pub fn State.barrier_of(self, key: FindingKey) -> FindingKey {
  claim @is_barrier_of(key, result)

  (round_id, author_id, number) = key
  if @rounds.get(round_id) is some(round)
      and author_id == round.second.auditor_id
      and @pairs.all_with_key(it => it.second, (round_id, number)).keys().first() is some(pair) {
    return (round_id, round.first.auditor_id, pair.1)
  }

  key
}

spec fn State.is_barrier_of(self, key: FindingKey, barrier: FindingKey) -> Bool {
  round = @rounds.row(key.0) else return barrier == key
  if key.1 != round.second.auditor_id { return barrier == key }
  if barrier == key {
    return every first: Int { @pairs.row((key.0, first)) != key.2 }
  }

  (barrier.0, barrier.1) == (key.0, round.first.auditor_id)
    and @pairs.row((key.0, barrier.2)) == key.2
}

// The known barrier that a finding is in, once its round is merged.
pub fn State.known_as(self, key: FindingKey) -> FindingKey {
  claim @is_known_as(key, result)

  barrier = @barrier_of(key)
  @links.get(barrier) else barrier
}

pub spec fn State.is_known_as(self, key: FindingKey, known: FindingKey) -> Bool {
  any barrier: FindingKey {
    @is_barrier_of(key, barrier) and known == (@links.row(barrier) else barrier)
  }
}

// Whether the first is one of a round's barriers, and the second was new in an earlier round of the
// same section.
pub fn State.can_link(self, barrier: FindingKey, known: FindingKey) -> Bool {
  // The rules and the mutation that links both call this, so it needs a claim of its own.
  claim if result {
    @rounds.row(known.0) is some(earlier)
      and @rounds.row(barrier.0) is some(later)
      and comes_before(earlier, later)
      and @links.row(known) is none
      and every it in [barrier, known] { @findings.row(it) is not none and @is_barrier_of(it, it) }
  }

  @is_earlier(known.0, barrier.0)
    and @is_barrier(barrier)
    and @is_barrier(known)
    and not @links.has(known)
}

// Whether both rounds are of one section and have been audited, and the first has the lower number.
fn State.is_earlier(self, one_id: Str, other_id: Str) -> Bool {
  (some(one), some(other)) = (@rounds.get(one_id), @rounds.get(other_id)) else return false
  one.section_id == other.section_id
    and one.number < other.number
    and one.is_revealed()
    and other.is_revealed()
}

// A replaced auditor's findings aren't barriers.
fn State.is_barrier(self, key: FindingKey) -> Bool {
  @rounds.get(key.0)?.side_of(key.1) is not none and @findings.has(key) and @barrier_of(key) == key
}

// How many of a round's barriers are linked to this known one.
pub fn State.links_to(self, round_id: Str, known: FindingKey) -> Int {
  @links.count_by(it => it.known, (round_id, known.0, known.1, known.2))
}

// The round keeps its own links. The later ones' may name barriers that are about to change.
pub fn State.unmerge(edit self, round_id: Str, round: Round) {
  claim every id: Text {
    @merges.row(id)
      == if id == round_id or @is_after(round, id) { none } else { old @merges.row(id) }
  }

  claim every key: FindingKey {
    @links.row(key) == if @is_after(round, key.0) { none } else { old @links.row(key) }
  }

  @merges.remove(round_id)
  later = @rounds_after(round)
  for at, (later_id, _) in later {
    invariant every id: Text {
      @merges.row(id)
        == if id == round_id or later[..at].any(it => it.0 == id) {
          none
        } else {
          old @merges.row(id)
        }
    }

    invariant every key: FindingKey {
      @links.row(key)
        == if later[..at].any(it => it.0 == key.0) { none } else { old @links.row(key) }
    }

    @merges.remove(later_id)
    _ = @links.remove_range(:under(later_id))
  }
}

spec fn State.is_after(self, round: Round, id: Str) -> Bool {
  @rounds.row(id) is some(it) and comes_before(round, it)
}
