// What the saved rows say about a section's barriers, and which of its rounds are merged.
part of state

// The rounds of the same section that have lower numbers.
pub fn State.rounds_before(self, round: Round) -> List<(Text, Round)> {
  all = @rounds.all_with_key(it => it.section, round.section_id).to_list()
  all.filter(((_, it)) => it.number < round.number)
}

pub fn State.rounds_after(self, round: Round) -> List<(Text, Round)> {
  all = @rounds.all_with_key(it => it.section, round.section_id).to_list()
  all.filter(((_, it)) => it.number > round.number)
}

pub fn State.merge_stage(self, round_id: Str) -> MergeStage {
  round = @rounds.get(round_id) else return :unpaired
  if round.paired_at is none { return :unpaired }
  if @merges.has(round_id) { return :merged }
  if @rounds_before(round).all(((id, it)) => @found_nothing(id, it)) { :unneeded } else { :waiting }
}

// Whether a round waits, and no earlier one is in its way.
pub fn State.can_merge(self, round_id: Str) -> Bool {
  round = @rounds.get(round_id) else return false
  @merge_stage(round_id) is :waiting
    and @rounds_before(round).all(((id, _)) => @merge_stage(id).is_merged())
}

// Whether a round's pairing is done, and neither of its auditors has a finding.
fn State.found_nothing(self, round_id: Str, round: Round) -> Bool {
  round.paired_at is not none
    and @findings.count_under((round_id, round.first.auditor_id)) == 0
    and @findings.count_under((round_id, round.second.auditor_id)) == 0
}

// A barrier goes by the key of its first finding. This gives the one in its own round that a
// finding is in, so both findings of a pair get the first auditor's.
pub fn State.barrier_of(self, key: FindingKey) -> FindingKey {
  (round_id, author_id, number) = key
  if @rounds.get(round_id) is some(round)
      and author_id == round.second.auditor_id
      and @pairs.all_with_key(it => it.second, (round_id, number)).keys().first() is some(pair) {
    return (round_id, round.first.auditor_id, pair.1)
  }

  key
}

// The known barrier that a finding is in, once its round is merged.
pub fn State.known_as(self, key: FindingKey) -> FindingKey {
  barrier = @barrier_of(key)
  @links.get(barrier) else barrier
}

// Whether the first is one of a round's barriers, and the second was new in an earlier round of the
// same section.
pub fn State.can_link(self, barrier: FindingKey, known: FindingKey) -> Bool {
  @is_earlier(known.0, barrier.0)
    and @is_barrier(barrier)
    and @is_barrier(known)
    and not @links.has(known)
}

// Whether both rounds are of one section and have been audited, and the first has the lower number.
fn State.is_earlier(self, one_id: Str, other_id: Str) -> Bool {
  (some(one), some(other)) = (@rounds.get(one_id), @rounds.get(other_id)) else return false
  one.section_id == other.section_id
    and one.number < other.number
    and one.is_revealed()
    and other.is_revealed()
}

// A replaced auditor's findings aren't barriers.
fn State.is_barrier(self, key: FindingKey) -> Bool {
  @rounds.get(key.0)?.side_of(key.1) is not none and @findings.has(key) and @barrier_of(key) == key
}

// How many of a round's barriers are linked to this known one.
pub fn State.links_to(self, round_id: Str, known: FindingKey) -> Int {
  @links.count_by(it => it.known, (round_id, known.0, known.1, known.2))
}
