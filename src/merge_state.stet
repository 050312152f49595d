// What the saved rows say about a section's barriers, and which of its rounds are merged.
part of state

// The rounds of the same section that have lower numbers.
pub fn State.rounds_before(self, round: Round) -> List<(Text, Round)> {
  all = @rounds.all_with_key(it => it.section, round.section_id).to_list()
  all.filter(((_, it)) => it.number < round.number)
}

pub fn State.merge_stage(self, _round_id: Str, round: Round) -> MergeStage {
  if round.paired_at is none { return :unpaired }
  if @rounds_before(round).all(((id, it)) => @found_nothing(id, it)) { :unneeded } else { :waiting }
}

// Whether a round's pairing is done, and neither of its auditors has a finding.
fn State.found_nothing(self, round_id: Str, round: Round) -> Bool {
  round.paired_at is not none
    and @findings.count_under((round_id, round.first.auditor_id)) == 0
    and @findings.count_under((round_id, round.second.auditor_id)) == 0
}

// A barrier goes by the key of its first finding. This gives the one in its own round that a
// finding is in, so both findings of a pair get the first auditor's.
pub fn State.barrier_of(self, key: FindingKey) -> FindingKey {
  (round_id, author_id, number) = key
  if @rounds.get(round_id) is some(round)
      and author_id == round.second.auditor_id
      and @pairs.all_with_key(it => it.second, (round_id, number)).keys().first() is some(pair) {
    return (round_id, round.first.auditor_id, pair.1)
  }

  key
}
