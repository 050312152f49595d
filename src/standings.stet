// A section's result, from the rounds that it has merged.
import server/backend { Staff }
import ../share/estimate { Tally }
import ../share/ranking { Standing }
import ../share/stage { MergeStage }
import ./access
import ./state { State }
import ./summaries { Auditor, RoundSummary }

// A round, with what only a lead may know of it.
pub data Look { round: RoundSummary, stage: MergeStage, links: Int }

// Gives the newest first.
pub fn looks_at(db: State, lead: Staff, section_id: Str) -> List<Look> {
  claim are_looks_at(db, section_id, result)

  summaries.of_section(db, lead, section_id).map(round => Look(db, round))
}

pub fn Look.new(db: State, round: RoundSummary) -> Look {
  Look { stage: db.merge_stage(round.id), links: db.links.count_under(round.id), round }
}

// Whether these are all of a section's rounds, as they're saved.
spec fn are_looks_at(db: State, section_id: Str, looks: [Look]) -> Bool {
  (every it in looks {
    it.round.section_id == section_id
      and it.round.is_true_of(db)
      and it.stage == db.merge_stage(it.round.id)
      and it.links == db.links.count_in(:under(it.round.id))
  })
    and every id: Text {
      if db.rounds.row(id)?.section_id == section_id {
        any it in looks { it.round.id == id }
      }
    }
}

pub fn standing(looks: [Look]) -> Standing? {
  claim (result is none) == (every it in looks { not it.stage.is_merged() })
  claim if result is some(shown) {
    any it in looks { comes_from(shown, it, looks) }
  }

  // Whichever round is merged, the section has found at least as many as that round did.
  claim if result is some(shown) {
    every it in looks {
      if it.stage.is_merged() and it.round.tally is some(own) { shown.tally.found() >= own.found() }
    }
  }

  // It names the first round that waits, if any does.
  claim if result is some(shown) {
    every it in looks {
      if it.stage is :waiting {
        shown.round_to_merge is some(first) and first <= it.round.number
      }
    }
  }

  claim if result?.round_to_merge is some(first) {
    any it in looks { it.stage is :waiting and it.round.number == first }
  }

  merged = looks.filter(it => it.stage.is_merged()).sorted_by(it => it.round.number)
  latest = (try merged.last()).round
  tallies = results_of(merged)
  prove looks.has(merged[merged.size - 1])
  prove merged[merged.size - 1].round.tally is some(own)
    and if tallies[merged.size - 1].found() > 0 {
      tallies[merged.size].second == own.found()
        and tallies[merged.size].matches == merged[merged.size - 1].links
    } else {
      tallies[merged.size] == own
    }

  prove every it in looks {
    if it.stage.is_merged() { merged.has(it) }
  }

  prove every it in merged { it.round.number <= latest.number }
  prove every i in 0..merged.size {
    merged[i].round.tally is some(own)
      and own.found() <= tallies[i + 1].found() <= tallies[merged.size].found()
  }

  earlier = looks.filter(it => it.round.number < latest.number)
  Standing {
    section_id: latest.section_id,
    name: latest.section_name,
    round_id: latest.id,
    tally: tallies[merged.size],
    merged_round: if tallies[merged.size - 1].found() > 0 { latest.number } else { none },
    round_to_merge: looks.filter(it => it.stage is :waiting).map(it => it.round.number).min(),
    repeat_auditors: [latest.first, latest.second]
      .filter(auditor => earlier.any(it => has_finished(auditor, it.round)))
      .map(auditor => auditor.name),
  }
}

spec fn comes_from(shown: Standing, latest: Look, looks: [Look]) -> Bool {
  own = latest.round.tally else return false
  latest.stage.is_merged()
    and (shown.section_id, shown.round_id) == (latest.round.section_id, latest.round.id)
    and (every it in looks {
      not it.stage.is_merged() or it.round.number <= latest.round.number
    })
    and if shown.merged_round is none {
      shown.tally == own
    } else {
      shown.tally.second == own.found() and shown.tally.matches == latest.links
    }
}

pub spec fn is_merged_in(db: State, section_id: Str, round_id: Str) -> Bool {
  db.rounds.row(round_id)?.section_id == section_id and db.merge_stage(round_id).is_merged()
}

// Whether this result comes from one of the section's merged rounds, and no later one is merged.
// It's that round's own, or else it counts the round's barriers and its links.
pub spec fn is_latest_result(db: State, it: Standing) -> Bool {
  round = db.rounds.row(it.round_id) else return false
  is_merged_in(db, it.section_id, it.round_id)
    and (every id: Text {
      if is_merged_in(db, it.section_id, id) and db.rounds.row(id) is some(other) {
        other.number <= round.number
      }
    })
    and if it.merged_round is none {
      access.is_result_of(db, it.round_id, it.tally)
    } else {
      it.tally.matches == db.links.count_in(:under(it.round_id))
        and it.tally.second
          == db.findings.count_in(:under((it.round_id, round.first.auditor_id)))
            + db.findings.count_in(:under((it.round_id, round.second.auditor_id)))
            - db.pairs.count_in(:under(it.round_id))
    }
}

// The section's result before any of these rounds, and then after each.
fn results_of(merged: [Look]) -> List<Tally> {
  claim result.size == merged.size + 1 and result[0].found() == 0
  claim every i in 0..merged.size {
    merged[i].round.tally is some(own)
      and result[i + 1] == result[i].after_merging(own, merged[i].links)
  }

  // Merging a round never lowers the number found.
  claim every later in 0..result.size {
    every i in 0..later { result[i].found() <= result[later].found() }
  }

  var tallies: List<Tally> = [Tally { first: 0, second: 0, matches: 0 }]
  for at, look in merged {
    own = look.round.tally else panic("a merged round is paired")
    tallies.push(tallies[at].after_merging(own, look.links))
  }

  tallies
}

fn has_finished(auditor: Auditor, round: RoundSummary) -> Bool {
  [round.first, round.second].any(it => it.id == auditor.id and it.finished_at is not none)
}
