// A section's result, from the rounds that it has merged.
import server/backend { Staff }
import ../share/estimate { Tally }
import ../share/ranking { Standing }
import ../share/stage { MergeStage }
import ./access
import ./state { State }
import ./summaries { Auditor, RoundSummary }

// A round, with what only a lead may know of it.
pub data Look { round: RoundSummary, stage: MergeStage, links: Int }

// Gives the newest first.
pub fn looks_at(db: State, lead: Staff, section_id: Str) -> List<Look> {
  summaries.of_section(db, lead, section_id).map(round => Look {
    stage: db.merge_stage(round.id),
    links: db.links.count_under(round.id),
    round,
  })
}

pub fn standing(looks: [Look]) -> Standing? {
  merged = looks.filter(it => it.stage.is_merged()).sorted_by(it => it.round.number)
  latest = (try merged.last()).round
  tallies = results_of(merged)
  earlier = looks.filter(it => it.round.number < latest.number)
  Standing {
    section_id: latest.section_id,
    name: latest.section_name,
    round_id: latest.id,
    tally: tallies[merged.size],
    merged_round: if tallies[merged.size - 1].found() > 0 { latest.number } else { none },
    round_to_merge: looks.filter(it => it.stage is :waiting).map(it => it.round.number).min(),
    repeat_auditors: [latest.first, latest.second]
      .filter(auditor => earlier.any(it => has_finished(auditor, it.round)))
      .map(auditor => auditor.name),
  }
}

pub spec fn is_merged_in(db: State, section_id: Str, round_id: Str) -> Bool {
  db.rounds.row(round_id)?.section_id == section_id and db.merge_stage(round_id).is_merged()
}

// Whether this result comes from one of the section's merged rounds, and no later one is merged.
// It's that round's own, or else it counts the round's barriers and its links.
pub spec fn is_latest_result(db: State, it: Standing) -> Bool {
  round = db.rounds.row(it.round_id) else return false
  is_merged_in(db, it.section_id, it.round_id)
    and (every id: Text {
      if is_merged_in(db, it.section_id, id) and db.rounds.row(id) is some(other) {
        other.number <= round.number
      }
    })
    and if it.merged_round is none {
      access.is_result_of(db, it.round_id, it.tally)
    } else {
      it.tally.matches == db.links.count_in(:under(it.round_id))
        and it.tally.second
          == db.findings.count_in(:under((it.round_id, round.first.auditor_id)))
            + db.findings.count_in(:under((it.round_id, round.second.auditor_id)))
            - db.pairs.count_in(:under(it.round_id))
    }
}

// The section's result before any of these rounds, and then after each.
fn results_of(merged: [Look]) -> List<Tally> {
  var tallies: List<Tally> = [Tally { first: 0, second: 0, matches: 0 }]
  for at, look in merged {
    own = look.round.tally else panic("a merged round is paired")
    tallies.push(tallies[at].after_merging(own, look.links))
  }

  tallies
}

fn has_finished(auditor: Auditor, round: RoundSummary) -> Bool {
  [round.first, round.second].any(it => it.id == auditor.id and it.finished_at is not none)
}
