// Ranks sections by how much they need another look.
import ./estimate { Tally }

// A section, and its result as of its latest merged round.
pub data Standing {
  section_id: Text,
  name: Text,
  round_id: Text,
  tally: Tally,
  merged_round: Int? = none,  // that round's number, unless the result is simply the round's own
  round_to_merge: Int? = none,  // the number of the first paired round that waits
  repeat_auditors: List<Text> = [],  // by name, those of that round who finished an earlier one
}

// Puts the neediest first. Sections that tie stay in the order that they came in.
pub fn ranked(standings: [Standing]) -> List<Standing> {
  claim is_permutation(result, standings)
  claim is_ranked(result)

  standings.sorted_by(standing => sort_key(standing.tally))
}

pub spec fn is_ranked(standings: [Standing]) -> Bool {
  every below in 0..standings.size {
    every above in 0..below {
      not needs_more(standings[below].tally, standings[above].tally)
    }
  }
}

fn sort_key(tally: Tally) -> (Int, Int, Int, Int) {
  if tally.estimate() is some(estimate) {
    return (1, -estimate.missed, if tally.is_lopsided() { 0 } else { 1 }, tally.found())
  }

  if tally.found() > 0 { (0, -tally.found(), 0, 0) } else { (2, 0, 0, 0) }
}

// The order, as NOTES.md gives it. Findings with no match come first, then the estimates by how
// many were missed, and last the sections where nothing was found. Of two with as many missed, a
// lopsided one goes first, or else the smaller.
spec fn needs_more(one: Tally, other: Tally) -> Bool {
  match (one.estimate(), other.estimate()) {
    (none, none) => one.found() > other.found()
    (none, some(_)) => one.found() > 0
    (some(_), none) => other.found() == 0
    (some(a), some(b)) if a.missed != b.missed => a.missed > b.missed
    (some(_), some(_)) if one.is_lopsided() != other.is_lopsided() => one.is_lopsided()
    (some(a), some(b)) => a.total < b.total
  }
}

// What an audit's ranked sections add up to. `missed` is none if none of them has an estimate.
pub data Totals { found: Int, missed: Int?, without_estimate: Int, lopsided: Int }

// Goes wherever `missed` is shown, since the sections that it can't speak for may be the neediest.
pub fn Totals.caveats(self) -> List<Text> {
  var caveats = List<Text>()
  if @without_estimate > 0 {
    caveats.push("Leaves out {@without_estimate.with_noun("section", "sections")} with no match")
  }

  if @lopsided > 0 {
    caveats.push("{@lopsided.with_noun("section is", "sections are")} lopsided")
  }

  caveats
}

pub fn totals(standings: [Standing]) -> Totals {
  claim result.found == standings.sum(it => it.tally.first + it.tally.second - it.tally.matches)
  claim result.without_estimate == standings.count(it => it.tally.matches == 0)
  claim result.lopsided == standings.count(it => it.tally.is_lopsided())
  claim (result.missed is none) == (every it in standings { it.tally.matches == 0 })
  claim if result.missed is some(missed) { missed == standings.sum(it => missed_in(it.tally)) }

  without_estimate = standings.count(it => it.tally.estimate() is none)
  missed = standings.sum(it => it.tally.estimate()?.missed else 0)
  Totals {
    found: standings.sum(it => it.tally.found()),
    missed: if without_estimate == standings.size { none } else { missed },
    without_estimate,
    lopsided: standings.count(it => it.tally.is_lopsided()),
  }
}

// A section with no match adds nothing to what was missed.
spec fn missed_in(tally: Tally) -> Int {
  Tally { first, second, matches } = tally
  if matches == 0 {
    0
  } else {
    (first * second).ceil_div(matches) - (first + second - matches)
  }
}
