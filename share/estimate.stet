// How many barriers a section has, going by the overlap between two auditors' findings. This is the
// Lincoln-Petersen estimate, which ecologists use to count fish.

// The limit is far more findings than a server can hold. It keeps two counts' product in an Int.
pub type Count = Int where 0 <= it <= 1_000_000_000

// How many findings each auditor has, and how many of those are in a pair. For a merged round,
// it's how many barriers were known before it, how many it has, and how many of those are linked.
pub data Tally { first: Count, second: Count, matches: Count }
  where matches <= first and matches <= second

pub fn Tally.only_first(self) -> Int { @first - @matches }
pub fn Tally.only_second(self) -> Int { @second - @matches }

// The number of different barriers that were found, so a pair counts once.
pub fn Tally.found(self) -> Int {
  claim result == @first + @second - @matches

  @only_first() + @matches + @only_second()
}

// A section's result once it has merged one more round, whose own result is `round`. The barriers
// that were known take the place of one auditor's findings, and the round's take the other's.
pub fn Tally.after_merging(self, round: Tally, links: Int) -> Tally {
  claim if @found() == 0 {
    result == round
  } else {
    result.first == @found() and result.second == round.found() and result.matches == links
  }

  // Another look never makes a section seem to have fewer barriers than either has shown.
  claim result.found() >= @found() and result.found() >= round.found()

  if @found() == 0 {
    round
  } else {
    Tally { first: @found(), second: round.found(), matches: links }
  }
}

pub data Estimate { total: Int, missed: Int }

pub fn Tally.estimate(self) -> Estimate? {
  // No estimate is given without a match, and one is always given with a match.
  claim (result is none) == (@matches == 0)

  // The total is the two counts multiplied and divided by the matches, rounded up.
  claim if result is some(it) {
    (it.total - 1) * @matches < @first * @second <= it.total * @matches
  }

  // What was missed is the rest of the total, which is never less than what was found.
  claim if result is some(it) { it.missed >= 0 and it.total == @found() + it.missed }

  // If each auditor found something that the other didn't, nobody is told that nothing was missed.
  claim if result is some(it) and @first > @matches and @second > @matches { it.missed > 0 }

  if @matches == 0 { return none }
  total = (@first * @second).ceil_div(@matches)
  Estimate { total, missed: total - @found() }
}

// With so few matches, one more would cut the total by about a third, or by half.
pub fn Tally.is_rough(self) -> Bool { 1 <= @matches <= 2 }

// One auditor found far fewer, so the overlap says little about what's left.
pub fn Tally.is_lopsided(self) -> Bool {
  // It has a match, and one auditor has at least three times as many findings as the other.
  claim result == (@matches > 0 and (@first >= 3 * @second or @second >= 3 * @first))

  // A lead could sign off a section that has none missed and no warning. So that happens only if
  // each auditor, by herself, found over a third of the total.
  claim if not result and @estimate() is some(it) and it.missed == 0 {
    3 * @first > it.total and 3 * @second > it.total
  }

  @matches > 0 and max(@first, @second) >= 3 * min(@first, @second)
}

// The share of the total that was found. It's rounded down, so 100 means that nothing was missed.
pub fn Estimate.percent_found(self) -> Int { (@total - @missed) * 100 / @total }
