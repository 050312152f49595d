// Splits a round's findings into its pairs and each auditor's unpaired ones.
import ../share/entry { Entry }
import ./notebook

// A pair, with both its findings.
pub data Match { first: Entry, second: Entry }

pub data PairingLists { matches: List<Match>, only_first: List<Entry>, only_second: List<Entry> }

pub spec fn PairingLists.is_empty(self) -> Bool {
  @matches.is_empty() and @only_first.is_empty() and @only_second.is_empty()
}

// `pairs` maps the number of each paired finding in `firsts` to that of its partner in `seconds`.
pub fn PairingLists.new(firsts: [Entry], seconds: [Entry], pairs: Map<Int, Int>) -> PairingLists {
  spec fits = do_pairs_fit(firsts, seconds, pairs)
  claim every it in result.matches { pairs.get(it.first.number) == it.second.number }
  claim if firsts.is_empty() and seconds.is_empty() { result.is_empty() }
  claim if fits { result.matches.size == pairs.size }
  claim if fits {
    have_same_entries(result.matches.map(it => it.first) + result.only_first, firsts)
  }

  claim if fits {
    have_same_entries(result.matches.map(it => it.second) + result.only_second, seconds)
  }

  var matches = List<Match>()
  for at, first in firsts {
    invariant every it in matches {
      pairs.get(it.first.number) == it.second.number
        and firsts[..at].has(it.first)
        and seconds.has(it.second)
    }

    invariant if fits { matches.all_distinct(it => it.first.number) }
    invariant if fits {
      every i in 0..at {
        if pairs.has(firsts[i].number) {
          any it in matches { it.first == firsts[i] }
        }
      }
    }

    number = pairs.get(first.number) else continue
    second =
      seconds.first_where(it => it.number == number) else panic("a pair has both its findings")
    matches.push(Match { first, second })
  }

  paired_seconds = Set.of(pairs.values())
  only_first = firsts.filter(it => not pairs.has(it.number))
  only_second = seconds.filter(it => not paired_seconds.has(it.number))
  prove if fits {
    every first, second in pairs {
      any it in matches { it.first.number == first and it.second.number == second }
    }
  }

  prove if fits { matches.size == pairs.size } by {
    pigeonhole(matches, it => it.first.number, pairs.keys())
    pigeonhole(pairs.keys(), it => it, matches.map(it => it.first.number))
  }

  spec paired = matches.map(it => it.second)
  prove every it in paired { paired_seconds.has(it.number) }
  prove if fits {
    every number in pairs.values() {
      any it in paired { it.number == number }
    }
  }

  prove if fits {
    every it in seconds {
      if paired_seconds.has(it.number) {
        any other in paired { other.number == it.number }
      }
    }
  }

  prove if fits {
    paired.all_distinct(it => it.number) and only_second.all_distinct(it => it.number)
  }

  PairingLists { matches, only_first, only_second }
}

// Each pair names a finding in each list, and no finding is named twice.
pub spec fn do_pairs_fit(firsts: [Entry], seconds: [Entry], pairs: Map<Int, Int>) -> Bool {
  firsts.all_distinct(it => it.number)
    and seconds.all_distinct(it => it.number)
    and (every first, second in pairs {
      (any it in firsts { it.number == first }) and (any it in seconds { it.number == second })
    })
    and (every one, second in pairs {
      every other, same in pairs { second != same or one == other }
    })
}

// Whether `listed` has each entry of the notebook just once, and no others.
pub spec fn have_same_entries(listed: [Entry], notebook: [Entry]) -> Bool {
  listed.all_distinct(it => it.number)
    and (every it in listed { notebook.has(it) })
    and (every it in notebook { listed.has(it) })
}

pub proof fn same_entries_same_size(listed: [Entry], notebook: [Entry]) {
  require have_same_entries(listed, notebook), notebook.all_distinct(it => it.number)

  claim listed.size == notebook.size

  pigeonhole(listed, it => it.number, notebook.map(it => it.number))
  pigeonhole(notebook, it => it.number, listed.map(it => it.number))
}
