import ./estimate { Count }

fn standing(name: Str, first: Count, second: Count, matches: Count) -> Standing {
  Standing { section_id: name, name, round_id: "", tally: Tally { first, second, matches } }
}

fn sample() -> List<Standing> {
  [
    standing("nothing found", 0, 0, 0),
    standing("none missed", 5, 5, 5),
    standing("2 of 12 missed", 8, 6, 4),
    standing("1 unmatched", 1, 0, 0),
    standing("2 of 6 missed", 3, 2, 1),
    standing("6 of 20 missed", 10, 8, 4),
    standing("5 unmatched", 3, 2, 0),
  ]
}

test "sections with no match come first, and then those with the most missed" {
  expect ranked(each(sample(), sample().reversed())).map(it => it.name) == [
    "5 unmatched",
    "1 unmatched",
    "6 of 20 missed",
    "2 of 6 missed",
    "2 of 12 missed",
    "none missed",
    "nothing found",
  ]
}

test "a lopsided section goes ahead of those with as many missed, and of no others" {
  in_order = [
    standing("no match", 1, 0, 0),
    standing("4 of 9 missed", 3, 3, 1),
    standing("3 of 16 missed, lopsided", 12, 4, 3),
    standing("3 of 12 missed", 7, 5, 3),
    standing("1 of 10 missed", 8, 8, 7),
    standing("0 of 10 missed, lopsided", 1, 10, 1),
    standing("0 of 30 missed, lopsided", 30, 3, 3),
    standing("0 of 8 missed", 8, 8, 8),
    standing("nothing found", 0, 0, 0),
  ]

  expect ranked(in_order) == in_order and ranked(in_order.reversed()) == in_order
}

test "lopsided sections that tie stay in the order that they came in" {
  tied = [standing("Cart", 9, 3, 3), standing("Home", 3, 9, 3)]
  expect ranked(tied) == tied and ranked(tied.reversed()) == tied.reversed()
}

test "the totals count what was found everywhere, and what was missed where there's an estimate" {
  expect totals(sample()) == Totals { found: 39, missed: 10, without_estimate: 3, lopsided: 0 }
  expect totals([standing("", 3, 2, 0)])
    == Totals { found: 5, missed: none, without_estimate: 1, lopsided: 0 }
  expect totals([]) == Totals { found: 0, missed: none, without_estimate: 0, lopsided: 0 }
}

test "a lopsided section adds to the totals like any other, and brings a caveat" {
  sums = totals([standing("", 12, 4, 3), standing("", 8, 3, 3)])
  expect sums == Totals { found: 21, missed: 3, without_estimate: 0, lopsided: 1 }
  expect sums.caveats() == ["1 section is lopsided"]
}
