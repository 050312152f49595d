fn estimate_of(first: Count, second: Count, matches: Count) -> Estimate? {
  Tally { first, second, matches }.estimate()
}

test "the total is the counts multiplied and divided by the matches, rounded up" {
  expect estimate_of(10, 8, 4) == Estimate { total: 20, missed: 6 }
  expect estimate_of(7, 5, 3) == Estimate { total: 12, missed: 3 }
  expect estimate_of(4, 4, 3) == Estimate { total: 6, missed: 1 }  // 5.33 isn't rounded to 5.
  expect estimate_of(9, 2, 2) == Estimate { total: 9, missed: 0 }
}

test "there's no estimate without a match" { expect estimate_of(each(0, 6), each(0, 4), 0) is none }

test "a section isn't called 100% found while anything is missed" {
  expect estimate_of(300, 300, 299)?.percent_found() == 99
  expect estimate_of(10, 8, 4)?.percent_found() == 70
  expect estimate_of(3, 3, 3)?.percent_found() == 100
}

fn is_lopsided(first: Count, second: Count, matches: Count) -> Bool {
  Tally { first, second, matches }.is_lopsided()
}

test is_lopsided {
  30, 3, 3 => true
  9, 3, 3  => true
  3, 9, 3  => true
  8, 3, 3  => false
  3, 8, 3  => false
  12, 4, 3 => true
  10, 1, 1 => true
  9, 3, 0  => false
  9, 0, 0  => false
  0, 0, 0  => false
}
