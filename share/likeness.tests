import ./description { Title }

fn described(title: Title, criterion: Criterion? = none) -> Description {
  Description { title, criterion }
}

fn singly(findings: [Description]) -> List<List<Description>> {
  findings.map(it => List.filled(1, it))
}

fn positions(firsts: [Description], seconds: [Description]) -> List<(Size, Size)> {
  guesses(singly(firsts), singly(seconds), _ => false).map(it => (it.first, it.second))
}

test "findings with mostly the same words are guessed, the likeliest first" {
  firsts = [described("The date picker traps focus"), described("Café photos have no alt text")]
  seconds = [described("No ALT text on “cafe photo”"), described("Focus trap in date field")]
  expect positions(firsts, seconds) == [(1, 0), (0, 1)]
}

test "the same criterion helps, but isn't enough" {
  faint_price = described("Sale price is too faint", "1.4.3")
  expect positions([faint_price], [described("Low contrast price", "1.4.3")]) == [(0, 0)]
  expect positions([faint_price], [described("Low contrast price")]).is_empty()
  expect positions([faint_price], [described("Gray footer links", "1.4.3")]).is_empty()
}

test "filler words and punctuation alone aren't a likeness" {
  title: Title = each("It is not on the", "???")
  expect positions([described(title)], [described(title)]).is_empty()
}

test "a finding is in one guess at most, and the next is offered once that's ruled out" {
  firsts = [described("Search button has no name")]
  seconds = [described("Menu button has no name"), described("No name on the search button")]
  expect positions(firsts, seconds) == [(0, 1)] and positions(seconds, firsts) == [(1, 0)]
  expect guesses(singly(firsts), singly(seconds), it => it.second == 1)
    == [Guess { first: 0, second: 0 }]
}

test "a barrier with several findings is guessed once, by whichever is closest" {
  quantity: List<Description> = [described("Quantity has no label"), described("Unlabelled input")]
  known = singly([described("Grey prices")]) + [quantity]
  found_again = singly([described("Input field is unlabelled"), described("No label on quantity")])
  expect guesses(known, found_again[..1], _ => false) == [Guess { first: 1, second: 0 }]
  expect guesses(known, found_again, _ => false) == [Guess { first: 1, second: 1 }]
}
