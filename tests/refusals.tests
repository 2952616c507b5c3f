// The requests that `mistype` and `misspellings` refuse, and how each refusal is worded.

import typos {
  BadSlipCount, Mismatch, PickError, RequestError, Span, misspellings, mistype, qwerty,
}

test "each slip in the budget needs a number" {
  expect mistype("fox", qwerty, 2, [7]) fails :too_few_numbers
}

test "a span has to be whole characters of the text" {
  (start, end) = each((0, 4), (4, 4), (2, 1), (0, 2), (2, 3))
  span = Span { start, end }
  expect mistype("né", qwerty, 1, [7], [span]) fails :bad_span(_)
}

test "a refusal names the numbers first, and then the first bad span" {
  spans = [Span { start: 0, end: 1 }, Span { start: 0, end: 2 }, Span { start: 0, end: 4 }]
  expect mistype("né", qwerty, 1, [], spans) fails :too_few_numbers
  expect mistype("né", qwerty, 1, [7], spans) fails :bad_span(Span { start: 0, end: 2 })
}

test "a bad number of slips is refused, however many misspellings are wanted" {
  count = each(0, 10)
  expect misspellings("shoes", qwerty, 0, count, 7) fails BadSlipCount { slips_each: 0 }
  expect misspellings("shoes", qwerty, 6, count, 7) fails BadSlipCount { slips_each: 6 }
  expect misspellings("shoes", qwerty, -1, count, 7) fails BadSlipCount { slips_each: -1 }
  expect "{BadSlipCount { slips_each: 6 }}" == "a misspelling has from 1 to 5 slips, and not 6"
}

test "a span that cuts a character is refused, after the number of slips" {
  spans = [Span { start: 0, end: 1 }, Span { start: 0, end: 4 }, Span { start: 0, end: 9 }]
  expect misspellings("café", qwerty, 1, each(0, 10), 7, spans) fails RequestError.bad_span(Span {
    start: 0,
    end: 4,
  })

  expect misspellings("café", qwerty, 0, 10, 7, spans) fails BadSlipCount { .. }
}

test "too few numbers, a bad span and a bad number of slips are refused with case ignored too" {
  cut = [Span { start: 0, end: 2 }]
  expect mistype("Né", qwerty, 2, [7], ignore_case: true) fails :too_few_numbers
  expect mistype("Né", qwerty, 1, [7], cut, ignore_case: true) fails :bad_span(_)
  expect misspellings("Né", qwerty, 6, 1, 7, ignore_case: true) fails BadSlipCount { .. }
  expect misspellings("Né", qwerty, 1, 1, 7, cut, ignore_case: true) fails RequestError.bad_span(_)
}

test "each refusal says what's wrong" {
  bad_span = RequestError.bad_span(Span { start: 0, end: 2 })
  expect "{bad_span}" == "bytes 0..2 aren't whole characters of the text"
  expect "{RequestError.too_few_numbers}" == "each slip in the budget needs a random number"
  expect "{Mismatch { index: 3 }}" == "slip 3 doesn't match the text"
  expect "{PickError.unknown_pick(2)}" == "pick 2 isn't one of the result's slips"
  expect "{PickError.repeated_pick(1)}" == "pick 1 is the same as an earlier one"
}
