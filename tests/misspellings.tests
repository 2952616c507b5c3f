// Lists of misspellings, as a caller sees them.

import typos {
  BadSlipCount, Layout, Mistyped, Mix, RequestError, Span, azerty, misspellings, mistype, qwerty,
  undo,
}

import ./helpers { are_just, billion, drops, texts }

test "asking for more gives a longer list of different texts, up to all of them" (number: u64) {
  twenty = misspellings("shoes", qwerty, 1, 20, number)
  all = misspellings("shoes", qwerty, 1, billion, number)
  expect twenty.size == 20 and all[..20] == twenty
  expect all.size == 102 and Set.of(texts(all)).size == 102
}

test "texts to avoid are left out, whether or not they could come up" (number: u64) {
  avoid: List<Text> = ["shoe", "shows", "shoe", "Shoe", "boots"]
  all = misspellings("shoes", qwerty, 1, billion, number)
  others = misspellings("shoes", qwerty, 1, billion, number, avoid: avoid)
  expect others.size == 100 and others == all.filter(mistyped => not avoid.has(mistyped.text))
  expect misspellings("shoes", qwerty, 1, billion, number, avoid: texts(all)).is_empty()
}

test "a longer query has hundreds with one slip, and thousands with two" {
  (slips_each, count) = each((1, 351), (2, 57_919))
  all = misspellings("wireless headphones", qwerty, slips_each, billion, 2027)
  expect all.size == count and Set.of(texts(all)).size == count
}

test "a text that two kinds can type comes once" (number: u64) {
  mix = Mix.only([:neighboring_key, :mirrored_key])
  expect are_just(misspellings("g", qwerty, 1, 10, number, mix: mix), [
    "t", "y", "f", "h", "v", "b",
  ])
}

test "the character after a dropped key is typed correctly" (number: u64) {
  expect are_just(misspellings("the", qwerty, 1, 10, number, mix: drops), ["he", "te", "th"])
  expect are_just(misspellings("the", qwerty, 2, 10, number, mix: drops), ["h"])
  expect misspellings("the", qwerty, 3, 10, number, mix: drops).is_empty()
  expect are_just(misspellings("café", azerty, 2, 10, number, mix: drops), ["aé", "af", "cf"])
}

test "an early slip that takes up room doesn't lose a misspelling" (number: u64) {
  mix = Mix.only([:swapped_hands, :repeated_key])
  with_two = misspellings("the", qwerty, 2, 10, number, mix: mix)
  expect are_just(with_two, ["htee", "tteh", "tthhe", "tthee", "thhee"])

  with_three = misspellings("the", qwerty, 3, 10, number, mix: mix)
  expect are_just(with_three, ["tthhee"])
  [first, middle, last] = with_three[0].slips else panic("there should be three slips")
  once = undo(with_three[0], [middle])
  expect once.text == "tthee" and undo(once, [first, last]).text == "the"
}

test "a layout with no rows is accepted, and types only the space" (number: u64) {
  bare = Layout.new([])
  expect bare.keystrokes.map(stroke => stroke.char) == [' ']
  expect are_just(misspellings("a b", bare, 1, billion, number), ["ab", "a  b"])
  expect misspellings("a b", bare, 2, billion, number).is_empty()
}

test "with every weight 0, nothing slips, but the numbers are still needed" (numbers: [u64; 3]) {
  zeros = Mix.only([])
  expect mistype("shoes", qwerty, 3, numbers, mix: zeros) == Mistyped { text: "shoes", slips: [] }
  expect misspellings("shoes", qwerty, 1, billion, numbers[0], mix: zeros).is_empty()
  expect mistype("shoes", qwerty, 3, numbers[..2], mix: zeros) fails :too_few_numbers
}

test "dropping the only key leaves the empty text, which undoes and can be avoided" (number: u64) {
  mistyped = mistype("M", qwerty, 1, [number], mix: drops)
  expect mistyped.text == ""
  expect mistyped.slips.map(slip => slip.span) == [Span { start: 0, end: 1 }]
  expect undo(mistyped, mistyped.slips).text == "M"

  expect are_just(misspellings("M", qwerty, 1, billion, number, mix: drops), [""])
  expect misspellings("M", qwerty, 1, billion, number, mix: drops, avoid: [""]).is_empty()
}

test "what comes next is the next code point, whatever the text looks like" (number: u64) {
  expect are_just(misspellings("e\u{e9}", qwerty, 1, billion, number, mix: drops), ["\u{e9}"])
  expect are_just(misspellings("e\u{e9}", azerty, 1, billion, number, mix: drops), ["e", "\u{e9}"])
  expect misspellings("ee\u{301}", qwerty, 1, billion, number, mix: drops).is_empty()
}

test "very unlikely misspellings are all there, after the likely ones" {
  mix = Mix { ..Mix.only([:repeated_key]), dropped_key: 4_294_967_295 }
  for number in 1..=100 {
    list = misspellings("the", qwerty, 1, 10, u64(number), mix: mix)
    expect are_just(list[..3], ["he", "te", "th"]) and are_just(list[3..], ["tthe", "thhe", "thee"])
  }
}

test "the first misspelling has the odds that it has from mistype" {
  firsts = List.filled_by(10_000, at => misspellings("shoes", qwerty, 1, 1, u64(at + 1))[0].text)
  expect 350 <= firsts.count(text => text == "shoe") <= 510
}

test "asking for none gives an empty list" (number: u64) {
  expect misspellings("shoes", qwerty, 1, 0, number).is_empty()
}

test "a bad number of slips is refused, however many misspellings are wanted" {
  count = each(0, 10)
  expect misspellings("shoes", qwerty, 0, count, 7) fails BadSlipCount { slips_each: 0 }
  expect misspellings("shoes", qwerty, 6, count, 7) fails BadSlipCount { slips_each: 6 }
  expect misspellings("shoes", qwerty, -1, count, 7) fails BadSlipCount { slips_each: -1 }
  expect "{BadSlipCount { slips_each: 6 }}" == "a misspelling has from 1 to 5 slips, and not 6"
}

test "a span that cuts a character is refused, after the number of slips" {
  spans = [Span { start: 0, end: 1 }, Span { start: 0, end: 4 }, Span { start: 0, end: 9 }]
  expect misspellings("café", qwerty, 1, each(0, 10), 7, spans) fails RequestError.bad_span(Span {
    start: 0,
    end: 4,
  })

  expect misspellings("café", qwerty, 0, 10, 7, spans) fails BadSlipCount { .. }
}

fn check_each(list: [Mistyped], text: Str, slips_each: Int) {
  expect Set.of(texts(list)).size == list.size
  for mistyped in list {
    expect mistyped.slips.size == slips_each and mistyped.text != text
    expect undo(mistyped, mistyped.slips) == Mistyped { text, slips: [] }
  }
}

test "any request gives different texts that undo, and begins a longer list" (
  start: Text,
  mix: Mix,
  number: u64,
) {
  text = start + "Größe, déjà"
  slips_each = each(1..=5)
  list = misspellings(text, azerty, slips_each, 30, number, mix: mix)
  check_each(list, text, slips_each)
  expect misspellings(text, azerty, slips_each, 9, number, mix: mix) == list.first_items(9)
}

const sentence = "The committee will look at a quick brown fox, OK? "

test "a thousand misspellings of a record are found in good time" {
  text = sentence.repeat(4)
  list = misspellings(text, qwerty, 5, 1000, 1)
  expect list.size == 1000
  check_each(list, text, 5)
}

test "ten misspellings of a megabyte are found in good time" {
  set_time_limit(120s)
  text = sentence.repeat(20_000)
  list = misspellings(text, qwerty, 5, 10, 1)
  expect list.size == 10
  check_each(list, text, 5)
}

// `mistype` would nearly always begin with a wrong double, and then have no room for four more.
test "a heavy kind that leaves no room doesn't hold up the others" (number: u64) {
  mix = Mix { ..Mix.only([:neighboring_key]), wrong_double: u32.max_value() }
  list = misspellings("books", qwerty, 5, 10, number, mix: mix)
  expect list.size == 10
  check_each(list, "books", 5)
}
