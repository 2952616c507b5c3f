import ./tests/helpers { consecutive }

test "the budget is met, and undoing restores the text" {
  text = "The quick brown fox"
  mistyped = mistype(text, qwerty, 3, consecutive(3))
  expect mistyped.slips.size == 3 and mistyped.text != text
  expect undo(mistyped, mistyped.slips) == Mistyped { text, slips: [] }
}

test "with no budget, or nothing to type, nothing changes" {
  expect mistype("fox", qwerty, 0, []) == Mistyped { text: "fox", slips: [] }
  expect mistype("", qwerty, 2, [1, 2]) == Mistyped { text: "", slips: [] }
  expect mistype("日本語\n", qwerty, 2, [1, 2]) == Mistyped { text: "日本語\n", slips: [] }
}

test "each slip in the budget needs a number" {
  expect mistype("fox", qwerty, 2, [7]) fails :too_few_numbers
}

test "a span has to be whole characters of the text" {
  (start, end) = each((0, 4), (4, 4), (2, 1), (0, 2), (2, 3))
  span = Span { start, end }
  expect mistype("né", qwerty, 1, [7], [span]) fails :bad_span(_)
}

test "a refusal names the numbers first, and then the first bad span" {
  spans = [Span { start: 0, end: 1 }, Span { start: 0, end: 2 }, Span { start: 0, end: 4 }]
  expect mistype("né", qwerty, 1, [], spans) fails :too_few_numbers
  expect mistype("né", qwerty, 1, [7], spans) fails :bad_span(Span { start: 0, end: 2 })
}

test "each refusal says what's wrong" {
  bad_span = RequestError.bad_span(Span { start: 0, end: 2 })
  expect "{bad_span}" == "bytes 0..2 aren't whole characters of the text"
  expect "{RequestError.too_few_numbers}" == "each slip in the budget needs a random number"
  expect "{Mismatch { index: 3 }}" == "slip 3 doesn't match the text"
  expect "{PickError.unknown_pick(2)}" == "pick 2 isn't one of the result's slips"
  expect "{PickError.repeated_pick(1)}" == "pick 1 is the same as an earlier one"
}

test "a larger budget keeps the slips of a smaller one" (random: [u64; 5]) {
  text = "Look at the committee's address"
  budget = each(0..5)
  more = mistype(text, qwerty, budget + 1, random).slips
  for slip in mistype(text, qwerty, budget, random).slips {
    expect more.any(other => other == Slip { ..slip, typed_start: other.typed_start })
  }
}

test "numbers beyond the budget are ignored" (text: Text, used: List<u64>, spare: List<u64>) {
  original = text + "Look at it"
  expect mistype(original, qwerty, used.size, used + spare)
    == mistype(original, qwerty, used.size, used)
}

test "a larger budget keeps the slips of a smaller one, whatever the request" (
  text: Text,
  random: List<u64>,
  mix: Mix,
) {
  original = text + "Look at it"
  more = mistype(original, qwerty, random.size, random, mix: mix).slips
  for slip in mistype(original, qwerty, random.size / 2, random, mix: mix).slips {
    expect more.any(other => other == Slip { ..slip, typed_start: other.typed_start })
  }
}

test "consecutive numbers spread slips evenly over the text" {
  var hits = [0; 10]
  for number in consecutive(2000) {
    mistyped = mistype("asdfghjkle", qwerty, 1, [number], mix: Mix.only([:neighboring_key]))
    hits[mistyped.slips[0].span.start] += 1
  }

  expect hits.all(count => 150 <= count <= 250)
}

test "a number that comes again doesn't make the same slip again" {
  text = "the quick brown fox ".repeat(20)
  slips = mistype(text, qwerty, 20, List.filled(20, u64(7))).slips
  expect Set.of(slips.map(slip => slip.kind)).size >= 3
}

// Each bound is seven standard deviations away, so no list of numbers should meet it by chance.
test "a call's slips are spread over the text and the kinds, however few numbers differ" (
  first: u64,
  others: List<u64>,
) {
  faces = [first] + others
  rolls = List.filled_by(1000, at => faces[at % faces.size])
  mix = Mix.only([:neighboring_key, :repeated_key])
  slips = mistype("asdfghjkle".repeat(500), qwerty, 1000, rolls, mix: mix).slips

  expect 390 <= slips.count(slip => slip.kind == :repeated_key) <= 610
  for fifth in 0..5 {
    expect 120 <= slips.count(slip => slip.span.start / 1000 == fifth) <= 280
  }
}

test "a slip doesn't reach across what's protected or can't be typed" {
  swaps = Mix.only([:swapped_hands])
  expect mistype("he", qwerty, 1, [0], mix: swaps).text == "eh"
  expect mistype("hée", qwerty, 1, [0], mix: swaps).text == "hée"
  expect mistype("hxe", qwerty, 1, [0], [Span { start: 1, end: 2 }], swaps).text == "hxe"
}

test "kinds are made in proportion to their weights, however few places each has" {
  unit: u32 = each(1, u32.max_value() / 3)
  mix = Mix { ..Mix.only([]), neighboring_key: 3 * unit, wrong_double: unit }
  doubles = consecutive(2000).count(number => {
    mistype("a very long book", qwerty, 1, [number], mix: mix).slips[0].kind == :wrong_double
  })

  expect 440 <= doubles <= 560
}

test "the default weights are the ones in README.md" {
  expect Kind.all.map(kind => Mix {}.weight(kind)) == [30, 3, 16, 6, 6, 4, 18, 7, 10, 0]
}

// Half of "e" touches each digit, a quarter touches "s" and the rest "d". See NOTES.md for the
// odds.
test "neighbors are hit in proportion to their edges, their rows and their sorts" {
  odds = [("w", 1600), ("r", 1600), ("d", 600), ("s", 200), ("3", 50), ("4", 50)]
  strays = Mix.only([:neighboring_key])
  hits = consecutive(4100).map(number => mistype("e", qwerty, 1, [number], mix: strays).text)
  for (char, expected) in odds {
    expect (hits.count(hit => hit == char) - expected).abs() <= 3 * expected.isqrt()
  }
}

test "the character after a dropped one is typed correctly" {
  drops = Mix.only([:dropped_key])
  typed = Set.of(consecutive(50).map(n => mistype("abc", qwerty, 3, [n, n, n], mix: drops).text))
  expect typed.keys().sorted() == ["ac", "b"]
}

// With "oo" a drop could cancel a repeat, and with "as" an extra key could supply the dropped one.
test "slips never cancel each other" {
  text = each("oo", "book", "as", "asas")
  mix = Mix.only([:dropped_key, :repeated_key, :extra_key, :neighboring_key])
  budget = each(2..=4)
  for from in consecutive(500) {
    expect mistype(text, qwerty, budget, consecutive(budget, from * 4), mix: mix).text != text
  }
}

test "characters of several bytes slip like any others" {
  expect mistype("Öl", qwertz, 1, [0], mix: Mix.only([:missed_shift])).text == "öl"
  expect mistype("Mé", azerty, 1, [0], mix: Mix.only([:late_shift])).text == "M2"
  expect mistype("süß", qwertz, 1, [0], mix: Mix.only([:swapped_hands])).text == "üsß"
}

test "a wrong double goes by shift, even where that types a small letter" {
  expect mistype("LLµ llµ", azerty, 2, [0, 1], mix: Mix.only([:wrong_double])).text == "Lµµ llµ"
}

test "any text on any layout can be undone" (text: Text, random: List<u64>, mix: Mix) {
  layout = each(qwerty, dvorak, qwertz, azerty)
  original = text + "Größe, déjà"
  mistyped = mistype(original, layout, random.size, random, mix: mix)
  expect undo(mistyped, mistyped.slips) == Mistyped { text: original, slips: [] }
  expect (mistyped.text == original) == mistyped.slips.is_empty()
}

test "undoing any of the slips leaves just the others" (random: [u64; 8], picks: [Bool; 8]) {
  text = "Größe süß, Allee"
  mistyped = mistype(text, qwertz, 8, random)
  var picked = List<Slip>(), expected = copy text
  for at, slip in reverse mistyped.slips {
    if picks[at] {
      picked.insert(0, slip)
    } else {
      expected.replace_range(slip.span.start, slip.span.end, slip.typed)
    }
  }

  expect undo(mistyped, picked).text == expected
}

test "slips can be undone one after another" {
  mistyped = mistype("Send the book", qwerty, 2, [1, 3])
  expect mistyped.text == "Sed te book"
  h = mistyped.slips[1]
  expect (h.intended, h.span, h.typed_start) == ("h", Span { start: 6, end: 7 }, 5)

  once = undo(mistyped, [mistyped.slips[0]])
  expect once == Mistyped { text: "Send te book", slips: [Slip { ..h, typed_start: 6 }] }
  expect undo(once, [each(h, once.slips[0])]) == Mistyped { text: "Send the book", slips: [] }
}

test "a slip that has been undone can't be undone again" {
  mistyped = mistype("Send the book", qwerty, 2, [1, 3])
  [n, h] = mistyped.slips else panic("there should be two slips")
  once = undo(mistyped, [n])
  expect undo(once, [n]) fails PickError.unknown_pick(0)
  expect undo(once, [h, each(h, once.slips[0])]) fails PickError.repeated_pick(1)
}

test "picking nothing returns the result as it is, unless it doesn't match its text" {
  mistyped = mistype("Send the book", qwerty, 2, [1, 3])
  once = undo(mistyped, [mistyped.slips[0]])
  expect undo(once, []) == once
  expect undo(Mistyped { ..once, text: "Send" }, []) fails Mismatch { index: 0 }
}

test "undoing a slip moves the one right after it, and not the one right before" {
  mistyped = mistype("Send the book", qwerty, 2, [1, 10])
  [extra, h] = mistyped.slips else panic("there should be two slips")
  expect mistyped.text == "Send rte book"
  expect (extra.typed, extra.span, extra.typed_start) == ("rt", Span { start: 5, end: 6 }, 5)
  expect (h.typed, h.span, h.typed_start) == ("", Span { start: 6, end: 7 }, 7)

  expect undo(mistyped, [h]) == Mistyped { text: "Send rthe book", slips: [extra] }
  expect undo(mistyped, [extra])
    == Mistyped { text: "Send te book", slips: [Slip { ..h, typed_start: 6 }] }
  expect undo(mistyped, [h, extra]) == Mistyped { text: "Send the book", slips: [] }
}

test "a slip moves by bytes, and keeps its span" {
  mistyped = mistype("café crème", azerty, 2, [2, 4], mix: Mix.only([:dropped_key]))
  [acute, grave] = mistyped.slips else panic("there should be two slips")
  expect mistyped.text == "caf crme"
  expect (grave.span, grave.typed_start) == (Span { start: 8, end: 10 }, 6)
  expect undo(mistyped, [acute])
    == Mistyped { text: "café crme", slips: [Slip { ..grave, typed_start: 8 }] }
}

// It goes by the original and the spans, where `undo` goes by the mistyped text.
fn with_just(slips: [Slip], original: Str) -> Mistyped {
  var text = copy original
  for slip in reverse slips {
    text.replace_range(slip.span.start, slip.span.end, slip.typed)
  }

  moved = List.filled_by(slips.size, at => {
    growth = slips[..at].sum(slip => slip.typed.size - slip.intended.size)
    Slip { ..slips[at], typed_start: slips[at].span.start + growth }
  })

  Mistyped { text, slips: moved }
}

type Turn = Int where 0 <= it < 8

// Each slip is undone at its turn, so a turn may have none of them, one or several.
test "however the undoing is ordered and grouped, each step leaves just the remaining slips" (
  random: [u64; 8],
  turns: [Turn; 8],
  ranks: [u8; 8],
  mix: Mix,
) {
  text = "Größe süß, Allee"
  first = mistype(text, qwertz, 8, random, mix: mix)
  places = List.filled_by(first.slips.size, at => at)
  var latest = copy first
  for turn in 0..8 {
    picks = places.filter(at => turns[at] == turn).sorted_by(at => ranks[at])
    remaining = places.filter(at => turns[at] > turn)
    latest = undo(latest, picks.map(at => first.slips[at]))
    expect latest == with_just(remaining.map(at => first.slips[at]), text)
    expect (latest.text == text) == remaining.is_empty()
    for at in picks {
      expect undo(latest, [first.slips[at]]) fails PickError.unknown_pick(0)
    }
  }

  expect latest == Mistyped { text, slips: [] }
}
