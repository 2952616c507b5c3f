// How likely each slip is, and the order of a list of misspellings.

import typos { Mistyped, Mix, misspellings, mistype, qwerty }

import ./helpers { are_just, consecutive }

test "consecutive numbers spread slips evenly over the text" {
  var hits = [0; 10]
  for number in consecutive(2000) {
    mistyped = mistype("asdfghjkle", qwerty, 1, [number], mix: Mix.only([:neighboring_key]))
    hits[mistyped.slips[0].span.start] += 1
  }

  expect hits.all(count => 150 <= count <= 250)
}

test "a number that comes again doesn't make the same slip again" {
  text = "the quick brown fox ".repeat(20)
  slips = mistype(text, qwerty, 20, List.filled(20, u64(7))).slips
  expect Set.of(slips.map(slip => slip.kind)).size >= 3
}

// Each bound is seven standard deviations away, so no list of numbers should meet it by chance.
test "a call's slips are spread over the text and the kinds, however few numbers differ" (
  first: u64,
  others: List<u64>,
) {
  faces = [first] + others
  rolls = List.filled_by(1000, at => faces[at % faces.size])
  mix = Mix.only([:neighboring_key, :repeated_key])
  slips = mistype("asdfghjkle".repeat(500), qwerty, 1000, rolls, mix: mix).slips

  expect 390 <= slips.count(slip => slip.kind == :repeated_key) <= 610
  for fifth in 0..5 {
    expect 120 <= slips.count(slip => slip.span.start / 1000 == fifth) <= 280
  }
}

test "kinds are made in proportion to their weights, however few places each has" {
  unit: u32 = each(1, u32.max_value() / 3)
  mix = Mix { ..Mix.only([]), neighboring_key: 3 * unit, wrong_double: unit }
  doubles = consecutive(2000).count(number => {
    mistype("a very long book", qwerty, 1, [number], mix: mix).slips[0].kind == :wrong_double
  })

  expect 440 <= doubles <= 560
}

// Half of "e" touches each digit, a quarter touches "s" and the rest "d". See NOTES.md for the
// odds.
test "neighbors are hit in proportion to their edges, their rows and their sorts" {
  odds = [("w", 1600), ("r", 1600), ("d", 600), ("s", 200), ("3", 50), ("4", 50)]
  strays = Mix.only([:neighboring_key])
  hits = consecutive(4100).map(number => mistype("e", qwerty, 1, [number], mix: strays).text)
  for (char, expected) in odds {
    expect (hits.count(hit => hit == char) - expected).abs() <= 3 * expected.isqrt()
  }
}

test "the kinds that still have a place are drawn by the mix, and their places evenly" {
  mix = Mix { ..Mix.only([]), missed_shift: 3, dropped_key: 1 }
  typed = List.filled_by(4000, at => mistype("Hi?!", qwerty, 1, [u64(at)], [], mix, true).text)
  expect 1380 <= typed.count(text => text == "Hi/!") <= 1620
  expect 1380 <= typed.count(text => text == "Hi?1") <= 1620
  expect 190 <= typed.count(text => text == "i?!") <= 310
}

test "the first misspelling has the odds that it has from mistype" {
  firsts = List.filled_by(10_000, at => misspellings("shoes", qwerty, 1, 1, u64(at + 1))[0].text)
  expect 350 <= firsts.count(text => text == "shoe") <= 510
}

test "very unlikely misspellings are all there, after the likely ones" {
  mix = Mix { ..Mix.only([:repeated_key]), dropped_key: 4_294_967_295 }
  for number in 1..=100 {
    list = misspellings("the", qwerty, 1, 10, u64(number), mix: mix)
    expect are_just(list[..3], ["he", "te", "th"]) and are_just(list[3..], ["tthe", "thhe", "thee"])
  }
}

// A count that's left to chance is within four standard deviations of what's expected.
fn is_about(count: Int, expected: F64) -> Bool {
  (F64(count) - expected).abs() <= 4.0 * expected.sqrt()
}

// Checks the first two texts of many lists. Each is to be drawn by these weights from what's left.
fn check_first_two(weights: [(Str, F64)], list_for: fn(u64) -> List<Mistyped>) {
  runs = 6000
  var counts = Map<(Text, Text), Int>()
  for number in 0..runs {
    list = list_for(u64(number))
    counts.increment((list[0].text, list[1].text))
  }

  total = weights.sum(((_, weight)) => weight)
  for (first, first_weight) in weights {
    for (second, second_weight) in weights {
      if first == second { continue }
      odds = first_weight / total * second_weight / (total - first_weight)
      expect is_about(counts.get((copy first, copy second)) else 0, F64(runs) * odds)
    }
  }
}

test "with one slip, each text comes first as often as mistype makes it" {
  runs = 20_000
  var firsts = Map<Text, Int>(), made = Map<Text, Int>()
  for number in 0..runs {
    firsts.increment(misspellings("Too", qwerty, 1, 1, u64(number))[0].text)
    made.increment(mistype("Too", qwerty, 1, [u64(number)]).text)
  }

  for mistyped in misspellings("Too", qwerty, 1, 1000, 0) {
    (a, b) = (firsts.get(mistyped.text) else 0, made.get(mistyped.text) else 0)
    expect F64((a - b).abs()) <= 4.0 * F64(a + b).sqrt()
  }
}

// The neighbors' weights add up to 4,800, and the mirrored key is a quarter as likely as they are.
test "each later text is drawn from those that are left, by the odds of all that type it" {
  mix = Mix { ..Mix.only([:mirrored_key]), neighboring_key: 4 }
  weights = [("t", 600.0), ("y", 200.0), ("h", 1600.0 + 1200.0), ("v", 400.0), ("b", 400.0)]
  check_first_two(weights, number => misspellings("g", qwerty, 1, 2, number, [], mix, ["f"]))
}

// A swap has odds of 4/2, and a repeat 3/3.
test "a set of slips has the product of their odds" {
  mix = Mix { ..Mix.only([]), swapped_hands: 4, repeated_key: 3 }
  weights = [("htee", 2.0), ("tteh", 2.0), ("tthhe", 1.0), ("tthee", 1.0), ("thhee", 1.0)]
  check_first_two(weights, number => misspellings("the", qwerty, 2, 2, number, mix: mix))
}

// Beside each key, "w" and "r" have 1600 each, "d" 600, "s" 200 and each digit 50.
test "with several slips, the mix and the likelier neighbors count, and no part is favored" (
  number: u64,
) {
  mix = Mix { ..Mix.only([:repeated_key]), neighboring_key: 3 }
  list = misspellings("e\n".repeat(100), qwerty, 5, 1000, number, mix: mix)
  slips = list.flat_map(mistyped => mistyped.slips)

  // These bounds are over six standard deviations away, so no number should meet one by chance.
  expect 1050 <= slips.count(slip => slip.kind == :repeated_key) <= 1450
  expect 1250 <= slips.count(slip => slip.typed == "w") <= 1680
  expect 100 <= slips.count(slip => slip.typed == "s") <= 280
  for fifth in 0..5 {
    expect 820 <= slips.count(slip => slip.span.start / 40 == fifth) <= 1180
  }
}

test "no part is favored among the unlikely sets either, once the likely ones have gone" {
  mix = Mix { ..Mix.only([:mirrored_key]), missed_shift: u32.max_value() }
  var hits = [0; 10]
  for number in 0..1000 {
    list = misspellings("aaAAAAAaaa", qwerty, 5, 2, u64(number), mix: mix)
    expect list[0].text == "aaaaaaaaaa"
    [rare] = list[1].slips.filter(slip => slip.kind == :mirrored_key) else panic("one is mirrored")
    hits[rare.span.start] += 1
  }

  // A mirrored capital is in one set with four missed shifts, and a small letter is in five.
  for at, count in hits {
    expect is_about(count, if 2 <= at < 7 { 1000.0 / 30.0 } else { 5000.0 / 30.0 })
  }
}
