// The order of a list of misspellings.

import typos { Kind, Mistyped, Mix, misspellings, mistype, qwerty }

// A count that's left to chance is within four standard deviations of what's expected.
fn is_about(count: Int, expected: F64) -> Bool {
  (F64(count) - expected).abs() <= 4.0 * expected.sqrt()
}

// Checks the first two texts of many lists. Each is to be drawn by these weights from what's left.
fn check_first_two(weights: [(Str, F64)], list_for: fn(u64) -> List<Mistyped>) {
  runs = 6000
  var counts = Map<(Text, Text), Int>()
  for number in 0..runs {
    list = list_for(u64(number))
    counts.increment((list[0].text, list[1].text))
  }

  total = weights.sum(((_, weight)) => weight)
  for (first, first_weight) in weights {
    for (second, second_weight) in weights {
      if first == second { continue }
      odds = first_weight / total * second_weight / (total - first_weight)
      expect is_about(counts.get((copy first, copy second)) else 0, F64(runs) * odds)
    }
  }
}

test "with one slip, each text comes first as often as mistype makes it" {
  runs = 20_000
  var firsts = Map<Text, Int>(), made = Map<Text, Int>()
  for number in 0..runs {
    firsts.increment(misspellings("Too", qwerty, 1, 1, u64(number))[0].text)
    made.increment(mistype("Too", qwerty, 1, [u64(number)]).text)
  }

  for mistyped in misspellings("Too", qwerty, 1, 1000, 0) {
    (a, b) = (firsts.get(mistyped.text) else 0, made.get(mistyped.text) else 0)
    expect F64((a - b).abs()) <= 4.0 * F64(a + b).sqrt()
  }
}

// The neighbors' weights add up to 4,800, and the mirrored key is a quarter as likely as they are.
test "each later text is drawn from those that are left, by the odds of all that type it" {
  mix = Mix { ..Mix.only([:mirrored_key]), neighboring_key: 4 }
  weights = [("t", 600.0), ("y", 200.0), ("h", 1600.0 + 1200.0), ("v", 400.0), ("b", 400.0)]
  check_first_two(weights, number => misspellings("g", qwerty, 1, 2, number, [], mix, ["f"]))
}

// A swap has odds of 4/2, and a repeat 3/3.
test "a set of slips has the product of their odds" {
  mix = Mix { ..Mix.only([]), swapped_hands: 4, repeated_key: 3 }
  weights = [("htee", 2.0), ("tteh", 2.0), ("tthhe", 1.0), ("tthee", 1.0), ("thhee", 1.0)]
  check_first_two(weights, number => misspellings("the", qwerty, 2, 2, number, mix: mix))
}

// Beside each key, "w" and "r" have 1600 each, "d" 600, "s" 200 and each digit 50.
test "with several slips, the mix and the likelier neighbors count, and no part is favored" (
  number: u64,
) {
  mix = Mix { ..Mix.only([:repeated_key]), neighboring_key: 3 }
  list = misspellings("e\n".repeat(100), qwerty, 5, 1000, number, mix: mix)
  slips = list.flat_map(mistyped => mistyped.slips)

  // These bounds are over six standard deviations away, so no number should meet one by chance.
  expect 1050 <= slips.count(slip => slip.kind == :repeated_key) <= 1450
  expect 1250 <= slips.count(slip => slip.typed == "w") <= 1680
  expect 100 <= slips.count(slip => slip.typed == "s") <= 280
  for fifth in 0..5 {
    expect 820 <= slips.count(slip => slip.span.start / 40 == fifth) <= 1180
  }
}

test "no part is favored among the unlikely sets either, once the likely ones have gone" {
  mix = Mix { ..Mix.only([:mirrored_key]), missed_shift: u32.max_value() }
  var hits = [0; 10]
  for number in 0..1000 {
    list = misspellings("aaAAAAAaaa", qwerty, 5, 2, u64(number), mix: mix)
    expect list[0].text == "aaaaaaaaaa"
    [rare] = list[1].slips.filter(slip => slip.kind == :mirrored_key) else panic("one is mirrored")
    hits[rare.span.start] += 1
  }

  // A mirrored capital is in one set with four missed shifts, and a small letter is in five.
  for at, count in hits {
    expect is_about(count, if 2 <= at < 7 { 1000.0 / 30.0 } else { 5000.0 / 30.0 })
  }
}

// Users keep their numbers to get their test data again, so this pins what one gives.
test "the same arguments always give the same list" {
  list = misspellings("wireless headphones", qwerty, 2, 3, 2027)
  expect list.map(mistyped => mistyped.text)
    == ["wirelwss headpjhones", "wirelss hradphones", "wireesx headphones"]
}

test "README.md's example gives what it shows" {
  list = misspellings("shoes", qwerty, 1, 4, 2027, avoid: ["shoe", "shows"])
  expect list.map(mistyped => "{mistyped.text} ({mistyped.slips[0].kind.name})") == [
    "sheos (swapped_hands)",
    "shoed (neighboring_key)",
    "shoea (neighboring_key)",
    "shoel (mirrored_key)",
  ]
}
