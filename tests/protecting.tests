// Protected spans and words, and their margins.

import typos {
  Kind, Layout, Mistyped, Mix, Row, Span, azerty, misspellings, mistype, occurrences, qwerty, undo,
}

import ./helpers { are_just, billion, consecutive, drops }

test "too large a budget uses every place that isn't protected" {
  protected = [Span { start: 3, end: 6 }]
  mistyped =
    mistype("to Bob é!", qwerty, 9, consecutive(9), protected, Mix.only([:neighboring_key]))
  expect mistyped.slips.map(slip => slip.intended) == ["t", "o", "!"]
  expect mistyped.text[2..9] == " Bob é"
}

test "an empty span protects nothing" {
  swaps = Mix.only([:swapped_hands])
  expect mistype("he", qwerty, 1, [0], [Span { start: 1, end: 1 }], swaps).text == "eh"
}

test "protected words survive the largest budget" (random: [u64; 20]) {
  text = "Tell Zoë or Zoë"
  expect mistype(text, qwerty, 20, random, occurrences(text, "Zoë")).text.count("Zoë") == 2
}

test "a name that's found with case ignored is protected in capitals too" {
  text = "Zoe and ZOE"
  zoe = occurrences(text, "Zoe", ignore_case: true)
  expect mistype(text, qwerty, 1, [2], zoe, ignore_case: true).text.ends_with(" ZOE")
}

test "the budget goes to what's between the words and their margins" (numbers: [u64; 5]) {
  zoe = occurrences("Zoe or ZOE", "zoe", ignore_case: true)
  mistyped = mistype("Zoe or ZOE", qwerty, 5, numbers, zoe, drops)
  expect mistyped.text is "Zoe r ZOE" | "Zoe o ZOE" and mistyped.slips.size == 1
}

test "a protected word survives in every case, in both calls" (numbers: [u64; 30]) {
  text = "ẞ to Zoe, \u{23a} or ZOE and zOey too"
  zoe = occurrences(text, "zoe", ignore_case: true)
  mix = Mix.only(Kind.all)
  ignore_case = each(false, true)
  list = misspellings(text, qwerty, 5, 10, numbers[0], zoe, mix, [], ignore_case)
  expect list.size == 10
  for mistyped in list + [mistype(text, qwerty, 30, numbers, zoe, mix, ignore_case)] {
    expect [" Zoe,", " ZOE ", " zOey"].all(kept => mistyped.text.contains(kept))
  }
}

test "a word that's found byte for byte is only protected in that case" (numbers: [u64; 9]) {
  expect mistype("Z,z", qwerty, 9, numbers, occurrences("Z,z", "Z"), drops, true).text == "Z,"
}

test "a protected number doesn't gain a digit" {
  expect mistype("$100", qwerty, 1, [32], occurrences("$100", "100")).text == "$100"
}

test "a protected word doesn't run into the next one" {
  text = "KG-79 with"
  expect mistype(text, qwerty, 1, [93], occurrences(text, "KG-79")).text.starts_with("KG-79 ")
}

fn thai() -> Layout {
  Layout.new([Row { indent: 0, left_hand_keys: 2, plain: "\u{e01}\u{e34}\u{e32}", shifted: "   " }])
}

test "a protected letter doesn't gain a vowel mark" {
  text = "\u{e01}\u{e32}"
  expect mistype(text, thai(), 1, [2], [Span { start: 0, end: 3 }]).text == text
}

test "what has no place outside its margins comes back unchanged" (random: List<u64>) {
  (text, layout, word) = each(("$100", qwerty, "100"), ("\u{e01}\u{e32}", thai(), "\u{e01}"))
  expect mistype(text, layout, random.size, random, occurrences(text, word))
    == Mistyped { text, slips: [] }
}

test "the word beyond a margin still slips" (first: u64, others: List<u64>) {
  text = "KG-79 with"
  slips = mistype(text, qwerty, 1 + others.size, [first] + others, occurrences(text, "KG-79")).slips
  expect not slips.is_empty() and slips.all(slip => slip.span.start >= "KG-79 ".size)
}

test "a margin is one code point on each side, whatever its size" (random: [u64; 5]) {
  (text, layout, word, typed) =
    each(("a Zoe b", qwerty, "Zoe", " Zoe "), ("aé1éb", azerty, "1", "é1é"))

  mistyped = mistype(text, layout, 5, random, occurrences(text, word), drops)
  expect mistyped.text == typed
  expect mistyped.slips.map(slip => (slip.span.start, slip.span.end)) == [(0, 1), (6, 7)]
}

test "a margin is a code point, even if that's untypable or only part of what a reader sees" {
  expect mistype("a🙂X\nb", qwerty, 2, [1, 2], [Span { start: 5, end: 6 }], drops).text == "🙂X\n"

  text = "\u{e01}\u{e34}\u{e32}"
  expect mistype(text, thai(), 2, [1, 2], [Span { start: 6, end: 9 }], drops).text == text[3..]
}

test "spans that meet have no wider a margin, and an empty one has none" {
  empty = Span { start: 4, end: 4 }
  spans = [Span { start: 0, end: 1 }, Span { start: 1, end: 2 }, empty]
  var typed = Set<Text>()
  for from in consecutive(50) {
    random = consecutive(5, from * 5)
    typed.add(mistype("abcde", qwerty, 5, random, spans, drops).text)
    expect mistype("abcde", qwerty, 5, random, [empty], drops)
      == mistype("abcde", qwerty, 5, random, [], drops)
  }

  expect typed.keys().sorted() == ["abcd", "abce"]
}

type Position = Size where it <= 12

test "every character slips but those in a span or beside one" (ends: List<(Position, Position)>) {
  keys = "aé\u{e01}🙂"
  layout = Layout.new([Row { indent: 0, left_hand_keys: 0, plain: keys, shifted: "    " }])
  text = keys.repeat(3)
  ranges = ends.map(((a, b)) => (min(a, b), max(a, b)))
  protected = ranges.map(((from, to)) => {
    Span { start: text.first_chars(from).size, end: text.first_chars(to).size }
  })

  var expected = ""
  for at, char in text.char_list() {
    is_kept = ranges.any(((from, to)) => from < to and from - 1 <= at <= to)
    expected.add(if is_kept { "{char}" } else { "{char}{char}" })
  }

  repeats = Mix.only([:repeated_key])
  expect mistype(text, layout, 12, consecutive(12), protected, repeats).text == expected
}

test "protected spans and their margins are left alone" (number: u64) {
  zoe = occurrences("a Zoe b", "Zoe")
  expect are_just(misspellings("a Zoe b", qwerty, 1, 10, number, zoe, drops), [" Zoe b", "a Zoe "])
  expect are_just(misspellings("a Zoe b", qwerty, 2, 10, number, zoe, drops), [" Zoe "])

  slips_each = each(1..=5)
  expect misspellings("$100", qwerty, slips_each, 10, number, occurrences("$100", "100")).is_empty()
  expect misspellings("", qwerty, slips_each, 10, number).is_empty()
}

test "in another alphabet only the space slips, unless it's a margin" (number: u64) {
  expect misspellings("привет", qwerty, 1, billion, number).is_empty()

  text = "привет мир"
  expect are_just(misspellings(text, qwerty, 1, billion, number), ["приветмир", "привет  мир"])

  word = occurrences(text, "МИР", ignore_case: true)
  expect misspellings(text, qwerty, 1, billion, number, word).is_empty()
}

test "a long text with many overlapping spans is filled with slips and restored" {
  text = "The committee will look at a quick brown fox, OK? ".repeat(1000)
  protected = List.filled_by(10_000, at => Span { start: at, end: at + 10_000 })
  mistyped = mistype(text, qwerty, text.size, consecutive(text.size), protected)
  expect mistyped.slips.size > 20_000 and mistyped.text[..19_999] == text[..19_999]
  expect undo(mistyped, mistyped.slips) == Mistyped { text, slips: [] }
}
