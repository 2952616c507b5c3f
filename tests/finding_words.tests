// Finding a word in any case, and protecting it, as a caller sees them.

import unicode

import typos { Kind, Mix, Span, misspellings, mistype, occurrences, qwerty }

test "a name that's found with case ignored is protected in capitals too" {
  text = "Zoe and ZOE"
  zoe = occurrences(text, "Zoe", ignore_case: true)
  expect mistype(text, qwerty, 1, [2], zoe, ignore_case: true).text.ends_with(" ZOE")
}

// Folding makes some of these shorter and one longer. The dotted capital folds to no other letter.
table Letter      | char: Str  | folded: Str {
  k               | "k"        | "k"
  capital_k       | "K"        | "k"
  kelvin          | "\u{212a}" | "k"
  stroked_a       | "\u{2c65}" | "\u{2c65}"
  capital_stroked | "\u{23a}"  | "\u{2c65}"
  i               | "i"        | "i"
  capital_dotted  | "İ"        | "İ"
}

fn spelled(letters: [Letter]) -> Text { letters.map(letter => letter.char).join("") }

test "finding with case ignored agrees with trying every character" (
  before: List<Letter>,
  wanted: [Letter; 3],
  after: List<Letter>,
) {
  word = wanted[..each(1..=3)]
  letters = before + word + after
  var expected = List<Span>()
  for first in 0..=letters.size - word.size {
    end = first + word.size
    if letters[first..end].map(letter => letter.folded) == word.map(letter => letter.folded) {
      expected.push(Span {
        start: spelled(letters[..first]).size,
        end: spelled(letters[..end]).size,
      })
    }
  }

  expect occurrences(spelled(letters), spelled(word), ignore_case: true) == expected
}

fn found(text: Str, word: Str) -> List<(Size, Size)> {
  occurrences(text, word, ignore_case: true).map(span => (span.start, span.end))
}

test "a word is found in any case, but only if that's asked for" {
  expect found("Zoe, ZOE and zoey", "zoe") == [(0, 3), (5, 8), (13, 16)]
  expect occurrences("Zoe, ZOE and zoey", "zoe") == [Span { start: 13, end: 16 }]
}

test "the spans count bytes of my own text, and may overlap" {
  expect found("GROẞ groß gross", each("groß", "GROẞ")) == [(0, 6), (7, 12)]
  expect found("aAa", "AA") == [(0, 2), (1, 3)]
  expect found("k", "\u{212a}") == [(0, 1)]
}

test "an empty word isn't found, and nothing but case is ignored" {
  (text, word) = each(("Zoe", ""), ("", ""), ("", "z"), ("ZOE", "zoë"), ("ZOE\u{308}", "zoë"))
  expect found(text, word).is_empty()
}

test "every character is found in each of its other cases" {
  chars = unicode.case_pairs().map(code => Char.of(u32(code)) else panic("{code} is no character"))
  for pair in chars.chunks(2) {
    end = 1 + pair[0].utf8_size()
    expect found("-{pair[0]}-", "{pair[1]}") == [(1, end)]
  }
}

test "the budget goes to what's between the words and their margins" (numbers: [u64; 5]) {
  zoe = occurrences("Zoe or ZOE", "zoe", ignore_case: true)
  mistyped = mistype("Zoe or ZOE", qwerty, 5, numbers, zoe, Mix.only([:dropped_key]))
  expect mistyped.text is "Zoe r ZOE" | "Zoe o ZOE" and mistyped.slips.size == 1
}

test "a protected word survives in every case, in both calls" (numbers: [u64; 30]) {
  text = "ẞ to Zoe, \u{23a} or ZOE and zOey too"
  zoe = occurrences(text, "zoe", ignore_case: true)
  mix = Mix.only(Kind.all)
  ignore_case = each(false, true)
  list = misspellings(text, qwerty, 5, 10, numbers[0], zoe, mix, [], ignore_case)
  expect list.size == 10
  for mistyped in list + [mistype(text, qwerty, 30, numbers, zoe, mix, ignore_case)] {
    expect [" Zoe,", " ZOE ", " zOey"].all(kept => mistyped.text.contains(kept))
  }
}

// Comparing the word afresh at each character would take these far past a test's limit.
test "a long word that overlaps itself is found in a megabyte in good time" {
  (unit, other_case) = each(("A", "a"), ("ẞ", "ß"), ("aAbaA", "AABAA"))
  count = 500_000 / unit.size
  expect found(unit.repeat(2 * count), other_case.repeat(count)).size == count + 1
}

test "a long word that nearly matches everywhere is ruled out in good time" {
  half = "a".repeat(250_000)
  expect found("A".repeat(1_000_000), each("{half}{half}b", "{half}b{half}")).is_empty()
}
