// Finding a word, byte for byte or in any case.

import unicode

import typos { Span, occurrences }

test "every occurrence is found, even one that overlaps another" {
  expect occurrences("banana", "ana") == [Span { start: 1, end: 4 }, Span { start: 3, end: 6 }]
  expect occurrences("éé", "é") == [Span { start: 0, end: 2 }, Span { start: 2, end: 4 }]
  expect occurrences("banana", each("", "x", "bananas")).is_empty()
}

test "a word may overlap itself by different amounts in one text" {
  starts = occurrences("aabaabaabaaabaaabaabaaba", "aabaa").map(span => span.start)
  expect starts == [0, 3, 6, 10, 14, 17]
}

fn found(text: Str, word: Str) -> List<(Size, Size)> {
  occurrences(text, word, ignore_case: true).map(span => (span.start, span.end))
}

test "a word is found in any case, but only if that's asked for" {
  expect found("Zoe, ZOE and zoey", "zoe") == [(0, 3), (5, 8), (13, 16)]
  expect occurrences("Zoe, ZOE and zoey", "zoe") == [Span { start: 13, end: 16 }]
}

test "the spans count bytes of my own text, and may overlap" {
  expect found("GROẞ groß gross", each("groß", "GROẞ")) == [(0, 6), (7, 12)]
  expect found("aAa", "AA") == [(0, 2), (1, 3)]
  expect found("k", "\u{212a}") == [(0, 1)]
}

test "an empty word isn't found, and nothing but case is ignored" {
  (text, word) = each(("Zoe", ""), ("", ""), ("", "z"), ("ZOE", "zoë"), ("ZOE\u{308}", "zoë"))
  expect found(text, word).is_empty()
}

test "every character is found in each of its other cases" {
  chars = unicode.case_pairs().map(code => Char.of(u32(code)) else panic("{code} is no character"))
  for pair in chars.chunks(2) {
    end = 1 + pair[0].utf8_size()
    expect found("-{pair[0]}-", "{pair[1]}") == [(1, end)]
  }
}

// Folding makes some of these shorter and one longer. The dotted capital folds to no other letter.
table Letter      | char: Str  | folded: Str {
  a               | "a"        | "a"
  e_acute         | "é"        | "é"
  e_grave         | "è"        | "è"
  k               | "k"        | "k"
  capital_k       | "K"        | "k"
  kelvin          | "\u{212a}" | "k"
  stroked_a       | "\u{2c65}" | "\u{2c65}"
  capital_stroked | "\u{23a}"  | "\u{2c65}"
  i               | "i"        | "i"
  capital_dotted  | "İ"        | "İ"
}

// Each test draws from just a few letters, so that its word often comes again and overlaps itself.
type Small = Letter where it is :a | :e_acute | :e_grave
type Cased = Letter where it is not :a | :e_acute | :e_grave

fn spelled(letters: [Letter]) -> Text { letters.map(letter => letter.char).join("") }

test "occurrences agrees with trying every offset" (letters: List<Small>, wanted: [Small; 3]) {
  text = spelled(letters)
  part = spelled(wanted[..each(1..=3)])
  spans = List.filled_by(text.size, start => Span { start, end: start + part.size })
  expect occurrences(text, part) == spans.filter(span => text.slice(span.start, span.end) == part)
}

test "finding with case ignored agrees with trying every character" (
  before: List<Cased>,
  wanted: [Cased; 3],
  after: List<Cased>,
) {
  word = wanted[..each(1..=3)]
  letters = before + word + after
  var expected = List<Span>()
  for first in 0..=letters.size - word.size {
    end = first + word.size
    if letters[first..end].map(letter => letter.folded) == word.map(letter => letter.folded) {
      expected.push(Span {
        start: spelled(letters[..first]).size,
        end: spelled(letters[..end]).size,
      })
    }
  }

  expect occurrences(spelled(letters), spelled(word), ignore_case: true) == expected
}

test "a long word that overlaps itself everywhere is found in good time" {
  expect occurrences("-".repeat(6_000_000), "-".repeat(5_000_000)).size == 1_000_001
}

// Reading each match in full would take this far past a test's limit.
test "whatever a long word repeats, it's found in good time on both sides of a break" {
  unit = each("é", "ab", "aabaa", "the fox ")
  word = unit.repeat(8_000_000 / unit.size)
  stretch = word + unit.repeat(250_000)
  expect occurrences("{stretch}!{stretch}", word).size == 2 * 250_001
}

// Comparing the word afresh at each character would take these far past a test's limit.
test "a long word that overlaps itself is found in a megabyte in good time" {
  (unit, other_case) = each(("A", "a"), ("ẞ", "ß"), ("aAbaA", "AABAA"))
  count = 500_000 / unit.size
  expect found(unit.repeat(2 * count), other_case.repeat(count)).size == count + 1
}

test "a long word that nearly matches everywhere is ruled out in good time" {
  half = "a".repeat(250_000)
  expect found("A".repeat(1_000_000), each("{half}{half}b", "{half}b{half}")).is_empty()
}
