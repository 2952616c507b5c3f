// Finding a word in any case, and protecting it, as a caller sees them.

import typos { Span, mistype, occurrences, qwerty }

test "a name that's found with case ignored is protected in capitals too" {
  text = "Zoe and ZOE"
  zoe = occurrences(text, "Zoe", ignore_case: true)
  expect mistype(text, qwerty, 1, [2], zoe, ignore_case: true).text.ends_with(" ZOE")
}

// Folding makes some of these shorter and one longer. The dotted capital folds to no other letter.
table Letter      | char: Str  | folded: Str {
  k               | "k"        | "k"
  capital_k       | "K"        | "k"
  kelvin          | "\u{212a}" | "k"
  stroked_a       | "\u{2c65}" | "\u{2c65}"
  capital_stroked | "\u{23a}"  | "\u{2c65}"
  i               | "i"        | "i"
  capital_dotted  | "İ"        | "İ"
}

fn spelled(letters: [Letter]) -> Text { letters.map(letter => letter.char).join("") }

test "finding with case ignored agrees with trying every character" (
  before: List<Letter>,
  wanted: [Letter; 3],
  after: List<Letter>,
) {
  word = wanted[..each(1..=3)]
  letters = before + word + after
  var expected = List<Span>()
  for first in 0..=letters.size - word.size {
    end = first + word.size
    if letters[first..end].map(letter => letter.folded) == word.map(letter => letter.folded) {
      expected.push(Span {
        start: spelled(letters[..first]).size,
        end: spelled(letters[..end]).size,
      })
    }
  }

  expect occurrences(spelled(letters), spelled(word), ignore_case: true) == expected
}
