// Users keep their numbers to get their test data again, so these pin what calls give.

import codec
import sha256

import typos { Mix, azerty, dvorak, misspellings, mistype, occurrences, qwerty, qwertz }

const originals: List<Text> = ["John", "Aaron's book, OK?", "Zoe and ZOE: 12345", "Größe süß, déjà"]

const mixes: List<Mix> = [
  Mix {},
  Mix { late_shift: 0, dropped_key: 40 },
  Mix.only([:swapped_hands, :wrong_double, :extra_key]),
]

test "the same numbers give the results that users have saved" {
  var results = ""
  for layout in [qwerty, dvorak, qwertz, azerty] {
    for text in originals {
      zoe = occurrences(text, "Zoe")
      for at in 0..60 {
        (mix, slips, ignore_case) = (mixes[at % 3], 1 + at % 5, at % 2 == 0)
        numbers = List.filled_by(slips, slip => u64(5 * at + slip))
        one = mistype(text, layout, slips, numbers, zoe, mix, ignore_case)
        list = misspellings(text, layout, slips, 5, u64(at), zoe, mix, [], ignore_case)
        for mistyped in list + [one] {
          places = mistyped.slips.map(slip => "{slip.kind.name} {slip.span.start}")
          results.add("{mistyped.text}: {places.join(", ")}\n")
        }
      }
    }
  }

  expect codec.hex(sha256.sha256(results)[..8]) == "276e5b687221fdf3"
}

test "the same numbers give the same slips when swapped_keys has a weight" {
  mistyped = mistype("John Smith, 12345", qwerty, 3, [10, 20, 30], mix: Mix { swapped_keys: 30 })
  expect mistyped.text == "Jhonh Smith, 22345"
  expect mistyped.slips.map(slip => (slip.kind, slip.span.start, slip.span.end, slip.typed))
    == [(:swapped_keys, 1, 3, "ho"), (:extra_key, 3, 4, "nh"), (:neighboring_key, 12, 13, "2")]
}

test "the same arguments always give the same list" {
  list = misspellings("wireless headphones", qwerty, 2, 3, 2027)
  expect list.map(mistyped => mistyped.text)
    == ["wirelwss headpjhones", "wirelss hradphones", "wireesx headphones"]
}
