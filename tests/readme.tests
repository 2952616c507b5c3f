// What README.md shows. slow/callers.sh runs its examples whole, as programs of their own.

import typos { Kind, Layout, Mix, Row, misspellings, mistype, qwerty }

import ./helpers { billion, shifts, sorted_texts }

test "the list of misspellings of shoes is the one that's shown" {
  list = misspellings("shoes", qwerty, 1, 4, 2027, avoid: ["shoe", "shows"])
  expect list.map(mistyped => "{mistyped.text} ({mistyped.slips[0].kind.name})") == [
    "sheos (swapped_hands)",
    "shoed (neighboring_key)",
    "shoea (neighboring_key)",
    "shoel (mirrored_key)",
  ]
}

test "the example that ignores case gives what's shown" {
  expect mistype("BMW X5", qwerty, 1, [7], mix: shifts, ignore_case: true).text == "BMW X%"
  list = misspellings("Shoes", qwerty, 1, 500, 7, avoid: ["shows", "SHOE"], ignore_case: true)
  expect list.size == 100
  expect not list.any(mistyped => mistyped.text is "Shows" | "Shoe" | "shoes" | "SHoes")
}

test "the keypad's digits change places if swapped_keys has a weight" (number: u64) {
  keypad = Layout.new([
    Row { indent: 0, left_hand_keys: 0, plain: "123", shifted: "   " },
    Row { indent: 0, left_hand_keys: 0, plain: "456", shifted: "   " },
    Row { indent: 0, left_hand_keys: 0, plain: "789", shifted: "   " },
    Row { indent: 100, left_hand_keys: 0, plain: "0", shifted: " " },
  ])

  swaps = Mix.only([:swapped_keys])
  expect sorted_texts(misspellings("5512", keypad, 1, billion, number, mix: swaps))
    == ["5152", "5521"]
  expect misspellings("5512", keypad, 2, billion, number, mix: swaps).is_empty()
}

test "the default weights are the ones in the table" {
  expect Kind.all.map(kind => Mix {}.weight(kind)) == [30, 3, 16, 6, 6, 4, 18, 7, 10, 0]
}
