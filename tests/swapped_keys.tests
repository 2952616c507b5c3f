// Keys that change places, as a caller sees them.

import typos {
  Kind, Layout, Mistyped, Mix, Row, Slip, Span, dvorak, misspellings, mistype, occurrences, qwerty,
  undo,
}

import ./helpers { billion, sorted_texts, texts }
import ./keyboards { Board }

const every_kind: Mix = Mix.only(Kind.all)
const swaps: Mix = Mix.only([:swapped_keys])

test "two keys under one hand can change places" {
  (text, typed) = each(("John", "Jhon"), ("12345", "12435"))
  expect texts(misspellings(text, qwerty, 1, billion, 1, mix: every_kind)).has(typed)
}

test "any two different keys change places, by the one kind that their hands call for" (
  board: Board,
  keys: [u16; 2],
  number: u64,
) {
  symbols = board.symbols()
  (x, y) = (symbols[Int(keys[0]) % symbols.size], symbols[Int(keys[1]) % symbols.size])
  (text, swapped) = (x.char + y.char, y.char + x.char)
  label = if x.hand == y.hand { "swapped_keys" } else { "swapped_hands" }
  expected: List<Text> = if x == y { [] } else { [label] }

  var made = List<Text>(), listed = List<Text>()
  for kind in Kind.all {
    mix = Mix.only([kind])
    slips = mistype(text, board.layout(), 1, [number], mix: mix).slips
    if slips.any(slip => slip.intended == text and slip.typed == swapped) { made.push(kind.name) }

    list = misspellings(text, board.layout(), 1, billion, number, mix: mix)
    if texts(list).has(swapped) { listed.push(kind.name) }
  }

  expect made == expected and listed == expected
}

test "the layout decides which kind a swap is" (number: u64) {
  mix = Mix.only([:swapped_hands, :swapped_keys])
  (layout, jhon) = each((qwerty, Kind.swapped_keys), (dvorak, Kind.swapped_hands))
  list = misspellings("John", layout, 1, billion, number, mix: mix)
  expect list.map(mistyped => (mistyped.text, mistyped.slips[0].kind)).sorted_by(pair => pair.0)
    == [("Jhon", jhon), ("Jonh", :swapped_keys), ("oJhn", :swapped_keys)]
}

test "a swap is recorded, undoes, and overlaps no other" (number: u64) {
  list = misspellings("John", qwerty, 1, billion, number, mix: swaps)
  expect sorted_texts(list) == ["Jhon", "Jonh", "oJhn"]

  span = Span { start: 1, end: 3 }
  slip = Slip { kind: :swapped_keys, intended: "oh", typed: "ho", span, typed_start: 1 }
  jhon = Mistyped { text: "Jhon", slips: [slip] }
  expect list.has(jhon) and undo(jhon, [slip]).text == "John"

  expect sorted_texts(misspellings("John", qwerty, 2, billion, number, mix: swaps)) == ["oJnh"]
}

test "keys are only swapped if that's given a weight" (number: u64) {
  usual = texts(misspellings("John", qwerty, 1, billion, number))
  expect usual.size == 74 and not usual.has("Jhon")
  expect misspellings("John", qwerty, 1, billion, number, mix: Mix { swapped_keys: 5 }).size == 77
}

test "a double letter isn't swapped, nor are keys under different hands" (numbers: [u64; 2]) {
  (text, typed, slips) = each(("book", "boko", 1), ("the", "the", 0), ("a b", "a b", 0))
  mistyped = mistype(text, qwerty, 2, numbers, mix: swaps)
  expect mistyped.text == typed and mistyped.slips.size == slips
}

test "digits are swapped, unless they're protected or in a margin" (number: u64) {
  expect sorted_texts(misspellings("12345", qwerty, 1, billion, number, mix: swaps))
    == ["12354", "12435", "13245", "21345"]
  list = misspellings("12345", qwerty, 1, billion, number, occurrences("12345", "5"), swaps)
  expect sorted_texts(list) == ["13245", "21345"]
}

test "README.md's keypad swaps digits" (number: u64) {
  keypad = Layout.new([
    Row { indent: 0, left_hand_keys: 0, plain: "123", shifted: "   " },
    Row { indent: 0, left_hand_keys: 0, plain: "456", shifted: "   " },
    Row { indent: 0, left_hand_keys: 0, plain: "789", shifted: "   " },
    Row { indent: 100, left_hand_keys: 0, plain: "0", shifted: " " },
  ])

  expect sorted_texts(misspellings("5512", keypad, 1, billion, number, mix: swaps))
    == ["5152", "5521"]
  expect misspellings("5512", keypad, 2, billion, number, mix: swaps).is_empty()
}

test "with case ignored, a swap that only changes case isn't made" (number: u64) {
  expect sorted_texts(misspellings("Aaron", qwerty, 1, billion, number, mix: swaps))
    == ["Aarno", "Araon", "aAron"]
  list = misspellings("Aaron", qwerty, 1, billion, number, mix: swaps, ignore_case: true)
  expect sorted_texts(list) == ["Aarno", "Araon"]
}
