// Keys that change places, as a caller sees them.

import typos { Kind, Mistyped, Mix, misspellings, mistype, qwerty }

import ./keyboards { Board }

const billion = 1_000_000_000
const every_kind: Mix = Mix.only(Kind.all)

fn texts(list: [Mistyped]) -> List<Text> { list.map(mistyped => mistyped.text).sorted() }

test "two keys under one hand can change places" {
  (text, typed) = each(("John", "Jhon"), ("12345", "12435"))
  expect texts(misspellings(text, qwerty, 1, billion, 1, mix: every_kind)).has(typed)
}

test "any two different keys change places, by the one kind that their hands call for" (
  board: Board,
  keys: [u16; 2],
  number: u64,
) {
  symbols = board.symbols()
  (x, y) = (symbols[Int(keys[0]) % symbols.size], symbols[Int(keys[1]) % symbols.size])
  (text, swapped) = (x.char + y.char, y.char + x.char)
  label = if x.hand == y.hand { "swapped_keys" } else { "swapped_hands" }
  expected: List<Text> = if x == y { [] } else { [label] }

  var made = List<Text>(), listed = List<Text>()
  for kind in Kind.all {
    mix = Mix.only([kind])
    slips = mistype(text, board.layout(), 1, [number], mix: mix).slips
    if slips.any(slip => slip.intended == text and slip.typed == swapped) { made.push(kind.name) }

    list = misspellings(text, board.layout(), 1, billion, number, mix: mix)
    if texts(list).has(swapped) { listed.push(kind.name) }
  }

  expect made == expected and listed == expected
}
