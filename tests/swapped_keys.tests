// Keys that change places, as a caller sees them.

import typos { Kind, Mistyped, Mix, misspellings, qwerty }

const billion = 1_000_000_000
const every_kind: Mix = Mix.only(Kind.all)

fn texts(list: [Mistyped]) -> List<Text> { list.map(mistyped => mistyped.text).sorted() }

test "two keys under one hand can change places" {
  (text, typed) = each(("John", "Jhon"), ("12345", "12435"))
  expect texts(misspellings(text, qwerty, 1, billion, 1, mix: every_kind)).has(typed)
}
