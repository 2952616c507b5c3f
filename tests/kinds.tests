// Where each kind of slip is made, and what it types.

import typos {
  Kind, Layout, Mistyped, Mix, Slip, Span, azerty, dvorak, misspellings, mistype, occurrences,
  qwerty, qwertz, undo,
}

import ./helpers { are_just, billion, consecutive, drops, sorted_texts, texts }
import ./keyboards { Board }

test "a slip doesn't reach across what's protected or can't be typed" {
  mix = Mix.only([:swapped_hands])
  expect mistype("he", qwerty, 1, [0], mix: mix).text == "eh"
  expect mistype("hée", qwerty, 1, [0], mix: mix).text == "hée"
  expect mistype("hxe", qwerty, 1, [0], [Span { start: 1, end: 2 }], mix).text == "hxe"
}

test "characters of several bytes slip like any others" {
  expect mistype("Öl", qwertz, 1, [0], mix: Mix.only([:missed_shift])).text == "öl"
  expect mistype("Mé", azerty, 1, [0], mix: Mix.only([:late_shift])).text == "M2"
  expect mistype("süß", qwertz, 1, [0], mix: Mix.only([:swapped_hands])).text == "üsß"
}

test "a wrong double goes by shift, even where that types a small letter" {
  expect mistype("LLµ llµ", azerty, 2, [0, 1], mix: Mix.only([:wrong_double])).text == "Lµµ llµ"
}

test "the character after a dropped one is typed correctly" {
  typed = Set.of(consecutive(50).map(n => mistype("abc", qwerty, 3, [n, n, n], mix: drops).text))
  expect typed.keys().sorted() == ["ac", "b"]
}

// With "oo" a drop could cancel a repeat, and with "as" an extra key could supply the dropped one.
test "slips never cancel each other" {
  text = each("oo", "book", "as", "asas")
  mix = Mix.only([:dropped_key, :repeated_key, :extra_key, :neighboring_key])
  budget = each(2..=4)
  for from in consecutive(500) {
    expect mistype(text, qwerty, budget, consecutive(budget, from * 4), mix: mix).text != text
  }
}

test "in a list too, the character after a dropped key is typed correctly" (number: u64) {
  expect are_just(misspellings("the", qwerty, 1, 10, number, mix: drops), ["he", "te", "th"])
  expect are_just(misspellings("the", qwerty, 2, 10, number, mix: drops), ["h"])
  expect misspellings("the", qwerty, 3, 10, number, mix: drops).is_empty()
  expect are_just(misspellings("café", azerty, 2, 10, number, mix: drops), ["aé", "af", "cf"])
}

test "what comes next is the next code point, whatever the text looks like" (number: u64) {
  expect are_just(misspellings("e\u{e9}", qwerty, 1, billion, number, mix: drops), ["\u{e9}"])
  expect are_just(misspellings("e\u{e9}", azerty, 1, billion, number, mix: drops), ["e", "\u{e9}"])
  expect misspellings("ee\u{301}", qwerty, 1, billion, number, mix: drops).is_empty()
}

test "dropping the only key leaves the empty text, which undoes and can be avoided" (number: u64) {
  mistyped = mistype("M", qwerty, 1, [number], mix: drops)
  expect mistyped.text == ""
  expect mistyped.slips.map(slip => slip.span) == [Span { start: 0, end: 1 }]
  expect undo(mistyped, mistyped.slips).text == "M"

  expect are_just(misspellings("M", qwerty, 1, billion, number, mix: drops), [""])
  expect misspellings("M", qwerty, 1, billion, number, mix: drops, avoid: [""]).is_empty()
}

test "a layout with no rows is accepted, and types only the space" (number: u64) {
  bare = Layout.new([])
  expect bare.keystrokes.map(stroke => stroke.char) == [' ']
  expect are_just(misspellings("a b", bare, 1, billion, number), ["ab", "a  b"])
  expect misspellings("a b", bare, 2, billion, number).is_empty()
}

test "with every weight 0, nothing slips, but the numbers are still needed" (numbers: [u64; 3]) {
  zeros = Mix.only([])
  expect mistype("shoes", qwerty, 3, numbers, mix: zeros) == Mistyped { text: "shoes", slips: [] }
  expect misspellings("shoes", qwerty, 1, billion, numbers[0], mix: zeros).is_empty()
  expect mistype("shoes", qwerty, 3, numbers[..2], mix: zeros) fails :too_few_numbers
}

const swaps: Mix = Mix.only([:swapped_keys])

test "two keys under one hand can change places" {
  (text, typed) = each(("John", "Jhon"), ("12345", "12435"))
  expect texts(misspellings(text, qwerty, 1, billion, 1, mix: Mix.only(Kind.all))).has(typed)
}

test "any two different keys change places, by the one kind that their hands call for" (
  board: Board,
  keys: [u16; 2],
  number: u64,
) {
  symbols = board.symbols()
  (x, y) = (symbols[Int(keys[0]) % symbols.size], symbols[Int(keys[1]) % symbols.size])
  (text, swapped) = (x.char + y.char, y.char + x.char)
  label = if x.hand == y.hand { "swapped_keys" } else { "swapped_hands" }
  expected: List<Text> = if x == y { [] } else { [label] }

  var made = List<Text>(), listed = List<Text>()
  for kind in Kind.all {
    mix = Mix.only([kind])
    slips = mistype(text, board.layout(), 1, [number], mix: mix).slips
    if slips.any(slip => slip.intended == text and slip.typed == swapped) { made.push(kind.name) }

    list = misspellings(text, board.layout(), 1, billion, number, mix: mix)
    if texts(list).has(swapped) { listed.push(kind.name) }
  }

  expect made == expected and listed == expected
}

test "the layout decides which kind a swap is" (number: u64) {
  mix = Mix.only([:swapped_hands, :swapped_keys])
  (layout, jhon) = each((qwerty, Kind.swapped_keys), (dvorak, Kind.swapped_hands))
  list = misspellings("John", layout, 1, billion, number, mix: mix)
  expect list.map(mistyped => (mistyped.text, mistyped.slips[0].kind)).sorted_by(pair => pair.0)
    == [("Jhon", jhon), ("Jonh", :swapped_keys), ("oJhn", :swapped_keys)]
}

test "a swap is recorded, undoes, and overlaps no other" (number: u64) {
  list = misspellings("John", qwerty, 1, billion, number, mix: swaps)
  expect sorted_texts(list) == ["Jhon", "Jonh", "oJhn"]

  span = Span { start: 1, end: 3 }
  slip = Slip { kind: :swapped_keys, intended: "oh", typed: "ho", span, typed_start: 1 }
  jhon = Mistyped { text: "Jhon", slips: [slip] }
  expect list.has(jhon) and undo(jhon, [slip]).text == "John"

  expect sorted_texts(misspellings("John", qwerty, 2, billion, number, mix: swaps)) == ["oJnh"]
}

test "keys are only swapped if that's given a weight" (number: u64) {
  usual = texts(misspellings("John", qwerty, 1, billion, number))
  expect usual.size == 74 and not usual.has("Jhon")
  expect misspellings("John", qwerty, 1, billion, number, mix: Mix { swapped_keys: 5 }).size == 77
}

test "a double letter isn't swapped, nor are keys under different hands" (numbers: [u64; 2]) {
  (text, typed, slips) = each(("book", "boko", 1), ("the", "the", 0), ("a b", "a b", 0))
  mistyped = mistype(text, qwerty, 2, numbers, mix: swaps)
  expect mistyped.text == typed and mistyped.slips.size == slips
}

test "digits are swapped, unless they're protected or in a margin" (number: u64) {
  expect sorted_texts(misspellings("12345", qwerty, 1, billion, number, mix: swaps))
    == ["12354", "12435", "13245", "21345"]
  list = misspellings("12345", qwerty, 1, billion, number, occurrences("12345", "5"), swaps)
  expect sorted_texts(list) == ["13245", "21345"]
}

test "with case ignored, a swap that only changes case isn't made" (number: u64) {
  expect sorted_texts(misspellings("Aaron", qwerty, 1, billion, number, mix: swaps))
    == ["Aarno", "Araon", "aAron"]
  list = misspellings("Aaron", qwerty, 1, billion, number, mix: swaps, ignore_case: true)
  expect sorted_texts(list) == ["Aarno", "Araon"]
}
