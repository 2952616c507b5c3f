// What changes when case is ignored.

import unicode { equals_no_case }

import typos {
  Kind, Layout, Mistyped, Mix, Row, azerty, misspellings, mistype, occurrences, qwerty, qwertz,
  undo,
}

import ./helpers { billion, drops, shifts, sorted_texts, texts }

// Both cases of "a" are typed without shift, by different hands.
fn one_row() -> Layout {
  Layout.new([Row { indent: 0, left_hand_keys: 1, plain: "aAb", shifted: "   " }])
}

test "a shift slip that types another character is still made, and undoes" (numbers: [u64; 3]) {
  mistyped = mistype("BMW X5", qwerty, 3, numbers, mix: shifts, ignore_case: true)
  expect mistyped.text == "BMW X%" and mistyped.slips.map(slip => slip.kind) == [:late_shift]
  expect undo(mistyped, mistyped.slips).text == "BMW X5"
}

test "a shift slip that only changes case isn't made, in any alphabet" (numbers: [u64; 2]) {
  (text, layout, typed, slips) =
    each(("The", qwerty, "The", 0), ("Où", azerty, "O%", 1), ("Öl!", qwertz, "Öl1", 1))

  mistyped = mistype(text, layout, 2, numbers, mix: shifts, ignore_case: true)
  expect mistyped.text == typed and mistyped.slips.size == slips
}

test "the budget goes to other slips, however light they are" (number: u64) {
  mix = Mix { ..drops, late_shift: 4_294_967_295, missed_shift: 4_294_967_295 }
  typed = mistype("The", qwerty, 1, [number], mix: mix, ignore_case: true).text
  expect typed is "he" | "Te" | "Th"
}

test "a neighboring key that only changes case isn't hit" (number: u64) {
  strays = Mix.only([:neighboring_key])
  expect mistype("A", one_row(), 1, [number], mix: strays, ignore_case: true).text == "b"
  expect mistype("a", one_row(), 1, [number], mix: strays, ignore_case: true)
    == Mistyped { text: "a", slips: [] }
}

test "no other kind of slip only changes case either" (number: u64) {
  (text, kind) =
    each<(Str, Kind)>(("a", :mirrored_key), ("aA", :swapped_hands), ("aaA", :wrong_double))
  mix = Mix.only([kind])
  expect mistype(text, one_row(), 1, [number], mix: mix).slips.size == 1
  expect mistype(text, one_row(), 1, [number], mix: mix, ignore_case: true).slips.is_empty()
}

// These could come out as "OOps", "oops", "FR" and "aaaron".
test "slips never add up to only a change of case" {
  text = each("Oops", "Fr", "Aaaron")
  mix = Mix.only([:dropped_key, :repeated_key, :extra_key])
  made = List.filled_by(3000, at => [u64(2 * at), u64(2 * at + 1)])
  expect made.any(numbers => equals_no_case(mistype(text, qwerty, 2, numbers, mix: mix).text, text))
  for numbers in made {
    expect not equals_no_case(mistype(text, qwerty, 2, numbers, [], mix, true).text, text)
  }
}

test "a list has only the shift slips that type another character" (number: u64) {
  expect sorted_texts(misspellings("BMW X5", qwerty, 1, 10, number, mix: shifts, ignore_case: true))
    == ["BMW X%"]
  expect misspellings("BMW X5", qwerty, 2, 10, number, mix: shifts, ignore_case: true).is_empty()
  expect sorted_texts(misspellings("BMW X5", qwerty, 1, 10, number, mix: shifts))
    == ["BMW X%", "BMW x5", "BMw X5", "BmW X5", "bMW X5"]
}

test "a full list has no two texts that differ only in case" {
  (slips_each, count) = each((1, 102), (2, 4089))
  all = texts(misspellings("Shoes", qwerty, slips_each, billion, each(1, 2027), ignore_case: true))
  expect all.size == count and Set.of(all.map(text => text.lower_ascii())).size == count
}

test "texts are avoided in any case" (number: u64) {
  avoid: List<Text> = ["shows", "SHOE"]
  all = texts(misspellings("Shoes", qwerty, 1, billion, number, avoid: avoid, ignore_case: true))
  expect all.size == 100 and not all.has("Shows") and not all.has("Shoe")
  expect misspellings("Shoes", qwerty, 1, billion, number, avoid: avoid).size == 104
}

test "of two texts that count as the same, just one comes" (number: u64) {
  all = texts(misspellings("Fr", qwerty, 1, billion, number, ignore_case: true))
  expect all.size == 38 and all.has("FTr") != all.has("Ftr")

  with_case = texts(misspellings("Fr", qwerty, 1, billion, number))
  expect with_case.size == 44 and with_case.has("FTr") and with_case.has("Ftr")
}

test "case is folded one code point at a time" (number: u64) {
  expect sorted_texts(misspellings("Tür", qwertz, 1, 10, number, [], drops, ["ÜR", "TU"], true))
    == ["Tr", "Tü"]
  expect sorted_texts(misspellings("Maß", qwertz, 1, 10, number, [], drops, ["MSS", "Aß"], true))
    == ["Ma", "Mß"]
}

// Lower case would keep the two small sigmas apart, and join the dotted capital to "i".
test "case goes by folding, and not by lower case" (number: u64) {
  layout = Layout.new([Row { indent: 0, left_hand_keys: 0, plain: "σςi", shifted: "Σ İ" }])
  strays = Mix.only([:neighboring_key])
  expect sorted_texts(misspellings("ς", layout, 1, 10, number, [], strays, [], true)) == ["i"]
  expect sorted_texts(misspellings("i", layout, 1, 10, number, [], strays, ["Σ"], true)).is_empty()
  expect mistype("İ", layout, 1, [number], mix: shifts, ignore_case: true).text == "i"
}

test "a list has no slip that only changes case, whatever its kind" (number: u64) {
  strays = Mix.only([:neighboring_key, :mirrored_key])
  expect sorted_texts(misspellings("A", one_row(), 1, 10, number, [], strays, [], true)) == ["b"]
  expect misspellings("a", one_row(), 1, 10, number, [], strays, [], true).is_empty()
}

test "a list never has my own text in another case" {
  (text, layout) = each(("Oops", qwerty), ("Fr", qwerty), ("aAa", one_row()))
  expect misspellings(text, layout, 2, billion, 1).any(other => {
    equals_no_case(other.text, text)
      and other.slips.all(slip => slip.typed.size != slip.intended.size)
  })

  for mistyped in misspellings(text, layout, each(1..=3), billion, 1, ignore_case: true) {
    expect not equals_no_case(mistyped.text, text) and undo(mistyped, mistyped.slips).text == text
  }
}

test "no letter is dropped before itself in another case, even one in a margin" (number: u64) {
  expect sorted_texts(misspellings("Lloyd", qwerty, 2, billion, number, mix: drops))
    == ["Lly", "Lod", "Loy", "lod", "loy", "lyd"]
  list = misspellings("Lloyd", qwerty, 2, billion, number, mix: drops, ignore_case: true)
  expect sorted_texts(list) == ["Lly", "Lod", "Loy"]

  ps = occurrences("Oops", "ps")
  expect sorted_texts(misspellings("Oops", qwerty, 1, billion, number, ps, drops)) == ["ops"]
  expect misspellings("Oops", qwerty, 1, billion, number, ps, drops, ignore_case: true).is_empty()
}

// Each slip looks ahead in the text, and folding all that follows would take this past its limit.
test "a long text slips in good time" {
  set_time_limit(120s)
  text = "Aaron will look at a quick brown Fox, OK? ".repeat(5000)
  numbers = List.filled_by(text.size, at => u64(at))
  mistyped = mistype(text, qwerty, text.size, numbers, ignore_case: true)
  expect mistyped.slips.size > 100_000 and undo(mistyped, mistyped.slips).text == text
  expect misspellings(text, qwerty, 5, 10, 1, ignore_case: true).size == 10
}
