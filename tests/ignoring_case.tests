// The setting that ignores case, as a caller sees it.

import unicode { equals_no_case }

import typos {
  Kind, Layout, Mistyped, Mix, Row, azerty, mistype, occurrences, qwerty, qwertz, undo,
}

const shifts: Mix = Mix.only([:late_shift, :missed_shift])
const drops: Mix = Mix.only([:dropped_key])

// Both cases of "a" are typed without shift, by different hands.
fn one_row() -> Layout {
  Layout.new([Row { indent: 0, left_hand_keys: 1, plain: "aAb", shifted: "   " }])
}

test "a shift slip that types another character is still made, and undoes" (numbers: [u64; 3]) {
  mistyped = mistype("BMW X5", qwerty, 3, numbers, mix: shifts, ignore_case: true)
  expect mistyped.text == "BMW X%" and mistyped.slips.map(slip => slip.kind) == [:late_shift]
  expect undo(mistyped, mistyped.slips).text == "BMW X5"
}

test "a shift slip that only changes case isn't made, in any alphabet" (numbers: [u64; 2]) {
  (text, layout, typed, slips) =
    each(("The", qwerty, "The", 0), ("Où", azerty, "O%", 1), ("Öl!", qwertz, "Öl1", 1))

  mistyped = mistype(text, layout, 2, numbers, mix: shifts, ignore_case: true)
  expect mistyped.text == typed and mistyped.slips.size == slips
}

test "the budget goes to other slips, however light they are" (number: u64) {
  mix = Mix { ..drops, late_shift: 4_294_967_295, missed_shift: 4_294_967_295 }
  typed = mistype("The", qwerty, 1, [number], mix: mix, ignore_case: true).text
  expect typed is "he" | "Te" | "Th"
}

test "a neighboring key that only changes case isn't hit" (number: u64) {
  strays = Mix.only([:neighboring_key])
  expect mistype("A", one_row(), 1, [number], mix: strays, ignore_case: true).text == "b"
  expect mistype("a", one_row(), 1, [number], mix: strays, ignore_case: true)
    == Mistyped { text: "a", slips: [] }
}

test "no other kind of slip only changes case either" (number: u64) {
  (text, kind) =
    each<(Str, Kind)>(("a", :mirrored_key), ("aA", :swapped_hands), ("aaA", :wrong_double))
  mix = Mix.only([kind])
  expect mistype(text, one_row(), 1, [number], mix: mix).slips.size == 1
  expect mistype(text, one_row(), 1, [number], mix: mix, ignore_case: true).slips.is_empty()
}

// These could come out as "OOps", "oops", "FR" and "aaaron".
test "slips never add up to only a change of case" {
  text = each("Oops", "Fr", "Aaaron")
  mix = Mix.only([:dropped_key, :repeated_key, :extra_key])
  made = List.filled_by(3000, at => [u64(2 * at), u64(2 * at + 1)])
  expect made.any(numbers => equals_no_case(mistype(text, qwerty, 2, numbers, mix: mix).text, text))
  for numbers in made {
    expect not equals_no_case(mistype(text, qwerty, 2, numbers, [], mix, true).text, text)
  }
}

test "a word is still only protected in the case that's given" (numbers: [u64; 9]) {
  expect mistype("Z,z", qwerty, 9, numbers, occurrences("Z,z", "Z"), drops, true).text == "Z,"
}

test "the kinds that still have a place are drawn by the mix, and their places evenly" {
  mix = Mix { ..Mix.only([]), missed_shift: 3, dropped_key: 1 }
  typed = List.filled_by(4000, at => mistype("Hi?!", qwerty, 1, [u64(at)], [], mix, true).text)
  expect 1380 <= typed.count(text => text == "Hi/!") <= 1620
  expect 1380 <= typed.count(text => text == "Hi?1") <= 1620
  expect 190 <= typed.count(text => text == "i?!") <= 310
}
