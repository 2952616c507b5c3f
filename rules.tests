import ./layouts { qwerty }

fn outcomes_for(kind: Kind, text: Str, rest: Str = "") -> List<Outcome> {
  meant = text.char_list().map(char => qwerty.keystroke(char) else panic("QWERTY has no {char}"))
  outcomes(kind, meant, rest, qwerty)
}

fn typed_for(kind: Kind, text: Str, rest: Str = "") -> List<Text> {
  outcomes_for(kind, text, rest).map(outcome => outcome.typed)
}

test "a neighboring key is any that touches, with shift as it was" {
  expect typed_for(:neighboring_key, "a") == ["q", "w", "s", "z"]
  expect typed_for(:neighboring_key, "Z") == ["A", "S", "X"]
  expect typed_for(:neighboring_key, " ").is_empty()
}

test "the likeliest neighbors are letters in the same row, and the least likely are digits" {
  ranked = outcomes_for(:neighboring_key, "e").sorted_by(outcome => -outcome.weight)
  expect ranked.map(outcome => outcome.typed) == ["w", "r", "d", "s", "3", "4"]
}

test "a neighbor's weight is its edge, doubled in the same row, and times 8 for the same sort" {
  expect typed_for(:neighboring_key, "p") == ["0", "-", "o", "[", "l", ";"]
  weights = outcomes_for(:neighboring_key, "p").map(outcome => outcome.weight)
  expect weights == [50, 50, 100 * 2 * 8, 100 * 2, 25 * 8, 75]
  expect outcomes_for(:extra_key, "p").map(outcome => outcome.weight) == weights + weights

  expect typed_for(:neighboring_key, "1") == ["`", "2", "q"]
  expect outcomes_for(:neighboring_key, "1").map(outcome => outcome.weight) == [1600, 1600, 50]
}

test "a mirrored key is the same finger's on the other hand" {
  (meant, hit) = each(("k", "d"), ("f", "j"), ("E", "I"), ("b", "n"), ("a", ";"), ("5", "6"))
  expect typed_for(:mirrored_key, meant) == [hit]
  expect typed_for(:mirrored_key, hit) == [meant]
}

test "a key with no counterpart isn't mirrored" {
  expect typed_for(:mirrored_key, each("]", " ")).is_empty()
}

test "only keys of different hands are swapped hands, and the thumb counts as its own" {
  expect typed_for(:swapped_hands, "he") == ["eh"]
  expect typed_for(:swapped_hands, "Th") == ["hT"]
  expect typed_for(:swapped_hands, "e ") == [" e"]
  expect typed_for(:swapped_hands, each("er", "ll", "  ")).is_empty()
}

test "only different characters under one hand are swapped keys, and each keeps its shift" {
  expect typed_for(:swapped_keys, "oh") == ["ho"]
  expect typed_for(:swapped_keys, "Jo") == ["oJ"]
  expect typed_for(:swapped_keys, "1!") == ["!1"]
  expect typed_for(:swapped_keys, each("he", "e ", "ll", "  ")).is_empty()
}

test "the wrong letter is doubled on either side of a double" {
  expect typed_for(:wrong_double, "ook") == ["okk"]
  expect typed_for(:wrong_double, "boo") == ["bbo"]
  expect typed_for(:wrong_double, "OOK") == ["OKK"]
}

test "a wrong double needs one pair, and letters with shift the same" {
  expect typed_for(:wrong_double, each("bok", "ooo", "oko", "oo ", "ll,", "100", "Loo")).is_empty()
}

test "a late shift carries over to the next key, whatever that types" {
  expect typed_for(:late_shift, "Th") == ["TH"]
  expect typed_for(:late_shift, "I'") == [`I"`]
  expect typed_for(:late_shift, "$5") == ["$%"]
}

test "shift is only late where it had to come up, and where that shows" {
  expect typed_for(:late_shift, each("th", "TH", "tH", "A ")).is_empty()
}

test "a missed shift types the key's plain character" {
  expect typed_for(:missed_shift, "T") == ["t"]
  expect typed_for(:missed_shift, "?") == ["/"]
  expect typed_for(:missed_shift, each("t", " ")).is_empty()
}

test "a key is repeated at the end of its run" {
  expect typed_for(:repeated_key, "o", rest: each("k", "")) == ["oo"]
  expect typed_for(:repeated_key, "o", rest: "ok").is_empty()
}

test "an extra key is a neighbor, before or after, and not the character that comes next" {
  expect typed_for(:extra_key, "z") == ["az", "sz", "xz", "za", "zs", "zx"]
  expect typed_for(:extra_key, "z", rest: "ap") == ["az", "sz", "xz", "zs", "zx"]
  expect typed_for(:extra_key, " ").is_empty()
}

test "a key is dropped at the end of its run" {
  expect typed_for(:dropped_key, "o", rest: each("k", "")) == [""]
  expect typed_for(:dropped_key, "o", rest: "ok").is_empty()
}
