import ./layouts { qwerty }

fn outcomes_for(kind: Kind, text: Str) -> List<Outcome> {
  meant = text.char_list().map(char => qwerty.keystroke(char) else panic("QWERTY has no {char}"))
  outcomes(kind, meant, qwerty)
}

fn typed_for(kind: Kind, text: Str) -> List<Text> {
  outcomes_for(kind, text).map(outcome => outcome.typed)
}

test "a neighboring key is any that touches, with shift as it was" {
  expect typed_for(:neighboring_key, "a") == ["q", "w", "s", "z"]
  expect typed_for(:neighboring_key, "Z") == ["A", "S", "X"]
  expect typed_for(:neighboring_key, " ").is_empty()
}

test "the likeliest neighbors are letters in the same row, and the least likely are digits" {
  ranked = outcomes_for(:neighboring_key, "e").sorted_by(outcome => -outcome.weight)
  expect ranked.map(outcome => outcome.typed) == ["w", "r", "d", "s", "3", "4"]
}
