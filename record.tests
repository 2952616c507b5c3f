fn planned(start: Size, end: Size, typed: Str) -> Planned {
  Planned { kind: :neighboring_key, span: Span { start, end }, typed }
}

// The first slip grows the text by two bytes, and the second shrinks it by one.
fn sample() -> Mistyped {
  carry_out("schön gut", [planned(0, 1, "€"), planned(3, 5, "l"), planned(9, 10, "")])
}

test "each slip is located in both texts" {
  expect sample().text == "€chln gu"
  expect sample().slips.map(slip => slip.intended) == ["s", "ö", "t"]
  expect sample().slips.map(slip => slip.typed_start) == [0, 5, 10]
}

test "undoing every slip restores the text" {
  expect undo(sample().text, sample().slips) == "schön gut"
}

test "some slips can be undone and the others left" {
  expect undo(sample().text, sample().slips[1..2]) == "€chön gu"
  expect undo(sample().text, []) == "€chln gu"
}

test "slips from another text are refused" {
  expect undo("€chxn gu", sample().slips) fails Mismatch { index: 1 }
  expect undo("€chln", sample().slips) fails Mismatch { index: 2 }
  expect undo("ab€", sample().slips) fails Mismatch { index: 0 }
}

test "slips that are out of order are refused" {
  expect undo(sample().text, sample().slips.reversed()) fails Mismatch { index: 1 }
}

// A slip that typed nothing matches the text however often it's given.
test "a slip that's given twice is refused" {
  slip = sample().slips[each(0..3)]
  expect undo(sample().text, [slip, slip]) fails Mismatch { index: 1 }
}

test "a slip with an empty span is refused too if it's given twice" {
  slip = Slip { ..sample().slips[2], span: Span { start: 9, end: 9 } }
  expect undo(sample().text, [slip, slip]) fails Mismatch { index: 1 }
}

test "a forged record is refused or undone, and never panics" (typed: Text, slips: List<Slip>) {
  restored = undo(typed, slips) catch _ { return }
  expect restored.size == typed.size + slips.sum(slip => slip.intended.size - slip.typed.size)
}
