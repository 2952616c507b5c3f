fn planned(start: Size, end: Size, typed: Str) -> Planned {
  Planned { kind: :neighboring_key, span: Span { start, end }, typed }
}

// The first slip grows the text by two bytes, and the second shrinks it by one.
fn sample() -> Mistyped {
  carry_out("schön gut", [planned(0, 1, "€"), planned(3, 5, "l"), planned(9, 10, "")])
}

test "each slip is located in both texts" {
  expect sample().text == "€chln gu"
  expect sample().slips.map(slip => slip.intended) == ["s", "ö", "t"]
  expect sample().slips.map(slip => slip.typed_start) == [0, 5, 10]
}

test "undoing every slip restores the text" {
  expect undo(sample(), sample().slips) == Mistyped { text: "schön gut", slips: [] }
}

test "some slips can be undone and the others left" {
  expect undo(sample(), sample().slips[1..2]).text == "€chön gu"
  expect undo(sample(), sample().slips[1..2]).slips.map(slip => slip.typed_start) == [0, 11]
  expect undo(sample(), []) == sample()
}

test "slips from another text are refused, whether they're picked or not" {
  slips = sample().slips
  picks = slips[..each(0..=3)]
  expect undo(Mistyped { text: "€chxn gu", slips }, picks) fails Mismatch { index: 1 }
  expect undo(Mistyped { text: "€chln", slips }, picks) fails Mismatch { index: 2 }
  expect undo(Mistyped { text: "ab€", slips }, picks) fails Mismatch { index: 0 }
}

test "slips that are out of order are refused, though picks may be" {
  slips = sample().slips.reversed()
  expect undo(Mistyped { ..sample(), slips }, []) fails Mismatch { index: 1 }
  expect undo(sample(), slips).text == "schön gut"
}

// A slip that typed nothing matches the text however often it's given.
test "a slip that's given twice is refused" {
  slip = sample().slips[each(0..3)]
  expect undo(Mistyped { ..sample(), slips: [slip, slip] }, [slip]) fails Mismatch { index: 1 }
  expect undo(sample(), [slip, slip]) fails PickError.repeated_pick(1)
}

test "a slip with an empty span is refused too if it's given twice" {
  slip = Slip { ..sample().slips[2], span: Span { start: 9, end: 9 } }
  expect undo(Mistyped { ..sample(), slips: [slip, slip] }, [slip]) fails Mismatch { index: 1 }
}

test "a pick is known by all but its typed_start" (typed_start: Size) {
  slip = sample().slips[1]
  expect undo(sample(), [Slip { ..slip, typed_start }]) == undo(sample(), [slip])

  other = each(
    Slip { ..slip, kind: :mirrored_key },
    Slip { ..slip, span: Span { start: 2, end: 5 } },
    Slip { ..slip, span: Span { start: 3, end: 4 } },
    Slip { ..slip, intended: "ä" },
    Slip { ..slip, typed: "k" },
  )

  expect undo(sample(), [slip, other]) fails PickError.unknown_pick(1)
}

test "a refusal names the result's own slip first, and then the first bad pick" {
  slip = sample().slips[0]
  unknown = Slip { ..slip, typed: "x" }
  expect undo(Mistyped { ..sample(), text: "€chln" }, [unknown]) fails Mismatch { index: 2 }
  expect undo(sample(), [slip, unknown, slip]) fails PickError.unknown_pick(1)
  expect undo(sample(), [slip, slip, unknown]) fails PickError.repeated_pick(1)
}

test "an edit by hand that no slip shows is kept" {
  edited = Mistyped { ..sample(), text: "€CHln gu!" }
  expect undo(edited, edited.slips).text == "sCHön gut!"
}

test "a forged record is refused or undone, and never panics" (typed: Text, slips: List<Slip>) {
  restored = undo(Mistyped { text: typed, slips }, slips) catch _ { return }
  expect restored.text.size == typed.size + slips.sum(slip => slip.intended.size - slip.typed.size)
}

// Searching the slips for each pick, or moving the others each time, would take this far past a
// test's limit.
test "every slip of a megabyte is undone in good time" {
  text = "a".repeat(1_000_000)
  mistyped = carry_out(text, List.filled_by(text.size, at => planned(at, at + 1, "as")))
  expect undo(mistyped, mistyped.slips.reversed()) == Mistyped { text, slips: [] }
}
