// Undoing slips, all at once or in steps.

import typos {
  Mismatch, Mistyped, Mix, PickError, Slip, Span, azerty, dvorak, mistype, qwerty, qwertz, undo,
}

import ./helpers { drops }

test "any text on any layout can be undone" (text: Text, random: List<u64>, mix: Mix) {
  layout = each(qwerty, dvorak, qwertz, azerty)
  original = text + "Größe, déjà"
  mistyped = mistype(original, layout, random.size, random, mix: mix)
  expect undo(mistyped, mistyped.slips) == Mistyped { text: original, slips: [] }
  expect (mistyped.text == original) == mistyped.slips.is_empty()
}

test "undoing any of the slips leaves just the others" (random: [u64; 8], picks: [Bool; 8]) {
  text = "Größe süß, Allee"
  mistyped = mistype(text, qwertz, 8, random)
  var picked = List<Slip>(), expected = copy text
  for at, slip in reverse mistyped.slips {
    if picks[at] {
      picked.insert(0, slip)
    } else {
      expected.replace_range(slip.span.start, slip.span.end, slip.typed)
    }
  }

  expect undo(mistyped, picked).text == expected
}

test "slips can be undone one after another" {
  mistyped = mistype("Send the book", qwerty, 2, [1, 3])
  expect mistyped.text == "Sed te book"
  h = mistyped.slips[1]
  expect (h.intended, h.span, h.typed_start) == ("h", Span { start: 6, end: 7 }, 5)

  once = undo(mistyped, [mistyped.slips[0]])
  expect once == Mistyped { text: "Send te book", slips: [Slip { ..h, typed_start: 6 }] }
  expect undo(once, [each(h, once.slips[0])]) == Mistyped { text: "Send the book", slips: [] }
}

test "a slip that has been undone can't be undone again" {
  mistyped = mistype("Send the book", qwerty, 2, [1, 3])
  [n, h] = mistyped.slips else panic("there should be two slips")
  once = undo(mistyped, [n])
  expect undo(once, [n]) fails PickError.unknown_pick(0)
  expect undo(once, [h, each(h, once.slips[0])]) fails PickError.repeated_pick(1)
}

test "picking nothing returns the result as it is, unless it doesn't match its text" {
  mistyped = mistype("Send the book", qwerty, 2, [1, 3])
  once = undo(mistyped, [mistyped.slips[0]])
  expect undo(once, []) == once
  expect undo(Mistyped { ..once, text: "Send" }, []) fails Mismatch { index: 0 }
}

test "undoing a slip moves the one right after it, and not the one right before" {
  mistyped = mistype("Send the book", qwerty, 2, [1, 10])
  [extra, h] = mistyped.slips else panic("there should be two slips")
  expect mistyped.text == "Send rte book"
  expect (extra.typed, extra.span, extra.typed_start) == ("rt", Span { start: 5, end: 6 }, 5)
  expect (h.typed, h.span, h.typed_start) == ("", Span { start: 6, end: 7 }, 7)

  expect undo(mistyped, [h]) == Mistyped { text: "Send rthe book", slips: [extra] }
  expect undo(mistyped, [extra])
    == Mistyped { text: "Send te book", slips: [Slip { ..h, typed_start: 6 }] }
  expect undo(mistyped, [h, extra]) == Mistyped { text: "Send the book", slips: [] }
}

test "a slip moves by bytes, and keeps its span" {
  mistyped = mistype("café crème", azerty, 2, [2, 4], mix: drops)
  [acute, grave] = mistyped.slips else panic("there should be two slips")
  expect mistyped.text == "caf crme"
  expect (grave.span, grave.typed_start) == (Span { start: 8, end: 10 }, 6)
  expect undo(mistyped, [acute])
    == Mistyped { text: "café crme", slips: [Slip { ..grave, typed_start: 8 }] }
}

// It goes by the original and the spans, where `undo` goes by the mistyped text.
fn with_just(slips: [Slip], original: Str) -> Mistyped {
  var text = copy original
  for slip in reverse slips {
    text.replace_range(slip.span.start, slip.span.end, slip.typed)
  }

  moved = List.filled_by(slips.size, at => {
    growth = slips[..at].sum(slip => slip.typed.size - slip.intended.size)
    Slip { ..slips[at], typed_start: slips[at].span.start + growth }
  })

  Mistyped { text, slips: moved }
}

type Turn = Int where 0 <= it < 8

// Each slip is undone at its turn, so a turn may have none of them, one or several.
test "however the undoing is ordered and grouped, each step leaves just the remaining slips" (
  random: [u64; 8],
  turns: [Turn; 8],
  ranks: [u8; 8],
  mix: Mix,
) {
  text = "Größe süß, Allee"
  first = mistype(text, qwertz, 8, random, mix: mix)
  places = List.filled_by(first.slips.size, at => at)
  var latest = copy first
  for turn in 0..8 {
    picks = places.filter(at => turns[at] == turn).sorted_by(at => ranks[at])
    remaining = places.filter(at => turns[at] > turn)
    latest = undo(latest, picks.map(at => first.slips[at]))
    expect latest == with_just(remaining.map(at => first.slips[at]), text)
    expect (latest.text == text) == remaining.is_empty()
    for at in picks {
      expect undo(latest, [first.slips[at]]) fails PickError.unknown_pick(0)
    }
  }

  expect latest == Mistyped { text, slips: [] }
}
