// How `mistype` uses its budget and its numbers.

import typos { Mistyped, Mix, Slip, mistype, qwerty, undo }

import ./helpers { consecutive }

test "the budget is met, and undoing restores the text" {
  text = "The quick brown fox"
  mistyped = mistype(text, qwerty, 3, consecutive(3))
  expect mistyped.slips.size == 3 and mistyped.text != text
  expect undo(mistyped, mistyped.slips) == Mistyped { text, slips: [] }
}

test "with no budget, or nothing to type, nothing changes" {
  expect mistype("fox", qwerty, 0, []) == Mistyped { text: "fox", slips: [] }
  expect mistype("", qwerty, 2, [1, 2]) == Mistyped { text: "", slips: [] }
  expect mistype("日本語\n", qwerty, 2, [1, 2]) == Mistyped { text: "日本語\n", slips: [] }
}

test "a larger budget keeps the slips of a smaller one" (random: [u64; 5]) {
  text = "Look at the committee's address"
  budget = each(0..5)
  more = mistype(text, qwerty, budget + 1, random).slips
  for slip in mistype(text, qwerty, budget, random).slips {
    expect more.any(other => other == Slip { ..slip, typed_start: other.typed_start })
  }
}

test "numbers beyond the budget are ignored" (text: Text, used: List<u64>, spare: List<u64>) {
  original = text + "Look at it"
  expect mistype(original, qwerty, used.size, used + spare)
    == mistype(original, qwerty, used.size, used)
}

test "a larger budget keeps the slips of a smaller one, whatever the request" (
  text: Text,
  random: List<u64>,
  mix: Mix,
) {
  original = text + "Look at it"
  more = mistype(original, qwerty, random.size, random, mix: mix).slips
  for slip in mistype(original, qwerty, random.size / 2, random, mix: mix).slips {
    expect more.any(other => other == Slip { ..slip, typed_start: other.typed_start })
  }
}
