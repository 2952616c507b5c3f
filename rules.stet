// Where each kind of slip can happen, and what it types.

import unicode { folded }

import ./casing { starts_with_ignoring_case }
import ./keyboard { Keystroke, Layout, differ_by_shift, is_mirror, is_neighbor, shared_edge }
import ./presses { bytes_of }
import ./record { Kind, Span }

// What a slip may type, and how likely that is beside its other outcomes.
pub data Outcome { typed: Text, weight: Int }

// Returns all that a slip of this kind could type in place of these keystrokes. `rest` is the text
// that follows them.
//
// A key is never added or dropped in front of the same character, so a run such as "oo" only
// changes length at its end. Otherwise one slip could lengthen it and another shorten it again.
pub fn outcomes(kind: Kind, meant: [Keystroke], rest: [u8], layout: Layout) -> List<Outcome> {
  require meant.size == kind.keystrokes
  proved require every stroke in meant { layout.keystrokes.has(stroke) }
  claim result.is_empty() == not can_happen(kind, meant, rest, layout)
  claim every outcome in result { outcome.weight > 0 }
  claim every outcome in result { stands_out(spelling(meant), outcome.typed, rest, kind) } by {
    cases kind
  }

  claim every outcome in result { is_as_labeled(kind, spelling(meant), outcome.typed, layout) } by {
    cases kind
  }

  claim every outcome in result { can_type(kind, meant, rest, layout, outcome.typed) } by {
    cases kind
  }

  claim every typed: Text {
    if can_type(kind, meant, rest, layout, typed) {
      any outcome in result { outcome.typed == typed }
    }
  } by {
    cases kind
  }

  proof short_spellings(meant)
  first = meant[0]
  match kind {
    :neighboring_key => layout.neighbors(first).map(hit => {
      Outcome { typed: "{hit.char}", weight: stray_weight(first, hit) }
    })
    :mirrored_key => if layout.mirror(first) is some(hit) { just("{hit.char}") } else { [] }
    :swapped_hands => {
      second = meant[1]
      if first.key.hand != second.key.hand { just("{second.char}{first.char}") } else { [] }
    }
    :wrong_double => misplace_double(first, meant[1], meant[2])
    :late_shift => {
      if not first.is_shifted or meant[1].is_shifted { return [] }
      hit = layout.flip_shift(meant[1]) else return []
      just("{first.char}{hit.char}")
    }
    :missed_shift => {
      if not first.is_shifted { return [] }
      hit = layout.flip_shift(first) else return []
      just("{hit.char}")
    }
    :dropped_key => if comes_next(first, rest) { [] } else { just("") }
    :repeated_key => if comes_next(first, rest) { [] } else { just("{first.char}{first.char}") }
    :extra_key => add_neighbor(first, rest, layout)
    :swapped_keys => {
      second = meant[1]
      if first.key.hand != second.key.hand or first.char == second.char { return [] }
      just("{second.char}{first.char}")
    }
  }
}

// Says whether `outcomes` would return any, without listing a key's neighbors, which is slow.
pub fn has_outcomes(kind: Kind, meant: [Keystroke], rest: [u8], layout: Layout) -> Bool {
  require meant.size == kind.keystrokes
  proved require every stroke in meant { layout.keystrokes.has(stroke) }
  claim result == can_happen(kind, meant, rest, layout)

  if kind is :neighboring_key | :extra_key { return layout.has_neighbor(meant[0]) }
  not outcomes(kind, meant, rest, layout).is_empty()
}

// Keeps the outcomes for this span of the text that stand out even to someone who ignores case. One
// that only changes case doesn't. Nor does one that drops or adds a letter before the same one in
// another case, since a later slip could make up for it, as in "OOps" for "Oops".
pub fn filter_outcomes_ignoring_case(
  take all: List<Outcome>,
  kind: Kind,
  span: Span,
  text: Str,
) -> List<Outcome> {
  proved require span.start <= span.end
    and text.is_boundary(span.start)
    and text.is_boundary(span.end)

  spec intended = text.bytes[span.start..span.end]
  spec rest = text.bytes[span.end..]
  claim every outcome in result {
    (old all).has(outcome) and stands_out_ignoring_case(intended, outcome.typed, rest, kind)
  }

  claim every outcome in old all {
    if stands_out_ignoring_case(intended, outcome.typed, rest, kind) { result.has(outcome) }
  }

  if kind is :dropped_key {
    return if starts_with_ignoring_case(text[span.end..], text[span.start..span.end]) {
      []
    } else {
      all
    }
  }

  proof casing.folds_in_three(text, span.start, span.end)
  all.filter(outcome => not starts_with_ignoring_case(text[span.start..], outcome.typed))
}

// Returns the first byte at which a later slip may start. The character after a dropped one has to
// be typed correctly, or a slip there could put the dropped one back.
pub fn reach(kind: Kind, span: Span) -> Int {
  if kind is :dropped_key { span.end + 1 } else { span.end }
}

fn just(take typed: Text) -> List<Outcome> { [Outcome { typed, weight: 1 }] }

fn comes_next(stroke: Keystroke, rest: [u8]) -> Bool { rest.starts_with("{stroke.char}") }

// The neighbor may go down just before the right key, or just after it.
fn add_neighbor(meant: Keystroke, rest: [u8], layout: Layout) -> List<Outcome> {
  proved require layout.keystrokes.has(meant)
  claim result.is_empty() == every hit in layout.keystrokes { not is_neighbor(meant, hit) }
  claim every outcome in result { outcome.weight > 0 }
  spec intended = bytes_of(meant.char)
  claim every outcome in result { stands_out(intended, outcome.typed, rest, :extra_key) }
  claim every outcome in result { is_as_labeled(:extra_key, intended, outcome.typed, layout) }
  claim every outcome in result { can_type(:extra_key, [meant], rest, layout, outcome.typed) }
  claim every typed: Text {
    if can_type(:extra_key, [meant], rest, layout, typed) {
      any outcome in result { outcome.typed == typed }
    }
  }

  neighbors = layout.neighbors(meant)
  before = neighbors.map(hit => {
    Outcome { typed: "{hit.char}{meant.char}", weight: stray_weight(meant, hit) }
  })

  after = neighbors.filter(hit => not comes_next(hit, rest)).map(hit => {
    Outcome { typed: "{meant.char}{hit.char}", weight: stray_weight(meant, hit) }
  })

  // A stray key that lands first shows at once, since it differs from the right one.
  prove every hit in neighbors {
    not (bytes_of(hit.char) + intended).is_prefix_of(intended + rest)
  }

  // Each half is quick to prove by itself.
  prove every outcome in before { is_as_labeled(:extra_key, intended, outcome.typed, layout) }
  prove every outcome in after { is_as_labeled(:extra_key, intended, outcome.typed, layout) }

  prove every outcome in before { can_type(:extra_key, [meant], rest, layout, outcome.typed) }
  prove every outcome in after { can_type(:extra_key, [meant], rest, layout, outcome.typed) }

  // Each neighbor is in the first half, and in the second unless it comes next.
  prove every hit in neighbors {
    any outcome in before { outcome.typed.bytes == bytes_of(hit.char) + intended }
  }

  prove every hit in neighbors {
    bytes_of(hit.char).is_prefix_of(rest)
      or any outcome in after { outcome.typed.bytes == intended + bytes_of(hit.char) }
  }

  before + after
}

// The middle letter changes sides, so that "ook" becomes "okk" and "boo" becomes "bbo".
fn misplace_double(first: Keystroke, middle: Keystroke, last: Keystroke) -> List<Outcome> {
  if first.char == last.char or not are_like_letters(first, last) { return [] }
  if middle.char == first.char { return just("{first.char}{last.char}{last.char}") }
  if middle.char == last.char { return just("{first.char}{first.char}{last.char}") }
  []
}

fn are_like_letters(a: Keystroke, b: Keystroke) -> Bool {
  unicode.is_letter(a.char) and unicode.is_letter(b.char) and a.is_shifted == b.is_shifted
}

// How readily a finger lands on a neighbor. It strays along its row more than off it, and a digit
// or a symbol in a word tends to be noticed and put right.
fn stray_weight(meant: Keystroke, hit: Keystroke) -> Int {
  row_factor = if meant.key.row == hit.key.row { 2 } else { 1 }
  class_factor = if unicode.is_letter(meant.char) == unicode.is_letter(hit.char) { 8 } else { 1 }
  shared_edge(meant.key, hit.key) * row_factor * class_factor
}

pub spec fn can_happen(kind: Kind, meant: [Keystroke], rest: [u8], layout: Layout) -> Bool {
  require meant.size == kind.keystrokes

  first = meant[0]
  match kind {
    :neighboring_key | :extra_key => any hit in layout.keystrokes { is_neighbor(first, hit) }
    :mirrored_key => any hit in layout.keystrokes { is_mirror(first, hit) }
    :swapped_hands => first.key.hand != meant[1].key.hand
    :wrong_double => are_letters_shifted_alike(first, meant[2])
      and (first.char == meant[1].char) != (meant[1].char == meant[2].char)
    :late_shift => first.is_shifted
      and not meant[1].is_shifted
      and any hit in layout.keystrokes { differ_by_shift(meant[1], hit) }
    :missed_shift => first.is_shifted
      and any hit in layout.keystrokes { differ_by_shift(first, hit) }
    :dropped_key | :repeated_key => not bytes_of(first.char).is_prefix_of(rest)
    :swapped_keys => first.key.hand == meant[1].key.hand and first.char != meant[1].char
  }
}

// A slip of this kind can happen to these keystrokes, and this is one of the things that it types.
pub spec fn can_type(
  kind: Kind,
  meant: [Keystroke],
  rest: [u8],
  layout: Layout,
  typed: [u8],
) -> Bool {
  require meant.size == kind.keystrokes

  strokes = layout.keystrokes
  first = meant[0]
  a = bytes_of(first.char)
  can_happen(kind, meant, rest, layout) and match kind {
    :neighboring_key => any hit in strokes {
      is_neighbor(first, hit) and typed == bytes_of(hit.char)
    }
    :mirrored_key => any hit in strokes { is_mirror(first, hit) and typed == bytes_of(hit.char) }
    :swapped_hands | :swapped_keys => typed == bytes_of(meant[1].char) + a
    :wrong_double => {
      b = bytes_of(meant[2].char)
      typed == if meant[1].char == first.char { a + b + b } else { a + a + b }
    }
    :late_shift => any hit in strokes {
      differ_by_shift(meant[1], hit) and typed == a + bytes_of(hit.char)
    }
    :missed_shift => any hit in strokes {
      differ_by_shift(first, hit) and typed == bytes_of(hit.char)
    }
    :dropped_key => typed.is_empty()
    :repeated_key => typed == a + a
    :extra_key => any hit in strokes {
      stray = bytes_of(hit.char)
      is_neighbor(first, hit)
        and (typed == stray + a or typed == a + stray and not stray.is_prefix_of(rest))
    }
  }
}

// Someone who reads up to here sees that the text is wrong, whatever later slips do.
pub spec fn stands_out(intended: [u8], typed: [u8], rest: [u8], kind: Kind) -> Bool {
  if kind is not :dropped_key { return not typed.is_prefix_of(intended + rest) }

  is_one_char = every i in 1..intended.size { is_continuation_byte(intended, i) }
  typed.is_empty() and is_one_char and not intended.is_prefix_of(rest)
}

// The same goes for a reader who ignores case.
pub spec fn stands_out_ignoring_case(intended: [u8], typed: [u8], rest: [u8], kind: Kind) -> Bool {
  opaque
  if kind is :dropped_key { return not folded(intended).is_prefix_of(folded(rest)) }
  not folded(typed).is_prefix_of(folded(intended) + folded(rest))
}

// A slip of this kind can type something here that stands out even with case ignored.
pub spec fn can_stand_out_ignoring_case(
  kind: Kind,
  meant: [Keystroke],
  rest: [u8],
  layout: Layout,
) -> Bool {
  require meant.size == kind.keystrokes

  any typed: Text {
    can_type(kind, meant, rest, layout, typed)
      and stands_out_ignoring_case(spelling(meant), typed, rest, kind)
  }
}

// What was typed is what a slip of this kind types, by keys that the layout has.
pub spec fn is_as_labeled(kind: Kind, intended: [u8], typed: [u8], layout: Layout) -> Bool {
  opaque
  strokes = layout.keystrokes
  any first in strokes {
    a = bytes_of(first.char)
    match kind {
      :neighboring_key => intended == a
        and any hit in strokes { is_neighbor(first, hit) and typed == bytes_of(hit.char) }
      :mirrored_key => intended == a
        and any hit in strokes { is_mirror(first, hit) and typed == bytes_of(hit.char) }
      :swapped_hands => any second in strokes {
        b = bytes_of(second.char)
        first.key.hand != second.key.hand and intended == a + b and typed == b + a
      }
      :wrong_double => any last in strokes {
        b = bytes_of(last.char)
        first.char != last.char
          and are_letters_shifted_alike(first, last)
          and (intended == a + a + b and typed == a + b + b
            or intended == a + b + b and typed == a + a + b)
      }
      :late_shift => first.is_shifted and any second in strokes {
        not second.is_shifted and intended == a + bytes_of(second.char) and any hit in strokes {
          differ_by_shift(second, hit) and typed == a + bytes_of(hit.char)
        }
      }
      :missed_shift => intended == a
        and first.is_shifted
        and any hit in strokes { differ_by_shift(first, hit) and typed == bytes_of(hit.char) }
      :dropped_key => intended == a and typed.is_empty()
      :repeated_key => intended == a and typed == a + a
      :extra_key => intended == a and any hit in strokes {
        stray = bytes_of(hit.char)
        is_neighbor(first, hit) and (typed == stray + a or typed == a + stray)
      }
      :swapped_keys => any second in strokes {
        b = bytes_of(second.char)
        first.key.hand == second.key.hand
          and first.char != second.char
          and intended == a + b
          and typed == b + a
      }
    }
  }
}

spec fn are_letters_shifted_alike(a: Keystroke, b: Keystroke) -> Bool {
  [a, b].all(stroke => unicode.is_letter(stroke.char) and stroke.is_shifted == a.is_shifted)
}

pub spec fn spelling(strokes: [Keystroke]) -> [u8] {
  last = strokes.last() else return []
  spelling(strokes[..strokes.size - 1]) + bytes_of(last.char)
}

// No slip involves more than three keystrokes, and this saves each proof from unfolding those.
pub proof fn short_spellings(strokes: [Keystroke]) {
  claim if strokes is [a] { spelling(strokes) == bytes_of(a.char) }
  claim if strokes is [a, b] { spelling(strokes) == bytes_of(a.char) + bytes_of(b.char) }
  claim if strokes is [a, b, c] {
    spelling(strokes) == bytes_of(a.char) + bytes_of(b.char) + bytes_of(c.char)
  }
}
