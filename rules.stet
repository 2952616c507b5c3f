// Where each kind of slip can happen, and what it types.

import unicode

import ./keyboard { Keystroke, Layout, differ_by_shift, is_mirror, is_neighbor, shared_edge }
import ./presses { bytes_of }
import ./record { Kind }

// What a slip may type, and how likely that is beside its other outcomes.
pub data Outcome { typed: Text, weight: Int }

// Returns all that a slip of this kind could type in place of these keystrokes.
pub fn outcomes(kind: Kind, meant: [Keystroke], layout: Layout) -> List<Outcome> {
  require meant.size == kind.keystrokes
  proved require every stroke in meant { layout.keystrokes.has(stroke) }
  claim result.is_empty() == not can_happen(kind, meant, layout)
  claim every outcome in result { outcome.typed.bytes != spelling(meant) }
  claim every outcome in result { stays_adjacent(kind, spelling(meant), outcome.typed, layout) }

  first = meant[0]
  match kind {
    :neighboring_key => layout.neighbors(first).map(hit => {
      Outcome { typed: "{hit.char}", weight: stray_weight(first, hit) }
    })
    :mirrored_key => if layout.mirror(first) is some(hit) { just("{hit.char}") } else { [] }
    :swapped_hands => {
      second = meant[1]
      if first.key.hand != second.key.hand { just("{second.char}{first.char}") } else { [] }
    }
    :wrong_double => misplace_double(first, meant[1], meant[2])
    :late_shift => {
      if not first.is_shifted or meant[1].is_shifted { return [] }
      hit = layout.flip_shift(meant[1]) else return []
      just("{first.char}{hit.char}")
    }
    :missed_shift => {
      if not first.is_shifted { return [] }
      hit = layout.flip_shift(first) else return []
      just("{hit.char}")
    }
  }
}

fn just(take typed: Text) -> List<Outcome> { [Outcome { typed, weight: 1 }] }

// The middle letter changes sides, so that "ook" becomes "okk" and "boo" becomes "bbo".
fn misplace_double(first: Keystroke, middle: Keystroke, last: Keystroke) -> List<Outcome> {
  if first.char == last.char or not are_like_letters(first, last) { return [] }
  if middle.char == first.char { return just("{first.char}{last.char}{last.char}") }
  if middle.char == last.char { return just("{first.char}{first.char}{last.char}") }
  []
}

fn are_like_letters(a: Keystroke, b: Keystroke) -> Bool {
  unicode.is_letter(a.char) and unicode.is_letter(b.char) and a.is_shifted == b.is_shifted
}

// How readily a finger lands on a neighbor. It strays along its row more than off it, and a digit
// or a symbol in a word tends to be noticed and put right.
fn stray_weight(meant: Keystroke, hit: Keystroke) -> Int {
  row_factor = if meant.key.row == hit.key.row { 2 } else { 1 }
  class_factor = if unicode.is_letter(meant.char) == unicode.is_letter(hit.char) { 8 } else { 1 }
  shared_edge(meant.key, hit.key) * row_factor * class_factor
}

pub spec fn can_happen(kind: Kind, meant: [Keystroke], layout: Layout) -> Bool {
  require meant.size == kind.keystrokes

  first = meant[0]
  match kind {
    :neighboring_key => any hit in layout.keystrokes { is_neighbor(first, hit) }
    :mirrored_key => any hit in layout.keystrokes { is_mirror(first, hit) }
    :swapped_hands => first.key.hand != meant[1].key.hand
    :wrong_double => are_like_letters(first, meant[2])
      and (first.char == meant[1].char) != (meant[1].char == meant[2].char)
    :late_shift => first.is_shifted
      and not meant[1].is_shifted
      and any hit in layout.keystrokes { differ_by_shift(meant[1], hit) }
    :missed_shift => first.is_shifted
      and any hit in layout.keystrokes { differ_by_shift(first, hit) }
  }
}

// A slip that blames a neighboring key types what such a key would.
pub spec fn stays_adjacent(kind: Kind, intended: [u8], typed: [u8], layout: Layout) -> Bool {
  kind != :neighboring_key or any meant in layout.keystrokes {
    any hit in layout.keystrokes {
      is_neighbor(meant, hit) and intended == bytes_of(meant.char) and typed == bytes_of(hit.char)
    }
  }
}

pub spec fn spelling(strokes: [Keystroke]) -> [u8] {
  last = strokes.last() else return []
  spelling(strokes[..strokes.size - 1]) + bytes_of(last.char)
}
