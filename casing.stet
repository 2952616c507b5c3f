// Compares texts as someone who ignores case would, by Unicode's simple case folding.

part proofs/casing

import unicode { folded }

// Returns a key that two texts share just if they count as the same.
pub fn key_of(text: Str, ignore_case: Bool) -> Text {
  claim result.bytes == compared(text, ignore_case)

  if ignore_case { unicode.fold_simple(text) } else { text }
}

// Says whether `text` begins with `part`, apart from case. It reads no more of `text` than that.
pub fn starts_with_ignoring_case(text: Str, part: Str) -> Bool {
  claim result == folded(part).is_prefix_of(folded(text))

  start = text.first_chars(part.char_count())
  proof as_many_chars_decide(text, start, part)
  unicode.equals_no_case(start, part)
}

// Returns the offset in `text` for each offset between characters of its folded form. They can
// differ, since a character may fold to one of another size.
pub fn unfolded_offsets(text: Str) -> List<Size> {
  claim result.size == folded(text).size + 1 and unfold_up_to(result, text, text.size)

  var offsets: List<Size> = [0], end: Size = 0
  for char in text.chars {
    invariant _rest.bytes == text.bytes[end..] and unfold_up_to(offsets, text, end)

    proof folds_to_one_char(text, end, char)
    end += char.utf8_size()
    offsets.grow_by(unicode.fold_char(char).utf8_size(), end)
  }

  offsets
}

// As far as `end`, they pair the offsets between characters of the folded text with those of
// `text`.
pub spec fn unfold_up_to(offsets: [Size], text: Str, end: Int) -> Bool {
  text.is_boundary(end)
    and offsets.size == folded_offset(text, end) + 1
    and (every at in 0..end + 1 {
      if text.is_boundary(at) { offsets.get(folded_offset(text, at)) == at }
    })
    and every at, offset in offsets {
      if folded(text).is_boundary(at) {
        text.is_boundary(offset) and folded_offset(text, offset) == at
      }
    }
}

// Where this offset is once the text is folded.
pub spec fn folded_offset(text: Str, at: Int) -> Int {
  require text.is_boundary(at)

  folded(text[..at]).size
}

// The texts count as the same one.
pub spec fn are_same(a: [u8], b: [u8], ignore_case: Bool) -> Bool {
  compared(a, ignore_case) == compared(b, ignore_case)
}

pub spec fn is_among(text: [u8], others: [Text], ignore_case: Bool) -> Bool {
  any other in others { are_same(text, other, ignore_case) }
}

pub spec fn compared(text: [u8], ignore_case: Bool) -> [u8] {
  if ignore_case { folded(text) } else { text }
}
