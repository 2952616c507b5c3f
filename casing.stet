// Compares texts as someone who ignores case would, by Unicode's simple case folding.

part proofs/casing

import unicode { folded }

// Returns a key that two texts share just if they count as the same.
pub fn key_of(text: Str, ignore_case: Bool) -> Text {
  claim result.bytes == compared(text, ignore_case)

  if ignore_case { unicode.fold_simple(text) } else { text }
}

// Says whether `text` begins with `part`, apart from case. It reads no more of `text` than that.
pub fn starts_with_no_case(text: Str, part: Str) -> Bool {
  claim result == folded(part).is_prefix_of(folded(text))

  start = text.first_chars(part.char_count())
  proof as_many_chars_decide(text, start, part)
  unicode.equals_no_case(start, part)
}

// The texts count as the same one.
pub spec fn are_same(a: [u8], b: [u8], ignore_case: Bool) -> Bool {
  compared(a, ignore_case) == compared(b, ignore_case)
}

pub spec fn is_among(text: [u8], others: [Text], ignore_case: Bool) -> Bool {
  any other in others { are_same(text, other, ignore_case) }
}

pub spec fn compared(text: [u8], ignore_case: Bool) -> [u8] {
  if ignore_case { folded(text) } else { text }
}
