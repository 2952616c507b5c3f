// Compares texts as someone who ignores case would, by Unicode's simple case folding.

import unicode { folded }

// Says whether `text` begins with `part`, apart from case. It reads no more of `text` than that.
pub fn starts_with_no_case(text: Str, part: Str) -> Bool {
  claim result == folded(part).is_prefix_of(folded(text))

  unicode.equals_no_case(text.first_chars(part.char_count()), part)
}

// The texts count as the same one.
pub spec fn are_same(a: [u8], b: [u8], ignore_case: Bool) -> Bool {
  if ignore_case { folded(a) == folded(b) } else { a == b }
}
