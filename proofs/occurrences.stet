// Why `occurrences` misses nothing when it skips a search, and no slip overlaps what it finds.

part of typos

// The word appears at both places, and nowhere between them.
spec fn are_in_a_row(text: [u8], word: [u8], first: Int, second: Int) -> Bool {
  first < second
    and appears_at(text, word, first)
    and appears_at(text, word, second)
    and every at in first + 1..second { not appears_at(text, word, at) }
}

// What follows the second match is what followed the first.
spec fn goes_on_alike(text: [u8], word: [u8], first: Int, second: Int) -> Bool {
  require 0 <= first <= second and second + word.size <= text.size

  text[first + word.size..second + word.size].is_prefix_of(text[second + word.size..])
}

proof fn repeats_with_the_text(text: [u8], word: [u8], first: Int, second: Int) {
  require are_in_a_row(text, word, first, second) and goes_on_alike(text, word, first, second)
  claim are_in_a_row(text, word, second, second + (second - first))

  // The text repeats with this gap, and so do the matches in it.
  gap = second - first
  prove every at in second..second + gap + 1 {
    appears_at(text, word, at) == appears_at(text, word, at - gap)
  }
}

proof fn clear_slips_are_apart(slips: [Slip], spans: [Span]) {
  require every slip in slips {
    slip.span.start < slip.span.end and is_clear_of(slip.span, spans)
  }

  require every span in spans { span.start < span.end }
  claim every slip in slips {
    every span in spans { span.end <= slip.span.start or slip.span.end <= span.start }
  }

  // If a slip overlapped a span, it would do so where the later of them starts.
  prove every slip in slips {
    every span in spans {
      byte = max(slip.span.start, span.start)
      if byte < slip.span.end { not presses.is_in_any(byte, spans) }
    }
  }
}
