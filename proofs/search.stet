// Why no match is missed when a search is skipped, or the text is folded.

part of search

// The word appears at both places, and nowhere between them.
spec fn are_in_a_row(text: [u8], word: [u8], first: Int, second: Int) -> Bool {
  first < second
    and appears_at(text, word, first)
    and appears_at(text, word, second)
    and every at in first + 1..second { not appears_at(text, word, at) }
}

// What follows the second match is what followed the first.
spec fn goes_on_alike(text: [u8], word: [u8], first: Int, second: Int) -> Bool {
  require 0 <= first <= second and second + word.size <= text.size

  text[first + word.size..second + word.size].is_prefix_of(text[second + word.size..])
}

proof fn repeats_with_the_text(text: [u8], word: [u8], first: Int, second: Int) {
  require are_in_a_row(text, word, first, second) and goes_on_alike(text, word, first, second)
  claim are_in_a_row(text, word, second, second + (second - first))

  // The text repeats with this gap, and so do the matches in it.
  gap = second - first
  prove every at in second..second + gap + 1 {
    appears_at(text, word, at) == appears_at(text, word, at - gap)
  }
}

// The matches in the folded text are just the word's occurrences in any case, in the same order.
proof fn matches_unfold(text: Str, word: Str, matches: [Span], offsets: [Size], spans: [Span]) {
  spec folded_text = unicode.folded(text)
  spec folded_word = unicode.folded(word)

  require casing.unfold_up_to(offsets, text, text.size) and offsets.size == folded_text.size + 1
  require every found in matches {
    found.start < found.end
      and folded_text.is_boundary(found.start)
      and folded_text.is_boundary(found.end)
      and folded_text[found.start..found.end] == folded_word
  }

  require every start in 0..folded_text.size {
    if not folded_word.is_empty() and appears_at(folded_text, folded_word, start) {
      any found in matches { found.start == start }
    }
  }

  require every i in 1..matches.size { matches[i - 1].start < matches[i].start }
  require spans.size == matches.size and every i, span in spans {
    span.start == offsets[matches[i].start] and span.end == offsets[matches[i].end]
  }

  claim every span: Span { spans.has(span) == is_occurrence(span, text, word, true) }
  claim every i in 1..spans.size { spans[i - 1].start < spans[i].start }

  prove word.is_empty() == folded_word.is_empty()

  // Each match is what some whole characters of the text folded to.
  prove every span in spans { is_occurrence(span, text, word, true) } by {
    casing.folds_in_place(text, min(span.start, span.end), max(span.start, span.end))
  }

  // Each occurrence folds to a match.
  prove every span: Span {
    if is_occurrence(span, text, word, true) { spans.has(span) }
  } by {
    prove appears_at(folded_text, folded_word, folded_offset(text, span.start))
  }
}
