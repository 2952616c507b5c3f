// Finds everywhere that a word appears in a text.

part proofs/search

import unicode

import ./casing { are_same, folded_offset }
import ./record { Span, is_whole }

// Returns each place where `part` appears byte for byte, from left to right.
pub fn find_exact(text: Str, part: Str) -> List<Span> {
  claim every span in result { is_occurrence(span, text, part, false) }
  claim every start in 0..text.size {
    if not part.is_empty() and appears_at(text, part, start) {
      any span in result { span.start == start }
    }
  }

  claim every i in 1..result.size { result[i - 1].start < result[i].start }

  var spans = List<Span>()
  if part.is_empty() { return spans }

  var next = text.bytes.find_bytes(part)
  while next is some(start) {
    invariant if next is some(at) { appears_at(text, part, at) }
    invariant every span in spans {
      is_occurrence(span, text, part, false) and span.start < (next else text.size)
    }

    // Nothing before `next` has been missed.
    invariant every at in 0..(next else text.size) {
      if appears_at(text, part, at) {
        any span in spans { span.start == at }
      }
    }

    invariant if next is some(at) and spans.last() is some(last) {
      are_in_a_row(text, part, last.start, at)
    }

    decreases text.size - (next else text.size)

    // Where the text goes on as it did after the last match, the next is as far on again. Searching
    // there would read all of `part` for each match, however much they overlap.
    end = start + part.size
    if spans.last() is some(last) and text.bytes[end..].starts_with(text.bytes[last.end..end]) {
      proof repeats_with_the_text(text, part, last.start, start)
      next = start + (start - last.start)
    } else {
      next = text.bytes[start + 1..].find_bytes(part).map(offset => start + 1 + offset)
      prove if next is some(at) { are_in_a_row(text, part, start, at) }
    }

    proof utf8_match(text, part, start)
    spans.push(Span { start, end })
  }

  spans
}

// Searches the folded text, and returns where each match came from in `text` itself.
pub fn find_ignoring_case(text: Str, part: Str) -> List<Span> {
  matches = find_exact(unicode.fold_simple(text), unicode.fold_simple(part))
  offsets = casing.unfolded_offsets(text)
  spans = matches.map(span => Span { start: offsets[span.start], end: offsets[span.end] })
  proof matches_unfold(text, part, matches, offsets, spans)
  spans
}

// The span holds just `part`, and is whole characters, so it can be protected.
pub spec fn is_occurrence(span: Span, text: Str, part: Str, ignore_case: Bool) -> Bool {
  not part.is_empty()
    and is_whole(span, text)
    and are_same(text.bytes[span.start..span.end], part, ignore_case)
}
