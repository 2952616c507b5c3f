// Why reading a text a character at a time finds every press.

part of presses

// In UTF-8, the first byte says how long a character is, so no character's bytes begin another's.
// Nothing cites this: by its `about`, it applies in any proof that has two characters' bytes.
pub proof fn no_char_begins_another(a: Char, b: Char) {
  about bytes_of(a), bytes_of(b)
  claim a == b
    or any i in 0..min(bytes_of(a).size, bytes_of(b).size) { bytes_of(a)[i] != bytes_of(b)[i] }
}

// Nor do one character's bytes appear partway through another's.
proof fn reads_one_way(text: Str, span: Span, char: Char, other_span: Span, other: Char) {
  require span.start <= other_span.start < span.end <= text.size
  require other_span.start < other_span.end <= text.size
  require text.bytes[span.start..span.end] == bytes_of(char)
  require text.bytes[other_span.start..other_span.end] == bytes_of(other)
  claim other_span == span and other == char

  // No character starts with a continuation byte.
  prove every i in 1..bytes_of(char).size { is_continuation_byte(bytes_of(char), i) }
}

pub proof fn plain_text_is_unbroken(start: Size, text: Str, layout: Layout) {
  require is_plain(text, layout) and start <= text.size
  decreases text.size - start
  claim broken_from(start, text, layout).is_empty()

  if start < text.size { plain_text_is_unbroken(start + 1, text, layout) }
}

// A press that reads as a character can't begin or end inside one.
pub proof fn presses_are_whole(press: Press, text: Str, layout: Layout) {
  require is_press_of(press, text, layout)
  claim text.is_boundary(press.span.start) and text.is_boundary(press.span.end)

  utf8_match(text, bytes_of(press.stroke.char), press.span.start)
}

// Whole characters can't include part of a margin without the byte of it that's nearest its span.
proof fn one_byte_is_margin_enough(span: Span, text: Str, protected: [Span]) {
  require text.is_boundary(span.start) and text.is_boundary(span.end)
  claim (is_clear_of(span, protected) and spares_margins(span, text, protected))
    == every byte in span.start..span.end { not is_in_or_beside_any(byte, protected) }

  prove every byte in span.start..span.end {
    every other in protected {
      if is_in_margin(byte, other, text) {
        nearest = if byte < other.start { other.start - 1 } else { other.end }
        span.start <= nearest < span.end and is_in_or_beside_any(nearest, protected)
      }
    }
  }
}

pub proof fn clear_slips_are_apart(slips: [Slip], spans: [Span]) {
  require every slip in slips {
    slip.span.start < slip.span.end and is_clear_of(slip.span, spans)
  }

  require every span in spans { span.start < span.end }
  claim every slip in slips {
    every span in spans { span.end <= slip.span.start or slip.span.end <= span.start }
  }

  // If a slip overlapped a span, it would do so where the later of them starts.
  prove every slip in slips {
    every span in spans {
      byte = max(slip.span.start, span.start)
      if byte < slip.span.end { not is_in_any(byte, spans) }
    }
  }
}
