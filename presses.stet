// Turns a text into the key presses that may go wrong.

part proofs/presses

import unicode

import ./keyboard { Keystroke, Layout }
import ./record { Slip, Span }

// A keystroke, and the bytes of the text that it types.
pub data Press { stroke: Keystroke, span: Span }

// Returns a press for each character that one keystroke types, in order, unless it's in a protected
// span or right beside one.
pub fn open_presses(text: Str, layout: Layout, protected: [Span]) -> List<Press> {
  claim are_presses_of(result, text, layout)
  claim every press: Press { result.has(press) == is_open(press, text, layout, protected) }

  is_closed = mark_bytes(text.size, with_margins(protected, text) + broken_clusters(text, layout))
  spec broken = broken_from(0, text, layout)
  prove every byte in 0..text.size {
    is_closed[byte] == (is_in_or_beside_any(byte, protected) or is_in_any(byte, broken))
  }

  var presses = List<Press>(), end: Size = 0
  for char in text.chars {
    invariant _rest.bytes == text.bytes[end..] and are_presses_of(presses, text, layout)
    invariant every press: Press {
      presses.has(press) == (press.span.start < end and is_open(press, text, layout, protected))
    }

    span = Span { start: end, end: end + char.utf8_size() }
    prove every press: Press {
      if is_press_of(press, text, layout) and span.start <= press.span.start < span.end {
        press.span == span and press.stroke.char == char
      }
    } by {
      reads_one_way(text, span, char, press.span, press.stroke.char)
    }

    proof one_byte_is_margin_enough(span, text, protected)
    end = span.end
    stroke = layout.keystroke(char) else continue
    if not is_closed[span.start..span.end].has(true) { presses.push(Press { stroke, span }) }
  }

  presses
}

// Widens each span that isn't empty by a byte on each side, where the text has one. That closes the
// whole character there, since a press needs all of its bytes.
fn with_margins(spans: [Span], text: Str) -> List<Span> {
  claim every byte in 0..text.size { is_in_any(byte, result) == is_in_or_beside_any(byte, spans) }

  spans
    .filter(span => span.start < span.end)
    .map(span => Span { start: max(span.start - 1, 0), end: min(span.end + 1, text.size) })
}

// Finds what a person sees as one character, but the layout can only type part of, such as a letter
// with a combining accent. A slip in that part would leave the accent on some other letter.
fn broken_clusters(text: Str, layout: Layout) -> List<Span> {
  claim result == broken_from(0, text, layout)

  // Unlike the iterator `unicode.graphemes`, `first_graphemes` tells a proof what it returns.
  var spans = List<Span>(), start: Size = 0
  while start < text.size {
    invariant text.is_boundary(start)
    invariant spans + broken_from(start, text, layout) == broken_from(0, text, layout)
    decreases text.size - start

    cluster = unicode.first_graphemes(text[start..], 1)
    prove cluster.bytes == text.bytes[start..start + cluster.size]
    end = start + cluster.size
    if cluster.char_count() > 1 and cluster.chars.any(char => layout.keystroke(char) is none) {
      spans.push(Span { start, end })
    }

    start = end
  }

  spans
}

// Says of each byte whether it's in a span. It's one sweep, however much the spans overlap.
fn mark_bytes(size: Size, spans: [Span]) -> List<Bool> {
  claim result.size >= size
  claim every byte, is_marked in result { is_marked == is_in_any(byte, spans) }

  sorted = spans.sorted_by(span => span.start)
  var marks = List<Bool>()
  for at, span in sorted {
    invariant every done in sorted[..at] { done.end <= marks.size }
    invariant at == 0 and marks.is_empty()
      or at > 0 and every byte in sorted[at - 1].start..marks.size { marks[byte] }

    // The marks are right for the spans so far, and later spans only need more marks on the end.
    invariant every byte, is_marked in marks { is_marked == is_in_any(byte, sorted[..at]) }

    marks.grow_to(span.start, false)
    marks.grow_to(span.end, true)
  }

  marks.grow_to(size, false)
  marks
}

// A key types this part of the text, which isn't protected, or in a margin, or part of something
// larger that the layout can't type.
pub spec fn is_open(press: Press, text: Str, layout: Layout, protected: [Span]) -> Bool {
  is_press_of(press, text, layout)
    and is_clear_of(press.span, protected)
    and spares_margins(press.span, text, protected)
    and spares_broken_clusters(press.span, text, layout)
}

pub spec fn spares_broken_clusters(span: Span, text: Str, layout: Layout) -> Bool {
  is_clear_of(span, broken_from(0, text, layout))
}

// The graphemes from `start` on that have several characters, of which one has no key.
spec fn broken_from(start: Int, text: Str, layout: Layout) -> [Span] {
  decreases text.size - start

  // No real text is this long, but a caller's release proves this function for texts of any size.
  if text.size > Size.max_items() { return [] }

  if not text.is_boundary(start) or start == text.size { return [] }
  end = start + unicode.first_grapheme_size(text[start..])
  cluster = text[start..end]
  later = broken_from(end, text, layout)
  if cluster.char_count() <= 1 or has_keys_for(layout, cluster) { return later }
  [Span { start, end }] + later
}

spec fn has_keys_for(layout: Layout, text: Str) -> Bool {
  require text.size <= Size.max_items()

  every char in text.chars {
    any stroke in layout.keystrokes { stroke.char == char }
  }
}

// It's printable ASCII, and the layout has a key for all of it.
pub spec fn is_plain(text: Str, layout: Layout) -> Bool {
  every byte in text.bytes {
    ' ' <= byte <= '~' and any stroke in layout.keystrokes { stroke.char == Char(byte) }
  }
}

// The presses are in order, and each is a keystroke of the layout that types its part of the text.
pub spec fn are_presses_of(presses: [Press], text: Str, layout: Layout) -> Bool {
  (every press in presses { is_press_of(press, text, layout) }) and every j in 0..presses.size {
    every i in 0..j { presses[i].span.end <= presses[j].span.start }
  }
}

pub spec fn is_press_of(press: Press, text: Str, layout: Layout) -> Bool {
  press.span.start < press.span.end <= text.size
    and text.bytes[press.span.start..press.span.end] == bytes_of(press.stroke.char)
    and layout.keystrokes.has(press.stroke)
}

// No byte of the span is protected.
pub spec fn is_clear_of(span: Span, protected: [Span]) -> Bool {
  every byte in span.start..span.end { not is_in_any(byte, protected) }
}

// No byte of the span is in the margin of a protected one.
pub spec fn spares_margins(span: Span, text: Str, protected: [Span]) -> Bool {
  every byte in span.start..span.end {
    every other in protected { not is_in_margin(byte, other, text) }
  }
}

// The byte is part of the code point just before the span, or of the one just after it. An empty
// span has no margin.
spec fn is_in_margin(byte: Int, span: Span, text: Str) -> Bool {
  span.start < span.end
    and (are_in_one_char(byte, span.start - 1, text) or are_in_one_char(span.end, byte, text))
}

spec fn are_in_one_char(first: Int, last: Int, text: Str) -> Bool {
  first <= last and every at in first + 1..last + 1 { not text.is_boundary(at) }
}

pub spec fn is_in_any(byte: Int, spans: [Span]) -> Bool {
  any span in spans { span.start <= byte < span.end }
}

spec fn is_in_or_beside_any(byte: Int, spans: [Span]) -> Bool {
  any span in spans { span.start < span.end and span.start - 1 <= byte <= span.end }
}

pub spec fn bytes_of(char: Char) -> [u8] { "{char}".bytes }
