// Turns a text into the key presses that may go wrong.

import unicode

import ./keyboard { Keystroke, Layout }
import ./record { Span }

// A keystroke, and the bytes of the text that it types.
pub data Press { stroke: Keystroke, span: Span }

// Returns a press for each character that one keystroke types and no span protects, in order.
pub fn open_presses(text: Str, layout: Layout, protected: [Span]) -> List<Press> {
  claim are_presses_of(result, text, layout)
  claim every press in result { is_clear_of(press.span, protected) }

  is_closed = mark_bytes(text.size, protected + broken_clusters(text, layout))
  var presses = List<Press>(), end: Size = 0
  for char in text.chars {
    invariant _rest.bytes == text.bytes[end..] and are_presses_of(presses, text, layout)
    invariant every press in presses {
      press.span.end <= end and is_clear_of(press.span, protected)
    }

    span = Span { start: end, end: end + char.utf8_size() }
    end = span.end
    stroke = layout.keystroke(char) else continue
    if not is_closed[span.start..span.end].has(true) { presses.push(Press { stroke, span }) }
  }

  presses
}

// Finds what a person sees as one character, but the layout can only type part of, such as a letter
// with a combining accent. A slip in that part would leave the accent on some other letter.
fn broken_clusters(text: Str, layout: Layout) -> List<Span> {
  var spans = List<Span>(), start: Size = 0
  for cluster in unicode.graphemes(text) {
    end = start + cluster.size
    if cluster.char_count() > 1 and cluster.chars.any(char => layout.keystroke(char) is none) {
      spans.push(Span { start, end })
    }

    start = end
  }

  spans
}

// Says of each byte whether it's in a span. It's one sweep, however much the spans overlap.
fn mark_bytes(size: Size, spans: [Span]) -> List<Bool> {
  claim result.size >= size
  claim every byte, is_marked in result { is_marked == is_in_any(byte, spans) }

  sorted = spans.sorted_by(span => span.start)
  var marks = List<Bool>()
  for at, span in sorted {
    invariant every done in sorted[..at] { done.end <= marks.size }
    invariant at == 0 and marks.is_empty()
      or at > 0 and every byte in sorted[at - 1].start..marks.size { marks[byte] }

    // The marks are right for the spans so far, and later spans only need more marks on the end.
    invariant every byte, is_marked in marks { is_marked == is_in_any(byte, sorted[..at]) }

    marks.grow_to(span.start, false)
    marks.grow_to(span.end, true)
  }

  marks.grow_to(size, false)
  marks
}

// The presses are in order, and each is a keystroke of the layout that types its part of the text.
pub spec fn are_presses_of(presses: [Press], text: Str, layout: Layout) -> Bool {
  (every press in presses { is_press_of(press, text, layout) }) and every j in 0..presses.size {
    every i in 0..j { presses[i].span.end <= presses[j].span.start }
  }
}

pub spec fn is_press_of(press: Press, text: Str, layout: Layout) -> Bool {
  press.span.start < press.span.end <= text.size
    and text.bytes[press.span.start..press.span.end] == bytes_of(press.stroke.char)
    and layout.keystrokes.has(press.stroke)
}

// No byte of the span is protected.
pub spec fn is_clear_of(span: Span, protected: [Span]) -> Bool {
  every byte in span.start..span.end { not is_in_any(byte, protected) }
}

pub spec fn is_in_any(byte: Int, spans: [Span]) -> Bool {
  any span in spans { span.start <= byte < span.end }
}

pub spec fn bytes_of(char: Char) -> [u8] { "{char}".bytes }

// In UTF-8, the first byte says how long a character is, so no character's bytes begin another's.
pub proof fn no_char_begins_another(a: Char, b: Char) {
  about bytes_of(a), bytes_of(b)
  claim a == b
    or any i in 0..min(bytes_of(a).size, bytes_of(b).size) { bytes_of(a)[i] != bytes_of(b)[i] }
}
