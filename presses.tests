import ./keyboard { Row }
import ./layouts { qwerty }

fn open_chars(text: Str, protected: [(Size, Size)] = []) -> Text {
  spans = protected.map(((start, end)) => Span { start, end })
  Text.from_chars(open_presses(text, qwerty, spans).map(press => press.stroke.char))
}

test "a capital is its key with shift held" {
  presses = open_presses("Aa", qwerty, [])
  expect presses[0].stroke.key == presses[1].stroke.key
  expect presses.map(press => press.stroke.is_shifted) == [true, false]
}

test "spans count bytes" {
  layout = Layout.new([Row { indent: 0, left_hand_keys: 1, plain: "aö", shifted: "AÖ" }])
  spans = open_presses("ö€a", layout, []).map(press => press.span)
  expect spans == [Span { start: 0, end: 2 }, Span { start: 5, end: 6 }]
}

test "what the layout can't type has no press" { expect open_chars("né 🙂\r\n\tx") == "n x" }

test "a letter with a combining mark, or a digit in an emoji, has no press" {
  expect open_chars("ne\u{301}e 1\u{fe0f}\u{20e3}2") == "ne 2"
}

test "a mark that has its own key is pressed like any other" {
  thai = Layout.new([Row { indent: 0, left_hand_keys: 1, plain: "ด\u{e35}", shifted: "  " }])
  spans = open_presses("ด\u{e35}ด\u{e34}", thai, []).map(press => press.span)
  expect spans == [Span { start: 0, end: 3 }, Span { start: 3, end: 6 }]
}

test "protected spans may be nested, overlapping, empty or out of order" {
  expect open_chars("abcdefghij", [(8, 10), (1, 5), (2, 3), (4, 6), (7, 7)]) == "agh"
}

type Offset = Size where it <= 9

test "exactly the unprotected characters have presses" (protected: List<(Offset, Offset)>) {
  text = "012345678"
  open = open_chars(text, protected.map(((start, end)) => (Size(start), Size(end))))
  for at in 0..text.size {
    expect open.has(text[at]) == protected.all(((start, end)) => at < start or end <= at)
  }
}
