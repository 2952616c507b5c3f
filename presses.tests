import ./keyboard { Row }
import ./layouts { qwerty }

fn open_chars(text: Str, protected: [(Size, Size)] = []) -> Text {
  spans = protected.map(((start, end)) => Span { start, end })
  Text.from_chars(open_presses(text, qwerty, spans).map(press => press.stroke.char))
}

test "a capital is its key with shift held" {
  presses = open_presses("Aa", qwerty, [])
  expect presses[0].stroke.key == presses[1].stroke.key
  expect presses.map(press => press.stroke.is_shifted) == [true, false]
}

test "spans count bytes" {
  layout = Layout.new([Row { indent: 0, left_hand_keys: 1, plain: "aö", shifted: "AÖ" }])
  spans = open_presses("ö€a", layout, []).map(press => press.span)
  expect spans == [Span { start: 0, end: 2 }, Span { start: 5, end: 6 }]
}

test "what the layout can't type has no press" { expect open_chars("né 🙂\r\n\tx") == "n x" }

test "a letter with a combining mark, or a digit in an emoji, has no press" {
  expect open_chars("ne\u{301}e 1\u{fe0f}\u{20e3}2") == "ne 2"
}

test "a mark that has its own key is pressed like any other" {
  thai = Layout.new([Row { indent: 0, left_hand_keys: 1, plain: "ด\u{e35}", shifted: "  " }])
  spans = open_presses("ด\u{e35}ด\u{e34}", thai, []).map(press => press.span)
  expect spans == [Span { start: 0, end: 3 }, Span { start: 3, end: 6 }]
}

// Between them, these make accents, flags, joined emoji, conjuncts and line ends.
table Piece       | char: Str {
  letter          | "e"
  space           | " "
  accent          | "\u{301}"
  prefix          | "\u{600}"
  flag_half       | "\u{1f1eb}"
  emoji           | "\u{1f642}"
  joiner          | "\u{200d}"
  consonant       | "\u{915}"
  virama          | "\u{94d}"
  carriage_return | "\r"
  line_feed       | "\n"
}

test "just the graphemes that can be typed whole have presses" (
  pieces: List<Piece>,
  keyed: Set<Piece>,
) {
  keys = keyed.map(piece => piece.char).join("")
  blanks = " ".repeat(keyed.size)
  layout = Layout.new([Row { indent: 0, left_hand_keys: 0, plain: keys, shifted: blanks }])
  text = pieces.map(piece => piece.char).join("")
  whole = unicode.graphemes(text)
    .filter(cluster => cluster.chars.all(char => "{keys} ".contains("{char}")))
  expect Text.from_chars(open_presses(text, layout, []).map(press => press.stroke.char))
    == whole.join("")
}

test "protected spans may be nested, overlapping, empty or out of order" {
  expect open_chars("abcdefghijklm", [(11, 13), (2, 6), (3, 4), (5, 7), (9, 9)]) == "aij"
}

type Offset = Size where it <= 9

test "exactly the characters outside the spans and their margins have presses" (
  protected: List<(Offset, Offset)>,
) {
  text = "012345678"
  open = open_chars(text, protected.map(((start, end)) => (Size(start), Size(end))))
  for at in 0..text.size {
    expect open.has(text[at])
      == protected.all(((start, end)) => end <= start or at < start - 1 or end + 1 <= at)
  }
}
