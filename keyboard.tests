import ./layouts { azerty, dvorak, qwerty, qwertz }

fn Layout.around(self, char: Char) -> Text {
  stroke = @keystroke(char) else panic("the layout has no {char}")
  Text.from_chars(@neighbors(stroke).map(other => other.char))
}

fn row(indent: u16, plain: Str, shifted: Str) -> Row {
  Row { indent, left_hand_keys: 1, plain, shifted }
}

// These are written out by hand, and not worked out from the rows.
test "QWERTY's letters have the neighbors that they really have" {
  for entry in [
    "q 12wa", "w 23qeas", "e 34wrsd", "r 45etdf", "t 56ryfg", "y 67tugh", "u 78yihj", "i 89uojk",
    "o 90ipkl", "p 0-o[l;", "a qwsz", "s weadzx", "d ersfxc", "f rtdgcv", "g tyfhvb", "h yugjbn",
    "j uihknm", "k iojlm,", "l opk;,.", "z asx", "x sdzc", "c dfxv", "v fgcb", "b ghvn", "n hjbm",
    "m jkn,",
  ] {
    expect qwerty.around(Char(entry[0])) == entry[2..]
  }
}

test "shift stays down for a neighbor" { expect qwerty.around('Q') == "!@WA" }

test "the space bar has no neighbors" { expect qwerty.around(' ') == "" }

test "QWERTY types printable ASCII, and nothing else" {
  for byte in u8(' ')..=u8('~') { expect qwerty.keystroke(Char(byte)) is not none }
  expect qwerty.keystrokes.size == 95
}

test "the hands meet between g and h" {
  expect qwerty.keystroke('G') is some(Keystroke { key, is_shifted: true, .. })
    and key == Key { row: 2, left_edge: 575, hand: :left, column: 0 }
  expect qwerty.keystroke('k')?.key == Key { row: 2, left_edge: 875, hand: :right, column: 2 }
}

test "the other layouts have their own neighbors" {
  expect dvorak.around('e') == ".pouqj"
  expect qwertz.around('y') == "as<x" and qwertz.around('ü') == "ßp+öä"
  expect azerty.around('a') == "&ézq" and azerty.around('m') == "plù:!"
}

test "every layout has the alphabet in both cases, and the digits" {
  layout = each(dvorak, qwertz, azerty)
  letters = "abcdefghijklmnopqrstuvwxyz"
  for char in "{letters}{letters.upper_ascii()}0123456789".chars {
    expect layout.keystroke(char) is not none
  }
}

test "keys that only meet at a corner aren't neighbors" {
  keypad = Layout.new([row(0, "789", "   "), row(0, "456", "   "), row(0, "123", "   ")])
  expect keypad.around('5') == "8462"
  expect keypad.around('7') == "84"
}

test "a gap keeps keys apart" {
  layout = Layout.new([row(0, "a bc", "A B ")])
  expect layout.around('a') == "" and layout.around('b') == "c" and layout.around('B') == ""
}

test "a layout that makes no sense is refused" {
  expect Layout.new([row(0, "a", "A"), row(0, "bc", "B")]) fails :uneven_row(1)
  expect Layout.new([row(0, "", "")]) fails :too_many_left_hand_keys(0)
  expect Layout.new([row(0, "é", "É"), row(0, "e", "é")]) fails :repeated_character('é')
}

test "a character can't be on both sides of one key" {
  expect Layout.new([row(0, "a", "a")]) fails :repeated_character('a')
}

test "a refusal names the first bad row" {
  expect Layout.new([row(0, "ab", "A"), row(0, "c", "c")]) fails :uneven_row(0)
  expect Layout.new([row(0, "c", "c"), row(0, "ab", "A")]) fails :repeated_character('c')
  rows = [row(0, "a", "A"), row(0, "", ""), row(0, "c", "c")]
  expect Layout.new(rows) fails :too_many_left_hand_keys(1)
}

test "each refusal says what's wrong" {
  expect "{LayoutError.uneven_row(1)}"
    == "row 1 has different numbers of plain and shifted characters"
  expect "{LayoutError.too_many_left_hand_keys(0)}"
    == "row 0 gives the left hand more keys than it has"
  expect "{LayoutError.repeated_character('é')}" == "the layout has more than one way to type 'é'"
}

test "touching is mutual, wherever a caller puts the keys" (a: Key, b: Key) {
  expect shared_edge(a, b) == shared_edge(b, a)
}
