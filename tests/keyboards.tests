// Four real keyboards, key by key, with none of the package's rows or geometry.
//
// What each key types comes from the X Keyboard Configuration database (us, us(dvorak), de and fr),
// and what it touches from the measurements of that database's pc104 and pc105. There's one change:
// the French e00 has no "~" with shift, since that's X's own addition.

import typos { Hand, Layout }

// Keys are named as in ISO 9995: row E has the digits, and Q is d01. Each layout's column has the
// plain and the shifted character, or a space for a dead key or one that the keyboard doesn't have.
pub table Cap | touches: Str              | us: Str | dvorak: Str | german: Str | french: Str {
  e00         | "e01"                     | "`~"    | "`~"        | " °"        | "² "
  e01         | "e00 e02 d01"             | "1!"    | "1!"        | "1!"        | "&1"
  e02         | "e01 e03 d01 d02"         | "2@"    | "2@"        | `2"`        | "é2"
  e03         | "e02 e04 d02 d03"         | "3#"    | "3#"        | "3§"        | `"3`
  e04         | "e03 e05 d03 d04"         | "4$"    | "4$"        | "4$"        | "'4"
  e05         | "e04 e06 d04 d05"         | "5%"    | "5%"        | "5%"        | "(5"
  e06         | "e05 e07 d05 d06"         | "6^"    | "6^"        | "6&"        | "-6"
  e07         | "e06 e08 d06 d07"         | "7&"    | "7&"        | "7/"        | "è7"
  e08         | "e07 e09 d07 d08"         | "8*"    | "8*"        | "8("        | "_8"
  e09         | "e08 e10 d08 d09"         | "9("    | "9("        | "9)"        | "ç9"
  e10         | "e09 e11 d09 d10"         | "0)"    | "0)"        | "0="        | "à0"
  e11         | "e10 e12 d10 d11"         | "-_"    | `[{`        | "ß?"        | ")°"
  e12         | "e11 d11 d12"             | "=+"    | `]}`        | "  "        | "=+"
  d01         | "e01 e02 d02 c01"         | "qQ"    | `'"`        | "qQ"        | "aA"
  d02         | "e02 e03 d01 d03 c01 c02" | "wW"    | ",<"        | "wW"        | "zZ"
  d03         | "e03 e04 d02 d04 c02 c03" | "eE"    | ".>"        | "eE"        | "eE"
  d04         | "e04 e05 d03 d05 c03 c04" | "rR"    | "pP"        | "rR"        | "rR"
  d05         | "e05 e06 d04 d06 c04 c05" | "tT"    | "yY"        | "tT"        | "tT"
  d06         | "e06 e07 d05 d07 c05 c06" | "yY"    | "fF"        | "zZ"        | "yY"
  d07         | "e07 e08 d06 d08 c06 c07" | "uU"    | "gG"        | "uU"        | "uU"
  d08         | "e08 e09 d07 d09 c07 c08" | "iI"    | "cC"        | "iI"        | "iI"
  d09         | "e09 e10 d08 d10 c08 c09" | "oO"    | "rR"        | "oO"        | "oO"
  d10         | "e10 e11 d09 d11 c09 c10" | "pP"    | "lL"        | "pP"        | "pP"
  d11         | "e11 e12 d10 d12 c10 c11" | `[{`    | "/?"        | "üÜ"        | "  "
  d12         | "e12 d11 d13 c11 c12"     | `]}`    | "=+"        | "+*"        | "$£"
  d13         | "d12"                     | `\|`    | `\|`        | "  "        | "  "
  c01         | "d01 d02 c02 b00 b01"     | "aA"    | "aA"        | "aA"        | "qQ"
  c02         | "d02 d03 c01 c03 b01 b02" | "sS"    | "oO"        | "sS"        | "sS"
  c03         | "d03 d04 c02 c04 b02 b03" | "dD"    | "eE"        | "dD"        | "dD"
  c04         | "d04 d05 c03 c05 b03 b04" | "fF"    | "uU"        | "fF"        | "fF"
  c05         | "d05 d06 c04 c06 b04 b05" | "gG"    | "iI"        | "gG"        | "gG"
  c06         | "d06 d07 c05 c07 b05 b06" | "hH"    | "dD"        | "hH"        | "hH"
  c07         | "d07 d08 c06 c08 b06 b07" | "jJ"    | "hH"        | "jJ"        | "jJ"
  c08         | "d08 d09 c07 c09 b07 b08" | "kK"    | "tT"        | "kK"        | "kK"
  c09         | "d09 d10 c08 c10 b08 b09" | "lL"    | "nN"        | "lL"        | "lL"
  c10         | "d10 d11 c09 c11 b09 b10" | ";:"    | "sS"        | "öÖ"        | "mM"
  c11         | "d11 d12 c10 c12 b10"     | `'"`    | "-_"        | "äÄ"        | "ù%"
  c12         | "d12 c11"                 | "  "    | "  "        | "#'"        | "*µ"
  b00         | "c01 b01"                 | "  "    | "  "        | "<>"        | "<>"
  b01         | "c01 c02 b00 b02"         | "zZ"    | ";:"        | "yY"        | "wW"
  b02         | "c02 c03 b01 b03"         | "xX"    | "qQ"        | "xX"        | "xX"
  b03         | "c03 c04 b02 b04"         | "cC"    | "jJ"        | "cC"        | "cC"
  b04         | "c04 c05 b03 b05"         | "vV"    | "kK"        | "vV"        | "vV"
  b05         | "c05 c06 b04 b06"         | "bB"    | "xX"        | "bB"        | "bB"
  b06         | "c06 c07 b05 b07"         | "nN"    | "bB"        | "nN"        | "nN"
  b07         | "c07 c08 b06 b08"         | "mM"    | "mM"        | "mM"        | ",?"
  b08         | "c08 c09 b07 b09"         | ",<"    | "wW"        | ",;"        | ";."
  b09         | "c09 c10 b08 b10"         | ".>"    | "vV"        | ".:"        | ":/"
  b10         | "c10 c11 b09"             | "/?"    | "zZ"        | "-_"        | "!§"
}

pub type Board = us | dvorak | german | french

// A character, and what it becomes by a neighboring key, the other hand or the other shift.
pub data Symbol {
  char: Text,
  // It's none if no key types the character.
  hand: Hand? = none,
  near: Text = "",
  mirror: Text = "",
  flip: Text = "",
  is_shifted: Bool = false,
}

pub fn Board.layout(self) -> Layout {
  match self {
    :us => typos.qwerty
    :dvorak => typos.dvorak
    :german => typos.qwertz
    :french => typos.azerty
  }
}

// Returns all that the keyboard types.
pub fn Board.symbols(self) -> List<Symbol> {
  var symbols: List<Symbol> = [Symbol { char: " ", hand: :thumb }]
  for cap in Cap.all {
    // The hands meet between the fifth and sixth keys of each row.
    number = cap.name[1..].to_int() else panic("{cap.name} has no number")
    hand: Hand = if number <= 5 { :left } else { :right }
    opposite = Cap.from_name("{cap.name[..1]}{(11 - number).zero_pad(2)}")
    touching = cap.touches.words().map(name => Cap.from_name(name) else panic("no key is {name}"))

    for is_shifted in [false, true] {
      char = @types(cap, is_shifted)
      if char == "" { continue }
      near = touching.map(other => @types(other, is_shifted)).join("")
      mirror = opposite.map(other => @types(other, is_shifted)) else ""
      symbols.push(Symbol {
        char,
        hand,
        near,
        mirror,
        flip: @types(cap, not is_shifted),
        is_shifted,
      })
    }
  }

  symbols
}

fn Board.types(self, cap: Cap, is_shifted: Bool) -> Text {
  both = match self {
    :us => cap.us
    :dvorak => cap.dvorak
    :german => cap.german
    :french => cap.french
  }

  char = both.char_list()[if is_shifted { 1 } else { 0 }]
  if char == ' ' { "" } else { "{char}" }
}

test "each built-in layout has just the real keyboard's keys, each in its place" {
  board = each(Board.all)
  layout = board.layout()
  symbols = layout.keystrokes.map(stroke => Symbol {
    char: "{stroke.char}",
    hand: stroke.key.hand,
    near: Text.from_chars(layout.neighbors(stroke).map(other => other.char)),
    mirror: layout.mirror(stroke).map(other => "{other.char}") else "",
    flip: layout.flip_shift(stroke).map(other => "{other.char}") else "",
    is_shifted: stroke.is_shifted,
  })

  expect symbols == board.symbols()
}
