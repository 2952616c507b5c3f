// The layouts that come with the package.

import ./keyboard { Layout, Row }

// US QWERTY.
pub const qwerty: Layout = built_in([
  Row { indent: 0, left_hand_keys: 6, plain: "`1234567890-=", shifted: "~!@#$%^&*()_+" },
  Row { indent: 150, left_hand_keys: 5, plain: `qwertyuiop[]\`, shifted: `QWERTYUIOP{}|` },
  Row { indent: 175, left_hand_keys: 5, plain: "asdfghjkl;'", shifted: `ASDFGHJKL:"` },
  Row { indent: 225, left_hand_keys: 5, plain: "zxcvbnm,./", shifted: "ZXCVBNM<>?" },
])

fn built_in(rows: [Row]) -> Layout {
  Layout.new(rows) catch e { panic("a built-in layout is wrong: {e}") }
}
