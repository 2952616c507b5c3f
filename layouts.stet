// The layouts that come with the package.

import ./keyboard { Layout, Row }

// US QWERTY.
pub const qwerty: Layout = built_in([
  Row { indent: 0, left_hand_keys: 6, plain: "`1234567890-=", shifted: "~!@#$%^&*()_+" },
  Row { indent: 150, left_hand_keys: 5, plain: `qwertyuiop[]\`, shifted: `QWERTYUIOP{}|` },
  Row { indent: 175, left_hand_keys: 5, plain: "asdfghjkl;'", shifted: `ASDFGHJKL:"` },
  Row { indent: 225, left_hand_keys: 5, plain: "zxcvbnm,./", shifted: "ZXCVBNM<>?" },
])

// US Dvorak.
pub const dvorak: Layout = built_in([
  Row { indent: 0, left_hand_keys: 6, plain: "`1234567890[]", shifted: `~!@#$%^&*(){}` },
  Row { indent: 150, left_hand_keys: 5, plain: `',.pyfgcrl/=\`, shifted: `"<>PYFGCRL?+|` },
  Row { indent: 175, left_hand_keys: 5, plain: "aoeuidhtns-", shifted: "AOEUIDHTNS_" },
  Row { indent: 225, left_hand_keys: 5, plain: ";qjkxbmwvz", shifted: ":QJKXBMWVZ" },
])

// German QWERTZ. The blanks are dead keys.
pub const qwertz: Layout = built_in([
  Row { indent: 0, left_hand_keys: 6, plain: " 1234567890ß ", shifted: `°!"§$%&/()=? ` },
  Row { indent: 150, left_hand_keys: 5, plain: "qwertzuiopü+", shifted: "QWERTZUIOPÜ*" },
  Row { indent: 175, left_hand_keys: 5, plain: "asdfghjklöä#", shifted: "ASDFGHJKLÖÄ'" },
  Row { indent: 125, left_hand_keys: 6, plain: "<yxcvbnm,.-", shifted: ">YXCVBNM;:_" },
])

// French AZERTY. The key after P is a dead key.
pub const azerty: Layout = built_in([
  Row { indent: 0, left_hand_keys: 6, plain: `²&é"'(-è_çà)=`, shifted: " 1234567890°+" },
  Row { indent: 150, left_hand_keys: 5, plain: "azertyuiop $", shifted: "AZERTYUIOP £" },
  Row { indent: 175, left_hand_keys: 5, plain: "qsdfghjklmù*", shifted: "QSDFGHJKLM%µ" },
  Row { indent: 125, left_hand_keys: 6, plain: "<wxcvbn,;:!", shifted: ">WXCVBN?./§" },
])

fn built_in(rows: [Row]) -> Layout {
  Layout.new(rows) catch e { panic("a built-in layout is wrong: {e}") }
}
