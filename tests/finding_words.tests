// Finding a word in any case, and protecting it, as a caller sees them.

import typos { mistype, occurrences, qwerty }

test "a name that's found with case ignored is protected in capitals too" {
  text = "Zoe and ZOE"
  zoe = occurrences(text, "Zoe", ignore_case: true)
  expect mistype(text, qwerty, 1, [2], zoe, ignore_case: true).text.ends_with(" ZOE")
}
