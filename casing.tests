test "a text may begin with a part in any case, even one of another size" {
  (text, part) =
    each(("Anna", "aN"), ("Über", "üB"), ("\u{212a}m", "k"), ("km", "\u{212a}M"), ("", ""))
  expect starts_with_ignoring_case(text, part)
}

test "nothing but case is ignored" {
  (text, part) = each(("ssa", "ß"), ("ßa", "ss"), ("été", "e"), ("%", "5"), ("An", "ann"))
  expect not starts_with_ignoring_case(text, part)
}
