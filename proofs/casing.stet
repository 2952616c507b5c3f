// Why a text can be folded a part at a time.

part of casing

pub proof fn folds_in_two(text: Str, at: Int) {
  require text.is_boundary(at)
  claim folded(text) == folded(text[..at]) + folded(text[at..])

  utf8_chars_cut(text, at)
}

pub proof fn folds_in_three(text: Str, start: Int, end: Int) {
  require start <= end and text.is_boundary(start) and text.is_boundary(end)
  claim folded(text) == folded(text[..start]) + folded(text[start..])
  claim folded(text[start..]) == folded(text[start..end]) + folded(text[end..])

  folds_in_two(text[start..], end - start)
}

pub proof fn folds_in_place(text: Str, start: Int, end: Int) {
  require start <= end and text.is_boundary(start) and text.is_boundary(end)

  spec from = folded_offset(text, start)
  spec to = folded_offset(text, end)
  claim from <= to <= folded(text).size and folded(text)[from..to] == folded(text[start..end])

  folds_in_two(text[..end], start)
}

// The character at `start` takes up just its folded bytes in the folded text.
proof fn folds_to_one_char(text: Str, start: Int, char: Char) {
  spec end = start + char.utf8_size()

  require text.is_boundary(start) and text.is_boundary(end)
  require text.bytes[start..end] == "{char}".bytes

  spec from = folded_offset(text, start)
  spec to = folded_offset(text, end)
  claim to == from + unicode.fold_char(char).utf8_size()
  claim every at in from + 1..to { not folded(text).is_boundary(at) }

  folds_in_place(text, start, end)
  bytes = "{unicode.fold_char(char)}".bytes
  prove folded(text[start..end]) == bytes
  prove every i in 1..bytes.size { is_continuation_byte(bytes, i) }
}

// Each character folds to just one.
proof fn folding_keeps_the_count(text: Str) {
  require text.size <= Size.max_items()
  decreases text.size
  claim is_utf8(folded(text)) and folded(text).char_count() == text.char_count()

  if not text.is_empty() {
    first = text.first_chars(1)
    folds_in_two(text, first.size)
    folding_keeps_the_count(text[first.size..])
    one_char_folds_to_one(first)
    counts_add_up(first, text[first.size..])
    counts_add_up(folded(first), folded(text[first.size..]))
  }
}

proof fn counts_add_up(a: [u8], b: [u8]) {
  claim (a + b).char_count() == a.char_count() + b.char_count()
}

proof fn one_char_folds_to_one(text: Str) {
  require text.char_count() == 1
  claim is_utf8(folded(text)) and folded(text).char_count() == 1

  utf8_chars_size(text)
  char = text.char_list()[0]
  prove text.bytes == "{char}".bytes
  prove folded(text) == "{unicode.fold_char(char)}".bytes
}

// If two texts fold to beginnings of the same thing, the one with fewer characters begins the
// other.
pub proof fn fewer_chars_come_first(a: Str, b: Str, whole: [u8]) {
  require folded(a).is_prefix_of(whole) and folded(b).is_prefix_of(whole)
  require a.char_count() <= b.char_count() and max(a.size, b.size) <= Size.max_items()
  claim folded(a).is_prefix_of(folded(b))

  // Folding changes neither count, so `a` can't fold to the longer of the two.
  folding_keeps_the_count(a)
  folding_keeps_the_count(b)
  if folded(a).size > folded(b).size { longer_has_more_chars(folded(a), folded(b)) }
}

proof fn longer_has_more_chars(long: [u8], short: [u8]) {
  require is_utf8(long) and is_utf8(short) and short.is_prefix_of(long) and short.size < long.size
  claim short.char_count() < long.char_count()

  prove long == short + long[short.size..]

  utf8_chars_join(short, long[short.size..])
}

// So `part` can only match the start of `text` that has as many characters as it does.
proof fn as_many_chars_decide(text: Str, start: Str, part: Str) {
  require text.starts_with(start) and text.is_boundary(start.size)
  require max(text.size, part.size) <= Size.max_items()
  require start.char_count() == min(part.char_count(), text.char_count())
  claim (folded(start) == folded(part)) == folded(part).is_prefix_of(folded(text))

  folds_in_two(text, start.size)
  if folded(part).is_prefix_of(folded(text)) { fewer_chars_come_first(start, part, folded(text)) }
}
