// What a list of misspellings has in it, and how fast it's made.

import typos { Mistyped, Mix, azerty, misspellings, qwerty, undo }

import ./helpers { are_just, billion, texts }

test "asking for more gives a longer list of different texts, up to all of them" (number: u64) {
  twenty = misspellings("shoes", qwerty, 1, 20, number)
  all = misspellings("shoes", qwerty, 1, billion, number)
  expect twenty.size == 20 and all[..20] == twenty
  expect all.size == 102 and Set.of(texts(all)).size == 102
}

test "texts to avoid are left out, whether or not they could come up" (number: u64) {
  avoid: List<Text> = ["shoe", "shows", "shoe", "Shoe", "boots"]
  all = misspellings("shoes", qwerty, 1, billion, number)
  others = misspellings("shoes", qwerty, 1, billion, number, avoid: avoid)
  expect others.size == 100 and others == all.filter(mistyped => not avoid.has(mistyped.text))
  expect misspellings("shoes", qwerty, 1, billion, number, avoid: texts(all)).is_empty()
}

test "a longer query has hundreds with one slip, and thousands with two" {
  (slips_each, count) = each((1, 351), (2, 57_919))
  all = misspellings("wireless headphones", qwerty, slips_each, billion, 2027)
  expect all.size == count and Set.of(texts(all)).size == count
}

test "a text that two kinds can type comes once" (number: u64) {
  mix = Mix.only([:neighboring_key, :mirrored_key])
  expect are_just(misspellings("g", qwerty, 1, 10, number, mix: mix), [
    "t", "y", "f", "h", "v", "b",
  ])
}

test "an early slip that takes up room doesn't lose a misspelling" (number: u64) {
  mix = Mix.only([:swapped_hands, :repeated_key])
  with_two = misspellings("the", qwerty, 2, 10, number, mix: mix)
  expect are_just(with_two, ["htee", "tteh", "tthhe", "tthee", "thhee"])

  with_three = misspellings("the", qwerty, 3, 10, number, mix: mix)
  expect are_just(with_three, ["tthhee"])
  [first, middle, last] = with_three[0].slips else panic("there should be three slips")
  once = undo(with_three[0], [middle])
  expect once.text == "tthee" and undo(once, [first, last]).text == "the"
}

test "asking for none gives an empty list" (number: u64) {
  expect misspellings("shoes", qwerty, 1, 0, number).is_empty()
}

fn check_each(list: [Mistyped], text: Str, slips_each: Int) {
  expect Set.of(texts(list)).size == list.size
  for mistyped in list {
    expect mistyped.slips.size == slips_each and mistyped.text != text
    expect undo(mistyped, mistyped.slips) == Mistyped { text, slips: [] }
  }
}

test "any request gives different texts that undo, and begins a longer list" (
  start: Text,
  mix: Mix,
  number: u64,
) {
  text = start + "Größe, déjà"
  slips_each = each(1..=5)
  list = misspellings(text, azerty, slips_each, 30, number, mix: mix)
  check_each(list, text, slips_each)
  expect misspellings(text, azerty, slips_each, 9, number, mix: mix) == list.first_items(9)
}

const sentence = "The committee will look at a quick brown fox, OK? "

test "a thousand misspellings of a record are found in good time" {
  text = sentence.repeat(4)
  list = misspellings(text, qwerty, 5, 1000, 1)
  expect list.size == 1000
  check_each(list, text, 5)
}

test "ten misspellings of a megabyte are found in good time" {
  set_time_limit(120s)
  text = sentence.repeat(20_000)
  list = misspellings(text, qwerty, 5, 10, 1)
  expect list.size == 10
  check_each(list, text, 5)
}

// `mistype` would nearly always begin with a wrong double, and then have no room for four more.
test "a heavy kind that leaves no room doesn't hold up the others" (number: u64) {
  mix = Mix { ..Mix.only([:neighboring_key]), wrong_double: u32.max_value() }
  list = misspellings("books", qwerty, 5, 10, number, mix: mix)
  expect list.size == 10
  check_each(list, "books", 5)
}
