// What the tests in this folder share.

import typos { Mistyped, Mix }

// A count that asks for every misspelling.
pub const billion = 1_000_000_000

pub const drops: Mix = Mix.only([:dropped_key])
pub const shifts: Mix = Mix.only([:late_shift, :missed_shift])

pub fn texts(list: [Mistyped]) -> List<Text> { list.map(mistyped => mistyped.text) }

pub fn sorted_texts(list: [Mistyped]) -> List<Text> { texts(list).sorted() }

// The list has these texts and no others, in any order.
pub fn are_just(list: [Mistyped], expected: [Text]) -> Bool {
  sorted_texts(list) == expected.sorted()
}

pub fn consecutive(count: Size, from: u64 = 0) -> List<u64> {
  List.filled_by(count, i => from + u64(i))
}
