// The record of a text's slips, and how to get from either text to the other.

part proofs/record

// The ways to slip, and how many of the intended keystrokes each one involves.
pub table Kind    | keystrokes: Size {
  // A key that touches the right one: "the" becomes "thw".
  neighboring_key | 1
  // The right movement by the wrong hand: "kind" becomes "dind".
  mirrored_key    | 1
  // The two hands land in the wrong order: "the" becomes "teh".
  swapped_hands   | 2
  // The letter beside a double is doubled instead: "book" becomes "bokk" or "bbok".
  wrong_double    | 3
  // Shift is released too late: "The" becomes "THe".
  late_shift      | 2
  // Shift isn't down in time: "The" becomes "the".
  missed_shift    | 1
  // A key isn't pressed hard enough: "the" becomes "te".
  dropped_key     | 1
  // A key is pressed twice: "the" becomes "thhe".
  repeated_key    | 1
  // A finger catches a neighbor as well: "the" becomes "thre" or "ther".
  extra_key       | 1
  // Two keys under one hand land in the wrong order: "John" becomes "Jhon".
  swapped_keys    | 2
}

// The bytes from `start` up to, but not including, `end`.
pub data Span { start: Size, end: Size }

// One mistake: `typed` came out where `intended` should have.
pub data Slip {
  kind: Kind,
  intended: Text,
  typed: Text,
  // Where `intended` is in the original text.
  span: Span,
  // The byte at which `typed` starts in the mistyped text.
  typed_start: Size,
}

// What would have been typed, and its slips from left to right.
pub data Mistyped { text: Text, slips: List<Slip> }

// A slip that has been chosen. Its place in the mistyped text depends on those before it.
pub data Planned { kind: Kind, span: Span, typed: Text }

// The slip at this index isn't in the text where it says, or is out of order.
pub data Mismatch { index: Size }

Mismatch is Shown {
  fn text(self) -> Text { "slip {@index} doesn't match the text" }
}

// The pick at this index isn't one of the slips, or is the same as an earlier pick.
pub type PickError = unknown_pick(Size) | repeated_pick(Size)

PickError is Shown {
  fn text(self) -> Text {
    match self {
      :unknown_pick(index) => "pick {index} isn't one of the result's slips"
      :repeated_pick(index) => "pick {index} is the same as an earlier one"
    }
  }
}

// Types the text with the planned slips in it.
pub fn carry_out(text: Str, plan: [Planned]) -> Mistyped {
  // The planner's slips and the race's are proved to meet this. It's checked at run time too, since
  // that's how the tests on damaged input know that a plan is only for its own text.
  require every slip in plan {
    slip.span.start < slip.span.end
      and text.is_boundary(slip.span.start)
      and text.is_boundary(slip.span.end)
  }

  proved require every i in 1..plan.size { plan[i - 1].span.end <= plan[i].span.start }
  claim explains(result.slips, text, result.text)
  claim result.slips.size == plan.size
  claim every i, slip in result.slips { follows(slip, plan[i]) }

  var output = "", slips = List<Slip>(), done: Size = 0
  for at, Planned { kind, span, typed } in plan {
    invariant slips.size == at and every i, slip in slips { follows(slip, plan[i]) }
    invariant done == end_before(slips, at) and output.size == typed_end_before(slips, at)
    invariant every i in 0..at { is_accurate(slips, i, text, output) }

    output.add(text[done..span.start])
    intended = text[span.start..span.end]
    slips.push(Slip { kind, intended, typed, span, typed_start: output.size })
    output.add(typed)
    done = span.end
  }

  output.add(text[done..])
  Mistyped { text: output, slips }
}

// Puts right the picked slips, and moves the others to where they are in the new text. Its
// claims are on `typos.undo`, where callers read them.
pub fn undo(mistyped: Mistyped, picks: [Slip]) -> Mistyped fails Mismatch | PickError {
  check_slips(mistyped.slips, mistyped.text)
  is_picked = mark_picks(mistyped.slips, picks)

  var output = "", slips = List<Slip>(), done: Size = 0
  for at, slip in mistyped.slips {
    spec undone = among(mistyped.slips[..at], picks)

    // The output is right as far as the end of the slip before.
    invariant done == typed_end_before(mistyped.slips, at) and mistyped.text.is_boundary(done)
    invariant typed_end_before(undone, undone.size) <= done
    invariant output.bytes
      == put_right_so_far(mistyped.text, undone)
        + between(mistyped.text, typed_end_before(undone, undone.size), done)

    // The slips that are kept so far explain the output, if the record was exact to begin with.
    invariant are_same_slips(slips, other_than(mistyped.slips[..at], picks))
    invariant every original: Str {
      if explains(mistyped.slips, original, mistyped.text) {
        explains_so_far(slips, original, end_before(mistyped.slips, at), output)
      }
    }

    proof one_more(mistyped.slips, picks, at)
    spec size_before = output.size
    output.add(mistyped.text[done..slip.typed_start])
    if is_picked[at] {
      output.add(slip.intended)
    } else {
      slips.push(Slip { ..slip, typed_start: output.size })
      output.add(slip.typed)
    }

    done = slip.typed_start + slip.typed.size

    // What's added starts with a whole character, so the slip before still ends between two.
    prove output.is_boundary(size_before)
  }

  output.add(mistyped.text[done..])
  Mistyped { text: output, slips }
}

fn check_slips(slips: [Slip], typed: Str) fails Mismatch {
  claim succeeds == can_be_undone(slips, typed)
  claim if fails Mismatch { index } { index < slips.size and not is_in_place(slips, index, typed) }

  var done: Size = 0
  for index, slip in slips {
    // A dropped key takes up no typed bytes, so only its span shows that it's been given twice.
    if index > 0 and not slip.span.is_after(slips[index - 1].span) { fail Mismatch { index } }

    end = slip.typed_start + slip.typed.size
    if slip.typed_start < done { fail Mismatch { index } }
    if typed.slice(slip.typed_start, end) != slip.typed { fail Mismatch { index } }
    done = end
  }
}

// Says of each slip whether it's picked.
fn mark_picks(slips: [Slip], picks: [Slip]) -> List<Bool> fails PickError {
  proved require every i, slip in slips {
    every j in 0..i { slips[j].span.start < slip.span.start }
  }

  claim succeeds == are_picked_from(picks, slips)
  claim if fails :unknown_pick(index) { index < picks.size and not is_one_of(picks[index], slips) }
  claim if fails :repeated_pick(index) {
    index < picks.size and is_one_of(picks[index], picks[..index])
  }

  claim if succeeds {
    result.size == slips.size and every at, slip in slips { result[at] == is_one_of(slip, picks) }
  }

  // No two slips start at the same byte, so a pick can only be the one that starts where it does.
  var by_start = Map<Size, Size>()
  for at, slip in slips {
    invariant every i in 0..at { by_start.get(slips[i].span.start) == i }
    invariant every _, i in by_start { i < at }

    by_start[slip.span.start] = at
  }

  var is_picked = List.filled(slips.size, false)
  for index, pick in picks {
    invariant every at, slip in slips { is_picked[at] == is_one_of(slip, picks[..index]) }

    at = by_start.get(pick.span.start) else fail PickError.unknown_pick(index)
    if not slips[at].is_known_as(pick) { fail PickError.unknown_pick(index) }
    if is_picked[at] { fail PickError.repeated_pick(index) }
    is_picked[at] = true
  }

  is_picked
}

// `typed_start` is left out, since it changes as other slips are undone.
fn Slip.is_known_as(self, pick: Slip) -> Bool {
  @kind == pick.kind and @span == pick.span and @intended == pick.intended and @typed == pick.typed
}

// The starts are compared too, since a caller's span may be empty or backwards.
fn Span.is_after(self, other: Span) -> Bool { other.start < @start and other.end <= @start }

// The span is inside the text, and cuts no character in two.
pub spec fn is_whole(span: Span, text: Str) -> Bool {
  span.start <= span.end and text.is_boundary(span.start) and text.is_boundary(span.end)
}

// The slips are in order, none comes twice, and the text has what each says was typed.
pub spec fn can_be_undone(slips: [Slip], typed: Str) -> Bool {
  every i in 0..slips.size { is_in_place(slips, i, typed) }
}

pub spec fn is_in_place(slips: [Slip], i: Int, typed: Str) -> Bool {
  require 0 <= i < slips.size

  slip = slips[i]
  end = slip.typed_start + slip.typed.size
  end_before(slips, i) <= slip.span.start
    and (every j in 0..i { slips[j].span.start < slip.span.start })
    and typed_end_before(slips, i) <= slip.typed_start
    and typed.is_boundary(slip.typed_start)
    and typed.is_boundary(end)
    and typed.bytes[slip.typed_start..end] == slip.typed.bytes
}

// The mistyped text, with what was intended in place of each of these slips.
pub spec fn put_right(typed: [u8], slips: [Slip]) -> [u8] {
  put_right_so_far(typed, slips) + between(typed, typed_end_before(slips, slips.size), typed.size)
}

spec fn put_right_so_far(typed: [u8], slips: [Slip]) -> [u8] {
  last = slips.last() else return []
  gap = between(typed, typed_end_before(slips, slips.size - 1), last.typed_start)
  put_right_so_far(typed, slips[..slips.size - 1]) + gap + last.intended.bytes
}

// The original text, with what was typed in place of each of these slips.
pub spec fn with_slips(original: [u8], slips: [Slip]) -> [u8] {
  with_slips_so_far(original, slips)
    + between(original, end_before(slips, slips.size), original.size)
}

spec fn with_slips_so_far(original: [u8], slips: [Slip]) -> [u8] {
  last = slips.last() else return []
  gap = between(original, end_before(slips, slips.size - 1), last.span.start)
  with_slips_so_far(original, slips[..slips.size - 1]) + gap + last.typed.bytes
}

spec fn between(bytes: [u8], start: Int, end: Int) -> [u8] {
  if 0 <= start <= end <= bytes.size { bytes[start..end] } else { [] }
}

// Each pick is one of the slips, and none comes twice.
pub spec fn are_picked_from(picks: [Slip], slips: [Slip]) -> Bool {
  every i, pick in picks { is_one_of(pick, slips) and not is_one_of(pick, picks[..i]) }
}

pub spec fn among(slips: [Slip], picked: [Slip]) -> [Slip] {
  slips.filter(slip => is_one_of(slip, picked))
}

pub spec fn other_than(slips: [Slip], picked: [Slip]) -> [Slip] {
  slips.filter(slip => not is_one_of(slip, picked))
}

pub spec fn is_one_of(slip: Slip, slips: [Slip]) -> Bool {
  any other in slips { is_same_slip(slip, other) }
}

pub spec fn are_same_slips(a: [Slip], b: [Slip]) -> Bool {
  a.size == b.size and every i in 0..a.size { is_same_slip(a[i], b[i]) }
}

// They differ at most in where they are in the mistyped text.
spec fn is_same_slip(a: Slip, b: Slip) -> Bool { a == Slip { ..b, typed_start: a.typed_start } }

// The slips are in order, each is where it says in both texts, and the texts are otherwise the
// same.
pub spec fn explains(slips: [Slip], original: Str, typed: Str) -> Bool {
  end = end_before(slips, slips.size)
  typed_end = typed_end_before(slips, slips.size)
  (every i in 0..slips.size { is_accurate(slips, i, original, typed) })
    and end <= original.size
    and typed_end <= typed.size
    and original.bytes[end..] == typed.bytes[typed_end..]
}

// Slip `i` is right about both texts, which agree between it and the slip before.
spec fn is_accurate(slips: [Slip], i: Int, original: Str, typed: Str) -> Bool {
  require 0 <= i < slips.size

  slip = slips[i]
  from = end_before(slips, i)
  typed_from = typed_end_before(slips, i)
  typed_end = slip.typed_start + slip.typed.size
  from <= slip.span.start < slip.span.end <= original.size
    and typed_from <= slip.typed_start
    and typed.is_boundary(slip.typed_start)
    and typed.is_boundary(typed_end)
    and original.bytes[from..slip.span.start] == typed.bytes[typed_from..slip.typed_start]
    and original.bytes[slip.span.start..slip.span.end] == slip.intended.bytes
    and typed.bytes[slip.typed_start..typed_end] == slip.typed.bytes
}

spec fn end_before(slips: [Slip], i: Int) -> Int {
  require 0 <= i <= slips.size

  if i == 0 { 0 } else { slips[i - 1].span.end }
}

spec fn typed_end_before(slips: [Slip], i: Int) -> Int {
  require 0 <= i <= slips.size

  if i == 0 { 0 } else { slips[i - 1].typed_start + slips[i - 1].typed.size }
}

pub spec fn follows(slip: Slip, planned: Planned) -> Bool {
  slip.kind == planned.kind and slip.span == planned.span and slip.typed == planned.typed
}
