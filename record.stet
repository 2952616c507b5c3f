// The record of a text's slips, and how to get from either text to the other.

part proofs/record

// The ways to slip, and how many of the intended keystrokes each one involves.
pub table Kind    | keystrokes: Size {
  // A key that touches the right one: "the" becomes "thw".
  neighboring_key | 1
  // The right movement by the wrong hand: "kind" becomes "dind".
  mirrored_key    | 1
  // The two hands land in the wrong order: "the" becomes "teh".
  swapped_hands   | 2
  // The letter beside a double is doubled instead: "book" becomes "bokk" or "bbok".
  wrong_double    | 3
  // Shift is released too late: "The" becomes "THe".
  late_shift      | 2
  // Shift isn't down in time: "The" becomes "the".
  missed_shift    | 1
  // A key isn't pressed hard enough: "the" becomes "te".
  dropped_key     | 1
  // A key is pressed twice: "the" becomes "thhe".
  repeated_key    | 1
  // A finger catches a neighbor as well: "the" becomes "thre" or "ther".
  extra_key       | 1
}

// The bytes from `start` up to, but not including, `end`.
pub data Span { start: Size, end: Size }

// One mistake: `typed` came out where `intended` should have.
pub data Slip {
  kind: Kind,
  intended: Text,
  typed: Text,
  // Where `intended` is in the original text.
  span: Span,
  // The byte at which `typed` starts in the mistyped text.
  typed_start: Size,
}

// What would have been typed, and its slips from left to right.
pub data Mistyped { text: Text, slips: List<Slip> }

// A slip that has been chosen. Its place in the mistyped text depends on those before it.
pub data Planned { kind: Kind, span: Span, typed: Text }

// The slip at this index isn't in the text where it says, or is out of order.
pub data Mismatch { index: Size }

Mismatch is Shown {
  fn text(self) -> Text { "slip {@index} doesn't match the text" }
}

// Types the text with the planned slips in it.
pub fn carry_out(text: Str, plan: [Planned]) -> Mistyped {
  // `mistype` is proved to meet this. It's checked at run time too, since that's how the tests on
  // damaged input know that a plan is only for its own text.
  require every slip in plan {
    slip.span.start < slip.span.end
      and text.is_boundary(slip.span.start)
      and text.is_boundary(slip.span.end)
  }

  proved require every i in 1..plan.size { plan[i - 1].span.end <= plan[i].span.start }
  claim explains(result.slips, text, result.text)
  claim result.slips.size == plan.size
  claim every i, slip in result.slips { follows(slip, plan[i]) }

  var output = "", slips = List<Slip>(), done: Size = 0
  for at, Planned { kind, span, typed } in plan {
    invariant slips.size == at and every i, slip in slips { follows(slip, plan[i]) }
    invariant done == end_before(slips, at) and output.size == typed_end_before(slips, at)
    invariant every i in 0..at { is_accurate(slips, i, text, output) }

    output.add(text[done..span.start])
    intended = text[span.start..span.end]
    slips.push(Slip { kind, intended, typed, span, typed_start: output.size })
    output.add(typed)
    done = span.end
  }

  output.add(text[done..])
  Mistyped { text: output, slips }
}

// Puts right the given slips, which may be all of a mistyped text's or just some, in their order.
pub fn undo(typed: Str, slips: [Slip]) -> Text fails Mismatch {
  claim terminates
  claim never panics
  claim succeeds == can_be_undone(slips, typed)
  claim if succeeds { result.bytes == put_right(typed, slips) }

  // Nothing is put right twice, whoever made the slips.
  claim if succeeds {
    every at, slip in slips { not slips[..at].has(slip) }
  }

  var output = "", done: Size = 0
  for index, slip in slips {
    // The output is right as far as the end of the slip before.
    invariant output.bytes == put_right_so_far(typed, slips[..index])

    // A dropped key takes up no typed bytes, so only its span shows that it's been given twice.
    if index > 0 and not slip.span.is_after(slips[index - 1].span) { fail Mismatch { index } }

    end = slip.typed_start + slip.typed.size
    gap = typed.slice(done, slip.typed_start) else fail Mismatch { index }
    if typed.slice(slip.typed_start, end) != slip.typed { fail Mismatch { index } }
    output.add(gap)
    output.add(slip.intended)
    done = end
  }

  output.add(typed[done..])
  output
}

// The starts are compared too, since a caller's span may be empty or backwards.
fn Span.is_after(self, other: Span) -> Bool { other.start < @start and other.end <= @start }

// The slips are in order, none comes twice, and the text has what each says was typed.
pub spec fn can_be_undone(slips: [Slip], typed: Str) -> Bool {
  every i, slip in slips {
    end = slip.typed_start + slip.typed.size
    end_before(slips, i) <= slip.span.start
      and (every j in 0..i { slips[j].span.start < slip.span.start })
      and typed_end_before(slips, i) <= slip.typed_start
      and typed.is_boundary(slip.typed_start)
      and typed.is_boundary(end)
      and typed.bytes[slip.typed_start..end] == slip.typed.bytes
  }
}

// The mistyped text, with what was intended in place of each of these slips.
pub spec fn put_right(typed: [u8], slips: [Slip]) -> [u8] {
  put_right_so_far(typed, slips) + between(typed, typed_end_before(slips, slips.size), typed.size)
}

spec fn put_right_so_far(typed: [u8], slips: [Slip]) -> [u8] {
  last = slips.last() else return []
  gap = between(typed, typed_end_before(slips, slips.size - 1), last.typed_start)
  put_right_so_far(typed, slips[..slips.size - 1]) + gap + last.intended.bytes
}

// The original text, with what was typed in place of each of these slips.
pub spec fn with_slips(original: [u8], slips: [Slip]) -> [u8] {
  with_slips_so_far(original, slips)
    + between(original, end_before(slips, slips.size), original.size)
}

spec fn with_slips_so_far(original: [u8], slips: [Slip]) -> [u8] {
  last = slips.last() else return []
  gap = between(original, end_before(slips, slips.size - 1), last.span.start)
  with_slips_so_far(original, slips[..slips.size - 1]) + gap + last.typed.bytes
}

spec fn between(bytes: [u8], start: Int, end: Int) -> [u8] {
  if 0 <= start <= end <= bytes.size { bytes[start..end] } else { [] }
}

pub spec fn among(slips: [Slip], picked: [Slip]) -> [Slip] {
  slips.filter(slip => picked.has(slip))
}

pub spec fn other_than(slips: [Slip], picked: [Slip]) -> [Slip] {
  slips.filter(slip => not picked.has(slip))
}

// The slips are in order, each is where it says in both texts, and the texts are otherwise the
// same.
pub spec fn explains(slips: [Slip], original: Str, typed: Str) -> Bool {
  end = end_before(slips, slips.size)
  typed_end = typed_end_before(slips, slips.size)
  (every i in 0..slips.size { is_accurate(slips, i, original, typed) })
    and end <= original.size
    and typed_end <= typed.size
    and original.bytes[end..] == typed.bytes[typed_end..]
}

// Slip `i` is right about both texts, which agree between it and the slip before.
spec fn is_accurate(slips: [Slip], i: Int, original: Str, typed: Str) -> Bool {
  require 0 <= i < slips.size

  slip = slips[i]
  from = end_before(slips, i)
  typed_from = typed_end_before(slips, i)
  typed_end = slip.typed_start + slip.typed.size
  from <= slip.span.start < slip.span.end <= original.size
    and typed_from <= slip.typed_start
    and typed.is_boundary(slip.typed_start)
    and typed.is_boundary(typed_end)
    and original.bytes[from..slip.span.start] == typed.bytes[typed_from..slip.typed_start]
    and original.bytes[slip.span.start..slip.span.end] == slip.intended.bytes
    and typed.bytes[slip.typed_start..typed_end] == slip.typed.bytes
}

spec fn end_before(slips: [Slip], i: Int) -> Int {
  require 0 <= i <= slips.size

  if i == 0 { 0 } else { slips[i - 1].span.end }
}

spec fn typed_end_before(slips: [Slip], i: Int) -> Int {
  require 0 <= i <= slips.size

  if i == 0 { 0 } else { slips[i - 1].typed_start + slips[i - 1].typed.size }
}

pub spec fn follows(slip: Slip, planned: Planned) -> Bool {
  slip.kind == planned.kind and slip.span == planned.span and slip.typed == planned.typed
}
