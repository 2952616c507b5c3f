// Why undoing some of a text's slips leaves just the others, and why the slips settle the text.

part of record

pub proof fn any_can_be_undone(slips: [Slip], original: Str, typed: Str, picked: [Slip]) {
  require explains(slips, original, typed)
  claim can_be_undone(among(slips, picked), typed)
  claim put_right(typed, among(slips, picked)) == with_slips(original, other_than(slips, picked))

  agree_so_far(slips, original, typed, picked, slips.size)
}

// The two ways to get there agree as far as the end of the first `count` slips.
proof fn agree_so_far(slips: [Slip], original: Str, typed: Str, picked: [Slip], count: Int) {
  require 0 <= count <= slips.size and explains(slips, original, typed)
  decreases count

  spec undone = among(slips[..count], picked)
  spec left = other_than(slips[..count], picked)
  spec typed_from = typed_end_before(undone, undone.size)
  spec from = end_before(left, left.size)
  claim typed_from <= typed_end_before(slips, count) <= typed.size
  claim from <= end_before(slips, count) <= original.size
  claim end_before(undone, undone.size) <= end_before(slips, count)
  claim every slip in undone { slip.span.start < end_before(slips, count) }
  claim can_be_undone(undone, typed)
  claim put_right_so_far(typed, undone) + between(typed, typed_from, typed_end_before(slips, count))
    == with_slips_so_far(original, left) + between(original, from, end_before(slips, count))

  if count > 0 {
    agree_so_far(slips, original, typed, picked, count - 1)
    prove is_accurate(slips, count - 1, original, typed)
    one_more(slips, picked, count - 1)
  }
}

// The next slip goes on the end of those that are picked, or else of the others.
proof fn one_more(slips: [Slip], picked: [Slip], at: Int) {
  require 0 <= at < slips.size

  spec undone = among(slips[..at + 1], picked)
  spec left = other_than(slips[..at + 1], picked)
  spec were_undone = among(slips[..at], picked)
  spec were_left = other_than(slips[..at], picked)
  claim if is_one_of(slips[at], picked) {
    undone == were_undone + [slips[at]]
      and undone[..undone.size - 1] == were_undone
      and left == were_left
  } else {
    left == were_left + [slips[at]] and left[..left.size - 1] == were_left and undone == were_undone
  }
}

pub proof fn all_can_be_undone(slips: [Slip], original: Str, typed: Str) {
  require explains(slips, original, typed)
  claim can_be_undone(slips, typed) and are_picked_from(slips, slips)
  claim among(slips, slips) == slips and put_right(typed, slips) == original.bytes

  any_can_be_undone(slips, original, typed, slips)
  filter_all(slips, slip => is_one_of(slip, slips))
}

pub proof fn one_plan_types_one_text(original: Str, plan: [Planned], a: Mistyped, b: Mistyped) {
  require explains(a.slips, original, a.text) and explains(b.slips, original, b.text)
  require a.slips.size == plan.size == b.slips.size
  require every i, planned in plan {
    follows(a.slips[i], planned) and follows(b.slips[i], planned)
  }

  claim a.text == b.text

  type_alike_so_far(original, plan, a, b, plan.size)
}

proof fn type_alike_so_far(original: Str, plan: [Planned], a: Mistyped, b: Mistyped, count: Int) {
  require explains(a.slips, original, a.text) and explains(b.slips, original, b.text)
  require 0 <= count <= plan.size and a.slips.size == plan.size == b.slips.size
  require every i, planned in plan {
    follows(a.slips[i], planned) and follows(b.slips[i], planned)
  }

  decreases count
  claim a.text.bytes[..typed_end_before(a.slips, count)]
    == b.text.bytes[..typed_end_before(b.slips, count)]

  if count > 0 { type_alike_so_far(original, plan, a, b, count - 1) }
}

// The slips explain how the original, as far as `end`, became `typed`.
spec fn explains_so_far(slips: [Slip], original: Str, end: Int, typed: Str) -> Bool {
  from = end_before(slips, slips.size)
  typed_from = typed_end_before(slips, slips.size)
  (every i in 0..slips.size { is_accurate(slips, i, original, typed) })
    and from <= end <= original.size
    and typed_from <= typed.size
    and original.bytes[from..end] == typed.bytes[typed_from..]
}
