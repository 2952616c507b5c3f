// Why slips never add up to no change, or to only a change of case if that's ignored.

import unicode

import ../casing { are_same }
import ../record { Slip, explains }
import ../rules { reach, stands_out, stands_out_ignoring_case }

pub proof fn slips_never_cancel(slips: [Slip], original: Str, typed: Str, ignore_case: Bool) {
  require explains(slips, original, typed)
  require if slips.first() is some(slip) {
    rest = original.bytes[slip.span.end..]
    slip.typed != slip.intended
      and stands_out(slip.intended, slip.typed, rest, slip.kind)
      and (not ignore_case or stands_out_ignoring_case(slip.intended, slip.typed, rest, slip.kind))
      and (slips.size == 1 or reach(slip.kind, slip.span) <= slips[1].span.start)
  }

  require max(original.size, typed.size) <= Size.max_items()
  claim are_same(typed, original, ignore_case) == slips.is_empty()

  // The first slip is enough to tell the texts apart, however they're compared.
  first_slip_shows(slips, original, typed)
  if ignore_case { first_slip_shows_ignoring_case(slips, original, typed) }
}

// The texts part ways at the first slip, before any other can make up for it.
proof fn first_slip_shows(slips: [Slip], original: Str, typed: Str) {
  require explains(slips, original, typed)
  require if slips.first() is some(slip) {
    slip.typed != slip.intended
      and stands_out(slip.intended, slip.typed, original.bytes[slip.span.end..], slip.kind)
      and (slips.size == 1 or reach(slip.kind, slip.span) <= slips[1].span.start)
  }

  claim (typed == original) == slips.is_empty()
}

// The folded texts part ways at the first slip, as in `first_slip_shows`.
proof fn first_slip_shows_ignoring_case(slips: [Slip], original: Str, typed: Str) {
  require explains(slips, original, typed)
  require if slips.first() is some(slip) {
    rest = original.bytes[slip.span.end..]
    stands_out(slip.intended, slip.typed, rest, slip.kind)
      and stands_out_ignoring_case(slip.intended, slip.typed, rest, slip.kind)
      and (slips.size == 1 or reach(slip.kind, slip.span) <= slips[1].span.start)
  }

  require max(original.size, typed.size) <= Size.max_items()
  claim are_same(typed, original, true) == slips.is_empty()

  if slips.first() is some(slip) {
    // Both texts can be folded in parts, and are the same as far as the slip.
    utf8_match(original, slip.intended, slip.span.start)
    casing.folds_in_three(original, slip.span.start, slip.span.end)
    casing.folds_in_three(typed, slip.typed_start, slip.typed_start + slip.typed.size)

    // What's kept after a dropped key takes its place, and would have to begin with it.
    if slip.kind is :dropped_key and slip.span.end < original.size {
      end = slips.get(1)?.span.start else original.size
      if slips.get(1) is some(next) { utf8_match(original, next.intended, end) }
      kept = original[slip.span.end..end]
      casing.folds_in_two(original[slip.span.end..], kept.size)
      casing.folds_in_two(typed[slip.typed_start..], kept.size)
      if are_same(typed, original, true) {
        casing.fewer_chars_come_first(
          slip.intended,
          kept,
          unicode.folded(typed[slip.typed_start..]),
        )
      }
    }
  }
}
