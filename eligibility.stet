// What it means that no eligible place remains, and what a misspelling is. Both are said of the
// text itself, so that they don't depend on which presses the code found, or on how the planner
// keeps track of its room.

part proofs/eligibility

import ./keyboard { Layout }
import ./mix { Mix }
import ./presses { Press, is_clear_of, is_open, is_plain, spares_broken_clusters, spares_margins }
import ./record { Kind, Mistyped, Planned, Slip, Span, explains, follows }
import ./rules {
  can_happen, can_stand_out_ignoring_case, is_as_labeled, stands_out, stands_out_ignoring_case,
}

pub spec fn no_place_remains(
  text: Str,
  layout: Layout,
  protected: [Span],
  mix: Mix,
  ignore_case: Bool,
  made: [Slip],
) -> Bool {
  every kind: Kind {
    every run: List<Press> {
      mix.weight(kind) == 0
        or not is_place_for(kind, run, text, layout, protected, ignore_case)
        or not fits_among(made, kind, run)
    }
  }
}

// The presses type an unbroken part of the text, where this kind of slip can happen.
pub spec fn is_place_for(
  kind: Kind,
  run: [Press],
  text: Str,
  layout: Layout,
  protected: [Span],
  ignore_case: Bool,
) -> Bool {
  if run.size != kind.keystrokes { return false }
  if any press in run { not is_open(press, text, layout, protected) } { return false }

  meant = run.map(press => press.stroke)
  rest = text.bytes[run[run.size - 1].span.end..]
  (every i in 1..run.size { run[i - 1].span.end == run[i].span.start })
    and can_happen(kind, meant, rest, layout)
    and (not ignore_case or can_stand_out_ignoring_case(kind, meant, rest, layout))
}

spec fn fits_among(made: [Slip], kind: Kind, run: [Press]) -> Bool {
  require not run.is_empty()

  every slip in made {
    may_follow(slip.kind, slip.span.end, run[0].span.start)
      or may_follow(kind, run[run.size - 1].span.end, slip.span.start)
  }
}

// A slip may start right where another ends, unless that one is a dropped key.
pub spec fn may_follow(kind: Kind, end: Int, next_start: Int) -> Bool {
  end < next_start or end == next_start and kind != :dropped_key
}

// It's an exact record of just this many slips, each of which is allowed and may follow the last.
pub spec fn is_misspelling(
  mistyped: Mistyped,
  text: Str,
  layout: Layout,
  slips_each: Int,
  protected: [Span],
  mix: Mix,
  ignore_case: Bool,
) -> Bool {
  slips = mistyped.slips
  slips.size == slips_each
    and explains(slips, text, mistyped.text)
    and (every slip in slips { is_allowed(slip, text, layout, protected, mix, ignore_case) })
    and every i in 1..slips.size {
      may_follow(slips[i - 1].kind, slips[i - 1].span.end, slips[i].span.start)
    }
}

// All that one slip has to meet by itself, whichever call makes it.
pub spec fn is_allowed(
  slip: Slip,
  text: Str,
  layout: Layout,
  protected: [Span],
  mix: Mix,
  ignore_case: Bool,
) -> Bool {
  if slip.span.end > text.size { return false }

  rest = text.bytes[slip.span.end..]
  slip.typed != slip.intended
    and mix.weight(slip.kind) > 0
    // What's protected keeps its bytes, and so does the code point on each side of it.
    and is_clear_of(slip.span, protected)
    and spares_margins(slip.span, text, protected)
    and spares_broken_clusters(slip.span, text, layout)
    and is_as_labeled(slip.kind, slip.intended, slip.typed, layout)
    // No key is dropped before the same character, and no slip just types ahead what comes next.
    and stands_out(slip.intended, slip.typed, rest, slip.kind)
    and (not ignore_case or stands_out_ignoring_case(slip.intended, slip.typed, rest, slip.kind))
}
