// What it means that no eligible place remains. It's said of the text itself, so that it doesn't
// depend on which presses the code found, or on how the planner keeps track of its room.

part proofs/eligibility

import ./keyboard { Layout }
import ./mix { Mix }
import ./planner { Job, is_eligible }
import ./presses { Press, are_presses_of, is_open, is_plain }
import ./record { Kind, Planned, Slip, Span, follows }
import ./rules { can_happen }

pub spec fn no_place_remains(
  text: Str,
  layout: Layout,
  protected: [Span],
  mix: Mix,
  made: [Slip],
) -> Bool {
  every kind: Kind {
    every run: List<Press> {
      mix.weight(kind) == 0
        or not is_place_for(kind, run, text, layout, protected)
        or not fits_among(made, kind, run)
    }
  }
}

// The presses type an unbroken part of the text, where this kind of slip can happen.
pub spec fn is_place_for(
  kind: Kind,
  run: [Press],
  text: Str,
  layout: Layout,
  protected: [Span],
) -> Bool {
  run.size == kind.keystrokes
    and (every press in run { is_open(press, text, layout, protected) })
    and (every i in 1..run.size { run[i - 1].span.end == run[i].span.start })
    and can_happen(
      kind,
      run.map(press => press.stroke),
      text.bytes[run[run.size - 1].span.end..],
      layout,
    )
}

spec fn fits_among(made: [Slip], kind: Kind, run: [Press]) -> Bool {
  require not run.is_empty()

  every slip in made {
    may_follow(slip.kind, slip.span.end, run[0].span.start)
      or may_follow(kind, run[run.size - 1].span.end, slip.span.start)
  }
}

// A slip may start right where another ends, unless that one is a dropped key.
pub spec fn may_follow(kind: Kind, end: Int, next_start: Int) -> Bool {
  end < next_start or end == next_start and kind != :dropped_key
}
