// Says whether a slip is eligible at one place in a job, and what it could type there. A slip's
// place is the index of the first press that it involves.

import ./job { Job }
import ./presses { is_clear_of, spares_broken_clusters, spares_margins }
import ./record { Kind, Planned, Span }
import ./rules {
  Outcome, can_happen, can_stand_out_ignoring_case, can_type, is_as_labeled, reach, spelling,
  stands_out, stands_out_ignoring_case,
}

// Returns the bytes that a slip of this kind would cover here, unless its presses run out or have a
// gap between them.
pub fn unbroken_span(job: Job, kind: Kind, place: Size) -> Span? {
  claim (result is not none) == is_unbroken(job, kind, place)
  claim if result is some(span) {
    span == span_at(job, kind, place) and span.start < span.end <= job.text.size
  }

  if place > job.presses.size - kind.keystrokes { return none }
  run = job.presses[place..place + kind.keystrokes]
  for i in 1..run.size {
    if run[i - 1].span.end != run[i].span.start { return none }
  }

  Span { start: run[0].span.start, end: run[run.size - 1].span.end }
}

// Returns all that a slip of this kind could type here. `span` is what `unbroken_span` gave.
pub fn outcomes_at(job: Job, kind: Kind, place: Size, span: Span) -> List<Outcome> {
  proved require job.mix.weight(kind) > 0 and is_unbroken(job, kind, place)
  proved require span == span_at(job, kind, place)
  claim result.is_empty() == not is_eligible(job, kind, place, [])
  claim every outcome in result {
    outcome.weight > 0 and is_sound(job, Planned { kind, span, typed: outcome.typed })
  }

  claim every typed: Text {
    if can_type_at(job, kind, place, typed) {
      any outcome in result { outcome.typed == typed }
    }
  }

  run = job.presses[place..place + kind.keystrokes]
  proof presses.presses_are_whole(run[0], job.text, job.layout)
  proof presses.presses_are_whole(run[run.size - 1], job.text, job.layout)

  meant = run.map(press => press.stroke)
  prove spelling(meant) == job.text.bytes[span.start..span.end] by { rules.short_spellings(meant) }

  outcomes = rules.outcomes(kind, meant, job.text.bytes[span.end..], job.layout)
  if job.ignore_case {
    rules.filter_outcomes_ignoring_case(outcomes, kind, span, job.text)
  } else {
    outcomes
  }
}

// Says whether `outcomes_at` would return any.
pub fn has_outcomes_at(job: Job, kind: Kind, place: Size, span: Span) -> Bool {
  proved require job.mix.weight(kind) > 0 and is_unbroken(job, kind, place)
  proved require span == span_at(job, kind, place)
  claim result == is_eligible(job, kind, place, [])

  // The keys alone are quick to test, and settle it unless case is ignored. That may rule out each
  // outcome that they have, which only shows once those are listed.
  meant = job.presses[place..place + kind.keystrokes].map(press => press.stroke)
  rules.has_outcomes(kind, meant, job.text.bytes[span.end..], job.layout)
    and (not job.ignore_case or not outcomes_at(job, kind, place, span).is_empty())
}

// A slip of this kind is wanted, could happen at this place, and has room beside the others.
pub spec fn is_eligible(job: Job, kind: Kind, place: Size, slips: [Planned]) -> Bool {
  if job.mix.weight(kind) == 0 or not is_unbroken(job, kind, place) { return false }

  meant = job.presses[place..place + kind.keystrokes].map(press => press.stroke)
  span = span_at(job, kind, place)
  span.end <= job.text.size
    and can_happen(kind, meant, job.text.bytes[span.end..], job.layout)
    and (not job.ignore_case
      or can_stand_out_ignoring_case(kind, meant, job.text.bytes[span.end..], job.layout))
    and has_room(kind, span, slips)
}

// This is one of the things that a slip of this kind types at this place.
pub spec fn can_type_at(job: Job, kind: Kind, place: Size, typed: [u8]) -> Bool {
  if not is_eligible(job, kind, place, []) { return false }

  meant = job.presses[place..place + kind.keystrokes].map(press => press.stroke)
  rest = job.text.bytes[span_at(job, kind, place).end..]
  can_type(kind, meant, rest, job.layout, typed)
    and (not job.ignore_case or stands_out_ignoring_case(spelling(meant), typed, rest, kind))
}

pub spec fn is_unbroken(job: Job, kind: Kind, place: Size) -> Bool {
  if place + kind.keystrokes > job.presses.size { return false }

  run = job.presses[place..place + kind.keystrokes]
  every i in 1..run.size { run[i - 1].span.end == run[i].span.start }
}

pub spec fn span_at(job: Job, kind: Kind, place: Size) -> Span {
  require place + kind.keystrokes <= job.presses.size

  last = place + kind.keystrokes - 1
  Span { start: job.presses[place].span.start, end: job.presses[last].span.end }
}

pub spec fn has_room(kind: Kind, span: Span, slips: [Planned]) -> Bool {
  every slip in slips {
    reach(slip.kind, slip.span) <= span.start or reach(kind, span) <= slip.span.start
  }
}

pub spec fn comes_before(a: Planned, b: Planned) -> Bool { reach(a.kind, a.span) <= b.span.start }

// The rules that each slip has to meet by itself.
pub spec fn is_sound(job: Job, slip: Planned) -> Bool {
  if not (slip.span.start < slip.span.end <= job.text.size) { return false }

  intended = job.text.bytes[slip.span.start..slip.span.end]
  rest = job.text.bytes[slip.span.end..]
  job.text.is_boundary(slip.span.start)
    and job.text.is_boundary(slip.span.end)
    and slip.typed.bytes != intended
    and stands_out(intended, slip.typed, rest, slip.kind)
    and (not job.ignore_case or stands_out_ignoring_case(intended, slip.typed, rest, slip.kind))
    and job.mix.weight(slip.kind) > 0
    and is_clear_of(slip.span, job.protected)
    and spares_margins(slip.span, job.text, job.protected)
    and spares_broken_clusters(slip.span, job.text, job.layout)
    and is_as_labeled(slip.kind, intended, slip.typed, job.layout)
}
