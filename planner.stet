// Chooses which slips to make, and where.

import random { Rng }

import ./job { Job }
import ./presses { is_clear_of, spares_broken_clusters, spares_margins }
import ./record { Kind, Planned, Span }
import ./rules {
  Outcome, can_happen, can_show_without_case, can_type, reach, spelling, stands_out,
  stands_out_without_case, is_as_labeled,
}

// The slips chosen so far, and which bytes they've taken. There's one more byte than the text has,
// since a slip may reach past its end.
type Chosen { slips: List<Planned>, is_taken: List<Bool> }
  claim every slip in @slips { slip.span.start < slip.span.end < @is_taken.size }
  claim every byte, is_taken in @is_taken {
    is_taken == any slip in @slips { slip.span.start <= byte < reach(slip.kind, slip.span) }
  }

// Plans a slip for each number, until no place is left. They're returned from left to right.
pub fn plan(job: Job, numbers: [u64]) -> List<Planned> {
  claim every slip in result { is_sound(job, slip) }
  claim every i in 1..result.size { comes_before(result[i - 1], result[i]) }
  claim result.size <= numbers.size
  claim if result.size < numbers.size {
    every kind: Kind {
      every place in 0..job.presses.size { not is_eligible(job, kind, place, result) }
    }
  }

  // For each kind, the places that haven't been tried. Slips only ever use up room, so a place that
  // was no good needn't be tried again.
  var untried = Kind.all.map(kind => {
    List.filled_by(if job.mix.weight(kind) > 0 { job.presses.size } else { 0 }, at => Size(at))
  })

  var chosen = Chosen { slips: [], is_taken: List.filled(job.text.size + 1, false) }
  var times_used = Map<u64, Int>()
  for at, number in numbers {
    invariant chosen.slips.size == at and chosen.is_taken.size == job.text.size + 1
    invariant are_apart(chosen.slips)
    invariant has_every_place(untried, job, chosen.slips)

    // Each number seeds a generator, so small or similar numbers do as well as any. One that comes
    // again gets another stream, or it would pick the same kind at nearly the same place.
    var rng = random.stream(number, times_used.get(number) else 0)
    times_used.increment(number)
    slip = draw(job, chosen, edit untried, edit rng) else break
    chosen.add(slip)
  }

  chosen.slips.sorted_by(slip => slip.span.start)
}

// Picks a kind by its weight, from those that have an eligible place, and then one of its places.
fn draw(job: Job, chosen: Chosen, edit untried: List<List<Size>>, edit rng: Rng) -> Planned? {
  proved require has_every_place(untried, job, chosen.slips)
  proved require chosen.is_taken.size == job.text.size + 1
  claim if result is some(slip) {
    is_sound(job, slip)
      and has_room(slip.kind, slip.span, chosen.slips)
      and has_every_place(untried, job, chosen.slips + [slip])
  } else {
    has_every_place(untried, job, chosen.slips) and every places in untried { places.is_empty() }
  }

  var kinds = Kind.all.filter(kind => not untried[Int(kind)].is_empty())
  while not kinds.is_empty() {
    invariant has_every_place(untried, job, chosen.slips)
    invariant every kind in kinds { job.mix.weight(kind) > 0 }
    invariant every kind: Kind { kinds.has(kind) or untried[Int(kind)].is_empty() }

    kind = kinds.remove(pick(kinds.map(kind => Int(job.mix.weight(kind))), edit rng))
    while not untried[Int(kind)].is_empty() {
      invariant every other: Kind {
        other == kind or kinds.has(other) or untried[Int(other)].is_empty()
      }

      edit places = untried[Int(kind)]
      place = places.swap_remove(rng.below(places.size))
      if slip_at(job, chosen, kind, place, edit rng) is some(slip) { return slip }
    }
  }

  none
}

fn slip_at(job: Job, chosen: Chosen, kind: Kind, place: Size, edit rng: Rng) -> Planned? {
  proved require job.mix.weight(kind) > 0
  proved require chosen.is_taken.size == job.text.size + 1
  claim (result is not none) == is_eligible(job, kind, place, chosen.slips)
  claim if result is some(slip) {
    slip.kind == kind and slip.span == span_at(job, kind, place) and is_sound(job, slip)
  }

  span = try unbroken_span(job, kind, place)
  if not chosen.has_room(kind, span) { return none }

  outcomes = outcomes_at(job, kind, place)
  if outcomes.is_empty() { return none }
  at = pick(outcomes.map(outcome => outcome.weight), edit rng)
  Planned { kind, span, typed: outcomes[at].typed }
}

// Returns the bytes that a slip of this kind would cover here, unless its presses run out or have a
// gap between them.
pub fn unbroken_span(job: Job, kind: Kind, place: Size) -> Span? {
  claim (result is not none) == is_unbroken(job, kind, place)
  claim if result is some(span) {
    span == span_at(job, kind, place) and span.start < span.end <= job.text.size
  }

  if place > job.presses.size - kind.keystrokes { return none }
  run = job.presses[place..place + kind.keystrokes]
  for i in 1..run.size {
    if run[i - 1].span.end != run[i].span.start { return none }
  }

  Span { start: run[0].span.start, end: run[run.size - 1].span.end }
}

// Returns all that a slip of this kind could type here.
pub fn outcomes_at(job: Job, kind: Kind, place: Size) -> List<Outcome> {
  proved require job.mix.weight(kind) > 0 and is_unbroken(job, kind, place)
  claim result.is_empty() == not is_eligible(job, kind, place, [])
  claim every outcome in result {
    outcome.weight > 0
      and is_sound(job, Planned { kind, span: span_at(job, kind, place), typed: outcome.typed })
  }

  claim every typed: Text {
    if can_type_at(job, kind, place, typed) {
      any outcome in result { outcome.typed == typed }
    }
  }

  run = job.presses[place..place + kind.keystrokes]
  span = Span { start: run[0].span.start, end: run[run.size - 1].span.end }
  proof presses.presses_are_whole(run[0], job.text, job.layout)
  proof presses.presses_are_whole(run[run.size - 1], job.text, job.layout)

  meant = run.map(press => press.stroke)
  prove spelling(meant) == job.text.bytes[span.start..span.end] by { rules.short_spellings(meant) }

  outcomes = rules.outcomes(kind, meant, job.text.bytes[span.end..], job.layout)
  if job.ignore_case { rules.without_case(outcomes, kind, span, job.text) } else { outcomes }
}

// Returns a position in `weights`, each as likely as its share of their total. `Rng.weighted` picks
// the same one, but doesn't claim that it always picks something.
pub fn pick(weights: [Int], edit rng: Rng) -> Size {
  proved require not weights.is_empty() and every weight in weights { weight > 0 }
  claim result < weights.size

  var left = rng.float() * weights.sum(weight => F64(weight))
  for at, weight in weights[..weights.size - 1] {
    left -= F64(weight)
    if left < 0.0 { return at }
  }

  weights.size - 1
}

fn Chosen.has_room(self, kind: Kind, span: Span) -> Bool {
  proved require span.start < span.end < @is_taken.size
  claim result == has_room(kind, span, @slips)

  // If two slips clash, they do so where the later one starts.
  prove every slip in @slips {
    byte = max(span.start, slip.span.start)
    if byte < reach(slip.kind, slip.span) { @is_taken[byte] }
  }

  not @is_taken[span.start..reach(kind, span)].has(true)
}

fn Chosen.add(edit self, take slip: Planned) {
  require slip.span.start < slip.span.end < @is_taken.size
  claim @slips == old @slips + [old slip] and @is_taken.size == old @is_taken.size

  @is_taken[slip.span.start..reach(slip.kind, slip.span)].fill(true)
  @slips.push(slip)
}

// A slip of this kind is wanted, could happen at this place, and has room beside the others.
pub spec fn is_eligible(job: Job, kind: Kind, place: Size, slips: [Planned]) -> Bool {
  if job.mix.weight(kind) == 0 or not is_unbroken(job, kind, place) { return false }

  meant = job.presses[place..place + kind.keystrokes].map(press => press.stroke)
  span = span_at(job, kind, place)
  span.end <= job.text.size
    and can_happen(kind, meant, job.text.bytes[span.end..], job.layout)
    and (not job.ignore_case
      or can_show_without_case(kind, meant, job.text.bytes[span.end..], job.layout))
    and has_room(kind, span, slips)
}

// This is one of the things that a slip of this kind types at this place.
pub spec fn can_type_at(job: Job, kind: Kind, place: Size, typed: [u8]) -> Bool {
  if not is_eligible(job, kind, place, []) { return false }

  meant = job.presses[place..place + kind.keystrokes].map(press => press.stroke)
  rest = job.text.bytes[span_at(job, kind, place).end..]
  can_type(kind, meant, rest, job.layout, typed)
    and (not job.ignore_case or stands_out_without_case(spelling(meant), typed, rest, kind))
}

pub spec fn is_unbroken(job: Job, kind: Kind, place: Size) -> Bool {
  if place + kind.keystrokes > job.presses.size { return false }

  run = job.presses[place..place + kind.keystrokes]
  every i in 1..run.size { run[i - 1].span.end == run[i].span.start }
}

pub spec fn span_at(job: Job, kind: Kind, place: Size) -> Span {
  require place + kind.keystrokes <= job.presses.size

  last = place + kind.keystrokes - 1
  Span { start: job.presses[place].span.start, end: job.presses[last].span.end }
}

spec fn has_room(kind: Kind, span: Span, slips: [Planned]) -> Bool {
  every slip in slips {
    reach(slip.kind, slip.span) <= span.start or reach(kind, span) <= slip.span.start
  }
}

pub spec fn comes_before(a: Planned, b: Planned) -> Bool { reach(a.kind, a.span) <= b.span.start }

// The rules that each slip has to meet by itself.
pub spec fn is_sound(job: Job, slip: Planned) -> Bool {
  if not (slip.span.start < slip.span.end <= job.text.size) { return false }

  intended = job.text.bytes[slip.span.start..slip.span.end]
  rest = job.text.bytes[slip.span.end..]
  job.text.is_boundary(slip.span.start)
    and job.text.is_boundary(slip.span.end)
    and slip.typed.bytes != intended
    and stands_out(intended, slip.typed, rest, slip.kind)
    and (not job.ignore_case or stands_out_without_case(intended, slip.typed, rest, slip.kind))
    and job.mix.weight(slip.kind) > 0
    and is_clear_of(slip.span, job.protected)
    and spares_margins(slip.span, job.text, job.protected)
    and spares_broken_clusters(slip.span, job.text, job.layout)
    and is_as_labeled(slip.kind, intended, slip.typed, job.layout)
}

spec fn are_apart(slips: [Planned]) -> Bool {
  every j in 0..slips.size {
    every i in 0..j {
      comes_before(slips[i], slips[j]) or comes_before(slips[j], slips[i])
    }
  }
}

spec fn has_every_place(untried: [List<Size>], job: Job, slips: [Planned]) -> Bool {
  untried.size == Kind.all.size and every kind: Kind {
    (job.mix.weight(kind) > 0 or untried[Int(kind)].is_empty())
      and every place in 0..job.presses.size {
        if is_eligible(job, kind, place, slips) { untried[Int(kind)].has(place) }
      }
  }
}
