// Draws `mistype`'s slips, one at a time.

import random { Rng }

import ./chance { pick }
import ./job { Job }
import ./places {
  comes_before, has_room, is_eligible, is_sound, outcomes_at, span_at, unbroken_span,
}
import ./record { Kind, Planned, Span }
import ./rules { reach }

// The slips chosen so far, and which bytes they've taken. There's one more byte than the text has,
// since a slip may reach past its end.
type Chosen { slips: List<Planned>, is_taken: List<Bool> }
  claim every slip in @slips { slip.span.start < slip.span.end < @is_taken.size }
  claim every byte, is_taken in @is_taken {
    is_taken == any slip in @slips { slip.span.start <= byte < reach(slip.kind, slip.span) }
  }

// Plans a slip for each number, until no place is left. They're returned from left to right.
pub fn plan(job: Job, numbers: [u64]) -> List<Planned> {
  claim every slip in result { is_sound(job, slip) }
  claim every i in 1..result.size { comes_before(result[i - 1], result[i]) }
  claim result.size <= numbers.size
  claim if result.size < numbers.size {
    every kind: Kind {
      every place in 0..job.presses.size { not is_eligible(job, kind, place, result) }
    }
  }

  // For each kind, the places that haven't been tried. Slips only ever use up room, so a place that
  // was no good needn't be tried again.
  var untried = Kind.all.map(kind => {
    List.filled_by(if job.mix.weight(kind) > 0 { job.presses.size } else { 0 }, at => Size(at))
  })

  var chosen = Chosen { slips: [], is_taken: List.filled(job.text.size + 1, false) }
  var times_used = Map<u64, Int>()
  for at, number in numbers {
    invariant chosen.slips.size == at and chosen.is_taken.size == job.text.size + 1
    invariant are_apart(chosen.slips)
    invariant has_every_place(untried, job, chosen.slips)

    // Each number seeds a generator, so small or similar numbers do as well as any. One that comes
    // again gets another stream, or it would pick the same kind at nearly the same place.
    var rng = random.stream(number, times_used.get(number) else 0)
    times_used.increment(number)
    slip = draw(job, chosen, edit untried, edit rng) else break
    chosen.add(slip)
  }

  chosen.slips.sorted_by(slip => slip.span.start)
}

// Picks a kind by its weight, from those that have an eligible place, and then one of its places.
fn draw(job: Job, chosen: Chosen, edit untried: List<List<Size>>, edit rng: Rng) -> Planned? {
  proved require has_every_place(untried, job, chosen.slips)
  proved require chosen.is_taken.size == job.text.size + 1
  claim if result is some(slip) {
    is_sound(job, slip)
      and has_room(slip.kind, slip.span, chosen.slips)
      and has_every_place(untried, job, chosen.slips + [slip])
  } else {
    has_every_place(untried, job, chosen.slips) and every places in untried { places.is_empty() }
  }

  var kinds = Kind.all.filter(kind => not untried[Int(kind)].is_empty())
  while not kinds.is_empty() {
    invariant has_every_place(untried, job, chosen.slips)
    invariant every kind in kinds { job.mix.weight(kind) > 0 }
    invariant every kind: Kind { kinds.has(kind) or untried[Int(kind)].is_empty() }

    kind = kinds.remove(pick(kinds.map(kind => Int(job.mix.weight(kind))), edit rng))
    while not untried[Int(kind)].is_empty() {
      invariant every other: Kind {
        other == kind or kinds.has(other) or untried[Int(other)].is_empty()
      }

      edit places = untried[Int(kind)]
      place = places.swap_remove(rng.below(places.size))
      if slip_at(job, chosen, kind, place, edit rng) is some(slip) { return slip }
    }
  }

  none
}

fn slip_at(job: Job, chosen: Chosen, kind: Kind, place: Size, edit rng: Rng) -> Planned? {
  proved require job.mix.weight(kind) > 0
  proved require chosen.is_taken.size == job.text.size + 1
  claim (result is not none) == is_eligible(job, kind, place, chosen.slips)
  claim if result is some(slip) {
    slip.kind == kind and slip.span == span_at(job, kind, place) and is_sound(job, slip)
  }

  span = try unbroken_span(job, kind, place)
  if not chosen.has_room(kind, span) { return none }

  outcomes = outcomes_at(job, kind, place, span)
  if outcomes.is_empty() { return none }
  at = pick(outcomes.map(outcome => outcome.weight), edit rng)
  Planned { kind, span, typed: outcomes[at].typed }
}

fn Chosen.has_room(self, kind: Kind, span: Span) -> Bool {
  proved require span.start < span.end < @is_taken.size
  claim result == has_room(kind, span, @slips)

  // If two slips clash, they do so where the later one starts.
  prove every slip in @slips {
    byte = max(span.start, slip.span.start)
    if byte < reach(slip.kind, slip.span) { @is_taken[byte] }
  }

  not @is_taken[span.start..reach(kind, span)].has(true)
}

fn Chosen.add(edit self, take slip: Planned) {
  require slip.span.start < slip.span.end < @is_taken.size
  claim @slips == old @slips + [old slip] and @is_taken.size == old @is_taken.size

  @is_taken[slip.span.start..reach(slip.kind, slip.span)].fill(true)
  @slips.push(slip)
}

spec fn are_apart(slips: [Planned]) -> Bool {
  every j in 0..slips.size {
    every i in 0..j {
      comes_before(slips[i], slips[j]) or comes_before(slips[j], slips[i])
    }
  }
}

spec fn has_every_place(untried: [List<Size>], job: Job, slips: [Planned]) -> Bool {
  untried.size == Kind.all.size and every kind: Kind {
    (job.mix.weight(kind) > 0 or untried[Int(kind)].is_empty())
      and every place in 0..job.presses.size {
        if is_eligible(job, kind, place, slips) { untried[Int(kind)].has(place) }
      }
  }
}
