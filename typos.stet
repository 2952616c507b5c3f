// Adds believable typing mistakes to clean text, and keeps an exact record of each one.
//
// Call `mistype` to make the mistakes, or `misspellings` for many different results at once, and
// `undo` to take them out again. `occurrences` finds a word to protect. Every offset is in bytes.
//
// Each call's promises are its claims. Those that take two calls to state are in theorems.stet.

pub module

part theorems

must only panic explicitly

import ./casing { are_same, is_among }
import ./eligibility { is_allowed, is_misspelling, may_follow, no_place_remains }
import ./job { Job }
import ./keyboard
import ./layouts
import ./mix
import ./planner
import ./proofs/canceling
import ./race
import ./record {
  among, are_picked_from, are_same_slips, explains, is_one_of, is_whole, other_than,
}
import ./search { is_occurrence }

pub type Hand = keyboard.Hand
pub type Key = keyboard.Key
pub type Keystroke = keyboard.Keystroke
pub type Kind = record.Kind
pub type Layout = keyboard.Layout
pub type LayoutError = keyboard.LayoutError
pub type Mismatch = record.Mismatch
pub type Mistyped = record.Mistyped
pub type Mix = mix.Mix
pub type PickError = record.PickError
pub type Row = keyboard.Row
pub type Slip = record.Slip
pub type Span = record.Span

// US QWERTY.
pub const qwerty: Layout = layouts.qwerty

// US Dvorak.
pub const dvorak: Layout = layouts.dvorak

// German QWERTZ.
pub const qwertz: Layout = layouts.qwertz

// French AZERTY.
pub const azerty: Layout = layouts.azerty

pub type RequestError = too_few_numbers | bad_span(Span)

RequestError is Shown {
  fn text(self) -> Text {
    match self {
      :too_few_numbers => "each slip in the budget needs a random number"
      :bad_span(span) => "bytes {span.start}..{span.end} aren't whole characters of the text"
    }
  }
}

// A misspelling was asked to have this many slips, which isn't from 1 to 5.
pub data BadSlipCount { slips_each: Int }

BadSlipCount is Shown {
  fn text(self) -> Text {
    "a misspelling has from 1 to {race.max_slips} slips, and not {@slips_each}"
  }
}

// Types `text` with `budget` slips, or fewer if no eligible place remains.
//
// No slip is made in a `protected` span, or in the code point on either side of one that isn't
// empty.
//
// With `ignore_case`, no slip only changes case, and nor do all of them together.
//
// Each slip uses one of `numbers`, which can be any numbers at all. The same arguments always give
// the same result, and a larger budget keeps the slips of a smaller one.
pub fn mistype(
  text: Str,
  layout: Layout,
  budget: Size,
  numbers: [u64],
  protected: [Span] = [],
  mix: Mix = Mix {},
  ignore_case: Bool = false,
) -> Mistyped fails RequestError {
  claim terminates
  claim never panics
  claim succeeds == (numbers.size >= budget and every span in protected { is_whole(span, text) })
  claim if fails :too_few_numbers { numbers.size < budget }
  claim if fails :bad_span(span) { protected.has(span) and not is_whole(span, text) }

  // The record is exact, and its slips don't overlap or start right after a dropped key.
  claim if succeeds { explains(result.slips, text, result.text) }
  claim if succeeds {
    every i in 1..result.slips.size {
      may_follow(result.slips[i - 1].kind, result.slips[i - 1].span.end, result.slips[i].span.start)
    }
  }

  // Each slip meets the rules in `is_allowed`, and replaces some text with what counts as another.
  claim if succeeds {
    every slip in result.slips {
      is_allowed(slip, text, layout, protected, mix, ignore_case)
        and not slip.intended.is_empty()
        and not are_same(slip.typed, slip.intended, ignore_case)
    }
  }

  // The slips don't cancel each other.
  claim if succeeds {
    are_same(result.text, text, ignore_case) == result.slips.is_empty()
  }

  // There are as many as were asked for, unless no eligible place remains.
  claim if succeeds { result.slips.size <= budget }
  claim if succeeds and result.slips.size < budget {
    no_place_remains(text, layout, protected, mix, ignore_case, result.slips)
  }

  if numbers.size < budget { fail :too_few_numbers }
  check_spans(protected, text)

  job = Job.new(text, layout, protected, mix, ignore_case)
  plan = planner.plan(job, numbers[..budget])
  mistyped = record.carry_out(text, plan)
  prove if plan.size < budget {
    no_place_remains(text, layout, protected, mix, ignore_case, mistyped.slips)
  } by {
    eligibility.no_place_is_missed(job, plan, mistyped.slips)
  }

  proof canceling.slips_never_cancel(mistyped.slips, text, mistyped.text, ignore_case)
  mistyped
}

// Returns `count` different misspellings of `text`, or all that there are if that's fewer. Each has
// exactly `slips_each` slips, by the same rules as `mistype`, and none has a text that's in
// `avoid`.
//
// With `ignore_case`, texts that differ only in case count as the same, so the list has just one of
// them, or none if one is in `avoid`.
//
// The likelier ones tend to come first. `number` can be any number at all. The same arguments
// always give the same list, and a larger `count` gives one that begins with it.
pub fn misspellings(
  text: Str,
  layout: Layout,
  slips_each: Int,
  count: Size,
  number: u64,
  protected: [Span] = [],
  mix: Mix = Mix {},
  avoid: [Text] = [],
  ignore_case: Bool = false,
) -> List<Mistyped> fails BadSlipCount | RequestError {
  claim terminates
  claim never panics
  claim succeeds == (1 <= slips_each <= 5 and every span in protected { is_whole(span, text) })
  claim if fails BadSlipCount { slips_each: named } {
    named == slips_each and not (1 <= named <= 5)
  }

  claim never fails RequestError.too_few_numbers
  claim if fails RequestError.bad_span(span) { protected.has(span) and not is_whole(span, text) }

  claim if succeeds {
    every mistyped in result {
      is_misspelling(mistyped, text, layout, slips_each, protected, mix, ignore_case)
        and not are_same(mistyped.text, text, ignore_case)
        and not is_among(mistyped.text, avoid, ignore_case)
        and every slip in mistyped.slips { not are_same(slip.typed, slip.intended, ignore_case) }
    }
  }

  claim if succeeds {
    every j in 0..result.size {
      every i in 0..j { not are_same(result[i].text, result[j].text, ignore_case) }
    }
  }

  // There are as many as were asked for, unless no other exists.
  claim if succeeds { result.size <= count }
  claim if succeeds and result.size < count {
    every other: Mistyped {
      if is_misspelling(other, text, layout, slips_each, protected, mix, ignore_case) {
        is_among(other.text, avoid, ignore_case)
          or any mistyped in result { are_same(mistyped.text, other.text, ignore_case) }
      }
    }
  }

  if not (1 <= slips_each <= race.max_slips) { fail BadSlipCount { slips_each } }
  check_spans(protected, text)

  job = Job.new(text, layout, protected, mix, ignore_case)
  list = race.run(job, slips_each, count, number, avoid)
  prove every mistyped in list { not are_same(mistyped.text, text, ignore_case) } by {
    canceling.slips_never_cancel(mistyped.slips, text, mistyped.text, ignore_case)
  }

  list
}

// A span that doesn't fit was measured some other way, and so misses what it's meant to protect.
fn check_spans(spans: [Span], text: Str) fails RequestError {
  for span in spans {
    if text.slice(span.start, span.end) is none { fail :bad_span(span) }
  }
}

// Returns every place where `part` appears in `text`, for you to protect. They may overlap.
//
// With `ignore_case`, it's found in any case, so a span may have more or fewer bytes than `part`.
pub fn occurrences(text: Str, part: Str, ignore_case: Bool = false) -> List<Span> {
  claim terminates
  claim never panics
  claim every span: Span {
    result.has(span) == is_occurrence(span, text, part, ignore_case)
  }

  // Ignoring case loses no place where it appears byte for byte.
  claim every start in 0..text.size {
    if not part.is_empty() and appears_at(text, part, start) {
      any span in result { span.start == start }
    }
  } by {
    if not part.is_empty() and appears_at(text, part, start) {
      utf8_match(text, part, start)
      prove is_occurrence(Span { start, end: start + part.size }, text, part, ignore_case)
    }
  }

  // They're from left to right, and none comes twice.
  claim every i in 1..result.size { result[i - 1].start < result[i].start }

  prove every span: Span {
    if is_occurrence(span, text, part, false) { appears_at(text, part, span.start) }
  }

  if ignore_case { search.find_ignoring_case(text, part) } else { search.find_exact(text, part) }
}

// Puts right the slips that you pick, in any order, and returns the text with just the others in
// it. A pick's `typed_start` is ignored, so it may come from this result or an earlier one.
//
// It fails if any of the result's own slips doesn't match its text or is out of order, or if a pick
// isn't one of them or comes twice.
pub fn undo(mistyped: Mistyped, picks: [Slip]) -> Mistyped fails Mismatch | PickError {
  claim terminates
  claim never panics
  claim succeeds
    == (record.can_be_undone(mistyped.slips, mistyped.text)
      and are_picked_from(picks, mistyped.slips))
  claim if fails Mismatch { index } { not record.is_in_place(mistyped.slips, index, mistyped.text) }
  claim if fails PickError.unknown_pick(index) { not is_one_of(picks[index], mistyped.slips) }
  claim if fails PickError.repeated_pick(index) { is_one_of(picks[index], picks[..index]) }
  claim if succeeds {
    result.text.bytes == record.put_right(mistyped.text, among(mistyped.slips, picks))
  }

  // The other slips are kept, and if the record was exact, it still is.
  claim if succeeds {
    are_same_slips(result.slips, other_than(mistyped.slips, picks))
  }

  claim if succeeds {
    every original: Str {
      if explains(mistyped.slips, original, mistyped.text) {
        explains(result.slips, original, result.text)
      }
    }
  }

  // Nothing is put right twice, whoever made the slips.
  claim if succeeds {
    every at, slip in mistyped.slips { not mistyped.slips[..at].has(slip) }
  }

  claim if succeeds {
    every at, pick in picks { not picks[..at].has(pick) }
  }

  record.undo(mistyped, picks)
}
