// What's proved of the calls when they're used together.

part of typos

import ./presses { is_plain }
import ./record { with_slips }

// Undoing all of `mistype`'s slips at once gives the text back.
pub proof fn undoing_restores_the_original(
  text: Str,
  layout: Layout,
  budget: Size,
  numbers: [u64],
  protected: [Span],
  mix: Mix,
) {
  claim every ignore_case: Bool {
    if mistype(text, layout, budget, numbers, protected, mix, ignore_case) returns mistyped {
      undo(mistyped, mistyped.slips).text == text
    }
  } by {
    if mistype(text, layout, budget, numbers, protected, mix, ignore_case) returns mistyped {
      record.all_can_be_undone(mistyped.slips, text, mistyped.text)
    }
  }
}

// Whichever slips are picked, undoing them succeeds, and gives the original with just the others.
pub proof fn undoing_some_leaves_the_others(
  text: Str,
  layout: Layout,
  budget: Size,
  numbers: [u64],
  protected: [Span],
  mix: Mix,
  picked: [Slip],
) {
  claim every ignore_case: Bool {
    if mistype(text, layout, budget, numbers, protected, mix, ignore_case) returns mistyped {
      if are_picked_from(picked, mistyped.slips) {
        undo(mistyped, picked).text.bytes == with_slips(text, other_than(mistyped.slips, picked))
      }
    }
  } by {
    if mistype(text, layout, budget, numbers, protected, mix, ignore_case) returns mistyped {
      record.any_can_be_undone(mistyped.slips, text, mistyped.text, picked)
    }
  }
}

// `mistype` gives an exact record, and this takes one to the next, so it holds for any number of
// steps, however the undoing is ordered and grouped.
pub proof fn each_undoing_leaves_an_exact_record(text: Str, mistyped: Mistyped, picks: [Slip]) {
  require explains(mistyped.slips, text, mistyped.text) and are_picked_from(picks, mistyped.slips)

  spec left = other_than(mistyped.slips, picks)
  claim undo(mistyped, picks) succeeds
  claim if undo(mistyped, picks) returns next {
    explains(next.slips, text, next.text)
      and are_same_slips(next.slips, left)
      and next.text.bytes == with_slips(text, left)
      and (not left.is_empty() or next.text == text)
  }

  record.all_can_be_undone(mistyped.slips, text, mistyped.text)
  record.any_can_be_undone(mistyped.slips, text, mistyped.text, picks)
}

// Each misspelling goes back to the text at once, and meets what
// `each_undoing_leaves_an_exact_record` needs to take it there in steps.
pub proof fn misspellings_undo_to_the_original(
  text: Str,
  layout: Layout,
  slips_each: Int,
  count: Size,
  number: u64,
  protected: [Span],
  mix: Mix,
  avoid: [Text],
  at: Size,
) {
  claim every ignore_case: Bool {
    if misspellings(
      text, layout, slips_each, count, number, protected, mix, avoid, ignore_case,
    ) returns list {
      if list.get(at) is some(mistyped) { undo(mistyped, mistyped.slips).text == text }
    }
  }
}

// Whatever `mistype` can make with its whole budget is in a full list, unless it's avoided. So this
// would show if what's called a misspelling were too narrow.
pub proof fn a_full_list_has_all_that_mistype_makes(
  text: Str,
  layout: Layout,
  slips_each: Size,
  count: Size,
  number: u64,
  numbers: [u64],
  protected: [Span],
  mix: Mix,
  avoid: [Text],
) {
  claim every ignore_case: Bool {
    if misspellings(
      text, layout, slips_each, count, number, protected, mix, avoid, ignore_case,
    ) returns list {
      if mistype(text, layout, slips_each, numbers, protected, mix, ignore_case) returns made {
        if list.size < count
            and made.slips.size == slips_each
            and not is_among(made.text, avoid, ignore_case) {
          any mistyped in list { are_same(mistyped.text, made.text, ignore_case) }
        }
      }
    }
  }
}

// Asking for mistakes never gives plain text back clean, so long as keys may be dropped. This
// doesn't go by what's called eligible, so it would show if that were too narrow to mean anything.
pub proof fn plain_text_is_always_mistyped(
  text: Str,
  layout: Layout,
  budget: Size,
  numbers: [u64],
  mix: Mix,
) {
  require not text.is_empty() and is_plain(text, layout) and budget > 0 and mix.dropped_key > 0
  claim every ignore_case: Bool {
    if mistype(text, layout, budget, numbers, [], mix, ignore_case) returns mistyped {
      not are_same(mistyped.text, text, ignore_case)
    }
  } by {
    eligibility.last_key_can_be_dropped(text, layout, mix, ignore_case)
  }
}

// A word that's protected by its `occurrences` is untouched, whether or not `mistype` ignores case
// too. `in_any_case` is the `ignore_case` that `occurrences` is given.
pub proof fn protected_words_are_untouched(
  text: Str,
  layout: Layout,
  budget: Size,
  numbers: [u64],
  word: Str,
  mix: Mix,
  in_any_case: Bool,
) {
  claim every ignore_case: Bool {
    spans = occurrences(text, word, in_any_case)
    if mistype(text, layout, budget, numbers, spans, mix, ignore_case) returns mistyped {
      spare_word(mistyped.slips, text, word, in_any_case)
    }
  } by {
    found = occurrences(text, word, in_any_case)
    if mistype(text, layout, budget, numbers, found, mix, ignore_case) returns mistyped {
      presses.clear_slips_are_apart(mistyped.slips, found)
    }
  }
}

// The same goes for each misspelling in a list.
pub proof fn misspellings_spare_protected_words(
  text: Str,
  layout: Layout,
  slips_each: Int,
  count: Size,
  number: u64,
  word: Str,
  mix: Mix,
  avoid: [Text],
  ignore_case: Bool,
  in_any_case: Bool,
  at: Size,
) {
  spec spans = occurrences(text, word, in_any_case)
  claim if misspellings(
    text, layout, slips_each, count, number, spans, mix, avoid, ignore_case,
  ) returns list {
    if list.get(at) is some(mistyped) { spare_word(mistyped.slips, text, word, in_any_case) }
  } by {
    if misspellings(
      text, layout, slips_each, count, number, spans, mix, avoid, ignore_case,
    ) returns list {
      if list.get(at) is some(mistyped) { presses.clear_slips_are_apart(mistyped.slips, spans) }
    }
  }
}

// No slip includes a byte of the word, wherever it appears.
spec fn spare_word(slips: [Slip], text: Str, word: Str, ignore_case: Bool) -> Bool {
  every span: Span {
    if is_occurrence(span, text, word, ignore_case) {
      every slip in slips { span.end <= slip.span.start or slip.span.end <= span.start }
    }
  }
}
