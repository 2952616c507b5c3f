import ./layouts { qwerty }
import ./mix { Mix }

fn sites_of(text: Str, mix: Mix, protected: [Span] = []) -> List<Site> {
  find_all(Job.new(text, qwerty, protected, mix, ignore_case: false))
}

test "each kind that's wanted has a site wherever it's eligible, from left to right" {
  sites = sites_of("Too é", Mix.only([:neighboring_key, :wrong_double, :late_shift, :dropped_key]))
  expect sites.map(site => "{site.kind.name} {site.span.start}..{site.span.end}") == [
    "neighboring_key 0..1",
    "late_shift 0..2",
    "dropped_key 0..1",
    "neighboring_key 1..2",
    "neighboring_key 2..3",
    "dropped_key 2..3",
    "dropped_key 3..4",
  ]
}

test "no site is in or across a protected span or its margin" {
  sites = sites_of("hexxxhe", Mix.only([:swapped_hands]), [Span { start: 3, end: 4 }])
  expect sites.map(site => (site.place, site.span.start)) == [(0, 0), (2, 5)]
}

test "a site is cut off once too few slips fit after it" {
  expect cutoffs(sites_of("abcde", Mix.only([:repeated_key])), 5) == [5, 4, 3, 2, 1]
  expect cutoffs(sites_of("abcde", Mix.only([:dropped_key])), 5) == [5, 3, 1, 0, 0]
  expect cutoffs(sites_of("", Mix {}), 2) == [0, 0]
}
