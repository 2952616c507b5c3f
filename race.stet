// Draws different misspellings of a text, and tends to draw the likelier ones first.
//
// Every set of slips runs a race, and arrives after a random time that's shorter the better its
// odds are. Those times are exponential, so the next to arrive is always drawn by its odds from the
// sets that are left. The same goes for texts, each of which arrives with the first set that types
// it.
//
// There are far too many sets to time one by one. But the first of a group arrives as a single set
// with all of their odds would, so they wait in groups, and a group is only split when it's next.
// The odds decide nothing but the order: every set is always in some group, however unlikely it is.

part proofs/race

import random { Rng }

import ./casing { are_same, compared, is_among, key_of }
import ./chance { pick }
import ./eligibility { is_misspelling }
import ./job { Job }
import ./odds { Odds }
import ./places { comes_before, is_sound, outcomes_at }
import ./record { Mistyped, Planned, Slip, carry_out, follows }
import ./rules
import ./sites {
  are_in_order, cut_off_no_set, cutoffs, find_all, first_from, has_sites_before, is_made_at,
  is_site,
}

// The most slips that a misspelling may have. `run`'s `decreases` has a line for each.
pub const max_slips = 5

// What stays the same through a race.
type Course { job: read Job, slips_each: Size, odds: Odds, cutoffs: List<Size> }
  claim @odds.ahead.size == @slips_each == @cutoffs.size
  claim are_in_order(@odds.sites) and every site in @odds.sites { is_site(site, @job) }
  claim every cutoff in @cutoffs { cutoff <= @odds.sites.size }
  claim has_sites_before(@odds.sites, @job, @job.presses.size)
  claim cut_off_no_set(@cutoffs, @odds.sites)

// The sets of slips that begin with `chosen`, and have their next slip at one of the sites
// `from..to`. If `chosen` needs no more, it's the only set.
type Group {
  chosen: List<Planned>,
  chosen_odds: F64,
  from: Size,
  to: Size,
  // When the first of its sets arrives.
  time: F64,
}

// Returns the first `count` texts to arrive that aren't in `avoid`, or all that there are. Of those
// that count as the same, only the first is returned.
pub fn run(job: Job, slips_each: Size, count: Size, number: u64, avoid: [Text]) -> List<Mistyped> {
  proved require 1 <= slips_each <= max_slips
  claim result.size <= count and are_different(result, job.ignore_case)
  claim every mistyped in result {
    is_misspelling_for(job, mistyped, slips_each)
      and not is_among(mistyped.text, avoid, job.ignore_case)
  }

  claim if result.size < count {
    every other: Mistyped {
      if is_misspelling_for(job, other, slips_each) {
        is_among(other.text, avoid, job.ignore_case)
          or any mistyped in result { are_same(mistyped.text, other.text, job.ignore_case) }
      }
    }
  }

  sites = find_all(job)
  odds = Odds.new(job, sites, slips_each)
  course = Course { job, slips_each, odds, cutoffs: cutoffs(sites, slips_each) }

  var waiting = Heap<Group>()
  to = course.cutoffs[slips_each - 1]
  if to > 0 {
    waiting.push(Group { chosen: [], chosen_odds: 1.0, from: 0, to, time: 0.0 }, is_earlier)
  }

  prove every other: Mistyped {
    if course.has(other) { course.is_in_any(other, waiting.items()) }
  } by {
    is_before_its_cutoff(course, other, 0)
  }

  var rng = random.new(number), found = List<Mistyped>()
  var seen = Set.of(avoid.map(text => key_of(text, job.ignore_case)))
  while found.size < count {
    invariant every group in waiting.items() { course.allows(group) }
    invariant found.size <= count and are_different(found, job.ignore_case)
    invariant every text in avoid { is_seen(text, seen, job.ignore_case) }
    invariant every mistyped in found {
      is_misspelling_for(job, mistyped, slips_each)
        and is_seen(mistyped.text, seen, job.ignore_case)
        and not is_among(mistyped.text, avoid, job.ignore_case)
    }

    // No misspelling is lost. Each is still waiting, or its text has been listed or avoided.
    invariant every key in seen {
      (any text in avoid { compared(text, job.ignore_case) == key.bytes })
        or any mistyped in found { compared(mistyped.text, job.ignore_case) == key.bytes }
    }

    invariant every other: Mistyped {
      if course.has(other) {
        is_seen(other.text, seen, job.ignore_case) or course.is_in_any(other, waiting.items())
      }
    }

    // A split uses up a site for one slip, and only adds sites for the slip after it. So there's a
    // line for each slip up to `max_slips`, and a last for the finished groups that are taken out.
    decreases (
      sites_left(waiting.items(), 0),
      sites_left(waiting.items(), 1),
      sites_left(waiting.items(), 2),
      sites_left(waiting.items(), 3),
      sites_left(waiting.items(), max_slips - 1),
      waiting.size,
    )

    group = take_first(edit waiting) else break
    if group.chosen.size < slips_each {
      add_all(edit waiting, course.split(group, edit rng))
    } else {
      mistyped = course.finish(group)
      if seen.add(key_of(mistyped.text, job.ignore_case)) { found.push(mistyped) }
    }
  }

  found
}

fn take_first(edit waiting: Heap<Group>) -> Group? {
  spec before = (old waiting).items()
  claim if result is some(group) {
    is_permutation(waiting.items() + [group], before)
  } else {
    before.is_empty() and waiting.is_empty()
  }

  claim if result is some(group) {
    every slip: Size {
      sites_left(waiting.items(), slip) == sites_left(before, slip) - sites_left([group], slip)
    }
  }

  waiting.pop(is_earlier)
}

fn add_all(edit waiting: Heap<Group>, take groups: List<Group>) {
  claim is_permutation(waiting.items(), (old waiting).items() + old groups)
  claim every slip: Size {
    sites_left(waiting.items(), slip)
      == sites_left((old waiting).items(), slip) + sites_left(old groups, slip)
  }

  for at, group in take groups {
    invariant is_permutation(waiting.items(), (old waiting).items() + (old groups)[..at])

    waiting.push(group, is_earlier)
  }
}

fn is_earlier(a: Group, b: Group) -> Bool { a.time < b.time }

// Types the text with a group's only set of slips.
fn Course.finish(self, group: Group) -> Mistyped {
  proved require @allows(group) and group.chosen.size == @slips_each
  claim is_misspelling_for(@job, result, @slips_each)
  claim every other: Mistyped {
    if @has(other) and @is_in(other, group) { other.text == result.text }
  }

  mistyped = carry_out(@job.text, group.chosen)
  prove every other: Mistyped {
    if @has(other) and @is_in(other, group) { other.text == mistyped.text }
  } by {
    record.one_plan_types_one_text(@job.text, group.chosen, other, mistyped)
  }

  mistyped
}

// Draws the site at which the group's first set has its next slip. The parts are the sets that have
// theirs at that site, before it and after it.
fn Course.split(self, group: Group, edit rng: Rng) -> List<Group> {
  proved require @allows(group) and group.chosen.size < @slips_each
  claim every part in result { @allows(part) }
  claim every slip in 0..group.chosen.size { sites_left(result, slip) == 0 }
  claim sites_left(result, group.chosen.size) < sites_left([group], group.chosen.size)
  claim every other: Mistyped {
    if @has(other) and @is_in(other, group) { @is_in_any(other, result) }
  }

  later = @slips_each - group.chosen.size - 1
  at = @odds.pick(group.from, group.to, later, edit rng)

  var parts = @extend(group, at, edit rng)
  for (from, to) in [(group.from, at), (at + 1, group.to)] {
    if from < to {
      time = group.time + delay(group.chosen_odds * @odds.total(from, to, later), edit rng)
      parts.push(Group { ..group, from, to, time })
    }
  }

  parts
}

// Returns a group for each slip that can come next at this site. One of them, drawn by its weight,
// has the set that arrives first.
fn Course.extend(self, group: Group, at: Size, edit rng: Rng) -> List<Group> {
  proved require @allows(group) and group.chosen.size < @slips_each and group.from <= at < group.to
  claim every part in result { @allows(part) and part.chosen.size == group.chosen.size + 1 }

  claim every other: Mistyped {
    if @has(other) and @goes_through(other, group.chosen, at) { @is_in_any(other, result) }
  }

  site = @odds.sites[at]
  later = @slips_each - group.chosen.size - 1
  from = first_from(@odds.sites, site.reach())
  to = if later == 0 { from } else { @cutoffs[later - 1] }
  prove every other: Mistyped {
    if later > 0 and @has(other) and @goes_through(other, group.chosen, at) {
      any next in from..to {
        is_made_at(other.slips[group.chosen.size + 1], @odds.sites[next], @job)
      }
    }
  } by {
    is_before_its_cutoff(self, other, group.chosen.size + 1)
  }

  if later > 0 and from >= to { return [] }

  outcomes = outcomes_at(@job, site.kind, site.place, site.span)
  first = pick(outcomes.map(outcome => outcome.weight), edit rng)
  unit = @odds.share(site.kind) / outcomes.sum(outcome => F64(outcome.weight))

  var parts = List<Group>()
  for index, outcome in outcomes {
    invariant parts.size == index and every i, part in parts {
      part.from == from
        and part.to == to
        and part.chosen
          == group.chosen + [Planned { kind: site.kind, span: site.span, typed: outcomes[i].typed }]
    }

    slip = Planned { kind: site.kind, span: site.span, typed: outcome.typed }
    chosen_odds = group.chosen_odds * unit * F64(outcome.weight)
    odds = chosen_odds * @odds.ahead[later][site.reach()]
    time = if index == first { group.time } else { group.time + delay(odds, edit rng) }
    parts.push(Group { chosen: group.chosen + [slip], chosen_odds, from, to, time })
  }

  parts
}

// Returns how much longer it takes for something with these odds to arrive. That doesn't depend on
// how long it has waited already.
fn delay(odds: F64, edit rng: Rng) -> F64 { -(1.0 - rng.float()).ln() / odds }

spec fn is_misspelling_for(job: Job, mistyped: Mistyped, slips_each: Int) -> Bool {
  is_misspelling(
    mistyped, job.text, job.layout, slips_each, job.protected, job.mix, job.ignore_case,
  )
}
