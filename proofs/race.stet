// Why the race loses no misspelling, and comes to an end.

part of race

// Its slips are sound and in order. Unless it has them all, it has sites for the next, after them.
spec fn Course.allows(self, group: Group) -> Bool {
  group.chosen.size <= @slips_each
    and (every slip in group.chosen { is_sound(@job, slip) })
    and (every i in 1..group.chosen.size { comes_before(group.chosen[i - 1], group.chosen[i]) })
    and if group.chosen.size < @slips_each {
      group.from < group.to <= @odds.sites.size
        and if group.chosen.last() is some(last) {
          rules.reach(last.kind, last.span) <= @odds.sites[group.from].span.start
        }
    }
}

// How many sites these groups have for the slip at this index, where that's their next.
spec fn sites_left(groups: [Group], slip: Int) -> Int {
  claim result >= 0

  groups.sum(group => if group.chosen.size == slip { max(group.to - group.from, 0) } else { 0 })
}

spec fn are_different(list: [Mistyped], ignore_case: Bool) -> Bool {
  every j in 0..list.size {
    every i in 0..j { not are_same(list[i].text, list[j].text, ignore_case) }
  }
}

spec fn is_seen(text: Str, keys: Set<Text>, ignore_case: Bool) -> Bool {
  any key in keys { key.bytes == compared(text, ignore_case) }
}

spec fn Course.has(self, mistyped: Mistyped) -> Bool {
  is_misspelling_for(@job, mistyped, @slips_each)
}

spec fn Course.is_in_any(self, mistyped: Mistyped, groups: [Group]) -> Bool {
  any group in groups { @is_in(mistyped, group) }
}

// Its slips are one of the group's sets.
spec fn Course.is_in(self, mistyped: Mistyped, group: Group) -> Bool {
  if group.chosen.size >= @slips_each { return begins_with(mistyped.slips, group.chosen) }
  any at in group.from..group.to { @goes_through(mistyped, group.chosen, at) }
}

// Its slips begin with `chosen`, and the next is at this site.
spec fn Course.goes_through(self, mistyped: Mistyped, chosen: [Planned], at: Int) -> Bool {
  begins_with(mistyped.slips, chosen)
    and chosen.size < mistyped.slips.size
    and 0 <= at < @odds.sites.size
    and is_made_at(mistyped.slips[chosen.size], @odds.sites[at], @job)
}

spec fn begins_with(slips: [Slip], chosen: [Planned]) -> Bool {
  chosen.size <= slips.size and every i, planned in chosen { follows(slips[i], planned) }
}

// Each slip of a misspelling has a site, which isn't cut off, since the later slips fit after it.
proof fn is_before_its_cutoff(course: Course, mistyped: Mistyped, slip: Size) {
  require course.has(mistyped) and slip < course.slips_each
  decreases course.slips_each - slip
  claim any at in 0..course.cutoffs[course.slips_each - slip - 1] {
    is_made_at(mistyped.slips[slip], course.odds.sites[at], course.job)
  }

  sites.allowed_slip_has_a_site(mistyped.slips[slip], course.odds.sites, course.job)
  if slip + 1 < course.slips_each { is_before_its_cutoff(course, mistyped, slip + 1) }
}
