// Finds everywhere that one slip could be made in a text.

import ./planner { Job, is_ready, unbroken_span }
import ./record { Kind, Span }
import ./rules

// A kind of slip, and a place where it's eligible.
pub data Site { kind: Kind, place: Size, span: Span }

// Returns every site, from left to right.
pub fn find_all(job: Job) -> List<Site> {
  proved require is_ready(job)

  var sites = List<Site>()
  for place in 0..job.presses.size {
    for kind in Kind.all {
      if site_at(job, kind, place) is some(site) { sites.push(site) }
    }
  }

  sites
}

fn site_at(job: Job, kind: Kind, place: Size) -> Site? {
  proved require is_ready(job)

  if job.mix.weight(kind) == 0 { return none }
  span = try unbroken_span(job, kind, place)
  meant = job.presses[place..place + kind.keystrokes].map(press => press.stroke)
  if not rules.has_outcomes(kind, meant, job.text.bytes[span.end..], job.layout) { return none }
  Site { kind, place, span }
}

// Returns the first byte at which a later slip may start.
pub fn Site.reach(self) -> Int { rules.reach(@kind, @span) }

// Returns the index of the first site that starts at this byte or later.
pub fn first_from(sites: [Site], byte: Int) -> Size {
  sites.partition_point(site => site.span.start < byte)
}

// Item `n` of the result is the index from which no site has room for `n` more slips after it.
pub fn cutoffs(sites: [Site], slips_each: Size) -> List<Size> {
  var cutoffs = List<Size>(), cutoff: Size = sites.size
  for _ in 0..slips_each {
    cutoffs.push(cutoff)
    last = sites.find_last_where(site => first_from(sites, site.reach()) < cutoff)
    cutoff = if last is some(at) { at + 1 } else { 0 }
  }

  cutoffs
}
