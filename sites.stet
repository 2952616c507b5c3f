// Finds everywhere that one slip could be made in a text.

import ./planner { Job, is_eligible, is_ready, span_at, unbroken_span }
import ./record { Kind, Span }
import ./rules

// A kind of slip, and a place where it's eligible.
pub data Site { kind: Kind, place: Size, span: Span }

// Returns every site, from left to right.
pub fn find_all(job: Job) -> List<Site> {
  proved require is_ready(job)
  claim every site in result { is_site(site, job) }
  claim are_in_order(result)

  var sites = List<Site>()
  for place in 0..job.presses.size {
    invariant are_in_order(sites)
      and every site in sites { is_site(site, job) and site.place < place }

    for kind in Kind.all {
      invariant are_in_order(sites)
        and every site in sites { is_site(site, job) and site.place <= place }

      if site_at(job, kind, place) is some(site) { sites.push(site) }
    }
  }

  sites
}

fn site_at(job: Job, kind: Kind, place: Size) -> Site? {
  proved require is_ready(job)
  claim (result is not none) == is_eligible(job, kind, place, [])
  claim if result is some(site) {
    site.kind == kind and site.place == place and is_site(site, job)
  }

  if job.mix.weight(kind) == 0 { return none }
  span = try unbroken_span(job, kind, place)
  meant = job.presses[place..place + kind.keystrokes].map(press => press.stroke)
  if not rules.has_outcomes(kind, meant, job.text.bytes[span.end..], job.layout) { return none }
  Site { kind, place, span }
}

// Returns the first byte at which a later slip may start.
pub fn Site.reach(self) -> Int { rules.reach(@kind, @span) }

// Returns the index of the first site that starts at this byte or later.
pub fn first_from(sites: [Site], byte: Int) -> Size {
  proved require are_in_order(sites)
  claim result <= sites.size
  claim every at, site in sites { (at >= result) == (site.span.start >= byte) }

  sites.partition_point(site => site.span.start < byte)
}

// Item `n` of the result is the index from which no site has room for `n` more slips after it.
pub fn cutoffs(sites: [Site], slips_each: Size) -> List<Size> {
  proved require are_in_order(sites)
  claim result.size == slips_each and every cutoff in result { cutoff <= sites.size }

  var cutoffs = List<Size>(), cutoff: Size = sites.size
  for _ in 0..slips_each {
    cutoffs.push(cutoff)
    last = sites.find_last_where(site => first_from(sites, site.reach()) < cutoff)
    cutoff = if last is some(at) { at + 1 } else { 0 }
  }

  cutoffs
}

pub spec fn is_site(site: Site, job: Job) -> Bool {
  is_eligible(job, site.kind, site.place, [])
    and site.span == span_at(job, site.kind, site.place)
    and site.span.start < site.span.end <= job.text.size
}

pub spec fn are_in_order(sites: [Site]) -> Bool {
  every j in 0..sites.size {
    every i in 0..j { sites[i].span.start <= sites[j].span.start }
  }
}
