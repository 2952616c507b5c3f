// Finds everywhere that one slip could be made in a text.

part proofs/sites

import ./eligibility { is_allowed }
import ./job { Job }
import ./keyboard { Keystroke, Layout, differ_by_shift }
import ./places { can_type_at, has_outcomes_at, is_eligible, span_at, unbroken_span }
import ./presses { Press, bytes_of, is_open }
import ./record { Kind, Slip, Span }
import ./rules { can_type, is_as_labeled, spelling, stands_out }

// A kind of slip, and a place where it's eligible.
pub data Site { kind: Kind, place: Size, span: Span }

// Returns every site, from left to right.
pub fn find_all(job: Job) -> List<Site> {
  claim every site in result { is_site(site, job) }
  claim are_in_order(result) and has_sites_before(result, job, job.presses.size)

  var sites = List<Site>()
  for place in 0..job.presses.size {
    for at, kind in Kind.all {
      invariant has_sites_before(sites, job, place)
      invariant every done in Kind.all[..at] { has_site(sites, job, done, place) }
      invariant are_in_order(sites)
        and every site in sites { is_site(site, job) and site.place <= place }

      if site_at(job, kind, place) is some(site) { sites.push(site) }
    }
  }

  sites
}

fn site_at(job: Job, kind: Kind, place: Size) -> Site? {
  claim (result is not none) == is_eligible(job, kind, place, [])
  claim if result is some(site) {
    site.kind == kind and site.place == place and is_site(site, job)
  }

  if job.mix.weight(kind) == 0 { return none }
  span = try unbroken_span(job, kind, place)
  if not has_outcomes_at(job, kind, place, span) { return none }
  Site { kind, place, span }
}

// Returns the first byte at which a later slip may start.
pub fn Site.reach(self) -> Int { rules.reach(@kind, @span) }

// Returns the index of the first site that starts at this byte or later.
pub fn first_from(sites: [Site], byte: Int) -> Size {
  proved require are_in_order(sites)
  claim result <= sites.size
  claim every at, site in sites { (at >= result) == (site.span.start >= byte) }

  sites.partition_point(site => site.span.start < byte)
}

// Item `n` of the result is the index from which no site has room for `n` more slips after it.
pub fn cutoffs(sites: [Site], slips_each: Size) -> List<Size> {
  proved require are_in_order(sites)
  claim result.size == slips_each and every cutoff in result { cutoff <= sites.size }
  claim cut_off_no_set(result, sites)

  var cutoffs = List<Size>(), cutoff: Size = sites.size
  for _ in 0..slips_each {
    invariant cut_off_no_set(cutoffs + [cutoff], sites)

    cutoffs.push(cutoff)
    last = sites.find_last_where(site => first_from(sites, site.reach()) < cutoff)
    cutoff = if last is some(at) { at + 1 } else { 0 }
  }

  cutoffs
}

pub spec fn is_site(site: Site, job: Job) -> Bool {
  is_eligible(job, site.kind, site.place, [])
    and site.span == span_at(job, site.kind, site.place)
    and site.span.start < site.span.end <= job.text.size
}

pub spec fn are_in_order(sites: [Site]) -> Bool {
  every j in 0..sites.size {
    every i in 0..j { sites[i].span.start <= sites[j].span.start }
  }
}

// The slip is one of those that can be made at the site.
pub spec fn is_made_at(slip: Slip, site: Site, job: Job) -> Bool {
  slip.kind == site.kind
    and slip.span == site.span
    and can_type_at(job, site.kind, site.place, slip.typed)
}

pub spec fn has_sites_before(sites: [Site], job: Job, end: Int) -> Bool {
  every kind: Kind {
    every place: Size { place >= end or has_site(sites, job, kind, place) }
  }
}

spec fn has_site(sites: [Site], job: Job, kind: Kind, place: Size) -> Bool {
  not is_eligible(job, kind, place, [])
    or any site in sites { site.kind == kind and site.place == place }
}

// Any site will do for a last slip, and one that's followed by a site with room for `n` more has
// room for `n + 1`.
pub spec fn cut_off_no_set(cutoffs: [Size], sites: [Site]) -> Bool {
  (cutoffs.is_empty() or cutoffs[0] == sites.size) and every n in 1..cutoffs.size {
    every at, site in sites {
      every next, later in sites {
        if site.reach() <= later.span.start and next < cutoffs[n - 1] { at < cutoffs[n] }
      }
    }
  }
}
