// How likely each set of slips is.
//
// By itself, a slip has the odds that `mistype` gives it. A set has the product of its slips' odds,
// so it's as likely wherever it is in the text.
//
// Odds are added up and never subtracted, since one may be 10^48 times another, and rounding would
// leave nothing of the smaller.

import random { Rng }

import ./job { Job }
import ./record { Kind }
import ./sites { Site }

pub type Odds {
  pub readonly sites: [Site],
  // For each kind, the odds of one of its sites.
  shares: List<F64>,
  // `ahead[n][byte]` is the total odds of the sets of `n` slips that start at that byte or later.
  pub readonly ahead: List<List<F64>>,
}
  claim @shares.size == Kind.all.size
  claim every row in @ahead {
    every site in @sites { site.span.start < site.span.end < row.size - 1 }
  }

pub fn Odds.new(job: Job, sites: [Site], slips_each: Size) -> Odds {
  proved require slips_each > 0
  proved require every site in sites { site.span.start < site.span.end <= job.text.size }
  claim result.sites == sites and result.ahead.size == slips_each

  var counts = List.filled(Kind.all.size, 0)
  for site in sites { counts[Int(site.kind)] += 1 }
  shares = Kind.all.map(kind => {
    count = counts[Int(kind)]
    if count == 0 { 0.0 } else { F64(job.mix.weight(kind)) / F64(count) }
  })

  // A dropped key reaches a byte past its end, which may be the end of the text.
  row_size = job.text.size + 2
  var odds = Odds { sites, shares, ahead: [List.filled(row_size, 1.0)] }
  for later in 0..slips_each - 1 {
    var row = List.filled(row_size, 0.0)
    for at, site in sites { row[site.span.start] += odds.starting_at(at, later) }
    for byte in reverse 1..row_size { row[byte - 1] += row[byte] }
    odds.ahead.push(row)
  }

  odds
}

// Returns the odds of all the slips that can be made at one site of this kind.
pub fn Odds.share(self, kind: Kind) -> F64 { @shares[Int(kind)] }

// Returns the total odds of the sets that have a slip at this one of the sites, and `later` more
// after it.
fn Odds.starting_at(self, at: Size, later: Size) -> F64 {
  proved require at < @sites.size and later < @ahead.size

  site = @sites[at]
  @share(site.kind) * @ahead[later][site.reach()]
}

// Returns the total odds of the sets that have a slip at one of the sites `from..to`, and `later`
// more after it.
pub fn Odds.total(self, from: Size, to: Size, later: Size) -> F64 {
  require to <= @sites.size and later < @ahead.size

  var total = 0.0
  for at in from..to { total += @starting_at(at, later) }
  total
}

// Returns one of the sites `from..to`, each as likely as its share of their `total`.
pub fn Odds.pick(self, from: Size, to: Size, later: Size, edit rng: Rng) -> Size {
  require from < to <= @sites.size and later < @ahead.size
  claim from <= result < to

  var left = rng.float() * @total(from, to, later)
  for at in from..to - 1 {
    left -= @starting_at(at, later)
    if left < 0.0 { return at }
  }

  to - 1
}
