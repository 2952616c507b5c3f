import ./layouts { qwerty }
import ./mix { Mix }

fn with_odds(text: Str, mix: Mix, check: fn(Odds)) {
  job = Job.new(text, qwerty, [], mix, ignore_case: false)
  check(Odds.new(job, sites.find_all(job), 5))
}

fn is_near(a: F64, b: F64) -> Bool { (a - b).abs() <= b * 1e-9 }

test "a kind's weight is shared among its sites, and counts for nothing if it has none" {
  with_odds("shoes", Mix {}, odds => {
    expect is_near(odds.share(:dropped_key), 18.0 / 5.0)
    expect is_near(odds.total(0, odds.sites.size, 0), 84.0)
  })
}

// Each of the five keys has odds of 2, and no two that are dropped can be side by side.
test "a set has the product of its slips' odds, and only those that fit are counted" {
  with_odds("abcde", Mix { ..Mix.only([]), dropped_key: 10 }, odds => {
    expect List.filled_by(5, later => odds.total(0, 5, later)) == [10.0, 24.0, 8.0, 0.0, 0.0]
    expect List.filled_by(5, at => odds.total(at, at + 1, 1)) == [12.0, 8.0, 4.0, 0.0, 0.0]
  })
}

test "small odds aren't lost beside large ones" {
  mix = Mix { ..Mix.only([:wrong_double]), repeated_key: u32.max_value() }
  with_odds("abb cdef", mix, odds => {
    expect odds.sites[0].kind == :wrong_double
    expect is_near(odds.total(0, 1, 0), 1.0)
    expect is_near(odds.total(0, 1, 4), 5.0 * odds.share(:repeated_key).powi(4))
  })
}

test "a site is picked by its share of the total" {
  with_odds("abcde", Mix.only([:dropped_key]), odds => {
    var rng = random.new(1), hits = [0; 5]
    for _ in 0..3000 { hits[odds.pick(1, 5, 1, edit rng)] += 1 }
    expect 1900 <= hits[1] <= 2100 and hits[1] + hits[2] == 3000
  })
}
