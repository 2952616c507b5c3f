// Makes a random choice by weight.

import random { Rng }

// Returns a position in `weights`, each as likely as its share of their total. `Rng.weighted` picks
// the same one, but doesn't claim that it always picks something.
pub fn pick(weights: [Int], edit rng: Rng) -> Size {
  proved require not weights.is_empty() and every weight in weights { weight > 0 }
  claim result < weights.size

  var left = rng.float() * weights.sum(weight => F64(weight))
  for at, weight in weights[..weights.size - 1] {
    left -= F64(weight)
    if left < 0.0 { return at }
  }

  weights.size - 1
}
