type Weight = u32 where it > 0

// Users keep their numbers to get their test data again, so the picks mustn't drift.
test "pick agrees with the random package" (first: Weight, others: List<Weight>, seed: u64) {
  weights = [Int(first)] + others.map(weight => Int(weight))
  var ours = random.new(seed), theirs = random.new(seed)
  for _ in 0..20 {
    expect theirs.weighted(weights.map(weight => F64(weight))) == pick(weights, edit ours)
  }
}
