// The limits are five standard deviations from a fair coin's average.
test "practice's coin is fair, and one toss doesn't tell the next" {
  chance = RealChance {}
  var counts = [0; 4]
  for _ in 0..10_000 {
    (first, second) = (chance.coin(), chance.coin())
    counts[(if first { 2 } else { 0 }) + (if second { 1 } else { 0 })] += 1
  }

  expect counts.all(count => 2284 <= count <= 2716)
}
