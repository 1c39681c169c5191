import random

// The random histories have only four shoppers, which is too few to tell the 90th percentile from
// the longest delay.
test "typical delays are the shortest that half, and nine in ten, kept to" {
  size = each(1..=120)
  spread = each(3, 1_000_000)
  var rng = random.new(1)
  var delays = List.filled_by(size, _ => rng.below(spread))
  all = delays.map(delay => delay * 1us)

  found = typical(edit delays) else panic("there are delays")
  for (limit, percent) in [(found.median, 50), (found.p90, 90)] {
    expect 100 * all.count(delay => delay <= limit) >= percent * size
    expect 100 * all.count(delay => delay < limit) < percent * size
  }
}
