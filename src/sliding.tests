import random

test "the usage follows the outage along the month" {
  expect usages([5, 9, 1, 3], [7, 9, 8, 4], 1, 1) == [7, 5, 8, 5]
  expect usages([5, 9, 1, 3], [0, 0, 0, 0], 2, 1) == [1, 3, 5]
  expect usages([5, 9, 1, 3], [0, 2, 0, 0], 4, 0) == [2]
}

// The loads range from a few that mostly tie to several blocks of distinct ones.
test "each usage is what sorting that month's loads leaves" (seed: u64) {
  var rng = random.new(seed)
  (size, limit) = (1 + rng.below(200), [3, 100, traffic.max_mbps][rng.below(3)])
  scheduled = List<Mbps>.filled_by(size, _ => rng.below(limit + 1))
  during = List<Mbps>.filled_by(size, _ => rng.below(limit + 1))
  (intervals, free) = (1 + rng.below(size), rng.below(size))

  expected = List.filled_by(size - intervals + 1, start => {
    loads = List.filled_by(size, at => if start <= at < start + intervals {
      during[at]
    } else {
      scheduled[at]
    })

    loads.sorted().reversed()[free]
  })

  expect usages(scheduled, during, intervals, free) == expected
}
