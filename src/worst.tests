import random
import ./plain
import ./samples { flat, small_combination, spiky_month, steered, tiered }

fn summary(worst: Worst) -> (Size, Size, Int?) {
  (worst.outage.down, worst.outage.start, worst.total?.units)
}

test "a tie goes to the earliest start, and then to the first carrier" {
  tariffs = List.filled(2, flat(9, 1, unbilled: 0))
  expect summary(find(tariffs, replay.bill(tariffs, [[0, 0], [0, 5], [5, 0]]), 1)) == (0, 0, 1000)

  // Each carrier's peak is unbilled until it takes over the other's.
  bursting = List.filled(2, flat(9, 1, unbilled: 34))
  ordinary = replay.bill(bursting, [[0, 0], [0, 5], [5, 0]])
  expect summary(find(bursting, ordinary, 1)) == (1, 1, 500)
  expect summary(find(bursting, ordinary, 3)) == (0, 0, 500)
}

test "no room is worse than any price, from the first start that reaches it" {
  tariffs = [flat(5, 0, unbilled: 0), flat(9, 10_000, unbilled: 0)]
  ordinary = replay.bill(tariffs, [[5, 0], [5, 0], [5, 0], [5, 1]])
  (intervals, start) = each((1, 3), (2, 2), (4, 0))
  expect summary(find(tariffs, ordinary, intervals)) == (1, start, none)
}

test "the worst outage is the one that replaying them all finds" (seed: u64) {
  var rng = random.new(seed)
  (tariffs, ordinary) = small_combination(edit rng, 12)
  intervals = 1 + rng.below(ordinary.loads.size)
  worst = find(tariffs, ordinary, intervals)
  expect summary(worst) == plain.worst_outage(tariffs, ordinary.loads, intervals)
  expect outage.run(tariffs, ordinary, worst.outage)?.month.total == worst.total
}

test "in a full month, the worst outage replays at its total, and others cost no more" {
  var rng = random.new(7)
  tariffs = List.filled_by(4, i => tiered(150_000 + 10_000 * i, [
    (0, 0.3137),
    (30_000, tariff.Rate.units(2000 + 701 * i)),
  ]))
  ordinary = steered(tariffs, spiky_month(edit rng))
  intervals = each(48, 3000)
  worst = find(tariffs, ordinary, intervals)
  total = worst.total else panic("any three have room")
  expect total > ordinary.total
  expect outage.run(tariffs, ordinary, worst.outage)?.month.total == worst.total
  for down in 0..4 {
    other = Outage { down, start: rng.below(ordinary.loads.size - intervals), intervals }
    expect outage.run(tariffs, ordinary, other) is some(failover) and failover.month.total <= total
  }
}
