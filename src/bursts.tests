import random
import ./plain { can_be_covered }
import ./samples { flat }
import ./traffic { Mbps }

// Covers `demand` with a base of 0. The month is padded to 100 intervals, so that `free` is both a
// count and a percentage.
fn cover(demand: [Mbps], headrooms: [Int], free: [Int]) -> List<Burst>? {
  month = Month.new(copy demand + List<Mbps>.filled(100 - demand.size, 0))
  tariffs = free.map(percent => flat(100, 1, unbilled: tariff.Percent(percent)))
  Allowance(tariffs, month).cover(0, headrooms)
}

test "a burst that one carrier can take uses only that one" {
  expect cover([9, 4], [10, 5], [1, 1])
    == [Burst { group: 0b01, intervals: 1 }, Burst { group: 0b10, intervals: 1 }]
  expect cover([9, 6], [10, 5], [1, 1]) is none
}

test "bursts that need two of three carriers take turns among the pairs" {
  expect cover(List<Mbps>.filled(15, 8), [5, 5, 5], [10, 10, 10]) is not none
  expect cover(List<Mbps>.filled(16, 8), [5, 5, 5], [10, 10, 10]) is none
}

test "a burst above all of the headroom can't be covered" {
  expect cover([16], [10, 5], [9, 9]) is none
}

data Puzzle { demand: List<Mbps>, headrooms: List<Int>, free: List<Int> }

fn puzzle(seed: u64, carriers: Size) -> Puzzle {
  var rng = random.new(seed)
  headrooms = List.filled_by(carriers, _ => rng.below(12))
  free = List.filled_by(carriers, _ => rng.below(5))
  demand = List<Mbps>.filled_by(rng.below(9), _ => rng.below(headrooms.sum() * 2 / 3 + 2))
  Puzzle { demand, headrooms, free }
}

fn expect_covered(given: Puzzle, bursts: [Burst]) {
  Puzzle { demand, headrooms, free } = given
  size = headrooms.size
  expect bursts.size <= most_bursts(size)
  groups = bursts.flat_map(burst => List.filled(burst.intervals, burst.group))
  for i in 0..size { expect groups.count(group => includes(group, i)) <= free[i] }
  for rank, mbps in demand.sorted().reversed() {
    group = groups.get(rank) else 0
    expect List.filled_by(size, i => if includes(group, i) { headrooms[i] } else { 0 }).sum()
      >= mbps
  }
}

test "a cover carries every burst, within each carrier's unbilled intervals" (seed: u64) {
  drawn = puzzle(seed, each(1..5))
  expect_covered(drawn, cover(drawn.demand, drawn.headrooms, drawn.free) else return)
}

test "four carriers avoid a dead end when every unbilled interval is needed" {
  tight = Puzzle {
    demand: [11, 10, 8, 8, 6, 5, 4, 4, 3, 1],
    headrooms: [3, 2, 7, 1],
    free: [4, 5, 5, 6],
  }

  expect_covered(
    tight,
    cover(tight.demand, tight.headrooms, tight.free) else panic("it was missed"),
  )
}

test "up to three carriers find a cover whenever there is one" (seed: u64) {
  Puzzle { demand, headrooms, free } = puzzle(seed, each(1..4))
  expect (cover(demand, headrooms, free) is not none) == can_be_covered(demand, headrooms, free)
}

// These are fixed seeds, since no proof rules out a miss.
test "four carriers miss no cover in five thousand puzzles" {
  var misses = 0
  for seed in 0..5000 {
    Puzzle { demand, headrooms, free } = puzzle(u64(seed), 4)
    if cover(demand, headrooms, free) is none and can_be_covered(demand, headrooms, free) {
      misses += 1
    }
  }

  expect misses == 0
}
