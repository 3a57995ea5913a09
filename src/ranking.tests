import random
import ./samples { flat, small_tariff }
import ./traffic { Mbps }

fn offers_of(tariffs: [Tariff]) -> List<Offer> {
  tariffs.map(tariff => Offer { carrier: "c", tariff })
}

fn summary(tariffs: [Tariff], demand: [Mbps], max_carriers: Size) -> List<Text> {
  rank(offers_of(tariffs), Month.new(demand), max_carriers)
    .map(it => "{it.members} {it.total}{if it.is_recommended { " safe" } else { "" }}")
}

test "a cheap combination that can't lose a carrier ranks below a dear one that can" {
  tariffs = [flat(100, 3), flat(100, 2), flat(99, 1)]
  expect summary(tariffs, [100], 2)
    == ["[0, 1] 200.00 safe", "[1, 2] 101.00", "[0, 2] 102.00", "[1] 200.00", "[0] 300.00"]
}

test "three carriers of half the peak are recommended, and none of one less" {
  expect summary(List.filled(3, flat(50, 1)), [100], 3)[0] == "[0, 1, 2] 100.00 safe"
  expect summary(List.filled(3, flat(49, 1)), [100], 3) == ["[0, 1, 2] 100.00"]
}

test "an unbilled peak still has to be carried" {
  expect summary([flat(10, 1, unbilled: 50), flat(10, 1, unbilled: 50)], [1, 21], 2) == []
}

test "a tie goes to fewer carriers, and then to the earlier offers" {
  expect summary(List.filled(3, flat(9, 1)), [5], 3).first_items(4)
    == ["[0, 1] 5.00 safe", "[0, 2] 5.00 safe", "[1, 2] 5.00 safe", "[0, 1, 2] 5.00 safe"]
}

test "no offers give no combinations" { expect summary([], [0], 3) == [] }

test "a full tender has every combination of up to its limit, and no larger one" {
  max_carriers = each(2, 3, 4)
  ranked = rank(offers_of(List.filled(16, flat(9, 1))), Month.new([5]), max_carriers)
  for (size, ways) in [(1, 16), (2, 120), (3, 560), (4, 1820)] {
    expect ranked.count(it => it.members.size == size)
      == if size <= max_carriers { ways } else { 0 }
  }
}

test "each combination that can carry the peak is ranked once, at its replay's total" (seed: u64) {
  var rng = random.new(seed)
  offers = offers_of(List.filled_by(6, _ => small_tariff(edit rng, 9)))
  month = Month.new(List<Mbps>.filled_by(8, _ => rng.below(14)))
  max_carriers = each(2..5)
  ranked = rank(offers, month, max_carriers)

  var expected = 0
  for mask in 1..64 {
    members = List<Size>.filled_by(6, i => i).filter(i => (mask >> i) & 1 == 1)
    capacity = members.sum(i => Int(offers[i].tariff.capacity_mbps))
    if members.size > max_carriers or month.demand.any(mbps => mbps > capacity) { continue }
    expect ranked.any(it => it.members == members)
    expected += 1
  }

  expect ranked.size == expected
  for it in ranked {
    expect it.total == replay.run(tariffs_of(offers, it.members), month, it.plan).total
  }
}
