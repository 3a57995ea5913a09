import random
import ./bursts
import ./plain
import ./samples { flat, small_combination }

test "the orders are every order of the others, sorted position by position" {
  expect failover_orders(1, 0) == [[]] and failover_orders(2, 0) == [[1]]
  expect failover_orders(4, 1) == [[0, 2, 3], [0, 3, 2], [2, 0, 3], [2, 3, 0], [3, 0, 2], [3, 2, 0]]
}

test "no combination is missing an order" {
  carriers = each(1..bursts.largest_combination + 1)
  down = each(0..carriers)
  others = List<Size>.filled_by(carriers, i => i).filter(i => i != down)
  expect failover_orders(carriers, down) == plain.every_order(others).sorted()
}

test "load goes to what's paid for, then to a carrier that's bursting, and then to any" {
  tariffs = List.filled(4, flat(50, 1))
  (load, expected): (Mbps, List<Mbps>) =
    each((6, [0, 10, 45, 3]), (16, [0, 10, 48, 10]), (19, [0, 11, 50, 10]))

  expect take_over([load, 5, 45, 2], tariffs, [10, 10, 10, 10], 0, [1, 2, 3]) == expected
}

test "a carrier that's scheduled at just its billed load isn't bursting" {
  expect take_over([5, 10, 11], List.filled(3, flat(50, 1)), [10, 10, 10], 0, [1, 2]) == [0, 10, 16]
}

test "orders that cost the same once they're rounded go to the first" {
  tariffs = [flat(9, 1, unbilled: 0), flat(9, 0.014, unbilled: 0), flat(9, 0.006, unbilled: 0)]
  found =
    run(tariffs, replay.bill(tariffs, [[1, 0, 0]]), Outage { down: 0, start: 0, intervals: 1 })
  expect found is some(failover) and failover.order == [1, 2] and failover.month.total == 0.01
}

test "a lone carrier can only be down while there's no traffic" {
  tariffs = [flat(9, 1, commit: 2)]
  ordinary = replay.bill(tariffs, [[0], [5]])
  expect run(tariffs, ordinary, Outage { down: 0, start: 0, intervals: 1 })
    == Failover { order: [], month: ordinary }
  expect run(tariffs, ordinary, Outage { down: 0, start: 0, intervals: 2 }) is none
}

test "an outage has the order, the loads and the total of a plain replay" (seed: u64) {
  var rng = random.new(seed)
  (tariffs, ordinary) = small_combination(edit rng, 12)
  for down in 0..tariffs.size {
    start = rng.below(ordinary.loads.size)
    intervals = 1 + rng.below(ordinary.loads.size - start)
    found = run(tariffs, ordinary, Outage { down, start, intervals }).map(it => {
      plain.FailedOver { order: it.order, loads: it.month.loads, cents: it.month.total.units }
    })

    expect found == plain.fail_over(tariffs, ordinary.loads, down, start, intervals)
  }
}
