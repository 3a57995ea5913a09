import ./samples { flat }

test "each burst goes to the carrier that the plan names, and is unbilled" {
  tariffs = [flat(100, 1, unbilled: 25), flat(100, 2, unbilled: 25)]
  bursts: List<Burst> = [Burst { group: 0b10, intervals: 1 }, Burst { group: 0b01, intervals: 1 }]
  replayed = run(tariffs, Month.new([70, 10, 90, 4]), Plan { levels: [10, 0], bursts })
  expect replayed.loads == [[70, 0], [10, 0], [10, 80], [4, 0]]
  expect replayed.invoices.map(invoice => invoice.billed_mbps) == [10, 0] and replayed.total == 10
}

test "a plan that falls short still carries everything, and is billed for it" {
  tariffs = [flat(50, 1, unbilled: 0), flat(50, 2, unbilled: 0)]
  replayed = run(tariffs, Month.new([80, 0]), Plan { levels: [0, 0], bursts: [] })
  expect replayed.loads == [[50, 30], [0, 0]] and replayed.total == 110
}

test "a level above a carrier's capacity doesn't overload it" {
  plan = Plan { levels: [999, 999], bursts: [] }
  expect run([flat(50, 1), flat(50, 2)], Month.new([100]), plan).loads == [[50, 50]]
}

test "carriers can carry a month up to their whole capacity" {
  tariffs = [flat(50, 1), flat(30, 2)]
  expect can_carry(tariffs, Month.new([1, 80])) and not can_carry(tariffs, Month.new([81, 1]))
}
