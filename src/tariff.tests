import ./samples { flat, tiered }

fn one_to(last: Mbps) -> List<Mbps> { List<Mbps>.filled_by(last, i => i + 1) }

test "the busiest five percent go unbilled" {
  invoice = flat(1000, 2).invoice(one_to(100))
  expect invoice.unbilled_intervals == 5 and invoice.usage_mbps == 95 and invoice.total == 190
}

test "a part of an interval isn't unbilled" {
  expect flat(1000, 1).invoice(one_to(19)).usage_mbps == 19
  expect flat(1000, 1).invoice(one_to(20)).usage_mbps == 19
  expect flat(1000, 1).unbilled_intervals(8928) == 446
  expect flat(1000, 1, unbilled: 99.99).invoice([7]).usage_mbps == 7
}

test "the commitment is paid even with no traffic" {
  invoice = flat(1000, 0.5, commit: 300).invoice([0, 0])
  expect invoice.usage_mbps == 0 and invoice.billed_mbps == 300 and invoice.total == 150
}

test "each Mbps is priced by its own tier" {
  tariff = tiered(1000, [(0, 1), (100, 0.5), (500, 0.25)])
  expect tariff.invoice([100]).lines.map(line => line.mbps) == [100, 0, 0]
  expect tariff.invoice([101]).total == 100.50
  expect tariff.invoice([600]).lines.map(line => "{line.amount}") == ["100.00", "200.00", "25.00"]
}

test "each line is rounded to the nearest cent, and half a cent goes up" {
  expect flat(9, 0.0049).invoice([1]).total == 0
  expect flat(9, 0.005).invoice([1]).total == 0.01
  expect tiered(9, [(0, 0.005), (1, 0.005)]).invoice([2]).total == 0.02
}

test "the largest invoice is exact" {
  expect flat(max_mbps, 9999.9999).invoice([max_mbps]).total == 9_999_999_900_000
}

test "usage is what sorting and dropping the busiest intervals leaves" (
  first: Mbps,
  rest: List<Mbps>,
  percent: UnbilledPercent,
) {
  loads = rest + [first]
  invoice = flat(max_mbps, 1, percent).invoice(loads)
  expect invoice.usage_mbps == loads.sorted().reversed()[invoice.unbilled_intervals]
}

test "a tariff that makes no sense can't be read" {
  valid = json.encode(tiered(90, [(0, 2), (50, 1)], commit: 10))
  expect json.try_decode<Tariff>(valid) is not none

  (part, broken) = each(
    (`"commit_mbps":10`, `"commit_mbps":91`),
    (`"from_mbps":0`, `"from_mbps":1`),
    (`"from_mbps":50`, `"from_mbps":0`),
    ("2.0000", "-2"),
    ("2.0000", "2.00001"),
    ("5.00", "100"),
  )

  expect json.try_decode<Tariff>(valid.replace(part, broken)) is none
}
