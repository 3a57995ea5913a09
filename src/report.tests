import ./replay { Burst, Plan }
import ./samples { hard_month }

// An earlier release found this plan, and today's search finds a cheaper one.
test "a combination that's already ranked keeps its schedule and invoices" {
  (offers, demand) = hard_month()
  plan = Plan {
    levels: [3711, 9324, 11],
    bursts: [Burst { group: 0b010, intervals: 2 }, Burst { group: 0b001, intervals: 4 }],
  }

  stored = Combination { members: [0, 1, 2], is_recommended: true, total: 21_435.27, plan }
  results = Results { offers, combinations: [stored] }
  chosen = choose(results, demand, 1) else panic("it has rank 1")

  page = chosen.page([0])
  expect page.total == 21_435.27 and page.forecasts[0].total == 20_591.43
  expect page.invoices.map(it => it.invoice.value.billed_mbps) == [3711, 9324, 11]
  expect chosen.schedule().loads_mbps[0] == [3711, 101_112, 11]
}
