// A carrier's tariff, and the invoice that it gives for a month of load.
//
// Each spec comes just before the code that it checks. They look alike, but share nothing on
// purpose, so that one slip can't change both.
import json { Json }
import ./traffic { Mbps, max_mbps }

pub const max_tiers = 10

pub type Money = Decimal(2)

// Bandwidth is often quoted in fractions of a cent.
pub type Rate = Decimal(4)
pub type Price = Rate where 0 <= it <= 10_000

pub type Percent = Decimal(2)
pub type UnbilledPercent = Percent where 0 <= it < 100

// The monthly price of each Mbps above `from_mbps`, up to where the next tier begins.
pub data Tier is Json { from_mbps: Mbps, price_per_mbps: Price }

pub type Tiers = List<Tier>
  where 1 <= it.size <= max_tiers
      and it[0].from_mbps == 0
      and every i in 1..it.size { it[i - 1].from_mbps < it[i].from_mbps },
    "must be 1 to 10 tiers, whose from_mbps starts at 0 and rises"

pub data Tariff {
  capacity_mbps: Mbps,
  commit_mbps: Mbps,
  tiers: Tiers,
  unbilled_percent: UnbilledPercent,
} where commit_mbps <= capacity_mbps, "the commitment can't be above the capacity"

pub Tariff is Json

pub data Line is Json { from_mbps: Mbps, mbps: Mbps, price_per_mbps: Price, amount: Money }

pub data Invoice is Json {
  unbilled_intervals: Size,
  usage_mbps: Mbps,   // The highest load that's left once the unbilled intervals are dropped.
  billed_mbps: Mbps,  // That, or the commitment if it's higher.
  lines: List<Line>,  // One for each tier.
  total: Money,
}

// The usage: what's left of a month's loads once its unbilled intervals are dropped.

// How many of a month's intervals go unbilled. A part of an interval doesn't count.
pub fn Tariff.unbilled_intervals(self, intervals: Size) -> Size {
  intervals * @unbilled_percent.units / 10_000
}

// No more than `free` intervals are above the usage, and at any lower figure more would be.
pub spec fn is_usage(usage: Int, loads: [Mbps], free: Int) -> Bool {
  loads.count(load => load > usage) <= free
    and (usage == 0 or loads.count(load => load > usage - 1) > free)
}

// Bisects on the answer, which is faster than sorting a month of loads.
fn usage(loads: [Mbps], free: Size) -> Mbps {
  claim is_usage(result, loads, free)

  var low: Mbps = 0, high: Mbps = max_mbps
  while low < high {
    // `high` leaves few enough intervals above it.
    invariant low <= high and loads.count(load => load > high) <= free

    // Anything below `low` would leave too many intervals above it.
    invariant low == 0 or loads.count(load => load > low - 1) > free

    middle = (low + high) / 2
    if loads.count(load => load > middle) <= free { high = middle } else { low = middle + 1 }
  }

  low
}

// The least figure up to `high` that leaves no more than `free` intervals above it.
spec fn least_usage(loads: [Mbps], free: Int, high: Int) -> Int {
  if high <= 0 or loads.count(load => load > high - 1) > free { return high }
  least_usage(loads, free, high - 1)
}

pub spec fn usage_of(loads: [Mbps], free: Int) -> Int {
  opaque
  least_usage(loads, free, max_mbps)
}

pub proof fn usage_is_unique(usage: Mbps, loads: [Mbps], free: Int) {
  require is_usage(usage, loads, free)
  claim usage == usage_of(loads, free)

  least_usage_is_usage(usage, loads, free, max_mbps)
}

proof fn least_usage_is_usage(usage: Mbps, loads: [Mbps], free: Int, high: Int) {
  require is_usage(usage, loads, free), usage <= high
  claim usage == least_usage(loads, free, high)
  decreases high

  if usage < high { least_usage_is_usage(usage, loads, free, high - 1) }
}

// The invoice, and its line for each tier.

// The line bills the part of `billed` that lies in tier i, to the nearest cent, with halves going
// up.
spec fn is_line(line: Line, tiers: [Tier], i: Int, billed: Int) -> Bool {
  tier = tiers.get(i) else return false
  below_next = if tiers.get(i + 1) is some(next) { min(billed, next.from_mbps) } else { billed }
  line.from_mbps == tier.from_mbps
    and line.price_per_mbps == tier.price_per_mbps
    and line.mbps == below_next - min(billed, tier.from_mbps)
    and -50 < line.amount.units * 100 - line.mbps * tier.price_per_mbps.units <= 50
}

fn Tariff.mbps_in_tier(self, i: Size, billed: Mbps) -> Mbps {
  require i < @tiers.size

  end = if i + 1 < @tiers.size { @tiers[i + 1].from_mbps } else { max_mbps }
  max(min(billed, end) - @tiers[i].from_mbps, 0)
}

fn line_cents(mbps: Mbps, price_per_mbps: Price) -> Int { (mbps * price_per_mbps.units + 50) / 100 }

fn Tariff.lines(self, billed: Mbps) -> List<Line> {
  claim result.size == @tiers.size
  claim every i in 0..@tiers.size { is_line(result[i], @tiers, i, billed) }

  // No Mbps is left out or billed twice.
  claim result.sum(line => line.mbps) == billed

  var lines = List<Line>()
  for i, tier in @tiers {
    invariant lines.size == i and every j in 0..i { is_line(lines[j], @tiers, j, billed) }
    invariant lines.sum(line => line.mbps)
      == if i < @tiers.size { min(billed, @tiers[i].from_mbps) } else { billed }

    Tier { from_mbps, price_per_mbps } = tier
    mbps = @mbps_in_tier(i, billed)
    amount = Money.units(line_cents(mbps, price_per_mbps))
    lines.push(Line { from_mbps, mbps, price_per_mbps, amount })
  }

  lines
}

// What it means for an invoice to follow a tariff, for these loads. It calls none of the code.
pub spec fn follows(invoice: Invoice, tariff: Tariff, loads: [Mbps]) -> Bool {
  allowed = loads.size * tariff.unbilled_percent.units  // in ten-thousandths of an interval
  free = invoice.unbilled_intervals
  free * 10_000 <= allowed < (free + 1) * 10_000
    and is_usage(invoice.usage_mbps, loads, free)
    and invoice.billed_mbps == max(invoice.usage_mbps, tariff.commit_mbps)
    and invoice.lines.size == tariff.tiers.size
    and every i in 0..tariff.tiers.size {
      is_line(invoice.lines[i], tariff.tiers, i, invoice.billed_mbps)
    }
    and invoice.total.units == invoice.lines.sum(line => line.amount.units)
}

pub fn Tariff.invoice(self, loads: [Mbps]) -> Invoice {
  claim follows(result, self, loads)

  // The buyer never pays for bandwidth that was neither committed to nor used.
  claim result.billed_mbps == @commit_mbps or loads.any(load => load >= result.billed_mbps)
  claim result.lines.sum(line => line.mbps) == result.billed_mbps

  unbilled_intervals = @unbilled_intervals(loads.size)
  usage_mbps = usage(loads, unbilled_intervals)
  billed_mbps = max(usage_mbps, @commit_mbps)
  lines = @lines(billed_mbps)
  total = Money.units(lines.sum(line => line.amount.units))
  Invoice { unbilled_intervals, usage_mbps, billed_mbps, lines, total }
}

// The exact price of a usage, which steering compares plans by. It's in *centicents*, or hundredths
// of a cent, since that's the unit of a `Price`.

// How many of the `billed` Mbps lie in tier i, times its price.
spec fn tier_centicents(tiers: [Tier], i: Int, billed: Int) -> Int {
  tier = tiers.get(i) else return 0
  below_next = if tiers.get(i + 1) is some(next) { min(billed, next.from_mbps) } else { billed }
  (below_next - min(billed, tier.from_mbps)) * tier.price_per_mbps.units
}

// The tiers' price for the usage, or for the commitment if that's higher, with nothing rounded.
pub spec fn exact_centicents_spec(tariff: Tariff, usage_mbps: Int) -> Int {
  billed = max(usage_mbps, tariff.commit_mbps)
  range_list(0, tariff.tiers.size).sum(i => tier_centicents(tariff.tiers, i, billed))
}

pub fn Tariff.exact_centicents(self, usage_mbps: Mbps) -> Int {
  claim result == exact_centicents_spec(self, usage_mbps)

  billed = max(usage_mbps, @commit_mbps)
  var cost = 0
  for i, tier in @tiers {
    invariant cost == range_list(0, i).sum(j => tier_centicents(@tiers, j, billed))

    cost += @mbps_in_tier(i, billed) * tier.price_per_mbps.units
  }

  cost
}

// The search takes the cost of a region's lowest levels as a floor under all of it.
pub proof fn more_usage_never_costs_less(tariff: Tariff, less: Mbps, more: Mbps) {
  require less <= more
  claim exact_centicents_spec(tariff, less) <= exact_centicents_spec(tariff, more)
}

// The search compares plans by `exact_centicents`, and the buyer pays invoices. The two differ only
// by rounding, which is at most half a cent for each tier.
pub proof fn invoice_is_near_exact_price(invoice: Invoice, tariff: Tariff, loads: [Mbps]) {
  require follows(invoice, tariff, loads)
  claim (invoice.total.units * 100 - exact_centicents_spec(tariff, invoice.usage_mbps)).abs()
    <= 50 * tariff.tiers.size

  lines_are_near_exact_price(invoice.lines, tariff.tiers, invoice.billed_mbps, tariff.tiers.size)
}

// The same, for the first `count` lines.
proof fn lines_are_near_exact_price(lines: [Line], tiers: [Tier], billed: Int, count: Int) {
  require 0 <= count <= lines.size, every i in 0..lines.size { is_line(lines[i], tiers, i, billed) }
  claim (
    lines[..count].sum(line => line.amount.units) * 100
      - range_list(0, count).sum(i => tier_centicents(tiers, i, billed))
  ).abs() <= 50 * count

  if count > 0 { lines_are_near_exact_price(lines, tiers, billed, count - 1) }
}

// The rounded price of a usage, in cents, which is what the buyer pays.

// Each tier's line is rounded by itself, and then they're added up.
pub spec fn rounded_cents_spec(tariff: Tariff, usage_mbps: Int) -> Int {
  billed = max(usage_mbps, tariff.commit_mbps)
  range_list(0, tariff.tiers.size).sum(i => (tier_centicents(tariff.tiers, i, billed) + 50) / 100)
}

// The total of an invoice for this usage, without the work of writing one.
pub fn Tariff.rounded_cents(self, usage_mbps: Mbps) -> Int {
  claim result == rounded_cents_spec(self, usage_mbps)

  billed = max(usage_mbps, @commit_mbps)
  var cents = 0
  for i, tier in @tiers {
    invariant cents == range_list(0, i).sum(j => (tier_centicents(@tiers, j, billed) + 50) / 100)

    cents += line_cents(@mbps_in_tier(i, billed), tier.price_per_mbps)
  }

  cents
}

// What a month of these loads costs, in cents.
pub spec fn amount_due(tariff: Tariff, loads: [Mbps]) -> Int {
  rounded_cents_spec(tariff, usage_of(loads, loads.size * tariff.unbilled_percent.units / 10_000))
}

// So any two ways of billing the same loads agree to the cent.
pub proof fn invoice_is_amount_due(invoice: Invoice, tariff: Tariff, loads: [Mbps]) {
  require follows(invoice, tariff, loads)
  claim invoice.total.units == amount_due(tariff, loads)

  usage_is_unique(invoice.usage_mbps, loads, invoice.unbilled_intervals)
  lines_are_rounded_cents(invoice.lines, tariff.tiers, invoice.billed_mbps, tariff.tiers.size)
}

proof fn lines_are_rounded_cents(lines: [Line], tiers: [Tier], billed: Int, count: Int) {
  require 0 <= count <= lines.size, every i in 0..lines.size { is_line(lines[i], tiers, i, billed) }
  claim lines[..count].sum(line => line.amount.units)
    == range_list(0, count).sum(i => (tier_centicents(tiers, i, billed) + 50) / 100)

  if count > 0 { lines_are_rounded_cents(lines, tiers, billed, count - 1) }
}
