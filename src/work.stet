// Counts steering's work, and says how much of it the second search may do.
//
// The count decides when that search stops. So a change to what's counted, or to how often a search
// asks, changes some buyers' totals. It's a count and not a time, so that the same tender always
// gets the same ranking.
import ./bursts { Allowance }
import ./floors { Curve }
import ./replay { Burst }
import ./traffic { Mbps }

// The unit is one try at covering the bursts, since those take most of a search's time.
const work_of_cover = 1
const work_of_floor = 40

// The searches take their costly steps through this. Its allowance is private, so that they can't
// try the bursts without being counted.
pub type Meter { allowance: Allowance, pub readonly work: Int = 0 }

pub fn Meter.new(take allowance: Allowance) -> Meter { Meter { allowance } }

pub fn Meter.may_cover(edit self, base: Int, headrooms: [Int]) -> Bool {
  @work += work_of_cover
  @allowance.may_cover(base, headrooms)
}

pub fn Meter.may_cover_with(edit self, reaches: [Int]) -> Bool {
  @work += work_of_cover
  @allowance.may_cover_with(reaches)
}

pub fn Meter.cover(edit self, base: Int, headrooms: [Int]) -> List<Burst>? {
  @work += work_of_cover
  @allowance.cover(base, headrooms)
}

pub fn Meter.cheapest_levels(edit self, curves: [Curve], needed_sums: [Int]) -> List<Mbps>? {
  @work += work_of_floor
  floors.cheapest_levels(curves, needed_sums)
}

// How much work the second search may do, in percent of the first's. No plan costs less than the
// floor, so the gap is the most that more work could save.
fn share_of_work(best_cost: Int, floor: Int) -> Int {
  gap = best_cost - floor

  // The plan is within half a percent of the least, so there's little left to gain.
  if gap <= floor / 200 { return 100 }

  // Months that can't be settled use all of this share, so it sets the slowest tenders' time. It
  // was chosen to keep that under twice what it was before there was a second search. Of 3,000 hard
  // tenders, the slowest took 1.97 times as long.
  if gap <= floor { return 170 }

  // The buyer may be paying over twice too much. That seldom lasts, so this share adds little time.
  2000
}

// Whether the second search has to stop.
pub fn has_had_its_share(second_work: Int, first_work: Int, best_cost: Int, floor: Int) -> Bool {
  second_work * 100 >= first_work * share_of_work(best_cost, floor)
}
