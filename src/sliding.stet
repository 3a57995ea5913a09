// Finds a carrier's usage for every start of an outage, in one pass over the month.
//
// Starting an outage one interval later changes just two of the carrier's loads. So this keeps a
// tally of how many intervals have each load, and counts down it past the unbilled ones.
import ./traffic { Mbps }

const block_size = 32

// A load's *step* is its position among the distinct loads, from the lowest up.
type Tally {
  steps: List<Size>,    // Each interval's.
  by_step: List<Int>,   // How many intervals are at each step.
  by_block: List<Int>,  // The same for whole blocks of steps, so that a long move can skip them.
  block: Size,          // The block that the usage was last found in.
  above: Int,           // How many intervals are in higher blocks.
}

fn Tally.new(take steps: List<Size>, step_count: Size) -> Tally {
  blocks = step_count / block_size + 1
  var by_step = List.filled(blocks * block_size, 0), by_block = List.filled(blocks, 0)
  for step in steps {
    by_step[step] += 1
    by_block[step / block_size] += 1
  }

  Tally { steps, by_step, by_block, block: blocks - 1, above: 0 }
}

fn Tally.set(edit self, at: Size, step: Size) {
  was = @steps[at]
  if was == step { return }
  @steps[at] = step
  @by_step[was] -= 1
  @by_step[step] += 1
  @by_block[was / block_size] -= 1
  @by_block[step / block_size] += 1
  @above += Int(step / block_size > @block) - Int(was / block_size > @block)
}

// The highest step that's left once the `free` highest are dropped.
fn Tally.usage(edit self, free: Size) -> Size {
  var block = @block, above = @above
  while above > free {
    block += 1
    above -= @by_block[block]
  }

  while block > 0 and above + @by_block[block] <= free {
    above += @by_block[block]
    block -= 1
  }

  @block = block
  @above = above

  var step = (block + 1) * block_size - 1
  while step > 0 and above + @by_step[step] <= free {
    above += @by_step[step]
    step -= 1
  }

  step
}

fn steps_of(loads: [Mbps], distinct: [Mbps]) -> List<Size> {
  loads.map(load => distinct.partition_point(it => it < load))
}

// The usage for each start that fits in the month, if the carrier's loads are those in `during` for
// that many `intervals`, and otherwise the `scheduled` ones.
pub fn usages(scheduled: [Mbps], during: [Mbps], intervals: Size, free: Size) -> List<Mbps> {
  require during.size == scheduled.size, 1 <= intervals <= scheduled.size

  var distinct = copy scheduled + during
  distinct.dedup()  // Steered loads repeat a lot, so this leaves much less to sort.
  distinct.sort()
  distinct.dedup()
  (scheduled_steps, steps_during) = (steps_of(scheduled, distinct), steps_of(during, distinct))

  var tally = Tally(copy steps_during[..intervals] + scheduled_steps[intervals..], distinct.size)
  var found: List<Mbps> = [distinct[tally.usage(free)]]
  for start in 1..scheduled.size - intervals + 1 {
    (left, entered) = (start - 1, start + intervals - 1)
    tally.set(left, scheduled_steps[left])
    tally.set(entered, steps_during[entered])
    found.push(distinct[tally.usage(free)])
  }

  found
}
