// Finds a carrier's usage for every start of an outage, in one pass over the month.
//
// Starting an outage one interval later changes just two of the carrier's loads. So this keeps a
// tally of how many intervals have each load, and counts down it past the unbilled ones.
import ./tariff { is_usage }
import ./traffic { Mbps }

const block_size = 32

// A load's *step* is its position among the distinct loads, from the lowest up.
type Tally {
  steps: List<Size>,    // Each interval's.
  by_step: List<Int>,   // How many intervals are at each step.
  by_block: List<Int>,  // The same for whole blocks of steps, so that a long move can skip them.
  block: Size,          // The block that the usage was last found in.
  above: Int,           // How many intervals are in higher blocks.
}
  claim @by_step.size == @by_block.size * block_size and @block < @by_block.size
  claim every step in @steps { step < @by_step.size }
  claim every step, count in @by_step { count == @steps.count(it => it == step) }
  claim every block, count in @by_block { count == @steps.count(it => it / block_size == block) }
  claim @above == @steps.count(it => it / block_size > @block)

fn Tally.new(take steps: List<Size>, step_count: Size) -> Tally {
  proved require every step in steps { step < step_count }
  claim result.steps == steps

  blocks = step_count / block_size + 1
  var by_step = List.filled(blocks * block_size, 0), by_block = List.filled(blocks, 0)
  for step in steps {
    by_step[step] += 1
    by_block[step / block_size] += 1
  }

  Tally { steps, by_step, by_block, block: blocks - 1, above: 0 }
}

fn Tally.set(edit self, at: Size, step: Size) {
  claim @steps == (old @steps).with_item_at(at, step)

  was = @steps[at]
  if was == step { return }
  @steps[at] = step
  @by_step[was] -= 1
  @by_step[step] += 1
  @by_block[was / block_size] -= 1
  @by_block[step / block_size] += 1
  @above += Int(step / block_size > @block) - Int(was / block_size > @block)
}

// The highest step that's left once the `free` highest are dropped.
fn Tally.usage(edit self, free: Size) -> Size {
  claim @steps == old @steps
  claim @steps.count(it => it > result) <= free
  claim result == 0 or @steps.count(it => it > result - 1) > free

  var block = @block, above = @above
  while above > free {
    invariant block < @by_block.size and above == @steps.count(it => it / block_size > block)

    block += 1
    above -= @by_block[block]
  }

  while block > 0 and above + @by_block[block] <= free {
    invariant block < @by_block.size
      and above == @steps.count(it => it / block_size > block)
      and above <= free

    above += @by_block[block]
    block -= 1
  }

  @block = block
  @above = above

  var step = (block + 1) * block_size - 1
  while step > 0 and above + @by_step[step] <= free {
    invariant step >= 0 and above == @steps.count(it => it > step) and above <= free

    above += @by_step[step]
    step -= 1
  }

  step
}

spec fn are_steps_of(steps: [Size], loads: [Mbps], distinct: [Mbps]) -> Bool {
  steps.size == loads.size
    and every at, step in steps { step < distinct.size and distinct[step] == loads[at] }
}

fn steps_of(loads: [Mbps], distinct: [Mbps]) -> List<Size> {
  proved require distinct.is_sorted(), every load in loads { distinct.has(load) }
  claim are_steps_of(result, loads, distinct)

  loads.map(load => distinct.partition_point(it => it < load))
}

// The month as it's scheduled, but with `during` for some intervals.
pub spec fn spliced<T: Exact>(scheduled: [T], during: [T], start: Int, intervals: Int) -> [T] {
  claim result.size == scheduled.size
  claim if during.size == scheduled.size {
    every at in 0..scheduled.size {
      identical(
        result[at],
        if start <= at < start + intervals { during[at] } else { scheduled[at] },
      )
    }
  }

  if during.size != scheduled.size { return scheduled }
  range_list(0, scheduled.size)
    .map(at => if start <= at < start + intervals { during[at] } else { scheduled[at] })
}

// The usage for each start that fits in the month, if the carrier's loads are those in `during` for
// that many `intervals`, and otherwise the `scheduled` ones.
pub fn usages(scheduled: [Mbps], during: [Mbps], intervals: Size, free: Size) -> List<Mbps> {
  require during.size == scheduled.size, 1 <= intervals <= scheduled.size, free < scheduled.size
  claim result.size == scheduled.size - intervals + 1
  claim every start, usage in result {
    is_usage(usage, spliced(scheduled, during, start, intervals), free)
  }

  var distinct = copy scheduled + during
  distinct.dedup()  // Steered loads repeat a lot, so this leaves much less to sort.
  distinct.sort()
  distinct.dedup()
  (scheduled_steps, steps_during) = (steps_of(scheduled, distinct), steps_of(during, distinct))

  var tally = Tally(copy steps_during[..intervals] + scheduled_steps[intervals..], distinct.size)
  var found = List<Mbps>()
  for start in 0..scheduled.size - intervals + 1 {
    invariant found.size == start
    invariant tally.steps == spliced(scheduled_steps, steps_during, max(start - 1, 0), intervals)

    if start > 0 {
      (left, entered) = (start - 1, start + intervals - 1)
      tally.set(left, scheduled_steps[left])
      tally.set(entered, steps_during[entered])
    }

    step = tally.usage(free)
    found.push(distinct[step])
    proof step_gives_usage(
      step,
      tally.steps,
      spliced(scheduled, during, start, intervals),
      distinct,
      free,
    )
  }

  found
}

// Steps are in the same order as their loads, so dropping the highest leaves the same one.
proof fn step_gives_usage(step: Size, steps: [Size], loads: [Mbps], distinct: [Mbps], free: Int) {
  require distinct.is_sorted(), are_steps_of(steps, loads, distinct), step < distinct.size
  require steps.count(it => it > step) <= free, step == 0 or steps.count(it => it > step - 1) > free
  require free < loads.size
  claim is_usage(distinct[step], loads, free)

  counts_compare(step, steps, loads, distinct, loads.size)
}

proof fn counts_compare(step: Size, steps: [Size], loads: [Mbps], distinct: [Mbps], size: Int) {
  require distinct.is_sorted(),
    are_steps_of(steps, loads, distinct),
    step < distinct.size,
    0 <= size <= loads.size
  claim loads[..size].count(load => load > distinct[step]) <= steps[..size].count(it => it > step)
  claim loads[..size].count(load => load > distinct[step] - 1)
    >= steps[..size].count(it => it > step - 1)

  if size > 0 { counts_compare(step, steps, loads, distinct, size - 1) }
}
