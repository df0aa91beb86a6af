// Adds up a decoded day into blocks of neighbouring intervals, such as half hours or hours.

import ./bounds { Extremes }
import ./breaks { Breaks }
import ./decoded { Decoded }
import ./tariff { Interval, Period, Tariff, Total, max_intervals }

// Whether the meter measured all of a block. It's the first of these that applies.
pub type Coverage =
  // Some of the block is in a listed break that wasn't measured, so its energy may be too low.
  | incomplete
  // Breaks were left out of the message, and any of them could be in this block.
  | unsure
  // A listed break with no supply counts as measured, since nothing could be used in it.
  | measured

// The energy is what its decoded readings add up to, in watt-hours. The bounds are the least and
// the most that the meter could have read in it, so they're equal if the energy is exact.
pub data Block { period: Period, energy: Total, low: Total, high: Total, coverage: Coverage }

// Whether the period only changes where a block begins.
pub spec fn each_has_one_period(tariff: Tariff, block_size: Int) -> Bool {
  block_size > 0 and every at in 1..tariff.periods.size {
    if at % block_size != 0 { tariff.periods[at] == tariff.periods[at - 1] }
  }
}

// Whether this block has the period of each of these intervals, and the sum of their readings.
pub spec fn Block.adds_up(self, tariff: Tariff, readings: [u32], start: Int, end: Int) -> Bool {
  0 <= start < end <= readings.size
    and readings.size == tariff.periods.size
    and (every at in start..end { tariff.periods[at] == @period })
    and @energy == readings[start..end].sum()
}

// Whether this is a run of the day's intervals whose readings add up to within this block's bounds.
pub spec fn Block.bounds(self, day: [u32], start: Int, end: Int) -> Bool {
  0 <= start < end <= day.size and @low <= day[start..end].sum() <= @high
}

// Whether this is the coverage that a message's breaks give these intervals.
spec fn is_coverage(coverage: Coverage, breaks: Breaks, start: Int, end: Int) -> Bool {
  0 <= start <= end <= max_intervals
    and (coverage != :incomplete) == (every at in start..end { breaks.marks[at] != :not_measured })
    and if coverage != :incomplete { (coverage == :unsure) == breaks.are_any_left_out }
}

pub spec fn add_up(blocks: [Block], tariff: Tariff, readings: [u32], block_size: Int) -> Bool {
  blocks.size * block_size == readings.size and every number, block in blocks {
    block.adds_up(tariff, readings, number * block_size, (number + 1) * block_size)
  }
}

pub spec fn bounds_include(blocks: [Block], day: [u32], block_size: Int) -> Bool {
  every number, block in blocks {
    block.bounds(day, number * block_size, (number + 1) * block_size)
  }
}

pub spec fn coverage_follows(blocks: [Block], breaks: Breaks, block_size: Int) -> Bool {
  every number, block in blocks {
    is_coverage(block.coverage, breaks, number * block_size, (number + 1) * block_size)
  }
}

// The watt-hours that are priced in a period.
pub spec fn priced_in(blocks: [Block], period: Int) -> Int {
  blocks.sum(block => if block.period == period { Int(block.energy) } else { 0 })
}

// Returns the first interval that's in another period than the one before it, but in the same
// block.
pub fn first_crossing(tariff: Tariff, block_size: Size) -> Interval? {
  require block_size > 0
  claim (result is none) == each_has_one_period(tariff, block_size)

  for at in 1..tariff.interval_count() {
    if tariff.periods[at] != tariff.periods[at - 1] and at % block_size != 0 { return Interval(at) }
  }

  none
}

// Each block has to be in one period.
pub fn of(decoded: Decoded, block_size: Size) -> List<Block> {
  require block_size > 0, decoded.tariff.interval_count() % block_size == 0
  proved require decoded.allows(decoded.readings), each_has_one_period(decoded.tariff, block_size)
  claim never panics
  claim add_up(result, decoded.tariff, decoded.readings, block_size)
  claim coverage_follows(result, decoded.summary.breaks, block_size)
  claim every period in 0..decoded.tariff.intervals.size {
    priced_in(result, period) == decoded.summary.totals[period]
  } by {
    blocks_keep_a_bill(result, decoded.tariff, decoded.readings, block_size, period, result.size)
  }

  claim every day: [u32] {
    if decoded.allows(day) { bounds_include(result, day, block_size) }
  }

  extremes = Extremes(decoded)
  List.filled_by(decoded.readings.size / block_size, number => {
    start = number * block_size
    end = start + block_size
    proof a_block_has_one_period(decoded.tariff, block_size, number, end - 1)
    bounds = extremes.narrowed(decoded, start, end)
    Block {
      period: decoded.tariff.periods[start],
      energy: sum_of(decoded.readings[start..end]),
      low: bounds.low,
      high: bounds.high,
      coverage: coverage_of(decoded.summary.breaks, start, end),
    }
  })
}

fn coverage_of(breaks: Breaks, start: Size, end: Size) -> Coverage {
  require start <= end <= max_intervals
  claim is_coverage(result, breaks, start, end)

  if breaks.marks[start..end].has(:not_measured) { return :incomplete }
  if breaks.are_any_left_out { :unsure } else { :measured }
}

fn sum_of(readings: [u32]) -> Total {
  require readings.size <= max_intervals
  claim never panics
  claim result == readings.sum()

  readings.sum(reading => Int(reading))
}

proof fn a_block_has_one_period(tariff: Tariff, block_size: Int, number: Int, last: Int) {
  require each_has_one_period(tariff, block_size), number >= 0, last < tariff.periods.size
  require number * block_size <= last < (number + 1) * block_size
  claim every at in number * block_size..last + 1 {
    tariff.periods[at] == tariff.periods[number * block_size]
  }

  if last > number * block_size { a_block_has_one_period(tariff, block_size, number, last - 1) }
}

// Pricing the first few blocks gives the same bill as pricing their readings.
proof fn blocks_keep_a_bill(
  blocks: [Block],
  tariff: Tariff,
  readings: [u32],
  block_size: Int,
  period: Int,
  count: Int,
) {
  require add_up(blocks, tariff, readings, block_size), 0 <= count <= blocks.size
  claim priced_in(blocks[..count], period)
    == tariff.billed_before(readings, period, count * block_size)

  if count > 0 {
    blocks_keep_a_bill(blocks, tariff, readings, block_size, period, count - 1)
    start = (count - 1) * block_size
    a_block_is_billed(tariff, readings, blocks[count - 1].period, period, start, count * block_size)
  }
}

proof fn a_block_is_billed(
  tariff: Tariff,
  readings: [u32],
  its_period: Int,
  period: Int,
  start: Int,
  end: Int,
) {
  require readings.size == tariff.periods.size, 0 <= start <= end <= readings.size
  require every at in start..end { tariff.periods[at] == its_period }
  claim tariff.billed_before(readings, period, end) - tariff.billed_before(readings, period, start)
    == if its_period == period { readings[start..end].sum() } else { 0 }

  if end > start {
    a_block_is_billed(tariff, readings, its_period, period, start, end - 1)
  }
}
