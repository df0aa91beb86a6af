// Shares out each period's total among its intervals, in whole watt-hours.
//
// `estimate` follows the shape as closely as it can, and `settle` then has the last word. So a slip
// in the first could spoil a curve, but never a bill.

import ./codebook { Shape }
import ./tariff { Interval, Tariff, Total, Totals, max_periods }

// What's known about one reading. An open one gets its share by the shape, and any other is taken
// to be in the middle of its range.
pub data Range { low: u32, high: u32, is_open: Bool } where low <= high

// A day's weights add up to less than 2^17, so rounding a scale to this many bits can't move a
// running sum by a whole watt-hour.
const fraction_bits = 20
const one = 1 << fraction_bits

pub spec fn is_shared_out(
  tariff: Tariff,
  totals: Totals,
  ranges: [Range],
  readings: [u32],
) -> Bool {
  are_in_ranges(readings, ranges)
    and (every period in 0..tariff.intervals.size {
      tariff.billed(readings, period) == totals[period]
    })
}

// Whether each total is between what its period's lows and its highs add up to.
pub spec fn is_in_reach(tariff: Tariff, totals: Totals, ranges: [Range]) -> Bool {
  every period in 0..tariff.intervals.size {
    tariff.billed(lows_of(ranges), period)
      <= totals[period]
      <= tariff.billed(highs_of(ranges), period)
  }
}

pub spec fn are_in_ranges(readings: [u32], ranges: [Range]) -> Bool {
  readings.size == ranges.size
    and every at in 0..ranges.size { ranges[at].low <= readings[at] <= ranges[at].high }
}

pub spec fn lows_of(ranges: [Range]) -> [u32] { ranges.map(range => range.low) }

pub spec fn highs_of(ranges: [Range]) -> [u32] { ranges.map(range => range.high) }

// Returns readings that are in their ranges and add up to the totals, or none if there aren't any.
pub fn share_out(tariff: Tariff, shape: Shape, totals: Totals, ranges: [Range]) -> List<u32>? {
  require shape.size() == tariff.interval_count(), ranges.size == tariff.interval_count()
  claim if result is some(readings) { is_shared_out(tariff, totals, ranges, readings) }
  claim (result is not none) == is_in_reach(tariff, totals, ranges)

  var readings = ranges.map(range => range.low + (range.high - range.low) / 2)
  for period, intervals in tariff.intervals {
    estimate(shape, intervals, totals[period], ranges, edit readings)
  }

  if settle(tariff, totals, ranges, edit readings) { readings } else { none }
}

// Gives a period's open intervals what the others leave of its total, in proportion to their
// weights. One that would get more than its range allows is filled, and the rest share the surplus.
fn estimate(
  shape: Shape,
  intervals: [Interval],
  total: Total,
  ranges: [Range],
  edit readings: [u32],
) {
  require ranges.size == shape.size(), readings.size == ranges.size

  var left: Int = total, weight_sum = 0
  for at in intervals {
    left -= Int(not ranges[at].is_open) * readings[at]
    weight_sum += Int(ranges[at].is_open) * shape.weight(at)
  }

  // The scale only grows from one pass to the next, so an interval that's full stays full. Nearly
  // always none is, and one pass is enough.
  var full_sum = 0, full_weight = 0
  for _ in 0..intervals.size {
    if full_weight >= weight_sum { return }
    scale = scale_for(max(left - full_sum, 0), weight_sum - full_weight)
    full_weight_before = full_weight
    (full_sum, full_weight) = (0, 0)

    // Carrying each fraction over to the next interval means that rounding loses nothing.
    var carried = one / 2
    for at in intervals {
      range = ranges[at]
      weight = Int(range.is_open) * shape.weight(at)
      var share = weight * scale
      if share > Int(range.high) * one {
        share = Int(range.high) * one
        full_sum += range.high
        full_weight += weight
      }

      carried += share
      readings[at] = if range.is_open { u32(carried >> fraction_bits) } else { readings[at] }
      carried &= one - 1
    }

    if full_weight <= full_weight_before { return }
  }
}

// Returns the watt-hours for each unit of weight. No larger scale is needed than fills any range.
fn scale_for(total: Total, weight_sum: Int) -> Int {
  require weight_sum > 0

  min((total * one).ceil_div(weight_sum), one << 32)
}

// Moves each reading, in order of time, only as far as it must for its period to still be able to
// reach its total. Returns false if some total is out of reach from the start.
fn settle(tariff: Tariff, totals: Totals, ranges: [Range], edit readings: [u32]) -> Bool {
  require ranges.size == tariff.interval_count(), readings.size == ranges.size
  claim if result { is_shared_out(tariff, totals, ranges, readings) }
  claim result == is_in_reach(tariff, totals, ranges)

  spec lows = lows_of(ranges)
  spec highs = highs_of(ranges)
  spec count = tariff.intervals.size

  // For each period, how far the unsettled readings have to be above their lows, and below their
  // highs, all together.
  var above = [0; max_periods], below = [0; max_periods]
  for period in 0..tariff.period_count() {
    above[period] = totals[period]
    below[period] = -totals[period]
  }

  for at, period in tariff.periods {
    invariant every each in 0..count {
      above[each] == totals[each] - tariff.billed_before(lows, each, at)
        and below[each] == tariff.billed_before(highs, each, at) - totals[each]
    }

    invariant every each in count..max_periods { above[each] == 0 and below[each] == 0 }

    above[period] -= ranges[at].low
    below[period] += ranges[at].high
  }

  if above.any(slack => slack < 0) or below.any(slack => slack < 0) { return false }

  for at, period in tariff.periods {
    invariant every done in 0..at { ranges[done].low <= readings[done] <= ranges[done].high }
    invariant every each in 0..count { above[each] >= 0 and below[each] >= 0 }
    invariant every each in 0..count {
      left = totals[each] - tariff.billed_before(readings, each, at)
      left - above[each] == tariff.billed(lows, each) - tariff.billed_before(lows, each, at)
        and left + below[each] == tariff.billed(highs, each) - tariff.billed_before(highs, each, at)
    }

    spec before = readings
    low = Int(ranges[at].low)
    high = Int(ranges[at].high)
    reading =
      Int(readings[at]).clamp(max(low, high - below[period]), min(high, low + above[period]))
    above[period] -= reading - low
    below[period] -= high - reading
    readings[at] = u32(reading)
    prove every each in 0..count {
      tariff.billed_before(readings, each, at) == tariff.billed_before(before, each, at)
    } by {
      same_start_bills_the_same(tariff, readings, before, each, at)
    }
  }

  true
}

proof fn same_start_bills_the_same(tariff: Tariff, a: [u32], b: [u32], period: Int, end: Int) {
  require 0 <= end <= a.size, end <= b.size, every at in 0..end { a[at] == b[at] }
  claim tariff.billed_before(a, period, end) == tariff.billed_before(b, period, end)

  if end > 0 { same_start_bills_the_same(tariff, a, b, period, end - 1) }
}

// The totals of any day that's in the ranges can be met.
pub proof fn true_totals_are_in_reach(tariff: Tariff, totals: Totals, ranges: [Range], day: [u32]) {
  require ranges.size == tariff.periods.size, is_shared_out(tariff, totals, ranges, day)
  claim is_in_reach(tariff, totals, ranges)
}
