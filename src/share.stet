// Shares out each period's total among its intervals, in whole watt-hours.
//
// `estimate` follows the shape as closely as it can, and `settle` then has the last word. So a slip
// in the first could spoil a curve, but never a bill.

import ./codebook { Shape }
import ./tariff { Interval, Tariff, Total, Totals, max_periods }

// What's known about one reading. An open one gets its share by the shape, and any other is taken
// to be in the middle of its range.
pub data Range { low: u32, high: u32, is_open: Bool } where low <= high

// A day's weights add up to less than 2^17, so rounding a scale to this many bits can't move a
// running sum by a whole watt-hour.
const fraction_bits = 20
const one = 1 << fraction_bits

// Returns readings that are in their ranges and add up to the totals, or none if there aren't any.
pub fn share_out(tariff: Tariff, shape: Shape, totals: Totals, ranges: [Range]) -> List<u32>? {
  require shape.size() == tariff.interval_count(), ranges.size == tariff.interval_count()

  var readings = ranges.map(range => range.low + (range.high - range.low) / 2)
  for period, intervals in tariff.intervals {
    estimate(shape, intervals, totals[period], ranges, edit readings)
  }

  if settle(tariff, totals, ranges, edit readings) { readings } else { none }
}

// Gives a period's open intervals what the others leave of its total, in proportion to their
// weights. One that would get more than its range allows is filled, and the rest share the surplus.
fn estimate(
  shape: Shape,
  intervals: [Interval],
  total: Total,
  ranges: [Range],
  edit readings: [u32],
) {
  require ranges.size == shape.size(), readings.size == ranges.size

  var left: Int = total, weight_sum = 0
  for at in intervals {
    left -= Int(not ranges[at].is_open) * readings[at]
    weight_sum += Int(ranges[at].is_open) * shape.weight(at)
  }

  // The scale only grows from one pass to the next, so an interval that's full stays full. Nearly
  // always none is, and one pass is enough.
  var full_sum = 0, full_weight = 0
  for _ in 0..intervals.size {
    if full_weight == weight_sum { return }
    scale = scale_for(max(left - full_sum, 0), weight_sum - full_weight)
    full_weight_before = full_weight
    (full_sum, full_weight) = (0, 0)

    // Carrying each fraction over to the next interval means that rounding loses nothing.
    var carried = one / 2
    for at in intervals {
      range = ranges[at]
      weight = Int(range.is_open) * shape.weight(at)
      var share = weight * scale
      if share > Int(range.high) * one {
        share = Int(range.high) * one
        full_sum += range.high
        full_weight += weight
      }

      carried += share
      readings[at] = if range.is_open { u32(carried >> fraction_bits) } else { readings[at] }
      carried &= one - 1
    }

    if full_weight <= full_weight_before { return }
  }
}

// Returns the watt-hours for each unit of weight. No larger scale is needed than fills any range.
fn scale_for(total: Total, weight_sum: Int) -> Int {
  require weight_sum > 0

  min((total * one).ceil_div(weight_sum), one << 32)
}

// Moves each reading, in order of time, only as far as it must for its period to still be able to
// reach its total. Returns false if some total is out of reach from the start.
fn settle(tariff: Tariff, totals: Totals, ranges: [Range], edit readings: [u32]) -> Bool {
  require ranges.size == tariff.interval_count(), readings.size == ranges.size

  // For each period, how far the unsettled readings have to be above their lows, and below their
  // highs, all together.
  var above = [0; max_periods], below = [0; max_periods]
  for period in 0..tariff.period_count() {
    above[period] = totals[period]
    below[period] = -totals[period]
  }

  for at, period in tariff.periods {
    above[period] -= ranges[at].low
    below[period] += ranges[at].high
  }

  if above.any(slack => slack < 0) or below.any(slack => slack < 0) { return false }

  for at, period in tariff.periods {
    low = Int(ranges[at].low)
    high = Int(ranges[at].high)
    reading =
      Int(readings[at]).clamp(max(low, high - below[period]), min(high, low + above[period]))
    above[period] -= reading - low
    below[period] -= high - reading
    readings[at] = u32(reading)
  }

  true
}
