// Shares out each period's total among its intervals, in whole watt-hours.
//
// `estimate` follows the shape as closely as it can, and `settle` then has the last word. So a slip
// in the first could spoil a curve, but never a bill.

import ./codebook { Codebook }
import ./tariff { Interval, Tariff, Totals, max_periods }

// What's known about one reading. An open one gets its share by the shape, and any other is taken
// to be in the middle of its range.
pub data Range { low: u32, high: u32, is_open: Bool } where low <= high

// A day's weights add up to less than 2^17, so rounding a scale to this many bits can't move a
// running sum by a whole watt-hour.
const fraction_bits = 20

// Returns readings that are in their ranges and add up to the totals, or none if there aren't any.
pub fn share_out(book: Codebook, shape: Int, totals: Totals, ranges: [Range]) -> List<u32>? {
  require 0 <= shape < book.shape_count, ranges.size == book.tariff.interval_count()

  var readings = ranges.map(range => range.low + (range.high - range.low) / 2)
  for period, intervals in book.tariff.intervals {
    estimate(book, shape, intervals, totals[period], ranges, edit readings)
  }

  if settle(book.tariff, totals, ranges, edit readings) { readings } else { none }
}

// Gives a period's open intervals what the others leave of its total, in proportion to their
// weights. One that would get more than its range allows is filled, and the rest share the surplus.
fn estimate(
  book: Codebook,
  shape: Int,
  intervals: [Interval],
  total: Int,
  ranges: [Range],
  edit readings: [u32],
) {
  // The scale only grows from one pass to the next, so an interval that's full stays full.
  var scale = 0
  for _ in 0..=intervals.size {
    var left = total, weight_sum = 0
    for at in intervals {
      range = ranges[at]
      weight = Int(book.weight(shape, at))
      if not range.is_open {
        left -= readings[at]
      } else if overflows(range, weight, scale) {
        left -= range.high
      } else {
        weight_sum += weight
      }
    }

    if weight_sum == 0 { break }
    next_scale = (max(left, 0) << fraction_bits).ceil_div(weight_sum)
    if next_scale <= scale { break }
    scale = next_scale
  }

  // Carrying each fraction over to the next interval means that rounding loses nothing.
  var carried = 1 << (fraction_bits - 1)
  for at in intervals {
    range = ranges[at]
    if not range.is_open { continue }
    weight = Int(book.weight(shape, at))
    if overflows(range, weight, scale) {
      readings[at] = range.high
    } else {
      carried += weight * scale
      readings[at] = u32(carried >> fraction_bits)
      carried &= (1 << fraction_bits) - 1
    }
  }
}

fn overflows(range: Range, weight: Int, scale: Int) -> Bool {
  i128(weight) * scale > Int(range.high) << fraction_bits
}

// Moves each reading, in order of time, only as far as it must for its period to still be able to
// reach its total. Returns false if some total is out of reach from the start.
fn settle(tariff: Tariff, totals: Totals, ranges: [Range], edit readings: [u32]) -> Bool {
  require ranges.size == tariff.interval_count(), readings.size == ranges.size

  // For each period, how far the unsettled readings have to be above their lows, and below their
  // highs, all together.
  var above = [0; max_periods], below = [0; max_periods]
  for period in 0..tariff.period_count() {
    above[period] = totals[period]
    below[period] = -totals[period]
  }

  for at, period in tariff.periods {
    above[period] -= ranges[at].low
    below[period] += ranges[at].high
  }

  if above.any(slack => slack < 0) or below.any(slack => slack < 0) { return false }

  for at, period in tariff.periods {
    low = Int(ranges[at].low)
    high = Int(ranges[at].high)
    reading =
      Int(readings[at]).clamp(max(low, high - below[period]), min(high, low + above[period]))
    above[period] -= reading - low
    below[period] -= high - reading
    readings[at] = u32(reading)
  }

  true
}
