// Adds up a decoded day into blocks of neighbouring intervals, such as half hours or hours.

import ./share { Range, is_shared_out }
import ./tariff { Interval, Period, Tariff, Total, Totals }

// The energy is what its decoded readings add up to, in watt-hours. The bounds are the least and
// the most that the meter could have read in it, so they're equal if the energy is exact.
pub data Block { period: Period, energy: Total, low: Total, high: Total }

// Returns the first interval that's in another period than the one before it, but in the same
// block.
pub fn first_crossing(tariff: Tariff, block_size: Size) -> Interval? {
  require block_size > 0

  for at in 1..tariff.interval_count() {
    if tariff.periods[at] != tariff.periods[at - 1] and at % block_size != 0 { return Interval(at) }
  }

  none
}

// Takes the ranges that a message gives, and the readings that were shared out within them. Each
// block has to be in one period.
pub fn of(
  tariff: Tariff,
  totals: Totals,
  ranges: [Range],
  readings: [u32],
  block_size: Size,
) -> List<Block> {
  require block_size > 0, tariff.interval_count() % block_size == 0
  proved require ranges.size == tariff.periods.size, is_shared_out(tariff, totals, ranges, readings)

  lows = ranges.map(range => range.low)
  highs = ranges.map(range => range.high)
  period_lows = tariff.totals(lows)
  period_highs = tariff.totals(highs)
  List.filled_by(readings.size / block_size, number => {
    start = number * block_size
    end = start + block_size
    period = tariff.periods[start]
    low = sum_of(lows[start..end])
    high = sum_of(highs[start..end])

    // The block has what's left of the total, with the rest of its period at its highs or its lows.
    Block {
      period,
      energy: sum_of(readings[start..end]),
      low: max(low, totals[period] - (period_highs[period] - high)),
      high: min(high, totals[period] - (period_lows[period] - low)),
    }
  })
}

fn sum_of(readings: [u32]) -> Int { readings.sum(reading => Int(reading)) }
