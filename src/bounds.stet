// Narrows what a message says of some readings by their period's total. A report does that for each
// reading, and blocks do it for each run of them.

import ./decoded { Decoded }
import ./share { highs_of, lows_of }
import ./tariff { Tariff, Total, Totals, max_periods }

// The least and the most that the meter could have read.
pub data Bounds { low: Total, high: Total }

// What each period's readings would add up to if they were all at their lows, or at their highs.
pub type Extremes { lows: Totals, highs: Totals }

pub spec fn Extremes.are_of(self, decoded: Decoded) -> Bool {
  every period in 0..max_periods {
    @lows[period] == decoded.tariff.billed(lows_of(decoded.ranges), period)
      and @highs[period] == decoded.tariff.billed(highs_of(decoded.ranges), period)
  }
}

pub fn Extremes.new(decoded: Decoded) -> Extremes {
  proved require decoded.ranges.size == decoded.tariff.periods.size
  claim never panics
  claim result.are_of(decoded)

  var lows: Totals = [0; max_periods], highs: Totals = [0; max_periods]
  for at, period in decoded.tariff.periods {
    invariant every each in 0..max_periods {
      lows[each] == decoded.tariff.billed_before(lows_of(decoded.ranges), each, at)
        and highs[each] == decoded.tariff.billed_before(highs_of(decoded.ranges), each, at)
    }

    lows[period] += decoded.ranges[at].low
    highs[period] += decoded.ranges[at].high
  }

  Extremes { lows, highs }
}

// Returns the bounds on the sum of the readings from `start` up to `end`, which are in one period.
// Every sum between them is possible, so a second pass would change nothing.
pub inline fn Extremes.narrowed(self, decoded: Decoded, start: Size, end: Size) -> Bounds {
  proved require @are_of(decoded), decoded.allows(decoded.readings)
  proved require start < end <= decoded.ranges.size
  proved require every at in start..end {
    decoded.tariff.periods[at] == decoded.tariff.periods[start]
  }

  claim never panics
  claim result.low <= result.high <= (end - start) * u32.max_value()
  claim every day: [u32] {
    if decoded.allows(day) { result.low <= day[start..end].sum() <= result.high }
  }

  period = decoded.tariff.periods[start]
  total = decoded.summary.totals[period]
  low = decoded.ranges[start..end].sum(range => Int(range.low))
  high = decoded.ranges[start..end].sum(range => Int(range.high))
  prove every day: [u32] {
    if decoded.allows(day) {
      0 <= day[start..end].sum() - low <= total - @lows[period]
        and 0 <= high - day[start..end].sum() <= @highs[period] - total
    }
  } by {
    a_rise_is_billed(decoded.tariff, lows_of(decoded.ranges), day, start, end, day.size)
    a_rise_is_billed(decoded.tariff, day, highs_of(decoded.ranges), start, end, day.size)
  }

  // They have what's left of the total, with the rest of their period at its highs or its lows.
  Bounds {
    low: max(low, total - (@highs[period] - high)),
    high: min(high, total - (@lows[period] - low)),
  }
}

// If no reading goes down, a period's bill goes up by at least as much as any run of its readings.
proof fn a_rise_is_billed(
  tariff: Tariff,
  lower: [u32],
  higher: [u32],
  start: Int,
  end: Int,
  done: Int,
) {
  require lower.size == tariff.periods.size, higher.size == lower.size
  require 0 <= start < end <= lower.size, 0 <= done <= lower.size
  require every at in start..end { tariff.periods[at] == tariff.periods[start] }
  require every at in 0..lower.size { lower[at] <= higher[at] }

  spec stop = max(start, min(done, end))
  claim 0
    <= higher[start..stop].sum() - lower[start..stop].sum()
    <= tariff.billed_before(higher, tariff.periods[start], done)
      - tariff.billed_before(lower, tariff.periods[start], done)

  if done > 0 {
    a_rise_is_billed(tariff, lower, higher, start, end, done - 1)
  }
}
