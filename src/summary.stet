// The facts about a day that every message carries exactly.

import ./breaks { Breaks }
import ./share { Range }
import ./tariff { Interval, Tariff, Totals, max_intervals, max_periods }

pub data Summary {
  // The earliest of the day's highest readings.
  peak_at: Interval,
  peak: u32,
  // The highest of the other readings, which equals the peak if there's a tie.
  runner_up: u32,
  totals: Totals,
  breaks: Breaks = Breaks.none_yet(),
} where runner_up <= peak and (peak > 0 or peak_at == 0)

// Whether a day's highest reading has this value, and first has it at this time.
pub spec fn is_peak(readings: [u32], peak_at: Int, peak: Int) -> Bool {
  0 <= peak_at < readings.size
    and readings[peak_at] == peak
    and (every at in 0..peak_at { readings[at] < peak })
    and (every reading in readings { reading <= peak })
}

pub spec fn Summary.is_of(self, tariff: Tariff, readings: [u32]) -> Bool {
  readings.size == tariff.periods.size
    and is_peak(readings, @peak_at, @peak)
    and (every at in 0..readings.size { at == @peak_at or readings[at] <= @runner_up })
    and every period in 0..max_periods { @totals[period] == tariff.billed(readings, period) }
    and every at in 0..max_intervals {
      if @breaks.has(at) { at < readings.size and readings[at] == 0 }
    }
}

pub spec fn Summary.is_kept_by(self, tariff: Tariff, decoded: [u32]) -> Bool {
  decoded.size == tariff.periods.size
    and is_peak(decoded, @peak_at, @peak)
    and every period in 0..tariff.intervals.size {
      tariff.billed(decoded, period) == @totals[period]
    }
}

// It lists no breaks, since how many of them fit depends on the peak.
pub fn Summary.of_day(tariff: Tariff, readings: [u32]) -> Summary {
  require readings.size == tariff.interval_count()
  claim never panics
  claim result.is_of(tariff, readings)
  claim not result.breaks.are_any_left_out
  claim every at in 0..max_intervals { result.breaks.marks[at] == :measured }

  var peak_at = 0, peak = readings[0], runner_up = u32(0)
  for at in 1..readings.size {
    runner_up = max(runner_up, min(readings[at], peak))
    if readings[at] > peak { (peak_at, peak) = (at, readings[at]) }
  }

  Summary { peak_at: Interval(peak_at), peak, runner_up, totals: tariff.totals(readings) }
}

// Whether the summary itself gives this reading, so that no shape or correction has to.
pub inline fn Summary.is_peak_or_break(self, at: Interval) -> Bool {
  at == @peak_at or @breaks.has(at)
}

// Returns what the summary alone says about one reading.
pub fn Summary.range(self, at: Size) -> Range {
  require at < max_intervals

  if at == @peak_at { return Range { low: @peak, high: @peak, is_open: false } }
  if @breaks.has(at) { return Range { low: 0, high: 0, is_open: false } }
  high = if at < @peak_at { min(@runner_up, @peak - 1) } else { @runner_up }
  Range { low: 0, high, is_open: true }
}
