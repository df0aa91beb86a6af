// Where each part of a message ends, and how its size depends on the day's peak.

part of message

spec fn total_start(tariff: Tariff, peak: u32, period: Int) -> Int {
  require 0 <= period <= tariff.intervals.size
  claim result >= peak_start + 2 * peak_width(peak) + time_width(tariff)

  if period == 0 {
    return peak_start + 2 * peak_width(peak) + time_width(tariff)
  }

  total_start(tariff, peak, period - 1) + total_width(tariff, period - 1, peak)
}

spec fn summary_end(tariff: Tariff, peak: u32) -> Int {
  total_start(tariff, peak, tariff.intervals.size)
}

spec fn shape_end(book: Codebook, peak: u32) -> Int {
  summary_end(book.tariff, peak) + shape_width(book)
}

spec fn breaks_end(book: Codebook, summary: Summary) -> Int {
  shape_end(book, summary.peak)
    + summary.breaks.count * break_bits(book.tariff)
    + end_of_breaks_bits
}

spec fn corrections_size(summary: Summary, plan: Plan) -> Int {
  if plan.corrections.count == 0 { return 0 }
  level_bits_width(summary) + plan.corrections.size_after(-1, plan.level_bits)
}

// How many bits a message takes, apart from its padding.
pub spec fn size_in_bits(book: Codebook, summary: Summary, plan: Plan) -> Int {
  breaks_end(book, summary) + corrections_size(summary, plan) + 8 * checksum.size
}

proof fn totals_are_in_order(tariff: Tariff, peak: u32, period: Int) {
  require 0 <= period <= tariff.intervals.size
  claim every earlier in 0..period {
    total_start(tariff, peak, earlier) + total_width(tariff, earlier, peak)
      <= total_start(tariff, peak, period)
  }

  if period > 0 { totals_are_in_order(tariff, peak, period - 1) }
}

pub proof fn mandatory_bits_grow(book: Codebook, lower: u32, higher: u32) {
  require lower <= higher
  claim mandatory_bits(book, lower) <= mandatory_bits(book, higher)

  total_start_grows(book.tariff, lower, higher, book.tariff.intervals.size)
}

proof fn total_start_grows(tariff: Tariff, lower: u32, higher: u32, period: Int) {
  require lower <= higher, 0 <= period <= tariff.intervals.size
  claim total_start(tariff, lower, period) <= total_start(tariff, higher, period)

  if period > 0 { total_start_grows(tariff, lower, higher, period - 1) }
}

// The peak and the runner-up each take a reading's bits, and the peak's time takes an interval's. A
// total takes both, since it's a sum of at most one reading for each interval.
pub proof fn mandatory_bits_are_few(
  book: Codebook,
  peak: u32,
  reading_bits: Int,
  interval_bits: Int,
  shape_bits: Int,
) {
  require 1 <= reading_bits <= 32, peak < 1 << reading_bits
  require 0 <= interval_bits <= 9, book.tariff.periods.size <= 1 << interval_bits
  require 0 <= shape_bits <= 8, book.shape_count <= 1 << shape_bits
  claim mandatory_bits(book, peak)
    <= overhead_bits
      + 2 * reading_bits
      + interval_bits
      + shape_bits
      + book.tariff.intervals.size * (reading_bits + interval_bits)

  total_start_is_small(book.tariff, peak, reading_bits, interval_bits, book.tariff.intervals.size)
}

proof fn total_start_is_small(
  tariff: Tariff,
  peak: u32,
  reading_bits: Int,
  interval_bits: Int,
  period: Int,
) {
  require 1 <= reading_bits <= 32, peak < 1 << reading_bits
  require 0 <= interval_bits <= 9, tariff.periods.size <= 1 << interval_bits
  require 0 <= period <= tariff.intervals.size
  claim total_start(tariff, peak, period)
    <= peak_start + 2 * reading_bits + interval_bits + period * (reading_bits + interval_bits)

  if period > 0 {
    total_start_is_small(tariff, peak, reading_bits, interval_bits, period - 1)
    prove tariff.intervals[period - 1].size * peak < 1 << (reading_bits + interval_bits)
  }
}
