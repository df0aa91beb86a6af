// How the size of a message's mandatory part depends on the day's peak.

part of message

pub proof fn mandatory_bits_grow(book: Codebook, lower: u32, higher: u32) {
  require lower <= higher
  claim mandatory_bits(book, lower) <= mandatory_bits(book, higher)

  total_start_grows(book.tariff, lower, higher, book.tariff.intervals.size)
}

proof fn total_start_grows(tariff: Tariff, lower: u32, higher: u32, period: Int) {
  require lower <= higher, 0 <= period <= tariff.intervals.size
  claim total_start(tariff, lower, period) <= total_start(tariff, higher, period)

  if period > 0 { total_start_grows(tariff, lower, higher, period - 1) }
}

pub proof fn mandatory_bits_are_few(
  book: Codebook,
  peak: u32,
  reading_bits: Int,
  interval_bits: Int,
  shape_bits: Int,
) {
  require 1 <= reading_bits <= 32, peak < 1 << reading_bits
  require 0 <= interval_bits <= 9, book.tariff.periods.size <= 1 << interval_bits
  require 0 <= shape_bits <= 8, book.shape_count <= 1 << shape_bits
  claim mandatory_bits(book, peak)
    <= 39
      + 2 * reading_bits
      + interval_bits
      + shape_bits
      + book.tariff.intervals.size * (reading_bits + interval_bits)

  total_start_is_small(book.tariff, peak, reading_bits, interval_bits, book.tariff.intervals.size)
}

proof fn total_start_is_small(
  tariff: Tariff,
  peak: u32,
  reading_bits: Int,
  interval_bits: Int,
  period: Int,
) {
  require 1 <= reading_bits <= 32, peak < 1 << reading_bits
  require 0 <= interval_bits <= 9, tariff.periods.size <= 1 << interval_bits
  require 0 <= period <= tariff.intervals.size
  claim total_start(tariff, peak, period)
    <= 21 + 2 * reading_bits + interval_bits + period * (reading_bits + interval_bits)

  if period > 0 {
    total_start_is_small(tariff, peak, reading_bits, interval_bits, period - 1)
    prove tariff.intervals[period - 1].size * peak < 1 << (reading_bits + interval_bits)
  }
}
