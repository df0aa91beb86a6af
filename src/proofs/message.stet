// Where a summary's fields are in a message, and why later fields leave them alone.

part of message

spec fn has_summary(tariff: Tariff, body: [u8], summary: Summary) -> Bool {
  has_peak(tariff, body, summary)
    and every period in 0..tariff.intervals.size { has_total(tariff, body, summary, period) }
}

spec fn has_peak(tariff: Tariff, body: [u8], summary: Summary) -> Bool {
  width = peak_width(summary.peak)
  start = version_bits + peak_width_bits
  number_at(body, version_bits, peak_width_bits) == width - 1
    and number_at(body, start, width) == summary.peak
    and number_at(body, start + width, time_width(tariff)) == summary.peak_at
    and number_at(body, start + width + time_width(tariff), width) == summary.runner_up
}

spec fn has_total(tariff: Tariff, body: [u8], summary: Summary, period: Int) -> Bool {
  require 0 <= period < tariff.intervals.size

  start = total_start(tariff, summary.peak, period)
  number_at(body, start, total_width(tariff, period, summary.peak)) == summary.totals[period]
}

spec fn total_start(tariff: Tariff, peak: u32, period: Int) -> Int {
  require 0 <= period <= tariff.intervals.size
  claim result >= version_bits + peak_width_bits + 2 * peak_width(peak) + time_width(tariff)

  if period == 0 {
    return version_bits + peak_width_bits + 2 * peak_width(peak) + time_width(tariff)
  }

  total_start(tariff, peak, period - 1) + total_width(tariff, period - 1, peak)
}

spec fn summary_end(tariff: Tariff, peak: u32) -> Int {
  total_start(tariff, peak, tariff.intervals.size)
}

spec fn shape_end(book: Codebook, peak: u32) -> Int {
  summary_end(book.tariff, peak) + shape_width(book)
}

spec fn breaks_end(book: Codebook, summary: Summary) -> Int {
  shape_end(book, summary.peak)
    + summary.breaks.count * break_bits(book.tariff)
    + end_of_breaks_bits
}

spec fn corrections_size(summary: Summary, plan: Plan) -> Int {
  if plan.corrections.count == 0 { return 0 }
  level_bits_width(summary) + plan.corrections.size_after(-1, plan.level_bits)
}

spec fn is_within(inner: Range, outer: Range) -> Bool {
  outer.low <= inner.low and inner.high <= outer.high
}

proof fn totals_are_in_order(tariff: Tariff, peak: u32, period: Int) {
  require 0 <= period <= tariff.intervals.size
  claim every earlier in 0..period {
    total_start(tariff, peak, earlier) + total_width(tariff, earlier, peak)
      <= total_start(tariff, peak, period)
  }

  if period > 0 { totals_are_in_order(tariff, peak, period - 1) }
}

proof fn summary_is_kept(tariff: Tariff, later: [u8], earlier: [u8], summary: Summary) {
  require has_summary(tariff, earlier, summary)
  require agree_before(later, earlier, summary_end(tariff, summary.peak))
  claim has_summary(tariff, later, summary)

  totals_are_in_order(tariff, summary.peak, tariff.intervals.size)

  // Taking one total at a time saves the prover a long search.
  prove every period in 0..tariff.intervals.size { has_total(tariff, later, summary, period) } by {
    total_is_kept(tariff, later, earlier, summary, period, summary_end(tariff, summary.peak))
  }
}

proof fn total_is_kept(
  tariff: Tariff,
  later: [u8],
  earlier: [u8],
  summary: Summary,
  period: Int,
  end: Int,
) {
  require 0 <= period < tariff.intervals.size, has_total(tariff, earlier, summary, period)
  require total_start(tariff, summary.peak, period) + total_width(tariff, period, summary.peak)
    <= end
  require agree_before(later, earlier, end)
  claim has_total(tariff, later, summary, period)
}

proof fn version_is_kept(later: [u8], earlier: [u8]) {
  require later.size >= 2, earlier.size >= 2, agree_before(later, earlier, version_bits)
  claim later[0] == earlier[0] and later[1] == earlier[1]

  low_bits.byte_is_number(later, 0)
  low_bits.byte_is_number(later, 1)
  low_bits.byte_is_number(earlier, 0)
  low_bits.byte_is_number(earlier, 1)
}
