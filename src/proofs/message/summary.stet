// What it is for a message to have a summary's fields, and why later fields leave them alone.

part of message

spec fn has_summary(tariff: Tariff, body: [u8], summary: Summary) -> Bool {
  has_peak(tariff, body, summary)
    and every period in 0..tariff.intervals.size { has_total(tariff, body, summary, period) }
}

spec fn has_peak(tariff: Tariff, body: [u8], summary: Summary) -> Bool {
  width = peak_width(summary.peak)
  number_at(body, version_bits, peak_width_bits) == width - 1
    and number_at(body, peak_start, width) == summary.peak
    and number_at(body, peak_start + width, time_width(tariff)) == summary.peak_at
    and number_at(body, peak_start + width + time_width(tariff), width) == summary.runner_up
}

spec fn has_total(tariff: Tariff, body: [u8], summary: Summary, period: Int) -> Bool {
  require 0 <= period < tariff.intervals.size

  start = total_start(tariff, summary.peak, period)
  number_at(body, start, total_width(tariff, period, summary.peak)) == summary.totals[period]
}

proof fn summary_is_kept(tariff: Tariff, later: [u8], earlier: [u8], summary: Summary) {
  require has_summary(tariff, earlier, summary)
  require agree_before(later, earlier, summary_end(tariff, summary.peak))
  claim has_summary(tariff, later, summary)

  totals_are_in_order(tariff, summary.peak, tariff.intervals.size)

  // Taking one total at a time saves the prover a long search.
  prove every period in 0..tariff.intervals.size { has_total(tariff, later, summary, period) } by {
    total_is_kept(tariff, later, earlier, summary, period, summary_end(tariff, summary.peak))
  }
}

proof fn total_is_kept(
  tariff: Tariff,
  later: [u8],
  earlier: [u8],
  summary: Summary,
  period: Int,
  end: Int,
) {
  require 0 <= period < tariff.intervals.size, has_total(tariff, earlier, summary, period)
  require total_start(tariff, summary.peak, period) + total_width(tariff, period, summary.peak)
    <= end
  require agree_before(later, earlier, end)
  claim has_total(tariff, later, summary, period)
}
