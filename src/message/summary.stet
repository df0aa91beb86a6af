// Writes and reads a message's peak, its runner-up and its totals.

part of message

fn write_summary(tariff: Tariff, summary: Summary, edit buffer: [u8], edit position: Size) {
  require position == version_bits
  proved require summary_end(tariff, summary.peak) <= 8 * buffer.size,
    summary.peak_at < tariff.periods.size
  proved require every period in 0..tariff.intervals.size {
    summary.totals[period] <= tariff.intervals[period].size * summary.peak
  }

  claim never panics
  claim every at in position.ceil_div(8)..buffer.size { buffer[at] == (old buffer)[at] }
  claim bits.is_padded(buffer, position)
  claim has_summary(tariff, buffer, summary), position == summary_end(tariff, summary.peak)
  claim agree_before(buffer, old buffer, version_bits)

  width = peak_width(summary.peak)
  bits.put(edit buffer, edit position, width - 1, peak_width_bits)
  bits.put(edit buffer, edit position, summary.peak, width)
  bits.put(edit buffer, edit position, summary.peak_at, time_width(tariff))
  bits.put(edit buffer, edit position, summary.runner_up, width)
  for period in 0..tariff.period_count() {
    invariant position == total_start(tariff, summary.peak, period)
    invariant has_peak(tariff, buffer, summary) and agree_before(buffer, old buffer, version_bits)

    // Each total leaves the earlier ones as they were written.
    invariant every done in 0..period { has_total(tariff, buffer, summary, done) }

    proof totals_are_in_order(tariff, summary.peak, period)
    proof totals_are_in_order(tariff, summary.peak, tariff.intervals.size)
    total = summary.totals[period]
    bits.put(edit buffer, edit position, total, total_width(tariff, period, summary.peak))
  }
}

fn read_summary(tariff: Tariff, body: [u8], edit position: Size) -> Summary fails DecodeError {
  require position == version_bits
  claim if succeeds {
    has_summary(tariff, body, result)
      and result.peak_at < tariff.periods.size
      and position == summary_end(tariff, result.peak)
  }

  claim every stated: Summary {
    if has_summary(tariff, body, stated)
        and stated.peak_at < tariff.periods.size
        and summary_end(tariff, stated.peak) <= 8 * body.size {
      succeeds
    }
  }

  width = field(body, edit position, peak_width_bits) + 1
  peak = u32(field(body, edit position, width))
  peak_at = field(body, edit position, time_width(tariff))
  runner_up = u32(field(body, edit position, width))
  if peak_at >= tariff.interval_count() or runner_up > peak { fail :damaged }
  if width != peak_width(peak) or (peak == 0 and peak_at > 0) { fail :damaged }

  var totals: Totals = [0; max_periods]
  for period in 0..tariff.period_count() {
    invariant position == total_start(tariff, peak, period)
    invariant every done in 0..period {
      number_at(body, total_start(tariff, peak, done), total_width(tariff, done, peak))
        == totals[done]
    }

    proof totals_are_in_order(tariff, peak, tariff.intervals.size)
    total = field(body, edit position, total_width(tariff, period, peak))
    totals[period] = Total.of(total) else fail :damaged
  }

  Summary { peak_at: Interval(peak_at), peak, runner_up, totals }
}
