// How wide a message's fields are, and how much room they leave in a buffer.

part of message

const version_bits = 16
const peak_width_bits = 5

// Every message has the zero that ends its list of breaks, and the bit after it.
const end_of_breaks_bits = 2

const peak_start = version_bits + peak_width_bits

// These fields are the same size in every message.
const overhead_bits = peak_start + end_of_breaks_bits + 8 * checksum.size

// The other mandatory fields are this wide at most. They show that no sum of widths overflows.
const max_peak_width = Int(u32.max_value()).bit_width()
const max_time_width = (max_intervals - 1).bit_width()
const max_total_width = (max_intervals * Int(u32.max_value())).bit_width()
const max_shape_width = (max_shapes - 1).bit_width()

// The runner-up is as wide as the peak.
const max_totals_start = peak_start + 2 * max_peak_width + max_time_width
const max_shape_end = max_totals_start + max_periods * max_total_width + max_shape_width

// Returns how many bits it takes to say everything that's mandatory about a day with this peak.
pub fn mandatory_bits(book: Codebook, peak: u32) -> Int {
  claim never panics
  claim result == shape_end(book, peak) + end_of_breaks_bits + 8 * checksum.size
  claim 0 <= result <= max_shape_end + end_of_breaks_bits + 8 * checksum.size

  var count = peak_start + 2 * peak_width(peak) + time_width(book.tariff)
  for period in 0..book.tariff.period_count() {
    // The count so far is where the format puts this period's total.
    invariant count == total_start(book.tariff, peak, period)
    invariant count <= max_totals_start + period * max_total_width

    count += total_width(book.tariff, period, peak)
  }

  count + shape_width(book) + end_of_breaks_bits + 8 * checksum.size
}

// Returns how many bits it takes to list a break.
pub fn break_bits(tariff: Tariff) -> Int { 2 + 2 * time_width(tariff) }

// Returns how many breaks a buffer can list, after all that's mandatory about a day with this peak.
pub fn room_for_breaks(book: Codebook, peak: u32, buffer_size: Size) -> Size {
  require 8 * buffer_size >= mandatory_bits(book, peak), buffer_size <= 1 << 48
  claim never panics
  claim every count: Size {
    (count <= result)
      == (mandatory_bits(book, peak) + count * break_bits(book.tariff) <= 8 * buffer_size)
  }

  (8 * buffer_size - mandatory_bits(book, peak)) / break_bits(book.tariff)
}

// Returns how many bits of a buffer are left for gaps and levels. It may be negative.
pub fn room_for_corrections(book: Codebook, summary: Summary, buffer_size: Size) -> Int {
  claim never panics

  // It's neither more nor less than the room that there is.
  claim every plan: Plan {
    if plan.corrections.count > 0 {
      plan.fits(result) == (size_in_bits(book, summary, plan) <= 8 * buffer_size)
    }
  }

  used = mandatory_bits(book, summary.peak) + summary.breaks.count * break_bits(book.tariff)
  8 * buffer_size - used - level_bits_width(summary)
}

fn peak_width(peak: u32) -> Width { max(Int(peak).bit_width(), 1) }

fn time_width(tariff: Tariff) -> Width { (tariff.interval_count() - 1).bit_width() }

fn total_width(tariff: Tariff, period: Size, peak: u32) -> Width {
  require period < tariff.period_count()
  claim never panics

  (tariff.intervals[period].size * Int(peak)).bit_width()
}

fn shape_width(book: Codebook) -> Width { (book.shape_count - 1).bit_width() }

fn level_bits_width(summary: Summary) -> Width {
  (exact_level_bits(summary.runner_up) - 1).bit_width()
}
