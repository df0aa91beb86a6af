// What it is for a whole message to be true to a day.

part of message

// Whether a message has this summary's fields, where the format puts them.
pub spec fn states(tariff: Tariff, message: [u8], summary: Summary) -> Bool {
  message.size >= checksum.size
    and has_summary(tariff, message[..message.size - checksum.size], summary)
}

// Whether a message is whole and well formed, and all that it says is true of this day.
pub spec fn describes(book: Codebook, message: [u8], day: [u32], summary: Summary) -> Bool {
  end = message.size - checksum.size
  summary.is_of(book.tariff, day)
    and states(book.tariff, message, summary)
    and version_of(message) == book.version
    and message.size <= 1 << 48
    and message.load_be16(end) == checksum.of(message[..end], earlier: checksum_start(book))
    and breaks_end(book, summary) <= 8 * end
    and number_at(message[..end], summary_end(book.tariff, summary.peak), shape_width(book))
      < book.shape_count
    and has_breaks(
      book.tariff,
      message[..end],
      shape_end(book, summary.peak),
      0,
      summary.breaks,
      breaks_end(book, summary),
    )
    and has_corrections(message[..end], breaks_end(book, summary), truth_of(day, summary))
}

// Whether any readings in these ranges have the summary's peak.
pub spec fn keep_peak(ranges: [Range], summary: Summary) -> Bool {
  summary.peak_at < ranges.size
    and ranges[summary.peak_at].low == summary.peak
    and every at in 0..ranges.size {
      if at < summary.peak_at {
        ranges[at].high < summary.peak
      } else {
        ranges[at].high <= summary.peak
      }
    }
}

proof fn version_is_kept(later: [u8], earlier: [u8]) {
  require later.size >= 2, earlier.size >= 2, agree_before(later, earlier, version_bits)
  claim later[0] == earlier[0] and later[1] == earlier[1]

  low_bits.byte_is_number(later, 0)
  low_bits.byte_is_number(later, 1)
  low_bits.byte_is_number(earlier, 0)
  low_bits.byte_is_number(earlier, 1)
}
