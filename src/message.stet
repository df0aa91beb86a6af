// The format of a message. Fields are packed lowest bit first, and each is only as wide as its
// largest possible value, given the codebook and the fields before it.
//
//   version     16 bits
//   peak width  5 bits, for a width of 1 to 32
//   peak        the day's highest reading
//   peak time   its interval, from 0
//   runner-up   the highest of the other readings, up to the peak
//   totals      one for each period, up to the peak times the period's number of intervals
//   shape       its place in the codebook, from 0
//   breaks      for each that's listed, in order of time: a one, then a zero for no supply or a one
//               for not measured, and then its first and last intervals. A zero ends the list
//   left out    1 bit, which is set if the day has other breaks
//   level bits  how wide a level is, less 1. It's left out if there are no corrections
//   corrections for each, in order of time, its gap from the one before and then its level
//   padding     zeros, up to a whole byte
//   checksum    16 bits, of all of the above, high byte first. It carries on from the checksum of
//               the codebook's bytes, with every bit of that flipped
//
// A gap with n + 1 bits is written as n zeros, a one, and then its low n bits. So corrections need
// no count, since only the padding has no one in it.
//
// This file writes and reads a whole message. Its parts are in message/, and each has its proofs
// under the same name in proofs/message/.

part message/sizes, message/summary, message/breaks, message/corrections
part proofs/message
part proofs/message/sizes, proofs/message/summary, proofs/message/breaks, proofs/message/corrections

import cursor/low_bits { number_at }
import ./bits { Width, agree_before }
import ./breaks { Break, Breaks, Mark, break_count_from, each_break_is_found, first_break_from }
import ./checksum
import ./codebook { Codebook, max_shapes }
import ./corrections { Gap, LevelBits, exact_level_bits, gap_size, level_step }
import ./plan { Plan }
import ./share { Range, are_in_ranges }
import ./summary { Summary }
import ./tariff { Interval, Tariff, Total, Totals, bill_is_limited, max_intervals, max_periods }

pub type DecodeError = other_version(u16) | damaged

DecodeError is Shown {
  fn text(self) -> Text {
    match self {
      :other_version(version) => "the message was built with another codebook, version {version}"
      :damaged => "the message is damaged, or its codebook has this version but other contents"
    }
  }
}

// What a message says about its day.
pub data Contents { summary: Summary, shape: Size, ranges: List<Range> }

// Writes a plan that fits in the buffer, and returns the message's size in bytes.
pub fn write(
  book: Codebook,
  readings: [u32],
  summary: Summary,
  plan: Plan,
  edit buffer: [u8],
) -> Size {
  proved require summary.is_of(book.tariff, readings), plan.is_for(book, summary)
  proved require size_in_bits(book, summary, plan) <= 8 * buffer.size
  claim never panics
  claim result == size_in_bits(book, summary, plan).ceil_div(8), result <= buffer.size
  claim every at in result..buffer.size { buffer[at] == (old buffer)[at] }
  claim describes(book, buffer[..result], readings, summary)

  prove every period in 0..book.tariff.intervals.size {
    summary.totals[period] <= book.tariff.intervals[period].size * summary.peak
  } by {
    bill_is_limited(book.tariff, readings, period, summary.peak)
  }

  buffer.store_le16(0, book.version)
  spec with_version = buffer
  var position: Size = version_bits
  write_summary(book.tariff, summary, edit buffer, edit position)
  spec with_summary = buffer
  bits.put(edit buffer, edit position, plan.shape, shape_width(book))
  write_breaks(book.tariff, summary.breaks, edit buffer, edit position)
  spec with_breaks = buffer
  write_corrections(readings, summary, plan, edit buffer, edit position)

  end = position.ceil_div(8)
  spec unsealed = buffer
  checksum.seal(edit buffer[..end + checksum.size], earlier: checksum_start(book))
  proof bits.same_bytes_agree(buffer[..end], unsealed, end)
  proof summary_is_kept(book.tariff, buffer[..end], with_summary, summary)
  proof version_is_kept(unsealed, with_version)
  prove agree_before(buffer[..end], with_breaks, breaks_end(book, summary))
  end + checksum.size
}

// An early format, with no list of breaks, began with the fingerprint itself. The same bytes never
// have the same checksum from two starts, so none of its messages can be misread as one of these.
pub fn checksum_start(book: Codebook) -> u16 { ~book.fingerprint }

pub fn version_of(message: [u8]) -> u16? { message.le16(0) }

pub fn read(book: Codebook, message: [u8]) -> Contents fails DecodeError {
  claim if version_of(message) is some(version) and version != book.version {
    fails :other_version(_)
  }

  claim if succeeds {
    states(book.tariff, message, result.summary)
      and result.shape < book.shape_count
      and result.ranges.size == book.tariff.periods.size
      and keep_peak(result.ranges, result.summary)
      and every at in 0..result.ranges.size {
        if result.summary.breaks.has(at) { result.ranges[at].high == 0 }
      }
  }

  claim every day: [u32] {
    every stated: Summary {
      if describes(book, message, day, stated) {
        succeeds
          and share.is_shared_out(book.tariff, result.summary.totals, result.ranges, day)
          and result.summary.breaks.are_any_left_out == stated.breaks.are_any_left_out
          and every at in 0..max_intervals {
            result.summary.breaks.marks[at] == stated.breaks.marks[at]
          }
      }
    }
  }

  version = version_of(message) else fail :damaged
  if version != book.version { fail :other_version(version) }
  if not checksum.is_sealed(message, earlier: checksum_start(book)) { fail :damaged }

  body = message[..message.size - checksum.size]
  var position: Size = version_bits
  var summary = read_summary(book.tariff, body, edit position)
  shape = field(body, edit position, shape_width(book))
  if shape >= book.shape_count { fail :damaged }
  summary.breaks = read_breaks(book.tariff, body, edit position)
  if summary.peak > 0 and summary.breaks.has(summary.peak_at) { fail :damaged }

  var ranges = List.filled_by(book.tariff.interval_count(), at => summary.range(at))
  read_corrections(summary, body, edit position, edit ranges)
  Contents { summary, shape, ranges }
}

inline fn field(body: [u8], edit position: Size, width: Width) -> Int fails DecodeError {
  bits.get(body, edit position, width) else fail :damaged
}
