// The package's promises about a whole trip from a meter to the utility. This file has no "pub
// module" line, so the package's users can't import it.

import ./meterday { Block, BlockError, Codebook, DecodeError, Mark, Report, smallest_buffer }
import ./src/blocks
import ./src/breaks { Breaks, break_count_from }
import ./src/checksum
import ./src/message
import ./src/summary { Summary, is_peak }

spec fn keeps_bills_and_peak(meter: Codebook, measured: [u32], decoded: [u32]) -> Bool {
  decoded.size == measured.size
    and (every period in 0..meter.tariff.intervals.size {
      meter.tariff.billed(decoded, period) == meter.tariff.billed(measured, period)
    })
    and every at in 0..measured.size {
      is_peak(decoded, at, decoded[at]) == is_peak(measured, at, measured[at])
        and if is_peak(measured, at, measured[at]) { decoded[at] == measured[at] }
    }
}

// Returns what the utility gets for a day, or none if either side refuses.
pub fn send_and_receive(
  meter: Codebook,
  utility: Codebook,
  measured: [u32],
  edit buffer: [u8],
) -> List<u32>? {
  claim never panics
  claim terminates

  // No day is lost, so long as the buffer suits some reading that the day doesn't go over.
  claim every limit: u32 {
    if identical(meter, utility)
        and measured.size == meter.tariff.periods.size
        and (every reading in measured { reading <= limit })
        and buffer.size >= smallest_buffer(meter, limit) {
      result is not none
    }
  }

  claim if meter.version != utility.version { result is none }
  claim if result is some(decoded) and identical(meter.tariff, utility.tariff) {
    keeps_bills_and_peak(meter, measured, decoded)
  }

  spec peak = measured.max() else 0
  prove every limit: u32 {
    if peak <= limit {
      smallest_buffer(meter, peak) <= smallest_buffer(meter, limit)
    }
  } by {
    a_buffer_will_do_for_lower_peaks(meter, peak, limit)
  }

  size = meterday.encode(meter, measured, edit buffer) catch _ { return none }
  meterday.decode(utility, buffer[..size]) catch _ { return none }
}

// The marks that the utility is told of. An interval that isn't in a listed break is measured.
spec fn marks_in(report: Report) -> [Mark] { report.certainties.map(certainty => certainty.mark()) }

// Whether each break that's told is one that was marked, with the same first and last intervals.
spec fn has_only_marked_breaks(told: [Mark], marks: [Mark]) -> Bool {
  told.size == marks.size
    and (every at in 0..marks.size { told[at] == :measured or told[at] == marks[at] })
    and every at in 1..marks.size {
      if marks[at - 1] == marks[at] { told[at - 1] == told[at] }
    }
}

// The same trip for a day with marks, and the fuller way of decoding it.
pub fn send_and_report(
  meter: Codebook,
  utility: Codebook,
  measured: [u32],
  marks: [Mark],
  edit buffer: [u8],
) -> Report? {
  claim never panics
  claim terminates

  // No day is lost, however many breaks it has, and a buffer lists as many as it was sized for.
  claim every limit: u32 {
    every break_count: Size {
      if identical(meter, utility)
          and measured.size == meter.tariff.periods.size
          and marks.size == measured.size
          and (every at in 0..marks.size { marks[at] == :measured or measured[at] == 0 })
          and (every reading in measured { reading <= limit })
          and buffer.size >= smallest_buffer(meter, limit, break_count) {
        result is some(report)
          and (not report.are_breaks_left_out
            or break_count_from(marks_in(report), 0) >= break_count)
      }
    }
  }

  claim if meter.version != utility.version { result is none }
  claim if result is some(report) and identical(meter.tariff, utility.tariff) {
    keeps_bills_and_peak(meter, measured, report.readings)
  }

  // What the utility is told is true.
  claim if result is some(report) and identical(meter, utility) {
    report.is_true_to(measured)
      and has_only_marked_breaks(marks_in(report), marks)
      and report.are_breaks_left_out
        == any at in 0..marks.size { marks_in(report)[at] != marks[at] }
  }

  spec peak = measured.max() else 0
  prove every limit: u32 {
    if peak <= limit {
      message.mandatory_bits(meter, peak) <= message.mandatory_bits(meter, limit)
    }
  } by {
    message.mandatory_bits_grow(meter, peak, limit)
  }

  size = meterday.encode_marked(meter, measured, marks, edit buffer) catch _ { return none }
  report = meterday.decode_report(utility, buffer[..size]) catch _ { return none }

  // A lower peak than the buffer was sized for only leaves more room for breaks.
  prove every limit: u32 {
    every break_count: Size {
      if peak <= limit and buffer.size >= smallest_buffer(meter, limit, break_count) {
        min(break_count, marks.size) <= message.room_for_breaks(meter, peak, buffer.size)
      }
    }
  }

  spec listed = Breaks.longest(marks, message.room_for_breaks(meter, peak, buffer.size))
  prove if identical(meter, utility) {
    break_count_from(marks_in(report), 0) == listed.count
      and (listed.count < marks.size or not listed.are_any_left_out)
  } by {
    breaks.a_longer_day_has_the_same_breaks(marks_in(report), listed.marks, 0)
  }

  report
}

// So what's proved here of `decode`, on any bytes, holds for `decode_report` too.
pub fn both_ways_of_decoding_agree(book: Codebook, bytes: [u8]) -> Bool {
  claim result

  readings = meterday.decode(book, bytes) catch error {
    _ = meterday.decode_report(book, bytes) catch other { return other == error }
    return false
  }

  report = meterday.decode_report(book, bytes) catch _ { return false }
  report.readings == readings
}

// Whether a day divides evenly into blocks of this size, and each of them is in one period.
spec fn has_whole_blocks(book: Codebook, block_size: Size) -> Bool {
  periods = book.tariff.periods
  block_size > 0
    and periods.size % block_size == 0
    and every at in 1..periods.size { at % block_size == 0 or periods[at] == periods[at - 1] }
}

// The same trip again, with marks or without, for a utility that decodes into blocks.
pub fn send_in_blocks(
  book: Codebook,
  measured: [u32],
  marks: [Mark]?,
  edit buffer: [u8],
  block_size: Size,
) -> List<Block>? {
  claim never panics
  claim terminates

  // What the meter read in a block is within its bounds.
  claim if result is some(told) {
    told.size * block_size == measured.size and blocks.bounds_include(told, measured, block_size)
  }

  // Nobody's bill changes, if each block is priced in the period that it names.
  claim if result is some(told) {
    every period in 0..book.tariff.intervals.size {
      blocks.priced_in(told, period) == book.tariff.billed(measured, period)
    }
  }

  size = match marks {
    some(given) => meterday.encode_marked(book, measured, given, edit buffer)
    none => meterday.encode(book, measured, edit buffer)
  } catch _ {
    return none
  }

  meterday.decode_blocks(book, buffer[..size], block_size) catch _ { return none }
}

// A utility can settle from a block that's called measured. The meter was measuring throughout, or
// else had no supply, and no use is decoded where it had none.
pub fn a_measured_block_hides_no_break(
  book: Codebook,
  measured: [u32],
  marks: [Mark],
  edit buffer: [u8],
  block_size: Size,
) -> ProofOnly<Bool> {
  claim result

  size = meterday.encode_marked(book, measured, marks, edit buffer) catch _ {
    return proof_only(true)
  }

  told = meterday.decode_blocks(book, buffer[..size], block_size) catch _ {
    return proof_only(true)
  }

  decoded = meterday.decode(book, buffer[..size]) catch _ { return proof_only(false) }
  proof_only(
    every number,
    block in told {
      if block.coverage == :measured {
        every at in number * block_size..(number + 1) * block_size {
          marks[at] != :not_measured and if marks[at] == :no_supply { decoded[at] == 0 }
        }
      }
    },
  )
}

pub fn a_day_with_no_marks_is_all_measured(
  book: Codebook,
  measured: [u32],
  edit buffer: [u8],
  block_size: Size,
) -> Bool {
  claim result

  size = meterday.encode(book, measured, edit buffer) catch _ { return true }
  told = meterday.decode_blocks(book, buffer[..size], block_size) catch _ { return true }
  spec listed = Summary.of_day(book.tariff, measured).breaks

  // Coverage follows the listed breaks, and there are none. Without this step the search is long.
  prove blocks.coverage_follows(told, listed, block_size)
  told.all(block => block.coverage == :measured)
}

// On any bytes, a block is incomplete or unsure just when `decode_report` gives a reason for that.
pub fn blocks_agree_with_the_report(
  book: Codebook,
  bytes: [u8],
  block_size: Size,
) -> ProofOnly<Bool> {
  claim result

  told = meterday.decode_blocks(book, bytes, block_size) catch _ { return proof_only(true) }
  report = meterday.decode_report(book, bytes) catch _ { return proof_only(false) }
  proof_only(
    every number,
    block in told {
      is_incomplete = any at in number * block_size..(number + 1) * block_size {
        report.certainties[at] is :not_measured
      }

      match block.coverage {
        :incomplete => is_incomplete
        :unsure => not is_incomplete and report.are_breaks_left_out
        :measured => not is_incomplete and not report.are_breaks_left_out
      }
    },
  )
}

// On any bytes, blocks add up the readings that `decode` gives, or are refused as it refuses them.
pub fn blocks_agree_with_decode(book: Codebook, bytes: [u8], block_size: Size) -> ProofOnly<Bool> {
  proved require block_size > 0, book.tariff.periods.size % block_size == 0
  claim result

  readings = meterday.decode(book, bytes) catch error {
    _ = meterday.decode_blocks(book, bytes, block_size) catch other {
      return proof_only(other is DecodeError(same) and same == error)
    }

    return proof_only(false)
  }

  told = meterday.decode_blocks(book, bytes, block_size) catch other {
    return proof_only(
      other is BlockError(:crosses_periods(_)) and not has_whole_blocks(book, block_size)
    )
  }

  proof_only(
    has_whole_blocks(book, block_size)
      and blocks.add_up(told, book.tariff, readings, block_size)
      and every block in told { block.low <= block.energy <= block.high }
  )
}

pub fn a_bad_block_size_is_refused(book: Codebook, bytes: [u8], block_size: Size) -> Bool {
  proved require block_size == 0 or book.tariff.periods.size % block_size != 0
  claim result

  _ = meterday.decode_blocks(book, bytes, block_size) catch e {
    return e is BlockError(:bad_block_size(_))
  }

  false
}

// An early format had no list of breaks, and its checksum carried on from the fingerprint itself.
pub fn a_message_of_the_old_format_is_refused(book: Codebook, bytes: [u8]) -> Bool {
  proved require checksum.is_sealed(bytes, earlier: book.fingerprint)
  claim result

  proof checksum.another_start_breaks_the_seal(
    bytes,
    book.fingerprint,
    message.checksum_start(book),
  )
  _ = meterday.decode(book, bytes) catch _ { return true }
  false
}

// Whether there's damage, and all of it is in the byte at `at` and the one after it.
spec fn is_damaged_in_pair(sent: [u8], received: [u8], at: Int) -> Bool {
  received.size == sent.size
    and 0 <= at < sent.size - 1
    and (received[at] != sent[at] or received[at + 1] != sent[at + 1])
    and every other in 0..sent.size {
      other == at or other == at + 1 or received[other] == sent[other]
    }
}

// Whether 1 to 64 bytes were added, which are all 0x00 or all 0xff.
spec fn is_padded(sent: [u8], received: [u8], fill: u8) -> Bool {
  (fill == 0x00 or fill == 0xff)
    and 1 <= received.size - sent.size <= 64
    and (every at in 0..sent.size { received[at] == sent[at] })
    and every at in sent.size..received.size { received[at] == fill }
}

// This covers any message that `decode` accepts, and so all that `encode` writes.
pub fn two_damaged_bytes_never_reach_a_bill(
  book: Codebook,
  sent: [u8],
  received: [u8],
  at: Size,
) -> Bool {
  proved require is_damaged_in_pair(sent, received, at)
  claim result

  proof checksum.damage_to_a_pair_breaks_the_seal(sent, received, at, message.checksum_start(book))
  _ = meterday.decode(book, sent) catch _ { return true }
  _ = meterday.decode(book, received) catch e {
    is_renamed = meterday.version_of(received) != book.version
    return if is_renamed { e is :other_version(_) } else { e is :damaged }
  }

  false
}

pub fn a_padded_message_is_refused(book: Codebook, sent: [u8], received: [u8], fill: u8) -> Bool {
  proved require is_padded(sent, received, fill)
  claim result

  proof checksum.padding_breaks_the_seal(sent, received, fill, message.checksum_start(book))
  _ = meterday.decode(book, sent) catch _ { return true }
  _ = meterday.decode(book, received) catch e { return e is :damaged }
  false
}

pub fn two_damaged_bytes_never_reach_a_meter(book: Codebook, received: [u8], at: Size) -> Bool {
  proved require is_damaged_in_pair(book.to_bytes(), received, at)
  claim result

  proof checksum.damage_to_a_pair_breaks_the_seal(book.to_bytes(), received, at, 0)
  _ = Codebook.from_bytes(received) catch e { return e is :damaged }
  false
}

// A meter can size its buffer once, for the highest reading that it could ever take.
pub proof fn a_buffer_will_do_for_lower_peaks(book: Codebook, lower: u32, higher: u32) {
  require lower <= higher
  claim every break_count: Size {
    smallest_buffer(book, lower, break_count) <= smallest_buffer(book, higher, break_count)
  }

  message.mandatory_bits_grow(book, lower, higher)
}

// Every message has 16 bits for its version, 5 for its peak's width, 2 to end its list of breaks
// and 16 for its checksum. They're counted again here, to keep the limit apart from the code.
const overhead_bits = 16 + 5 + 2 + 16

// The limit is no more than each field needs, at a width that holds any value of its kind. After
// the overhead, those are the peak and the runner-up, the peak's time, the shape and the totals.
pub proof fn the_smallest_buffer_is_small(
  book: Codebook,
  highest_reading: u32,
  reading_bits: Int,
  interval_bits: Int,
  shape_bits: Int,
) {
  require 1 <= reading_bits <= 32, highest_reading < 1 << reading_bits
  require 0 <= interval_bits <= 9, book.tariff.periods.size <= 1 << interval_bits
  require 0 <= shape_bits <= 8, book.shape_count <= 1 << shape_bits
  claim smallest_buffer(book, highest_reading)
    <= (
      overhead_bits
        + 2 * reading_bits
        + interval_bits
        + shape_bits
        + book.tariff.intervals.size * (reading_bits + interval_bits)
    ).ceil_div(8)

  message.mandatory_bits_are_few(book, highest_reading, reading_bits, interval_bits, shape_bits)
}

// That's quarter hours, three rates, and a supply of up to 16 kW.
pub proof fn a_household_needs_17_bytes_at_most(book: Codebook, highest_reading: u32) {
  require book.tariff.periods.size <= 96, book.tariff.intervals.size <= 3, book.shape_count <= 64
  require highest_reading <= 4000
  claim smallest_buffer(book, highest_reading) <= 17
  claim every break_count: Size {
    smallest_buffer(book, highest_reading, break_count) <= 17 + 2 * break_count
  }

  the_smallest_buffer_is_small(book, highest_reading, 12, 7, 6)
}
