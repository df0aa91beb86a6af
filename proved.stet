// The package's promises about a whole trip from a meter to the utility. This file has no "pub
// module" line, so the package's users can't import it.

import ./meterday { Codebook, smallest_buffer }
import ./src/checksum
import ./src/message
import ./src/summary { is_peak }

// Returns what the utility gets for a day, or none if either side refuses.
pub fn send_and_receive(
  meter: Codebook,
  utility: Codebook,
  measured: [u32],
  edit buffer: [u8],
) -> List<u32>? {
  claim never panics
  claim terminates

  // No day is lost, so long as the buffer suits some reading that the day doesn't go over.
  claim every limit: u32 {
    if identical(meter, utility)
        and measured.size == meter.tariff.periods.size
        and (every reading in measured { reading <= limit })
        and buffer.size >= smallest_buffer(meter, limit) {
      result is not none
    }
  }

  claim if meter.version != utility.version { result is none }
  claim if result is some(decoded) and identical(meter.tariff, utility.tariff) {
    decoded.size == measured.size
      and (every period in 0..meter.tariff.intervals.size {
        meter.tariff.billed(decoded, period) == meter.tariff.billed(measured, period)
      })
      and every at in 0..measured.size {
        is_peak(decoded, at, decoded[at]) == is_peak(measured, at, measured[at])
          and if is_peak(measured, at, measured[at]) { decoded[at] == measured[at] }
      }
  }

  spec peak = measured.max() else 0
  prove every limit: u32 {
    if peak <= limit {
      smallest_buffer(meter, peak) <= smallest_buffer(meter, limit)
    }
  } by {
    a_buffer_will_do_for_lower_peaks(meter, peak, limit)
  }

  size = meterday.encode(meter, measured, edit buffer) catch _ { return none }
  meterday.decode(utility, buffer[..size]) catch _ { return none }
}

// Whether there's damage, and all of it is in the byte at `at` and the one after it.
spec fn is_damaged_in_pair(sent: [u8], received: [u8], at: Int) -> Bool {
  received.size == sent.size
    and 0 <= at < sent.size - 1
    and (received[at] != sent[at] or received[at + 1] != sent[at + 1])
    and every other in 0..sent.size {
      other == at or other == at + 1 or received[other] == sent[other]
    }
}

// Whether 1 to 64 bytes were added, which are all 0x00 or all 0xff.
spec fn is_padded(sent: [u8], received: [u8], fill: u8) -> Bool {
  (fill == 0x00 or fill == 0xff)
    and 1 <= received.size - sent.size <= 64
    and (every at in 0..sent.size { received[at] == sent[at] })
    and every at in sent.size..received.size { received[at] == fill }
}

// This covers any message that `decode` accepts, and so all that `encode` writes.
pub fn two_damaged_bytes_never_reach_a_bill(
  book: Codebook,
  sent: [u8],
  received: [u8],
  at: Size,
) -> Bool {
  proved require is_damaged_in_pair(sent, received, at)
  claim result

  proof checksum.damage_to_a_pair_breaks_the_seal(sent, received, at, message.checksum_start(book))
  _ = meterday.decode(book, sent) catch _ { return true }
  _ = meterday.decode(book, received) catch e {
    is_renamed = meterday.version_of(received) != book.version
    return if is_renamed { e is :other_version(_) } else { e is :damaged }
  }

  false
}

pub fn a_padded_message_is_refused(book: Codebook, sent: [u8], received: [u8], fill: u8) -> Bool {
  proved require is_padded(sent, received, fill)
  claim result

  proof checksum.padding_breaks_the_seal(sent, received, fill, message.checksum_start(book))
  _ = meterday.decode(book, sent) catch _ { return true }
  _ = meterday.decode(book, received) catch e { return e is :damaged }
  false
}

pub fn two_damaged_bytes_never_reach_a_meter(book: Codebook, received: [u8], at: Size) -> Bool {
  proved require is_damaged_in_pair(book.to_bytes(), received, at)
  claim result

  proof checksum.damage_to_a_pair_breaks_the_seal(book.to_bytes(), received, at, 0)
  _ = Codebook.from_bytes(received) catch e { return e is :damaged }
  false
}

// A meter can size its buffer once, for the highest reading that it could ever take.
pub proof fn a_buffer_will_do_for_lower_peaks(book: Codebook, lower: u32, higher: u32) {
  require lower <= higher
  claim smallest_buffer(book, lower) <= smallest_buffer(book, higher)

  message.mandatory_bits_grow(book, lower, higher)
}

// The limit is no more than each field needs, at a width that holds any value of its kind.
pub proof fn the_smallest_buffer_is_small(
  book: Codebook,
  highest_reading: u32,
  reading_bits: Int,
  interval_bits: Int,
  shape_bits: Int,
) {
  require 1 <= reading_bits <= 32, highest_reading < 1 << reading_bits
  require 0 <= interval_bits <= 9, book.tariff.periods.size <= 1 << interval_bits
  require 0 <= shape_bits <= 8, book.shape_count <= 1 << shape_bits
  claim smallest_buffer(book, highest_reading)
    <= (
      39
        + 2 * reading_bits
        + interval_bits
        + shape_bits
        + book.tariff.intervals.size * (reading_bits + interval_bits)
    ).ceil_div(8)

  message.mandatory_bits_are_few(book, highest_reading, reading_bits, interval_bits, shape_bits)
}

// That's quarter hours, three rates, and a supply of up to 16 kW.
pub proof fn a_household_needs_17_bytes_at_most(book: Codebook, highest_reading: u32) {
  require book.tariff.periods.size <= 96, book.tariff.intervals.size <= 3, book.shape_count <= 64
  require highest_reading <= 4000
  claim smallest_buffer(book, highest_reading) <= 17

  the_smallest_buffer_is_small(book, highest_reading, 12, 7, 6)
}
