// The ways of sending a day, and the checks on it, that several of these files use.

import meterday {
  Codebook, Mark, Report, decode, decode_report, encode, encode_marked, max_periods,
  smallest_buffer,
}
import ../src/checksum
import ../src/helpers { marks_of }
import ../src/plain { plain_choices, plain_closest, plain_misses, plain_needless, plain_size }

// Returns a day's message, from `encode_marked` if it has marks and from `encode` if not.
pub fn encoded(
  book: Codebook,
  readings: [u32],
  buffer_size: Size,
  marks: [Mark]? = none,
) -> List<u8> {
  var buffer = List.filled(buffer_size, u8(0xa5))
  size = match marks {
    some(given) => encode_marked(book, readings, given, edit buffer)
    none => encode(book, readings, edit buffer)
  }

  expect buffer[size..].all(byte => byte == 0xa5)
  copy buffer[..size]
}

// Returns the size of a buffer with this many bytes more than the day needs.
pub fn buffer_with_spare(book: Codebook, day: [u32], spare: Size) -> Size {
  smallest_buffer(book, day.max() else 0) + spare
}

pub fn reported(book: Codebook, readings: [u32], marks: Str, buffer_size: Size) -> Report {
  decode_report(book, encoded(book, readings, buffer_size, marks_of(marks)))
}

pub fn with_checksum(book: Codebook, body: [u8]) -> List<u8> {
  concat([body, checksum.of(body, earlier: ~book.fingerprint).be_bytes()])
}

// Flips the bits that are set in `flips`, in this byte and the next. Its high byte is the first's.
pub fn with_flips(bytes: [u8], at: Size, flips: u16) -> List<u8> {
  var damaged = copy bytes
  damaged.store_be16(at, bytes.load_be16(at) ^ flips)
  damaged
}

// The spec's promises, in its own words.
pub fn expect_promises_kept(book: Codebook, readings: [u32], buffer_size: Size) {
  expect_totals_and_peak(book, readings, decode(book, encoded(book, readings, buffer_size)))
}

pub fn expect_totals_and_peak(book: Codebook, readings: [u32], decoded: [u32]) {
  expect decoded.size == readings.size

  var differences = [0; max_periods]
  for at, period in book.tariff.periods { differences[period] += Int(decoded[at]) - readings[at] }
  expect differences.all(difference => difference == 0)

  peak = readings.max() else panic("no day is empty")
  expect decoded.max() == peak and decoded.find(peak) == readings.find(peak)
  if readings.count(each => each == peak) == 1 { expect decoded.count(each => each == peak) == 1 }
}

// Reads the encoder's choices from the bytes that it sent, and holds them to the spec.
pub fn expect_best_choices(book: Codebook, readings: [u32], buffer_size: Size) {
  expect_best_choices_in(encoded(book, readings, buffer_size), book, readings, buffer_size)
}

pub fn expect_best_choices_in(bytes: [u8], book: Codebook, readings: [u32], buffer_size: Size) {
  shapes = book.shapes()
  sent = plain_choices(book.tariff, shapes.size, bytes)
  known = sent.known()
  expect sent.shape == plain_closest(book.tariff, shapes, readings, known)
  for at, miss in plain_misses(book.tariff, shapes[sent.shape], readings, known) {
    if miss == 0 { continue }
    expect sent.fixed_bits + plain_size(sent.corrected + [at], sent.level_bits) > 8 * buffer_size
  }
}

pub fn expect_each_correction_is_needed(book: Codebook, readings: [u32], bytes: [u8]) {
  sent = plain_choices(book.tariff, book.shape_count, bytes)
  needless = plain_needless(book.tariff, book.shapes()[sent.shape], readings, sent.known())
  expect not needless.any(at => sent.corrected.has(at))
}
