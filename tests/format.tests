// The bytes of a message, and what becomes of those that an earlier release wrote.

import codec
import meterday { Codebook, Tariff, decode }
import ../src/checksum
import ../src/helpers { flat_book }
import ./checks { encoded, with_checksum }
import ./samples { small_book }

test "a message, worked by hand" {
  book = flat_book(Tariff([0, 0, 0, 1]), version: 0x0107)

  // The peak has 3 bits and is 6, at interval 1. The runner-up is 3, and the totals are 10 and 2.
  // From the right, that's 010 01010 011 01 110 00010. Two zeros then say that it has no breaks.
  bytes = with_checksum(book, [0x07, 0x01, 0b110_00010, 0b010_011_01, 0b00_010_01])
  expect decode(book, bytes) == [2, 6, 2, 2]
  expect encoded(book, [1, 6, 3, 2], 7) == bytes

  // With another byte, the encoder adds levels of two bits, a gap of 1, and level 1.
  corrected = with_checksum(book, [0x07, 0x01, 0b110_00010, 0b010_011_01, 0b1_00_010_01, 0b01_1])
  expect encoded(book, [1, 6, 3, 2], 8) == corrected
  expect decode(book, corrected) == [1, 6, 3, 2]
}

fn from_hex(digits: Str) -> List<u8> { codec.from_hex(digits) else panic("it isn't hex") }

// An earlier release wrote these. Today's encoder writes other bytes for the same days.
test "a saved codebook still loads, and messages that were already sent decode as they did" {
  one_period = Codebook(1, Tariff([0; 6]), [[1, 5, 1, 5, 10, 10]])
  expect decode(one_period, from_hex("01008abb451f65c4b40fac76"))
    == [409, 972, 103, 516, 1000, 1500]

  saved = from_hex("4d44433201000a000100000000010101010101010a0a0105050a050a01057f8d")
  expect decode(Codebook.from_bytes(saved), from_hex("01008abb893e6960d13403b1f70f1ab89c"))
    == [100, 100, 10, 0, 495, 996, 47, 201, 111, 1500]
}

// This is the small codebook, and the small day's message, with the checksum's low byte first.
test "what was written in the first format is refused" {
  saved = concat(["MDC1", [1, 0, 4, 0, 1, 0], [0, 0, 1, 1], [1, 1, 1, 1], [0x2c, 0x06]])
  expect Codebook.from_bytes(saved) fails :damaged
  bytes: List<u8> = [0x01, 0x00, 0x88, 0x65, 0xc8, 0x20, 0x63, 0x09, 0x5c, 0xa9]
  expect decode(small_book(), bytes) fails :damaged
}

test "a message in the format with no list of breaks is refused, though its codebook still loads" {
  saved = concat(["MDC2", [1, 0, 4, 0, 1, 0], [0, 0, 1, 1], [1, 1, 1, 1], [0xe5, 0x09]])
  bytes: List<u8> = [0x01, 0x00, 0x88, 0x65, 0xc8, 0x20, 0x63, 0x09, 0x06, 0x41]
  expect checksum.is_sealed(bytes, earlier: small_book().fingerprint)
  expect Codebook.from_bytes(saved) == small_book()
  expect decode(small_book(), bytes) fails :damaged
}
