// Messages and saved codebooks that are refused: for another version, damaged, padded or forged.

import meterday {
  Codebook, Tariff, decode, decode_blocks, decode_report, smallest_buffer, version_of,
}
import meterday/households
import ../src/helpers { flat_book, marks_of }
import ./checks { encoded, with_checksum, with_flips }
import ./samples {
  household_book, random_marks, simple_book_and_day, small_book, small_day, three_rates,
  two_rate_book, two_rate_day, zeroed_in_breaks,
}

fn expect_refused(book: Codebook, damaged: [u8]) {
  version = version_of(damaged) else panic("the damage leaves its size as it was")
  if version == book.version {
    expect decode(book, damaged) fails :damaged
  } else {
    expect decode(book, damaged) fails :other_version(version)
  }
}

fn expect_padding_is_refused(book: Codebook, bytes: [u8]) {
  for fill in [u8(0x00), 0xff] {
    for count in 1..=64 {
      expect decode(book, bytes + List.filled(count, fill)) fails :damaged
    }
  }
}

test "a message built with another codebook version is refused" (ours: u16, theirs: u16) {
  bytes = encoded(flat_book(three_rates(), version: theirs), [7; 96], 48)
  expect version_of(bytes) == theirs
  if ours != theirs {
    expect decode(flat_book(three_rates(), version: ours), bytes) fails :other_version(theirs)
  }
}

test "two bytes are enough to name a version, but not to be a message" {
  expect version_of([]) is none and version_of([7]) is none
  expect version_of([7, 1]) == 263
  expect decode(flat_book(Tariff([0; 4])), [7, 1]) fails :other_version(263)
  expect decode(flat_book(Tariff([0; 4]), version: 263), [7, 1]) fails :damaged
}

test "a message is refused if its version was reused for another tariff" {
  bytes = encoded(flat_book(Tariff([0, 0, 1, 1])), [1, 2, 3, 4], 48)
  expect decode(flat_book(Tariff([1, 1, 0, 0])), bytes) fails :damaged
}

test "a message that was cut short, padded or had a bit flipped is refused" {
  book = flat_book(three_rates())
  bytes = encoded(book, households.days(1, 1, 1)[0], 48)
  for size in 0..bytes.size { expect decode(book, bytes[..size]) fails :damaged }
  expect decode(book, bytes + [0]) fails :damaged
  for bit in 0..8 * bytes.size {
    var flipped = copy bytes
    flipped[bit / 8] ^= u8(1) << (bit % 8)
    expect decode(book, flipped) fails :damaged | :other_version(_)
  }
}

test "a message is refused if it's damaged on both sides of where its checksum begins" {
  book = small_book()
  bytes = encoded(book, small_day, 10)
  expect bytes.size == 10 and smallest_buffer(book, 300) == 10
  expect decode(book, bytes) == [100, 300, 150, 150]
  expect decode(book, with_flips(bytes, bytes.size - 3, 0x89a1)) fails :damaged
}

test "a small message is refused after every change to two neighbouring bytes" {
  book = small_book()
  bytes = encoded(book, small_day, 10)
  for at in 0..bytes.size - 1 {
    for flips in 1..=0xffff { expect_refused(book, with_flips(bytes, at, u16(flips))) }
  }
}

test "a saved codebook is refused if it's damaged on both sides of where its checksum begins" {
  bytes = small_book().to_bytes()
  expect bytes.size == 20 and Codebook.from_bytes(bytes) == small_book()
  expect Codebook.from_bytes(with_flips(bytes, bytes.size - 3, 0x89a1)) fails :damaged
}

test "a small saved codebook is refused after every change to two neighbouring bytes" {
  bytes = small_book().to_bytes()
  for at in 0..bytes.size - 1 {
    for flips in 1..=0xffff {
      expect Codebook.from_bytes(with_flips(bytes, at, u16(flips))) fails :damaged
    }
  }
}

test "two bytes of 0xff after a message aren't taken for more corrections" {
  book = two_rate_book()
  bytes = encoded(book, two_rate_day, 10)
  expect decode(book, bytes) == [107, 106, 107, 110, 110, 290]
  expect decode(book, bytes + [0xff, 0xff]) fails :damaged
}

test "a small message is refused with 1 to 64 bytes of 0x00 or of 0xff after it" {
  expect_padding_is_refused(small_book(), encoded(small_book(), small_day, 10))
  expect_padding_is_refused(two_rate_book(), encoded(two_rate_book(), two_rate_day, 10))
}

test "households' messages are refused with 1 to 64 bytes of 0x00 or of 0xff after them" {
  book = household_book()
  for day in households.days(1, 600, 5) { expect_padding_is_refused(book, encoded(book, day, 18)) }
}

test "a message with breaks is refused if it's damaged, padded or for another version" {
  book = two_rate_book()
  bytes = encoded(book, [90, 0, 0, 0, 0, 70], 32, marks_of(".xxx?."))
  expect_padding_is_refused(book, bytes)
  expect decode_report(flat_book(book.tariff, version: 2), bytes) fails :other_version(1)
  for at in 0..bytes.size - 1 {
    for flips in 1..=0xffff { expect_refused(book, with_flips(bytes, at, u16(flips))) }
  }
}

test "a forged message is refused if no day could have its totals" {
  book = flat_book(Tariff([0, 0, 0, 1]))

  // As in the worked message, but the first total is 5, which is less than the peak, and then 13.
  expect decode(book, with_checksum(book, [
    1, 0, 0b110_00010, 0b101_011_01, 0b010_00,
  ])) fails :damaged
  expect decode(book, with_checksum(book, [
    1, 0, 0b110_00010, 0b101_011_01, 0b010_01,
  ])) fails :damaged
}

fn expect_decoders_agree(book: Codebook, bytes: [u8]) {
  readings = decode(book, bytes) catch e {
    match e {
      :other_version(version) => expect decode_blocks(book, bytes, 1) fails :other_version(version)
      :damaged => expect decode_blocks(book, bytes, 1) fails :damaged
    }

    _ = decode_report(book, bytes) catch other {
      expect other == e
      return
    }

    panic("only `decode` refused it")
  }

  expect decode_report(book, bytes).readings == readings
  expect decode_blocks(book, bytes, 1).map(each => u32(each.energy)) == readings
}

// Only a right checksum gets changed bytes as far as the fields and the totals.
test "all ways of decoding agree on any message, however it was damaged or forged" (
  seed: Int,
  flips: List<u16>,
) {
  (book, usual) = simple_book_and_day(seed)
  marks = random_marks(seed, usual.size)
  bytes = encoded(book, zeroed_in_breaks(usual, marks), 14, marks)
  for flip in flips {
    var damaged = copy bytes
    damaged[Int(flip) / 8 % bytes.size] ^= u8(1) << (flip % 8)
    expect_decoders_agree(book, damaged)
    for end in 0..bytes.size {
      expect_decoders_agree(book, with_checksum(book, damaged[..end]))
    }
  }
}
