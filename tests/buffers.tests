// How large a buffer a day needs, and which days the encoder refuses.

import meterday { Codebook, Tariff, encode, encode_marked, smallest_buffer }
import ../src/helpers { flat_book, marks_of }
import ./samples { three_rates, two_rate_book }

test "a buffer that will do for a peak will do for any lower one" (a: u32, b: u32) {
  book = flat_book(three_rates())
  expect smallest_buffer(book, min(a, b)) <= smallest_buffer(book, max(a, b))
}

test "a break takes two bytes of a household's buffer, and no day has more than 96" {
  tariff = Tariff(List.filled_by(96, at => u8(at / 33)))
  book = Codebook(1, tariff, List.filled(64, List.filled(96, u8(1))))
  for count in 0..=96 { expect smallest_buffer(book, 4000, count) == 17 + 2 * count }
  expect smallest_buffer(book, 4000, 1 << 56) == 17 + 2 * 96
}

test "with four periods, 17 bytes is only enough up to 1,365 Wh" {
  tariff = Tariff(List.filled_by(96, at => u8(at / 24)))
  book = Codebook(1, tariff, List.filled(64, List.filled(96, u8(1))))
  expect smallest_buffer(book, 1365) == 17 and smallest_buffer(book, 1366) == 18

  var buffer = [u8(0); 17]
  expect encode(book, [1365; 96], edit buffer) == 17
  expect encode(book, [1366; 96], edit buffer) fails :buffer_too_small(18)
}

test "a day that can't be encoded says what it needs" {
  book = flat_book(three_rates())
  var buffer = [u8(0); 14]
  expect encode(book, [1; 95], edit buffer) fails :wrong_reading_count(96)
  expect encode(book, [2000; 96], edit buffer) fails :buffer_too_small(15)
}

test "a day that can't be encoded with its marks says why, and writes nothing" {
  book = two_rate_book()
  var buffer = [u8(0xa5); 32]
  wrong: [u32; 6] = [100, 5, 100, 7, 300, 50]
  day: [u32; 6] = [100, 0, 100, 50, 300, 50]
  expect encode_marked(book, wrong, marks_of(".x.?.."), edit buffer) fails :reading_in_break(1)
  expect encode_marked(book, wrong, marks_of("...?.."), edit buffer[..1]) fails :reading_in_break(3)
  expect encode_marked(book, day, marks_of(".x..."), edit buffer) fails :wrong_mark_count(6)
  expect encode_marked(book, day, marks_of(".x....."), edit buffer) fails :wrong_mark_count(6)
  expect encode_marked(book, day, [], edit buffer) fails :wrong_mark_count(6)
  expect encode_marked(book, day[..5], marks_of(".x..."), edit buffer) fails :wrong_reading_count(6)
  expect encode_marked(book, day, marks_of(".x...."), edit buffer[..9]) fails :buffer_too_small(10)
  expect buffer == [0xa5; 32]
}
