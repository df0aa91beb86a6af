import random
import ./households
import ./src/helpers { flat_book, marks_of }
import ./tests/checks { buffer_with_spare, encoded, expect_promises_kept }
import ./tests/samples {
  Slots, book_and_day, largest_book, largest_day, small_book, small_day, three_rates, top,
  two_rate_book,
}

test "made-up households keep their totals and peaks" {
  book = flat_book(three_rates())
  buffer_size = each(18, 24, 48)
  for day in households.days(1, 20, 2) { expect_promises_kept(book, day, buffer_size) }
}

test "any day keeps its totals and peak, with any codebook and buffer" (slots: Slots, spare: u8) {
  (book, day) = book_and_day(slots)
  expect_promises_kept(book, day, buffer_with_spare(book, day, spare))
}

test "odd days keep their totals and peaks" {
  size = each(1, 2, 92, 100, max_intervals)
  book = flat_book(Tariff(List.filled_by(size, at => u8(at % max_periods))))
  days = [
    List.filled(size, u32(0)),
    List.filled(size, top),
    List.filled_by(size, at => if at == size - 1 { top } else { top - 1 }),
    List.filled_by(size, at => if at == size / 2 { top } else { u32(at % 3) }),
    List.filled_by(size, at => u32(at % 2) * top),
  ]
  spare = each(0, 9, 2000)
  for day in days {
    expect_promises_kept(book, day, smallest_buffer(book, top) + spare)
  }
}

test "the largest codebook and day keep their totals and peak, at every size of buffer" {
  set_time_limit(120s)
  var rng = random.new(1)
  book = largest_book(each(1, max_periods), edit rng)
  day = largest_day(edit rng)
  for size in smallest_buffer(book, top)..1500 by 67 { expect_promises_kept(book, day, size) }
}

test "a buffer that will do for a peak will do for any lower one" (a: u32, b: u32) {
  book = flat_book(three_rates())
  expect smallest_buffer(book, min(a, b)) <= smallest_buffer(book, max(a, b))
}

// Firmware has no heap, so it makes its codebook when it's built.
const installed = Codebook.from_bytes(flat_book(three_rates(), version: 7).to_bytes())

test "a codebook can be a constant" {
  expect_promises_kept(installed, households.days(1, 1, 1)[0], 32)
}

test "a day that can't be encoded says what it needs" {
  book = flat_book(three_rates())
  var buffer = [u8(0); 14]
  expect encode(book, [1; 95], edit buffer) fails :wrong_reading_count(96)
  expect encode(book, [2000; 96], edit buffer) fails :buffer_too_small(15)
}

test "a learned codebook has the version and the tariff that it was given" (version: u16) {
  tariff = Tariff([0, 1, 1, 0])
  book = learn(version, tariff, [[1, 2, 3, 4]], 32, shape_count: 2, rounds: 1)
  expect book.version == version and book.tariff == tariff
}

// Returns the watt-hours that end up in a wrong interval, for each 1,000 that were used.
fn misplaced(book: Codebook, days: [List<u32>], buffer_size: Size) -> Int {
  var wrong = 0, used = 0
  for day in days {
    for at, reading in decode(book, encoded(book, day, buffer_size)) {
      wrong += max(Int(reading) - day[at], 0)
      used += reading
    }
  }

  1000 * wrong / used
}

test "learned shapes and more bytes both give better curves, for households it hasn't seen" {
  book = learn(1, three_rates(), households.days(1, 300, 1), 24, shape_count: 16, rounds: 8)
  unseen = households.days(2, 60, 1)
  for day in unseen { expect_promises_kept(book, day, 24) }

  learned = [18, 24, 36, 48].map(size => misplaced(book, unseen, size))
  flat = misplaced(flat_book(three_rates()), unseen, 24)
  expect learned[1] < flat * 4 / 5
  for at in 1..learned.size { expect learned[at] < learned[at - 1] * 3 / 4 }
  expect learned[3] < 25
}

test "a break takes two bytes of a household's buffer, and no day has more than 96" {
  tariff = Tariff(List.filled_by(96, at => u8(at / 33)))
  book = Codebook(1, tariff, List.filled(64, List.filled(96, u8(1))))
  for count in 0..=96 { expect smallest_buffer(book, 4000, count) == 17 + 2 * count }
  expect smallest_buffer(book, 4000, 1 << 56) == 17 + 2 * 96
}

test "with four periods, 17 bytes is only enough up to 1,365 Wh" {
  tariff = Tariff(List.filled_by(96, at => u8(at / 24)))
  book = Codebook(1, tariff, List.filled(64, List.filled(96, u8(1))))
  expect smallest_buffer(book, 1365) == 17 and smallest_buffer(book, 1366) == 18

  var buffer = [u8(0); 17]
  expect encode(book, [1365; 96], edit buffer) == 17
  expect encode(book, [1366; 96], edit buffer) fails :buffer_too_small(18)
}

test "a day that can't be encoded with its marks says why, and writes nothing" {
  book = two_rate_book()
  var buffer = [u8(0xa5); 32]
  wrong: [u32; 6] = [100, 5, 100, 7, 300, 50]
  day: [u32; 6] = [100, 0, 100, 50, 300, 50]
  expect encode_marked(book, wrong, marks_of(".x.?.."), edit buffer) fails :reading_in_break(1)
  expect encode_marked(book, wrong, marks_of("...?.."), edit buffer[..1]) fails :reading_in_break(3)
  expect encode_marked(book, day, marks_of(".x..."), edit buffer) fails :wrong_mark_count(6)
  expect encode_marked(book, day, marks_of(".x....."), edit buffer) fails :wrong_mark_count(6)
  expect encode_marked(book, day, [], edit buffer) fails :wrong_mark_count(6)
  expect encode_marked(book, day[..5], marks_of(".x..."), edit buffer) fails :wrong_reading_count(6)
  expect encode_marked(book, day, marks_of(".x...."), edit buffer[..9]) fails :buffer_too_small(10)
  expect buffer == [0xa5; 32]
}

// This would no longer compile if `encode` had gained a way to fail.
test "a caller from before there were marks still handles every failure of encode" {
  book = small_book()
  var buffer = [u8(0); 1]
  needed = encode(book, small_day, edit buffer) catch e {
    match e {
      :wrong_reading_count(_) => 0
      :buffer_too_small(size) => size
    }
  }

  expect needed == 10
}

// This would no longer compile if `decode` had gained a way to fail.
test "a caller from before there were blocks still handles every failure of decode" {
  book = small_book()
  readings: List<u32> = decode(book, []) catch e {
    match e {
      :other_version(_) => [1]
      :damaged => [2]
    }
  }

  expect readings == [2]
}
