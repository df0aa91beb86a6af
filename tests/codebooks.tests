// Learning a codebook, and putting one in firmware. Saving one is in src/codebook.tests.

import meterday { Codebook, Tariff, decode, learn }
import meterday/households
import ../src/helpers { flat_book }
import ./checks { encoded, expect_promises_kept }
import ./samples { three_rates }

test "a learned codebook has the version and the tariff that it was given" (version: u16) {
  tariff = Tariff([0, 1, 1, 0])
  book = learn(version, tariff, [[1, 2, 3, 4]], 32, shape_count: 2, rounds: 1)
  expect book.version == version and book.tariff == tariff
}

test "a learned shape is scaled to 255 in each period, and is flat in one with no use" {
  tariff = Tariff([0, 0, 0, 1, 1, 1])
  book = learn(1, tariff, [[0, 0, 0, 400, 100, 0]], 32, shape_count: 1, rounds: 0)
  expect book.shapes() == [[255, 255, 255, 255, 64, 1]]
}

// Returns the watt-hours that end up in a wrong interval, for each 1,000 that were used.
fn misplaced(book: Codebook, days: [List<u32>], buffer_size: Size) -> Int {
  var wrong = 0, used = 0
  for day in days {
    for at, reading in decode(book, encoded(book, day, buffer_size)) {
      wrong += max(Int(reading) - day[at], 0)
      used += reading
    }
  }

  1000 * wrong / used
}

test "learned shapes and more bytes both give better curves, for households it hasn't seen" {
  book = learn(1, three_rates(), households.days(1, 300, 1), 24, shape_count: 16, rounds: 8)
  unseen = households.days(2, 60, 1)
  for day in unseen { expect_promises_kept(book, day, 24) }

  learned = [18, 24, 36, 48].map(size => misplaced(book, unseen, size))
  flat = misplaced(flat_book(three_rates()), unseen, 24)
  expect learned[1] < flat * 4 / 5
  for at in 1..learned.size { expect learned[at] < learned[at - 1] * 3 / 4 }
  expect learned[3] < 25
}

// Firmware has no heap, so it makes its codebook when it's built.
const installed = Codebook.from_bytes(flat_book(three_rates(), version: 7).to_bytes())

test "a codebook can be a constant" {
  expect_promises_kept(installed, households.days(1, 1, 1)[0], 32)
}
