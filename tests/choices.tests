// Which shape the encoder sends, and which intervals it corrects. Spikes are in spikes.tests.

import meterday { Codebook, Tariff, decode, max_periods, max_shapes, smallest_buffer }
import random
import meterday/households
import ../src/plain { plain_choices }
import ./checks {
  buffer_with_spare, encoded, expect_best_choices, expect_each_correction_is_needed,
}
import ./samples {
  Slots, book_and_day, household_book, scaled, simple_book_and_day, three_rates, top,
}

test "a day that has one of the shapes comes back exactly" {
  book = Codebook(1, Tariff([0, 0, 0, 1, 1]), [[1, 1, 1, 1, 1], [9, 1, 2, 3, 1], [1, 2, 1, 1, 3]])
  expect decode(book, encoded(book, [900, 7, 14, 60, 20], 12)) == [900, 7, 14, 60, 20]
}

test "each shape of a full codebook can be sent, and brings its day back exactly" {
  var rng = random.new(1)
  shapes = List.filled_by(max_shapes, _ => List.filled_by(96, _ => u8(rng.between(1, 255))))
  book = Codebook(1, three_rates(), shapes)
  for number, shape in shapes {
    day = shape.map(weight => 3 * u32(weight))
    bytes = encoded(book, day, 32)
    expect plain_choices(book.tariff, max_shapes, bytes).shape == number
    expect decode(book, bytes) == day
  }
}

test "a day that has one of the shapes gets no corrections, however much room there is" (
  slots: Slots,
  scales: [u16; max_periods],
) {
  (book, _) = book_and_day(slots)
  for shape in book.shapes() {
    day = scaled(book.tariff, shape, scales)
    bytes = encoded(book, day, 2000)
    expect plain_choices(book.tariff, book.shape_count, bytes).corrected.is_empty()
    expect decode(book, bytes) == day
  }
}

test "with room enough, any day comes back exactly" (slots: Slots) {
  (book, day) = book_and_day(slots)
  expect decode(book, encoded(book, day, smallest_buffer(book, top) + 5 * day.size)) == day
}

test "a household's message has the closest shape, and no room for another correction" (seed: Int) {
  book = household_book()
  day = households.days(seed, 1, 1)[0]
  for size in [18, 24, 32, 48, 64, 128] { expect_best_choices(book, day, size) }
}

test "any day's message has the closest shape, and no room for another correction" (
  slots: Slots,
  spare: u8,
) {
  (book, day) = book_and_day(slots)
  expect_best_choices(book, day, buffer_with_spare(book, day, spare))
}

test "a simple day's message has the closest shape, and no room for another correction" (
  seed: Int,
) {
  (book, day) = simple_book_and_day(seed)
  for spare in 0..6 {
    expect_best_choices(book, day, buffer_with_spare(book, day, spare))
  }
}

test "a tie goes to the first shape, even if a later one was closer before the corrections" {
  book = Codebook(1, Tariff([0; 3]), [[2, 1, 1], [1, 1, 1]])
  expect_best_choices(book, [0, 1, 1], smallest_buffer(book, 1))
}

test "room that's left is spent on what a newly chosen shape misses" {
  book = Codebook(1, Tariff([0; 5]), [[2, 2, 1, 1, 1], [2, 1, 2, 2, 1]])
  expect_best_choices(book, [2, 2, 4, 4, 0], 8)
}

test "a household's message corrects only what its shape misses" (seed: Int) {
  book = household_book()
  day = households.days(seed, 1, 1)[0]
  for size in [18, 24, 32, 48, 64, 128] {
    expect_each_correction_is_needed(book, day, encoded(book, day, size))
  }
}

// The seeds are fixed because about one in 150,000 gives a day on which this rule has to give way
// to those on the closest shape and a full message, as NOTES.md says.
test "a simple day's message corrects only what its shape misses" {
  for seed in 0..500 {
    (book, day) = simple_book_and_day(seed)
    for spare in 0..6 {
      expect_each_correction_is_needed(
        book,
        day,
        encoded(book, day, buffer_with_spare(book, day, spare)),
      )
    }
  }
}

test "the closest shape and a full message win, if taking corrections back goes in circles" {
  (book, day) = simple_book_and_day(each(220_196, 1_237_174))
  for spare in 0..6 {
    expect_best_choices(book, day, buffer_with_spare(book, day, spare))
  }
}
