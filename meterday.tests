// Every day keeps its totals and its peak. The package's other subjects each have a file in tests/.

import random
import ./households
import ./src/helpers { flat_book }
import ./tests/checks { buffer_with_spare, expect_promises_kept }
import ./tests/samples { Slots, book_and_day, largest_book, largest_day, three_rates, top }

test "made-up households keep their totals and peaks" {
  book = flat_book(three_rates())
  buffer_size = each(18, 24, 48)
  for day in households.days(1, 20, 2) { expect_promises_kept(book, day, buffer_size) }
}

test "any day keeps its totals and peak, with any codebook and buffer" (slots: Slots, spare: u8) {
  (book, day) = book_and_day(slots)
  expect_promises_kept(book, day, buffer_with_spare(book, day, spare))
}

test "odd days keep their totals and peaks" {
  size = each(1, 2, 92, 100, max_intervals)
  book = flat_book(Tariff(List.filled_by(size, at => u8(at % max_periods))))
  days = [
    List.filled(size, u32(0)),
    List.filled(size, top),
    List.filled_by(size, at => if at == size - 1 { top } else { top - 1 }),
    List.filled_by(size, at => if at == size / 2 { top } else { u32(at % 3) }),
    List.filled_by(size, at => u32(at % 2) * top),
  ]
  spare = each(0, 9, 2000)
  for day in days {
    expect_promises_kept(book, day, smallest_buffer(book, top) + spare)
  }
}

test "the largest codebook and day keep their totals and peak, at every size of buffer" {
  set_time_limit(120s)
  var rng = random.new(1)
  book = largest_book(each(1, max_periods), edit rng)
  day = largest_day(edit rng)
  for size in smallest_buffer(book, top)..1500 by 67 { expect_promises_kept(book, day, size) }
}
