// Days with breaks, and what `decode_report` says of each reading.

import meterday {
  Certainty, Codebook, Mark, Report, Tariff, decode, decode_report, max_intervals, max_periods,
  smallest_buffer,
}
import random
import meterday/households
import ../src/helpers { marks_of }
import ../src/plain { plain_bounds, plain_breaks, plain_choices, plain_listed }
import ./checks {
  buffer_with_spare, encoded, expect_best_choices_in, expect_each_correction_is_needed,
  expect_totals_and_peak, reported,
}
import ./samples {
  Slots, book_and_day, household_book, largest_book, largest_day, quarter_hour_book, random_marks,
  scaled, simple_book_and_day, small_book, small_day, top, two_rate_book, zeroed_in_breaks,
}

fn expect_report(told: Report, readings: [u32], certainties: [Certainty]) {
  expect told.readings == readings and told.certainties == certainties
  expect not told.are_breaks_left_out
}

test "a day with no marks has bounds too" {
  book = small_book()
  bytes = encoded(book, small_day, 10)
  rough = Certainty.estimated(100, 200)
  expect_report(decode_report(book, bytes), [100, 300, 150, 150], [:exact, :exact, rough, rough])
  expect encoded(book, small_day, 10, marks_of("....")) == bytes
}

test "a power cut gets no share of its period's total" {
  book = two_rate_book()
  day: [u32; 6] = [100, 0, 100, 50, 300, 50]
  told = reported(book, day, ".x....", each(smallest_buffer(book, 300, 1), 32))
  rough = Certainty.estimated(0, 100)
  expect_report(told, day, [:exact, :no_supply, :exact, rough, :exact, rough])
}

test "a break may cross periods, and be next to one of the other kind" {
  book = two_rate_book()
  day: [u32; 6] = [90, 0, 0, 0, 0, 70]
  told = reported(book, day, ".xxx?.", smallest_buffer(book, 90, 2))
  expect_report(told, day, [:exact, :no_supply, :no_supply, :no_supply, :not_measured, :exact])
}

test "a day that wasn't measured is told apart from one with no use" {
  book = two_rate_book()
  size = smallest_buffer(book, 0, 1)
  expect_report(reported(book, [0; 6], "??????", size), [0; 6], [:not_measured; 6])
  expect_report(decode_report(book, encoded(book, [0; 6], size)), [0; 6], [:exact; 6])
}

test "a break doesn't count towards the closest shape" {
  book = Codebook(1, Tariff([0; 6]), [[1, 1, 20, 20, 20, 50], [200, 200, 10, 20, 30, 50]])
  day: [u32; 6] = [0, 0, 10, 20, 30, 400]
  bytes = encoded(book, day, smallest_buffer(book, 400, 1), marks_of("xx...."))
  sent = plain_choices(book.tariff, 2, bytes)
  expect sent.shape == 1 and sent.corrected.is_empty()

  rough = Certainty.estimated(0, 30)
  expect_report(decode_report(book, bytes), day, [
    :no_supply,
    :no_supply,
    rough,
    rough,
    rough,
    :exact,
  ])
}

test "a day of 48 breaks is sent with room for none, or for all" {
  book = quarter_hour_book()
  day = List.filled_by(96, at => u32(if at % 2 == 0 { 200 } else { 0 }))
  marks = ".x".repeat(48)
  short = reported(book, day, marks, smallest_buffer(book, 200, 0))
  expect book.tariff.total(short.readings, 0) == 9600 and short.are_breaks_left_out
  expect short.readings[0] == 200 and short.readings.max() == 200

  certainties = List.filled_by(96, at => if at % 2 == 0 { Certainty.exact } else { :no_supply })
  expect_report(reported(book, day, marks, smallest_buffer(book, 200, 48)), day, certainties)
}

test "each two bytes more list the longest break that's left, and the earliest on a tie" {
  book = quarter_hour_book()
  in_order = [(40, 51, Mark.no_supply), (70, 81, :not_measured), (10, 11, :no_supply)]
  var stages = [List.filled(96, Mark.measured); 4]
  for place, (first, last, mark) in in_order {
    for edit stage in stages[place + 1..] {
      for at in first..=last { stage[at] = mark }
    }
  }

  day = zeroed_in_breaks([100; 96], stages[3])
  for size in smallest_buffer(book, 100, 0)..=smallest_buffer(book, 100, 3) {
    told = decode_report(book, encoded(book, day, size, stages[3]))
    count = (size - smallest_buffer(book, 100, 0)) / 2
    listed = told.certainties.map(certainty => match certainty {
      :no_supply => Mark.no_supply
      :not_measured => :not_measured
      :exact | :estimated(_, _) => :measured
    })

    expect listed == stages[count] and size >= smallest_buffer(book, 100, count)
    expect size < smallest_buffer(book, 100, count + 1)
    expect book.tariff.total(told.readings, 0) == 7000 and told.are_breaks_left_out == (count < 3)
  }
}

test "a day that's marked all measured has the same message as with no marks" (
  slots: Slots,
  spare: u8,
) {
  (book, day) = book_and_day(slots)
  size = buffer_with_spare(book, day, spare)
  expect encoded(book, day, size, List.filled(day.size, Mark.measured)) == encoded(book, day, size)
}

test "a day that has one of the shapes outside its breaks gets no corrections" (
  slots: Slots,
  scales: [u16; max_periods],
  seed: Int,
) {
  (book, _) = book_and_day(slots)
  marks = random_marks(seed, slots.size)
  for shape in book.shapes() {
    usual = scaled(book.tariff, shape, scales)
    day = zeroed_in_breaks(usual, marks)
    bytes = encoded(book, day, 2000, marks)
    expect plain_choices(book.tariff, book.shape_count, bytes).corrected.is_empty()
    expect decode(book, bytes) == day
  }
}

test "a simple day with breaks has only what its shape misses corrected" {
  for seed in 0..500 {
    (book, usual) = simple_book_and_day(seed)
    marks = random_marks(seed, usual.size)
    day = zeroed_in_breaks(usual, marks)
    for spare in 0..8 {
      bytes = encoded(book, day, buffer_with_spare(book, day, spare), marks)
      expect_each_correction_is_needed(book, day, bytes)
    }
  }
}

// Sends a day, and compares its listed breaks, its choices and its report with the plain versions.
fn expect_breaks_are_sent(book: Codebook, readings: [u32], marks: [Mark], buffer_size: Size) {
  bytes = encoded(book, readings, buffer_size, marks)
  decoded = decode(book, bytes)
  expect_totals_and_peak(book, readings, decoded)
  expect_best_choices_in(bytes, book, readings, buffer_size)

  sent = plain_choices(book.tariff, book.shape_count, bytes)
  count = plain_breaks(sent.listed).size
  expect sent.listed == plain_listed(marks, count)
  expect decoded == zeroed_in_breaks(decoded, sent.listed)
  expect sent.corrected.all(at => sent.listed[at] == :measured)

  // A break is only left out for lack of room.
  peak = readings.max() else panic("no day is empty")
  expect buffer_size >= smallest_buffer(book, peak, count)
  expect sent.listed == marks or buffer_size < smallest_buffer(book, peak, count + 1)

  told = decode_report(book, bytes)
  expect told.readings == decoded and told.certainties.size == readings.size
  expect told.are_breaks_left_out == (sent.listed != marks)
  for at, (low, high) in plain_bounds(book.tariff, readings, sent) {
    expect low <= readings[at] <= high and low <= decoded[at] <= high
    expect told.certainties[at] == match sent.listed[at] {
      :no_supply => Certainty.no_supply
      :not_measured => :not_measured
      :measured => if low == high { :exact } else { :estimated(u32(low), u32(high)) }
    }
  }
}

test "any day with any breaks is sent, with any codebook and buffer" (
  slots: Slots,
  seed: Int,
  spare: u8,
) {
  (book, usual) = book_and_day(slots)
  marks = random_marks(seed, usual.size)
  day = zeroed_in_breaks(usual, marks)
  for extra in [0, spare % 16, spare] {
    expect_breaks_are_sent(book, day, marks, buffer_with_spare(book, day, extra))
  }
}

test "a household's day with breaks is sent" (seed: Int) {
  marks = random_marks(seed, 96)
  day = zeroed_in_breaks(households.days(seed, 1, 1)[0], marks)
  for size in [17, 19, 32, 64] { expect_breaks_are_sent(household_book(), day, marks, size) }
}

test "a simple day with breaks is sent" (seed: Int) {
  (book, usual) = simple_book_and_day(seed)
  marks = random_marks(seed, usual.size)
  day = zeroed_in_breaks(usual, marks)
  for spare in 0..8 {
    expect_breaks_are_sent(book, day, marks, buffer_with_spare(book, day, spare))
  }
}

test "the largest codebook and day are sent with any number of breaks" {
  set_time_limit(120s)
  var rng = random.new(1)
  book = largest_book(each(1, max_periods), edit rng)
  marks = marks_of(each("x?", ".x", "..?", "xxx?.", "?").repeat(max_intervals)[..max_intervals])
  usual = largest_day(edit rng)
  for count in [0, 1, 150, max_intervals] {
    size = smallest_buffer(book, top, count)
    expect_breaks_are_sent(book, zeroed_in_breaks(usual, marks), marks, size)
  }
}
