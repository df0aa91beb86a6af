// What `decode_blocks` gives, and which sizes of block it refuses.

import meterday {
  Block, Certainty, Codebook, Coverage, Interval, Mark, Period, Report, Tariff, Total, decode,
  decode_blocks, decode_report, encode_marked, max_intervals, max_periods, smallest_buffer,
}
import random
import meterday/households
import ../src/helpers { flat_book, marks_of }
import ../src/plain { plain_bounds, plain_choices, plain_coverage, plain_sum_bounds }
import ./checks { buffer_with_spare, encoded, reported, with_flips }
import ./samples {
  Slot, Slots, book_and_day, household_book, largest_day, quarter_hour_book, random_marks,
  small_book, small_day, three_rates, top, two_rate_book, two_rate_day, zeroed_in_breaks,
}

fn block(
  period: Period,
  energy: Total,
  low: Total,
  high: Total,
  coverage: Coverage = :measured,
) -> Block {
  Block { period, energy, low, high, coverage }
}

fn exactly(period: Period, energy: Total, coverage: Coverage = :measured) -> Block {
  block(period, energy, energy, energy, coverage)
}

fn blocks_of(book: Codebook, day: [u32], marks: Str, buffer_size: Size, size: Size) -> List<Block> {
  decode_blocks(book, encoded(book, day, buffer_size, marks_of(marks)), size)
}

fn rising_book(version: u16) -> Codebook {
  Codebook(version, Tariff([0; 6]), [[1, 1, 10, 20, 30, 50]])
}

fn rising_message() -> List<u8> {
  encoded(rising_book(1), [0, 0, 10, 20, 30, 400], 32, marks_of("xx...."))
}

test "a block that's a whole period is exact, even if its readings aren't" {
  book = small_book()
  bytes = encoded(book, small_day, 10)
  expect decode_blocks(book, bytes, 2) == [exactly(0, 400), exactly(1, 300)]

  rough = block(1, 150, 100, 200)
  expect decode_blocks(book, bytes, 1) == [exactly(0, 100), exactly(0, 300), rough, rough]
}

test "a listed break counts as 0 in its block" {
  book = two_rate_book()
  bytes = encoded(book, [100, 0, 100, 50, 300, 50], 32, marks_of(".x...."))
  expect decode_blocks(book, bytes, 3) == [exactly(0, 200), exactly(1, 400)]
}

test "a block's bounds are narrowed by its period's total" {
  book = rising_book(1)
  bytes = rising_message()
  expect decode_blocks(book, bytes, 2)
    == [exactly(0, 0), block(0, 30, 30, 60), block(0, 430, 400, 430)]
  expect decode_blocks(book, bytes, 3) == [block(0, 10, 0, 30), block(0, 450, 430, 460)]
  expect decode_blocks(book, bytes, 6) == [exactly(0, 460)]
}

test "after a tied peak, only later readings and blocks may reach it" {
  book = flat_book(Tariff([0; 4]))
  bytes = encoded(book, [80, 90, 85, 90], 8)
  expect decode(book, bytes) == [85, 90, 85, 85]
  expect decode_report(book, bytes).certainties
    == [:estimated(75, 89), :exact, :estimated(76, 90), :estimated(76, 90)]
  expect decode_blocks(book, bytes, 2) == [block(0, 175, 165, 179), block(0, 170, 166, 180)]
}

test "each hour is priced in its own period" {
  book = flat_book(three_rates())
  hours = List.filled_by(24, hour => match hour {
    0..=6 | 23 => exactly(0, 400)
    16..=19 => exactly(2, 400)
    else => exactly(1, 400)
  })

  expect decode_blocks(book, encoded(book, [100; 96], 32), 4) == hours
}

test "the day that the clocks go back has 25 hours, and a break may be in two of them" {
  book = flat_book(Tariff(List.filled_by(100, at => u8(at >= 32))))
  marks = marks_of(".".repeat(31) + "??" + ".".repeat(67))
  bytes = encoded(book, zeroed_in_breaks([100; 100], marks), 32, marks)
  expect bytes.size == 13
  expect decode_blocks(book, bytes, 4) == List.filled_by(25, hour => match hour {
    0..=6 => exactly(0, 400)
    7 => exactly(0, 300, :incomplete)
    8 => exactly(1, 300, :incomplete)
    else => exactly(1, 400)
  })
}

test "hours that weren't measured are told apart from hours with no use" {
  book = quarter_hour_book()
  expect blocks_of(book, [0; 96], "?".repeat(96), 32, 4)
    == List.filled(24, exactly(0, 0, :incomplete))

  no_use = List.filled(24, exactly(0, 0, :measured))
  expect blocks_of(book, [0; 96], "x".repeat(96), 32, 4) == no_use
  expect decode_blocks(book, encoded(book, [0; 96], 32), 4) == no_use
}

test "a day that wasn't measured is unsure until there's room to list its break" {
  book = quarter_hour_book()
  marks = "?".repeat(96)
  for size in [6, 7] {
    told = reported(book, [0; 96], marks, size)
    expect told.are_breaks_left_out and told.readings == List.filled(96, u32(0))
    expect told.certainties == List.filled(96, Certainty.exact)
    expect blocks_of(book, [0; 96], marks, size, 4) == List.filled(24, exactly(0, 0, :unsure))
  }

  expect blocks_of(book, [0; 96], marks, 8, 4) == List.filled(24, exactly(0, 0, :incomplete))
}

test "a day of one interval lists its break in the smallest buffer" {
  book = flat_book(Tariff([0]))
  expect smallest_buffer(book, 0) == 6 and smallest_buffer(book, 0, 1) == 6
  expect reported(book, [0], "?", 6)
    == Report { readings: [0], certainties: [:not_measured], are_breaks_left_out: false }
  expect blocks_of(book, [0], "?", 6, 1) == [exactly(0, 0, :incomplete)]

  var buffer = [u8(0); 5]
  expect encode_marked(book, [0], [:not_measured], edit buffer) fails :buffer_too_small(6)
}

fn one_rate_book() -> Codebook { flat_book(Tariff([0; 6])) }

const broken_day: [u32; 6] = [0, 0, 100, 100, 200, 0]

test "a block is incomplete if any of it wasn't measured, but not for a listed power cut" {
  book = one_rate_book()
  expect blocks_of(book, broken_day, "xx...?", 11, 2)
    == [exactly(0, 0, :measured), exactly(0, 200, :measured), exactly(0, 200, :incomplete)]
  expect blocks_of(book, broken_day, "xx...?", 11, 6) == [exactly(0, 400, :incomplete)]
}

test "blocks with breaks that were left out are told apart from blocks with none" {
  book = one_rate_book()
  told = blocks_of(book, broken_day, "xx...?", 9, 2)
  rough = block(0, 80, 0, 200, :unsure)
  expect told == [rough, rough, block(0, 240, 200, 300, :unsure)]
  expect decode_blocks(book, encoded(book, broken_day, 9), 2)
    == told.map(each => Block { ..each, coverage: :measured })
}

test "a block that's known to be incomplete says so, even if other breaks were left out" {
  expect blocks_of(one_rate_book(), broken_day, "??...x", 10, 2) == [
    exactly(0, 0, :incomplete),
    block(0, 133, 100, 200, :unsure),
    block(0, 267, 200, 300, :unsure),
  ]
}

test "a size of block that doesn't divide the day is refused, whatever the message" {
  size = each(0, 4, 12, 1 << 56)
  expect decode_blocks(rising_book(1), rising_message(), size) fails :bad_block_size(6)
  expect decode_blocks(rising_book(1), [], size) fails :bad_block_size(6)
  expect decode_blocks(rising_book(2), rising_message(), size) fails :bad_block_size(6)
}

test "a message that's damaged, or for another version, gives no blocks" {
  bytes = rising_message()
  expect decode_blocks(rising_book(1), with_flips(bytes, bytes.size - 2, 1), 2) fails :damaged
  expect decode_blocks(rising_book(2), bytes, 2) fails :other_version(1)
}

test "hours are refused if the night rate ends at 7:30, but half hours aren't" {
  book = flat_book(Tariff(List.filled_by(96, at => u8(at >= 30))))
  reading = each(u32(0), 100)
  bytes = encoded(book, [reading; 96], 32)
  expect decode_blocks(book, bytes, 4) fails :crosses_periods(30)
  expect decode_blocks(book, bytes, 2)
    == List.filled_by(48, number => exactly(Period(Int(number >= 15)), 2 * reading))

  // The message's own fault comes first.
  expect decode_blocks(book, [], 4) fails :damaged
  expect decode_blocks(flat_book(book.tariff, version: 2), bytes, 4) fails :other_version(1)
}

test "a block is refused if it begins and ends in one period, with another between" {
  book = flat_book(Tariff([0, 0, 0, 0, 1, 0]))
  expect decode_blocks(book, encoded(book, two_rate_day, 32), 3) fails :crosses_periods(4)
}

// The rules for blocks, for every size up to one that's more than the day.
fn expect_blocks_are_true(book: Codebook, readings: [u32], marks: [Mark], buffer_size: Size) {
  bytes = encoded(book, readings, buffer_size, marks)
  decoded = decode(book, bytes)
  sent = plain_choices(book.tariff, book.shape_count, bytes)
  bounds = plain_bounds(book.tariff, readings, sent)
  periods = book.tariff.periods
  count = readings.size
  intervals = List.filled_by(count, at => at)
  for size in 0..=count + 1 {
    if size == 0 or count % size != 0 {
      expect decode_blocks(book, bytes, size) fails :bad_block_size(count)
      continue
    }

    if intervals.first_where(at => periods[at] != periods[at / size * size]) is some(stray) {
      first = Interval(stray)
      expect decode_blocks(book, bytes, size) fails :crosses_periods(first)
      continue
    }

    told = decode_blocks(book, bytes, size)
    expect told.size == count / size
    for number, inside in intervals.chunks(size) {
      (low, high) = plain_sum_bounds(book.tariff, readings, bounds, inside)
      energy = inside.sum(at => Int(decoded[at]))
      coverage = plain_coverage(marks, sent.listed, inside)
      expect told[number] == block(periods[inside[0]], energy, low, high, coverage)
      expect low <= energy <= high and low <= inside.sum(at => Int(readings[at])) <= high
    }

    for period in 0..book.tariff.period_count() {
      priced = told.filter(each => each.period == period).sum(each => each.energy)
      expect priced == book.tariff.total(readings, period)
    }
  }
}

test "any day's blocks are true, with any codebook, breaks and buffer" (
  slots: Slots,
  stretch: u8,
  seed: Int,
  spare: u8,
) {
  // Periods seldom line up with blocks by chance, so each is made to last for a run of intervals.
  run = min(Int(stretch) % 6 + 1, slots.size)
  (book, usual) = book_and_day(List.filled_by(slots.size / run * run, at => {
    Slot { ..slots[at], period: slots[at / run * run].period }
  }))

  marks = random_marks(seed, usual.size)
  day = zeroed_in_breaks(usual, marks)
  for extra in [0, spare % 16, spare] {
    expect_blocks_are_true(book, day, marks, buffer_with_spare(book, day, extra))
  }
}

test "a household's blocks are true, with breaks or without" (seed: Int) {
  book = household_book()
  for marks in [random_marks(seed, 96), List.filled(96, Mark.measured)] {
    day = zeroed_in_breaks(households.days(seed, 1, 1)[0], marks)
    for size in [17, 32, 64] { expect_blocks_are_true(book, day, marks, size) }
  }
}

test "the largest day's blocks are true" {
  var rng = random.new(1)
  period_count = each(1, max_periods)
  book = flat_book(Tariff(List.filled_by(max_intervals, at => u8(at / 12 % period_count))))
  marks = marks_of(each(".", "x?", "..x").repeat(max_intervals)[..max_intervals])
  usual = largest_day(edit rng)
  for spare in [0, 400, 2000] {
    size = smallest_buffer(book, top) + spare
    expect_blocks_are_true(book, zeroed_in_breaks(usual, marks), marks, size)
  }
}
