import random
import ./households
import ./src/helpers { flat_book, marks_of }
import ./src/plain { plain_bounds, plain_choices, plain_coverage, plain_sum_bounds }
import ./tests/checks { buffer_with_spare, encoded, expect_promises_kept, with_flips }
import ./tests/samples {
  Slot, Slots, book_and_day, household_book, largest_book, largest_day, quarter_hour_book,
  random_marks, small_book, small_day, three_rates, top, two_rate_book, two_rate_day,
  zeroed_in_breaks,
}

test "made-up households keep their totals and peaks" {
  book = flat_book(three_rates())
  buffer_size = each(18, 24, 48)
  for day in households.days(1, 20, 2) { expect_promises_kept(book, day, buffer_size) }
}

test "any day keeps its totals and peak, with any codebook and buffer" (slots: Slots, spare: u8) {
  (book, day) = book_and_day(slots)
  expect_promises_kept(book, day, buffer_with_spare(book, day, spare))
}

test "odd days keep their totals and peaks" {
  size = each(1, 2, 92, 100, max_intervals)
  book = flat_book(Tariff(List.filled_by(size, at => u8(at % max_periods))))
  days = [
    List.filled(size, u32(0)),
    List.filled(size, top),
    List.filled_by(size, at => if at == size - 1 { top } else { top - 1 }),
    List.filled_by(size, at => if at == size / 2 { top } else { u32(at % 3) }),
    List.filled_by(size, at => u32(at % 2) * top),
  ]
  spare = each(0, 9, 2000)
  for day in days {
    expect_promises_kept(book, day, smallest_buffer(book, top) + spare)
  }
}

test "the largest codebook and day keep their totals and peak, at every size of buffer" {
  set_time_limit(120s)
  var rng = random.new(1)
  book = largest_book(each(1, max_periods), edit rng)
  day = largest_day(edit rng)
  for size in smallest_buffer(book, top)..1500 by 67 { expect_promises_kept(book, day, size) }
}

test "a buffer that will do for a peak will do for any lower one" (a: u32, b: u32) {
  book = flat_book(three_rates())
  expect smallest_buffer(book, min(a, b)) <= smallest_buffer(book, max(a, b))
}

// Firmware has no heap, so it makes its codebook when it's built.
const installed = Codebook.from_bytes(flat_book(three_rates(), version: 7).to_bytes())

test "a codebook can be a constant" {
  expect_promises_kept(installed, households.days(1, 1, 1)[0], 32)
}

test "a day that can't be encoded says what it needs" {
  book = flat_book(three_rates())
  var buffer = [u8(0); 14]
  expect encode(book, [1; 95], edit buffer) fails :wrong_reading_count(96)
  expect encode(book, [2000; 96], edit buffer) fails :buffer_too_small(15)
}

test "a learned codebook has the version and the tariff that it was given" (version: u16) {
  tariff = Tariff([0, 1, 1, 0])
  book = learn(version, tariff, [[1, 2, 3, 4]], 32, shape_count: 2, rounds: 1)
  expect book.version == version and book.tariff == tariff
}

// Returns the watt-hours that end up in a wrong interval, for each 1,000 that were used.
fn misplaced(book: Codebook, days: [List<u32>], buffer_size: Size) -> Int {
  var wrong = 0, used = 0
  for day in days {
    for at, reading in decode(book, encoded(book, day, buffer_size)) {
      wrong += max(Int(reading) - day[at], 0)
      used += reading
    }
  }

  1000 * wrong / used
}

test "learned shapes and more bytes both give better curves, for households it hasn't seen" {
  book = learn(1, three_rates(), households.days(1, 300, 1), 24, shape_count: 16, rounds: 8)
  unseen = households.days(2, 60, 1)
  for day in unseen { expect_promises_kept(book, day, 24) }

  learned = [18, 24, 36, 48].map(size => misplaced(book, unseen, size))
  flat = misplaced(flat_book(three_rates()), unseen, 24)
  expect learned[1] < flat * 4 / 5
  for at in 1..learned.size { expect learned[at] < learned[at - 1] * 3 / 4 }
  expect learned[3] < 25
}

test "a break takes two bytes of a household's buffer, and no day has more than 96" {
  tariff = Tariff(List.filled_by(96, at => u8(at / 33)))
  book = Codebook(1, tariff, List.filled(64, List.filled(96, u8(1))))
  for count in 0..=96 { expect smallest_buffer(book, 4000, count) == 17 + 2 * count }
  expect smallest_buffer(book, 4000, 1 << 56) == 17 + 2 * 96
}

test "with four periods, 17 bytes is only enough up to 1,365 Wh" {
  tariff = Tariff(List.filled_by(96, at => u8(at / 24)))
  book = Codebook(1, tariff, List.filled(64, List.filled(96, u8(1))))
  expect smallest_buffer(book, 1365) == 17 and smallest_buffer(book, 1366) == 18

  var buffer = [u8(0); 17]
  expect encode(book, [1365; 96], edit buffer) == 17
  expect encode(book, [1366; 96], edit buffer) fails :buffer_too_small(18)
}

test "a day that can't be encoded with its marks says why, and writes nothing" {
  book = two_rate_book()
  var buffer = [u8(0xa5); 32]
  wrong: [u32; 6] = [100, 5, 100, 7, 300, 50]
  day: [u32; 6] = [100, 0, 100, 50, 300, 50]
  expect encode_marked(book, wrong, marks_of(".x.?.."), edit buffer) fails :reading_in_break(1)
  expect encode_marked(book, wrong, marks_of("...?.."), edit buffer[..1]) fails :reading_in_break(3)
  expect encode_marked(book, day, marks_of(".x..."), edit buffer) fails :wrong_mark_count(6)
  expect encode_marked(book, day, marks_of(".x....."), edit buffer) fails :wrong_mark_count(6)
  expect encode_marked(book, day, [], edit buffer) fails :wrong_mark_count(6)
  expect encode_marked(book, day[..5], marks_of(".x..."), edit buffer) fails :wrong_reading_count(6)
  expect encode_marked(book, day, marks_of(".x...."), edit buffer[..9]) fails :buffer_too_small(10)
  expect buffer == [0xa5; 32]
}

// This would no longer compile if `encode` had gained a way to fail.
test "a caller from before there were marks still handles every failure of encode" {
  book = small_book()
  var buffer = [u8(0); 1]
  needed = encode(book, small_day, edit buffer) catch e {
    match e {
      :wrong_reading_count(_) => 0
      :buffer_too_small(size) => size
    }
  }

  expect needed == 10
}

fn block(
  period: Period,
  energy: Total,
  low: Total,
  high: Total,
  coverage: Coverage = :measured,
) -> Block {
  Block { period, energy, low, high, coverage }
}

fn exactly(period: Period, energy: Total, coverage: Coverage = :measured) -> Block {
  block(period, energy, energy, energy, coverage)
}

test "a block that's a whole period is exact, even if its readings aren't" {
  book = small_book()
  bytes = encoded(book, small_day, 10)
  expect decode_blocks(book, bytes, 2) == [exactly(0, 400), exactly(1, 300)]

  rough = block(1, 150, 100, 200)
  expect decode_blocks(book, bytes, 1) == [exactly(0, 100), exactly(0, 300), rough, rough]
}

test "a listed break counts as 0 in its block" {
  book = two_rate_book()
  bytes = encoded(book, [100, 0, 100, 50, 300, 50], 32, marks_of(".x...."))
  expect decode_blocks(book, bytes, 3) == [exactly(0, 200), exactly(1, 400)]
}

fn rising_book(version: u16) -> Codebook {
  Codebook(version, Tariff([0; 6]), [[1, 1, 10, 20, 30, 50]])
}

fn rising_message() -> List<u8> {
  encoded(rising_book(1), [0, 0, 10, 20, 30, 400], 32, marks_of("xx...."))
}

test "a block's bounds are narrowed by its period's total" {
  book = rising_book(1)
  bytes = rising_message()
  expect decode_blocks(book, bytes, 2)
    == [exactly(0, 0), block(0, 30, 30, 60), block(0, 430, 400, 430)]
  expect decode_blocks(book, bytes, 3) == [block(0, 10, 0, 30), block(0, 450, 430, 460)]
  expect decode_blocks(book, bytes, 6) == [exactly(0, 460)]
}

test "each hour is priced in its own period" {
  book = flat_book(three_rates())
  hours = List.filled_by(24, hour => match hour {
    0..=6 | 23 => exactly(0, 400)
    16..=19 => exactly(2, 400)
    else => exactly(1, 400)
  })

  expect decode_blocks(book, encoded(book, [100; 96], 32), 4) == hours
}

test "a size of block that doesn't divide the day is refused, whatever the message" {
  size = each(0, 4, 12, 1 << 56)
  expect decode_blocks(rising_book(1), rising_message(), size) fails :bad_block_size(6)
  expect decode_blocks(rising_book(1), [], size) fails :bad_block_size(6)
  expect decode_blocks(rising_book(2), rising_message(), size) fails :bad_block_size(6)
}

test "a message that's damaged, or for another version, gives no blocks" {
  bytes = rising_message()
  expect decode_blocks(rising_book(1), with_flips(bytes, bytes.size - 2, 1), 2) fails :damaged
  expect decode_blocks(rising_book(2), bytes, 2) fails :other_version(1)
}

test "hours are refused if the night rate ends at 7:30, but half hours aren't" {
  book = flat_book(Tariff(List.filled_by(96, at => u8(at >= 30))))
  reading = each(u32(0), 100)
  bytes = encoded(book, [reading; 96], 32)
  expect decode_blocks(book, bytes, 4) fails :crosses_periods(30)
  expect decode_blocks(book, bytes, 2)
    == List.filled_by(48, number => exactly(Period(Int(number >= 15)), 2 * reading))

  // The message's own fault comes first.
  expect decode_blocks(book, [], 4) fails :damaged
  expect decode_blocks(flat_book(book.tariff, version: 2), bytes, 4) fails :other_version(1)
}

test "a block is refused if it begins and ends in one period, with another between" {
  book = flat_book(Tariff([0, 0, 0, 0, 1, 0]))
  expect decode_blocks(book, encoded(book, two_rate_day, 32), 3) fails :crosses_periods(4)
}

// This would no longer compile if `decode` had gained a way to fail.
test "a caller from before there were blocks still handles every failure of decode" {
  book = small_book()
  readings: List<u32> = decode(book, []) catch e {
    match e {
      :other_version(_) => [1]
      :damaged => [2]
    }
  }

  expect readings == [2]
}

// The rules for blocks, for every size up to one that's more than the day.
fn expect_blocks_are_true(book: Codebook, readings: [u32], marks: [Mark], buffer_size: Size) {
  bytes = encoded(book, readings, buffer_size, marks)
  decoded = decode(book, bytes)
  sent = plain_choices(book.tariff, book.shape_count, bytes)
  bounds = plain_bounds(book.tariff, readings, sent)
  periods = book.tariff.periods
  count = readings.size
  intervals = List.filled_by(count, at => at)
  for size in 0..=count + 1 {
    if size == 0 or count % size != 0 {
      expect decode_blocks(book, bytes, size) fails :bad_block_size(count)
      continue
    }

    if intervals.first_where(at => periods[at] != periods[at / size * size]) is some(stray) {
      first = Interval(stray)
      expect decode_blocks(book, bytes, size) fails :crosses_periods(first)
      continue
    }

    told = decode_blocks(book, bytes, size)
    expect told.size == count / size
    for number, inside in intervals.chunks(size) {
      (low, high) = plain_sum_bounds(book.tariff, readings, bounds, inside)
      energy = inside.sum(at => Int(decoded[at]))
      coverage = plain_coverage(marks, sent.listed, inside)
      expect told[number] == block(periods[inside[0]], energy, low, high, coverage)
      expect low <= energy <= high and low <= inside.sum(at => Int(readings[at])) <= high
    }

    for period in 0..book.tariff.period_count() {
      priced = told.filter(each => each.period == period).sum(each => each.energy)
      expect priced == book.tariff.total(readings, period)
    }
  }
}

test "any day's blocks are true, with any codebook, breaks and buffer" (
  slots: Slots,
  stretch: u8,
  seed: Int,
  spare: u8,
) {
  // Periods seldom line up with blocks by chance, so each is made to last for a run of intervals.
  run = min(Int(stretch) % 6 + 1, slots.size)
  (book, usual) = book_and_day(List.filled_by(slots.size / run * run, at => {
    Slot { ..slots[at], period: slots[at / run * run].period }
  }))

  marks = random_marks(seed, usual.size)
  day = zeroed_in_breaks(usual, marks)
  for extra in [0, spare % 16, spare] {
    expect_blocks_are_true(book, day, marks, buffer_with_spare(book, day, extra))
  }
}

test "a household's blocks are true, with breaks or without" (seed: Int) {
  book = household_book()
  for marks in [random_marks(seed, 96), List.filled(96, Mark.measured)] {
    day = zeroed_in_breaks(households.days(seed, 1, 1)[0], marks)
    for size in [17, 32, 64] { expect_blocks_are_true(book, day, marks, size) }
  }
}

test "the largest day's blocks are true" {
  var rng = random.new(1)
  period_count = each(1, max_periods)
  book = flat_book(Tariff(List.filled_by(max_intervals, at => u8(at / 12 % period_count))))
  marks = marks_of(each(".", "x?", "..x").repeat(max_intervals)[..max_intervals])
  usual = largest_day(edit rng)
  for spare in [0, 400, 2000] {
    size = smallest_buffer(book, top) + spare
    expect_blocks_are_true(book, zeroed_in_breaks(usual, marks), marks, size)
  }
}

fn blocks_of(book: Codebook, day: [u32], marks: Str, buffer_size: Size, size: Size) -> List<Block> {
  decode_blocks(book, encoded(book, day, buffer_size, marks_of(marks)), size)
}

test "hours that weren't measured are told apart from hours with no use" {
  book = quarter_hour_book()
  expect blocks_of(book, [0; 96], "?".repeat(96), 32, 4)
    == List.filled(24, exactly(0, 0, :incomplete))

  no_use = List.filled(24, exactly(0, 0, :measured))
  expect blocks_of(book, [0; 96], "x".repeat(96), 32, 4) == no_use
  expect decode_blocks(book, encoded(book, [0; 96], 32), 4) == no_use
}

fn one_rate_book() -> Codebook { flat_book(Tariff([0; 6])) }

const broken_day: [u32; 6] = [0, 0, 100, 100, 200, 0]

test "a block is incomplete if any of it wasn't measured, but not for a listed power cut" {
  book = one_rate_book()
  expect blocks_of(book, broken_day, "xx...?", 11, 2)
    == [exactly(0, 0, :measured), exactly(0, 200, :measured), exactly(0, 200, :incomplete)]
  expect blocks_of(book, broken_day, "xx...?", 11, 6) == [exactly(0, 400, :incomplete)]
}

test "blocks with breaks that were left out are told apart from blocks with none" {
  book = one_rate_book()
  told = blocks_of(book, broken_day, "xx...?", 9, 2)
  rough = block(0, 80, 0, 200, :unsure)
  expect told == [rough, rough, block(0, 240, 200, 300, :unsure)]
  expect decode_blocks(book, encoded(book, broken_day, 9), 2)
    == told.map(each => Block { ..each, coverage: :measured })
}

test "a block that's known to be incomplete says so, even if other breaks were left out" {
  expect blocks_of(one_rate_book(), broken_day, "??...x", 10, 2) == [
    exactly(0, 0, :incomplete),
    block(0, 133, 100, 200, :unsure),
    block(0, 267, 200, 300, :unsure),
  ]
}
