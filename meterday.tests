import random
import ./households
import ./src/helpers { flat_book, marks_of }
import ./src/plain {
  Choices, plain_bounds, plain_breaks, plain_choices, plain_coverage, plain_listed, plain_size,
  plain_spikes, plain_sum_bounds,
}
import ./tests/checks {
  buffer_with_spare, encoded, expect_best_choices, expect_best_choices_in,
  expect_each_correction_is_needed, expect_promises_kept, expect_totals_and_peak, reported,
  with_flips,
}
import ./tests/samples {
  Slot, Slots, book_and_day, household_book, largest_book, largest_day, quarter_hour_book,
  random_marks, scaled, simple_book_and_day, small_book, small_day, three_rates, top, two_rate_book,
  two_rate_day, zeroed_in_breaks,
}

test "a day that has one of the shapes comes back exactly" {
  book = Codebook(1, Tariff([0, 0, 0, 1, 1]), [[1, 1, 1, 1, 1], [9, 1, 2, 3, 1], [1, 2, 1, 1, 3]])
  expect decode(book, encoded(book, [900, 7, 14, 60, 20], 12)) == [900, 7, 14, 60, 20]
}

test "each shape of a full codebook can be sent, and brings its day back exactly" {
  var rng = random.new(1)
  shapes = List.filled_by(max_shapes, _ => List.filled_by(96, _ => u8(rng.between(1, 255))))
  book = Codebook(1, three_rates(), shapes)
  for number, shape in shapes {
    day = shape.map(weight => 3 * u32(weight))
    bytes = encoded(book, day, 32)
    expect plain_choices(book.tariff, max_shapes, bytes).shape == number
    expect decode(book, bytes) == day
  }
}

test "made-up households keep their totals and peaks" {
  book = flat_book(three_rates())
  buffer_size = each(18, 24, 48)
  for day in households.days(1, 20, 2) { expect_promises_kept(book, day, buffer_size) }
}

test "any day keeps its totals and peak, with any codebook and buffer" (slots: Slots, spare: u8) {
  (book, day) = book_and_day(slots)
  expect_promises_kept(book, day, buffer_with_spare(book, day, spare))
}

test "with room enough, any day comes back exactly" (slots: Slots) {
  (book, day) = book_and_day(slots)
  expect decode(book, encoded(book, day, smallest_buffer(book, top) + 5 * day.size)) == day
}

test "a household's message has the closest shape, and no room for another correction" (seed: Int) {
  book = household_book()
  day = households.days(seed, 1, 1)[0]
  for size in [18, 24, 32, 48, 64, 128] { expect_best_choices(book, day, size) }
}

test "any day's message has the closest shape, and no room for another correction" (
  slots: Slots,
  spare: u8,
) {
  (book, day) = book_and_day(slots)
  expect_best_choices(book, day, buffer_with_spare(book, day, spare))
}

test "a simple day's message has the closest shape, and no room for another correction" (
  seed: Int,
) {
  (book, day) = simple_book_and_day(seed)
  for spare in 0..6 {
    expect_best_choices(book, day, buffer_with_spare(book, day, spare))
  }
}

test "a household's message corrects only what its shape misses" (seed: Int) {
  book = household_book()
  day = households.days(seed, 1, 1)[0]
  for size in [18, 24, 32, 48, 64, 128] {
    expect_each_correction_is_needed(book, day, encoded(book, day, size))
  }
}

// The seeds are fixed because about one in 150,000 gives a day on which this rule has to give way
// to those on the closest shape and a full message, as NOTES.md says.
test "a simple day's message corrects only what its shape misses" {
  for seed in 0..500 {
    (book, day) = simple_book_and_day(seed)
    for spare in 0..6 {
      expect_each_correction_is_needed(
        book,
        day,
        encoded(book, day, buffer_with_spare(book, day, spare)),
      )
    }
  }
}

test "the closest shape and a full message win, if taking corrections back goes in circles" {
  (book, day) = simple_book_and_day(each(220_196, 1_237_174))
  for spare in 0..6 {
    expect_best_choices(book, day, buffer_with_spare(book, day, spare))
  }
}

test "a day that has one of the shapes gets no corrections, however much room there is" (
  slots: Slots,
  scales: [u16; max_periods],
) {
  (book, _) = book_and_day(slots)
  for shape in book.shapes() {
    day = scaled(book.tariff, shape, scales)
    bytes = encoded(book, day, 2000)
    expect plain_choices(book.tariff, book.shape_count, bytes).corrected.is_empty()
    expect decode(book, bytes) == day
  }
}

// The day is built from a known answer. Its shape is even enough for the spikes to be its most
// unusual intervals, and each rival has some of the spikes, so that it may be the closest at first.
test "a shape plus spikes comes back exactly, if that shape is sent and the spikes fit" (
  seed: Int,
) {
  var rng = random.new(seed)
  size = rng.between(48, 96)
  tariff = Tariff(List.filled_by(size, at => u8(at % 2)))
  usual = List.filled_by(size, _ => u8(rng.between(20, 40)))
  spikes = rng.sample(List.filled_by(size, at => at), rng.between(2, 4))
  scale = u32(rng.between(1, 1 << rng.below(24)))
  var day = usual.map(weight => scale * u32(weight))
  for at in spikes { day[at] += scale * u32(rng.between(100, 200)) }

  rivals = List.filled_by(3, _ => List.filled_by(size, at => {
    u8(if spikes.has(at) and rng.below(3) > 0 { rng.between(120, 240) } else { 30 })
  }))

  book = Codebook(1, tariff, rivals + [usual])
  peak = day.max() else panic("no day is empty")
  for spare in 0..40 {
    buffer_size = smallest_buffer(book, peak) + spare
    bytes = encoded(book, day, buffer_size)
    sent = plain_choices(tariff, book.shape_count, bytes)
    exact_size = sent.fixed_bits + plain_size(spikes, Int(peak).bit_width())
    if sent.shape == rivals.size and exact_size <= 8 * buffer_size {
      expect decode(book, bytes) == day
    }
  }
}

test "a tie goes to the first shape, even if a later one was closer before the corrections" {
  book = Codebook(1, Tariff([0; 3]), [[2, 1, 1], [1, 1, 1]])
  expect_best_choices(book, [0, 1, 1], smallest_buffer(book, 1))
}

test "room that's left is spent on what a newly chosen shape misses" {
  book = Codebook(1, Tariff([0; 5]), [[2, 2, 1, 1, 1], [2, 1, 2, 2, 1]])
  expect_best_choices(book, [2, 2, 4, 4, 0], 8)
}

// Apart from its spike at interval 1, this day has the second shape. The first has that spike too,
// so it's the closest until the spike is corrected.
const spiked_day: [u32; 12] = [3000, 2000, 100, 100, 100, 100, 300, 300, 300, 500, 500, 500]

fn spiked_book() -> Codebook {
  Codebook(1, Tariff([0; 12]), [
    [1, 9, 1, 1, 1, 1, 1, 1, 1, 1, 1, 1],
    [1, 1, 1, 1, 1, 1, 3, 3, 3, 5, 5, 5],
  ])
}

test "what a newly chosen shape gets exactly right isn't corrected" {
  book = spiked_book()
  sent = plain_choices(book.tariff, 2, encoded(book, spiked_day, each(12, 13, 14)))
  expect sent.shape == 1 and sent.corrected == [1]
}

test "a spike is corrected as finely as a newly chosen shape leaves room for" {
  book = spiked_book()
  expect decode(book, encoded(book, spiked_day, each(13, 14))) == spiked_day[..]

  // Here a level gets all of the five bits that its gap leaves.
  sent = plain_choices(book.tariff, 2, encoded(book, spiked_day, 12))
  expect sent.level_bits == 5 and sent.fixed_bits + plain_size(sent.corrected, 5) == 8 * 12
}

test "a spike that's too far off to correct doesn't stop nearer corrections" {
  book = flat_book(Tariff([0; 40]))
  day = List.filled_by(40, at => u32(at == 1 or at == 39))
  for spare in 0..3 {
    expect_best_choices(book, day, smallest_buffer(book, 1) + spare)
  }
}

test "odd days keep their totals and peaks" {
  size = each(1, 2, 92, 100, max_intervals)
  book = flat_book(Tariff(List.filled_by(size, at => u8(at % max_periods))))
  days = [
    List.filled(size, u32(0)),
    List.filled(size, top),
    List.filled_by(size, at => if at == size - 1 { top } else { top - 1 }),
    List.filled_by(size, at => if at == size / 2 { top } else { u32(at % 3) }),
    List.filled_by(size, at => u32(at % 2) * top),
  ]
  spare = each(0, 9, 2000)
  for day in days {
    expect_promises_kept(book, day, smallest_buffer(book, top) + spare)
  }
}

test "the largest codebook and day keep their totals and peak, at every size of buffer" {
  set_time_limit(120s)
  var rng = random.new(1)
  book = largest_book(each(1, max_periods), edit rng)
  day = largest_day(edit rng)
  for size in smallest_buffer(book, top)..1500 by 67 { expect_promises_kept(book, day, size) }
}

test "a buffer that will do for a peak will do for any lower one" (a: u32, b: u32) {
  book = flat_book(three_rates())
  expect smallest_buffer(book, min(a, b)) <= smallest_buffer(book, max(a, b))
}

// Firmware has no heap, so it makes its codebook when it's built.
const installed = Codebook.from_bytes(flat_book(three_rates(), version: 7).to_bytes())

test "a codebook can be a constant" {
  expect_promises_kept(installed, households.days(1, 1, 1)[0], 32)
}

test "a day that can't be encoded says what it needs" {
  book = flat_book(three_rates())
  var buffer = [u8(0); 14]
  expect encode(book, [1; 95], edit buffer) fails :wrong_reading_count(96)
  expect encode(book, [2000; 96], edit buffer) fails :buffer_too_small(15)
}

test "a learned codebook has the version and the tariff that it was given" (version: u16) {
  tariff = Tariff([0, 1, 1, 0])
  book = learn(version, tariff, [[1, 2, 3, 4]], 32, shape_count: 2, rounds: 1)
  expect book.version == version and book.tariff == tariff
}

// Returns the watt-hours that end up in a wrong interval, for each 1,000 that were used.
fn misplaced(book: Codebook, days: [List<u32>], buffer_size: Size) -> Int {
  var wrong = 0, used = 0
  for day in days {
    for at, reading in decode(book, encoded(book, day, buffer_size)) {
      wrong += max(Int(reading) - day[at], 0)
      used += reading
    }
  }

  1000 * wrong / used
}

test "learned shapes and more bytes both give better curves, for households it hasn't seen" {
  book = learn(1, three_rates(), households.days(1, 300, 1), 24, shape_count: 16, rounds: 8)
  unseen = households.days(2, 60, 1)
  for day in unseen { expect_promises_kept(book, day, 24) }

  learned = [18, 24, 36, 48].map(size => misplaced(book, unseen, size))
  flat = misplaced(flat_book(three_rates()), unseen, 24)
  expect learned[1] < flat * 4 / 5
  for at in 1..learned.size { expect learned[at] < learned[at - 1] * 3 / 4 }
  expect learned[3] < 25
}

// The ticket's rules for a day with breaks, in its own words.
fn expect_breaks_are_sent(book: Codebook, readings: [u32], marks: [Mark], buffer_size: Size) {
  bytes = encoded(book, readings, buffer_size, marks)
  decoded = decode(book, bytes)
  expect_totals_and_peak(book, readings, decoded)
  expect_best_choices_in(bytes, book, readings, buffer_size)

  sent = plain_choices(book.tariff, book.shape_count, bytes)
  count = plain_breaks(sent.listed).size
  expect sent.listed == plain_listed(marks, count)
  expect decoded == zeroed_in_breaks(decoded, sent.listed)
  expect sent.corrected.all(at => sent.listed[at] == :measured)

  // A break is only left out for lack of room.
  peak = readings.max() else panic("no day is empty")
  expect buffer_size >= smallest_buffer(book, peak, count)
  expect sent.listed == marks or buffer_size < smallest_buffer(book, peak, count + 1)

  told = decode_report(book, bytes)
  expect told.readings == decoded and told.certainties.size == readings.size
  expect told.are_breaks_left_out == (sent.listed != marks)
  for at, (low, high) in plain_bounds(book.tariff, readings, sent) {
    expect low <= readings[at] <= high and low <= decoded[at] <= high
    expect told.certainties[at] == match sent.listed[at] {
      :no_supply => Certainty.no_supply
      :not_measured => :not_measured
      :measured => if low == high { :exact } else { :estimated(u32(low), u32(high)) }
    }
  }
}

test "any day with any breaks is sent, with any codebook and buffer" (
  slots: Slots,
  seed: Int,
  spare: u8,
) {
  (book, usual) = book_and_day(slots)
  marks = random_marks(seed, usual.size)
  day = zeroed_in_breaks(usual, marks)
  for extra in [0, spare % 16, spare] {
    expect_breaks_are_sent(book, day, marks, buffer_with_spare(book, day, extra))
  }
}

test "a household's day with breaks is sent" (seed: Int) {
  marks = random_marks(seed, 96)
  day = zeroed_in_breaks(households.days(seed, 1, 1)[0], marks)
  for size in [17, 19, 32, 64] { expect_breaks_are_sent(household_book(), day, marks, size) }
}

test "a simple day with breaks is sent" (seed: Int) {
  (book, usual) = simple_book_and_day(seed)
  marks = random_marks(seed, usual.size)
  day = zeroed_in_breaks(usual, marks)
  for spare in 0..8 {
    expect_breaks_are_sent(book, day, marks, buffer_with_spare(book, day, spare))
  }
}

test "a simple day with breaks has only what its shape misses corrected" {
  for seed in 0..500 {
    (book, usual) = simple_book_and_day(seed)
    marks = random_marks(seed, usual.size)
    day = zeroed_in_breaks(usual, marks)
    for spare in 0..8 {
      bytes = encoded(book, day, buffer_with_spare(book, day, spare), marks)
      expect_each_correction_is_needed(book, day, bytes)
    }
  }
}

test "a day that has one of the shapes outside its breaks gets no corrections" (
  slots: Slots,
  scales: [u16; max_periods],
  seed: Int,
) {
  (book, _) = book_and_day(slots)
  marks = random_marks(seed, slots.size)
  for shape in book.shapes() {
    usual = scaled(book.tariff, shape, scales)
    day = zeroed_in_breaks(usual, marks)
    bytes = encoded(book, day, 2000, marks)
    expect plain_choices(book.tariff, book.shape_count, bytes).corrected.is_empty()
    expect decode(book, bytes) == day
  }
}

test "a day that's marked all measured has the same message as with no marks" (
  slots: Slots,
  spare: u8,
) {
  (book, day) = book_and_day(slots)
  size = buffer_with_spare(book, day, spare)
  expect encoded(book, day, size, List.filled(day.size, Mark.measured)) == encoded(book, day, size)
}

test "a break takes two bytes of a household's buffer, and no day has more than 96" {
  tariff = Tariff(List.filled_by(96, at => u8(at / 33)))
  book = Codebook(1, tariff, List.filled(64, List.filled(96, u8(1))))
  for count in 0..=96 { expect smallest_buffer(book, 4000, count) == 17 + 2 * count }
  expect smallest_buffer(book, 4000, 1 << 56) == 17 + 2 * 96
}

test "with four periods, 17 bytes is only enough up to 1,365 Wh" {
  tariff = Tariff(List.filled_by(96, at => u8(at / 24)))
  book = Codebook(1, tariff, List.filled(64, List.filled(96, u8(1))))
  expect smallest_buffer(book, 1365) == 17 and smallest_buffer(book, 1366) == 18

  var buffer = [u8(0); 17]
  expect encode(book, [1365; 96], edit buffer) == 17
  expect encode(book, [1366; 96], edit buffer) fails :buffer_too_small(18)
}

test "a day that can't be encoded with its marks says why, and writes nothing" {
  book = two_rate_book()
  var buffer = [u8(0xa5); 32]
  wrong: [u32; 6] = [100, 5, 100, 7, 300, 50]
  day: [u32; 6] = [100, 0, 100, 50, 300, 50]
  expect encode_marked(book, wrong, marks_of(".x.?.."), edit buffer) fails :reading_in_break(1)
  expect encode_marked(book, wrong, marks_of("...?.."), edit buffer[..1]) fails :reading_in_break(3)
  expect encode_marked(book, day, marks_of(".x..."), edit buffer) fails :wrong_mark_count(6)
  expect encode_marked(book, day, marks_of(".x....."), edit buffer) fails :wrong_mark_count(6)
  expect encode_marked(book, day, [], edit buffer) fails :wrong_mark_count(6)
  expect encode_marked(book, day[..5], marks_of(".x..."), edit buffer) fails :wrong_reading_count(6)
  expect encode_marked(book, day, marks_of(".x...."), edit buffer[..9]) fails :buffer_too_small(10)
  expect buffer == [0xa5; 32]
}

fn expect_report(told: Report, readings: [u32], certainties: [Certainty]) {
  expect told.readings == readings and told.certainties == certainties
  expect not told.are_breaks_left_out
}

test "a power cut gets no share of its period's total" {
  book = two_rate_book()
  day: [u32; 6] = [100, 0, 100, 50, 300, 50]
  told = reported(book, day, ".x....", each(smallest_buffer(book, 300, 1), 32))
  rough = Certainty.estimated(0, 100)
  expect_report(told, day, [:exact, :no_supply, :exact, rough, :exact, rough])
}

test "a day with no marks has bounds too" {
  book = small_book()
  bytes = encoded(book, small_day, 10)
  rough = Certainty.estimated(100, 200)
  expect_report(decode_report(book, bytes), [100, 300, 150, 150], [:exact, :exact, rough, rough])
  expect encoded(book, small_day, 10, marks_of("....")) == bytes
}

test "a break may cross periods, and be next to one of the other kind" {
  book = two_rate_book()
  day: [u32; 6] = [90, 0, 0, 0, 0, 70]
  told = reported(book, day, ".xxx?.", smallest_buffer(book, 90, 2))
  expect_report(told, day, [:exact, :no_supply, :no_supply, :no_supply, :not_measured, :exact])
}

test "a day that wasn't measured is told apart from one with no use" {
  book = two_rate_book()
  size = smallest_buffer(book, 0, 1)
  expect_report(reported(book, [0; 6], "??????", size), [0; 6], [:not_measured; 6])
  expect_report(decode_report(book, encoded(book, [0; 6], size)), [0; 6], [:exact; 6])
}

test "a break doesn't count towards the closest shape" {
  book = Codebook(1, Tariff([0; 6]), [[1, 1, 20, 20, 20, 50], [200, 200, 10, 20, 30, 50]])
  day: [u32; 6] = [0, 0, 10, 20, 30, 400]
  bytes = encoded(book, day, smallest_buffer(book, 400, 1), marks_of("xx...."))
  sent = plain_choices(book.tariff, 2, bytes)
  expect sent.shape == 1 and sent.corrected.is_empty()

  rough = Certainty.estimated(0, 30)
  expect_report(decode_report(book, bytes), day, [
    :no_supply,
    :no_supply,
    rough,
    rough,
    rough,
    :exact,
  ])
}

test "a day of 48 breaks is sent with room for none, or for all" {
  book = quarter_hour_book()
  day = List.filled_by(96, at => u32(if at % 2 == 0 { 200 } else { 0 }))
  marks = ".x".repeat(48)
  short = reported(book, day, marks, smallest_buffer(book, 200, 0))
  expect book.tariff.total(short.readings, 0) == 9600 and short.are_breaks_left_out
  expect short.readings[0] == 200 and short.readings.max() == 200

  certainties = List.filled_by(96, at => if at % 2 == 0 { Certainty.exact } else { :no_supply })
  expect_report(reported(book, day, marks, smallest_buffer(book, 200, 48)), day, certainties)
}

test "each two bytes more list the longest break that's left, and the earliest on a tie" {
  book = quarter_hour_book()
  in_order = [(40, 51, Mark.no_supply), (70, 81, :not_measured), (10, 11, :no_supply)]
  var stages = [List.filled(96, Mark.measured); 4]
  for place, (first, last, mark) in in_order {
    for edit stage in stages[place + 1..] {
      for at in first..=last { stage[at] = mark }
    }
  }

  day = zeroed_in_breaks([100; 96], stages[3])
  for size in smallest_buffer(book, 100, 0)..=smallest_buffer(book, 100, 3) {
    told = decode_report(book, encoded(book, day, size, stages[3]))
    count = (size - smallest_buffer(book, 100, 0)) / 2
    listed = told.certainties.map(certainty => match certainty {
      :no_supply => Mark.no_supply
      :not_measured => :not_measured
      :exact | :estimated(_, _) => :measured
    })

    expect listed == stages[count] and size >= smallest_buffer(book, 100, count)
    expect size < smallest_buffer(book, 100, count + 1)
    expect book.tariff.total(told.readings, 0) == 7000 and told.are_breaks_left_out == (count < 3)
  }
}

test "the largest codebook and day are sent with any number of breaks" {
  set_time_limit(120s)
  var rng = random.new(1)
  book = largest_book(each(1, max_periods), edit rng)
  marks = marks_of(each("x?", ".x", "..?", "xxx?.", "?").repeat(max_intervals)[..max_intervals])
  usual = largest_day(edit rng)
  for count in [0, 1, 150, max_intervals] {
    size = smallest_buffer(book, top, count)
    expect_breaks_are_sent(book, zeroed_in_breaks(usual, marks), marks, size)
  }
}

// This would no longer compile if `encode` had gained a way to fail.
test "a caller from before there were marks still handles every failure of encode" {
  book = small_book()
  var buffer = [u8(0); 1]
  needed = encode(book, small_day, edit buffer) catch e {
    match e {
      :wrong_reading_count(_) => 0
      :buffer_too_small(size) => size
    }
  }

  expect needed == 10
}

fn block(
  period: Period,
  energy: Total,
  low: Total,
  high: Total,
  coverage: Coverage = :measured,
) -> Block {
  Block { period, energy, low, high, coverage }
}

fn exactly(period: Period, energy: Total, coverage: Coverage = :measured) -> Block {
  block(period, energy, energy, energy, coverage)
}

test "a block that's a whole period is exact, even if its readings aren't" {
  book = small_book()
  bytes = encoded(book, small_day, 10)
  expect decode_blocks(book, bytes, 2) == [exactly(0, 400), exactly(1, 300)]

  rough = block(1, 150, 100, 200)
  expect decode_blocks(book, bytes, 1) == [exactly(0, 100), exactly(0, 300), rough, rough]
}

test "a listed break counts as 0 in its block" {
  book = two_rate_book()
  bytes = encoded(book, [100, 0, 100, 50, 300, 50], 32, marks_of(".x...."))
  expect decode_blocks(book, bytes, 3) == [exactly(0, 200), exactly(1, 400)]
}

fn rising_book(version: u16) -> Codebook {
  Codebook(version, Tariff([0; 6]), [[1, 1, 10, 20, 30, 50]])
}

fn rising_message() -> List<u8> {
  encoded(rising_book(1), [0, 0, 10, 20, 30, 400], 32, marks_of("xx...."))
}

test "a block's bounds are narrowed by its period's total" {
  book = rising_book(1)
  bytes = rising_message()
  expect decode_blocks(book, bytes, 2)
    == [exactly(0, 0), block(0, 30, 30, 60), block(0, 430, 400, 430)]
  expect decode_blocks(book, bytes, 3) == [block(0, 10, 0, 30), block(0, 450, 430, 460)]
  expect decode_blocks(book, bytes, 6) == [exactly(0, 460)]
}

test "each hour is priced in its own period" {
  book = flat_book(three_rates())
  hours = List.filled_by(24, hour => match hour {
    0..=6 | 23 => exactly(0, 400)
    16..=19 => exactly(2, 400)
    else => exactly(1, 400)
  })

  expect decode_blocks(book, encoded(book, [100; 96], 32), 4) == hours
}

test "a size of block that doesn't divide the day is refused, whatever the message" {
  size = each(0, 4, 12, 1 << 56)
  expect decode_blocks(rising_book(1), rising_message(), size) fails :bad_block_size(6)
  expect decode_blocks(rising_book(1), [], size) fails :bad_block_size(6)
  expect decode_blocks(rising_book(2), rising_message(), size) fails :bad_block_size(6)
}

test "a message that's damaged, or for another version, gives no blocks" {
  bytes = rising_message()
  expect decode_blocks(rising_book(1), with_flips(bytes, bytes.size - 2, 1), 2) fails :damaged
  expect decode_blocks(rising_book(2), bytes, 2) fails :other_version(1)
}

test "hours are refused if the night rate ends at 7:30, but half hours aren't" {
  book = flat_book(Tariff(List.filled_by(96, at => u8(at >= 30))))
  reading = each(u32(0), 100)
  bytes = encoded(book, [reading; 96], 32)
  expect decode_blocks(book, bytes, 4) fails :crosses_periods(30)
  expect decode_blocks(book, bytes, 2)
    == List.filled_by(48, number => exactly(Period(Int(number >= 15)), 2 * reading))

  // The message's own fault comes first.
  expect decode_blocks(book, [], 4) fails :damaged
  expect decode_blocks(flat_book(book.tariff, version: 2), bytes, 4) fails :other_version(1)
}

test "a block is refused if it begins and ends in one period, with another between" {
  book = flat_book(Tariff([0, 0, 0, 0, 1, 0]))
  expect decode_blocks(book, encoded(book, two_rate_day, 32), 3) fails :crosses_periods(4)
}

// This would no longer compile if `decode` had gained a way to fail.
test "a caller from before there were blocks still handles every failure of decode" {
  book = small_book()
  readings: List<u32> = decode(book, []) catch e {
    match e {
      :other_version(_) => [1]
      :damaged => [2]
    }
  }

  expect readings == [2]
}

// The rules for blocks, for every size up to one that's more than the day.
fn expect_blocks_are_true(book: Codebook, readings: [u32], marks: [Mark], buffer_size: Size) {
  bytes = encoded(book, readings, buffer_size, marks)
  decoded = decode(book, bytes)
  sent = plain_choices(book.tariff, book.shape_count, bytes)
  bounds = plain_bounds(book.tariff, readings, sent)
  periods = book.tariff.periods
  count = readings.size
  intervals = List.filled_by(count, at => at)
  for size in 0..=count + 1 {
    if size == 0 or count % size != 0 {
      expect decode_blocks(book, bytes, size) fails :bad_block_size(count)
      continue
    }

    if intervals.first_where(at => periods[at] != periods[at / size * size]) is some(stray) {
      first = Interval(stray)
      expect decode_blocks(book, bytes, size) fails :crosses_periods(first)
      continue
    }

    told = decode_blocks(book, bytes, size)
    expect told.size == count / size
    for number, inside in intervals.chunks(size) {
      (low, high) = plain_sum_bounds(book.tariff, readings, bounds, inside)
      energy = inside.sum(at => Int(decoded[at]))
      coverage = plain_coverage(marks, sent.listed, inside)
      expect told[number] == block(periods[inside[0]], energy, low, high, coverage)
      expect low <= energy <= high and low <= inside.sum(at => Int(readings[at])) <= high
    }

    for period in 0..book.tariff.period_count() {
      priced = told.filter(each => each.period == period).sum(each => each.energy)
      expect priced == book.tariff.total(readings, period)
    }
  }
}

test "any day's blocks are true, with any codebook, breaks and buffer" (
  slots: Slots,
  stretch: u8,
  seed: Int,
  spare: u8,
) {
  // Periods seldom line up with blocks by chance, so each is made to last for a run of intervals.
  run = min(Int(stretch) % 6 + 1, slots.size)
  (book, usual) = book_and_day(List.filled_by(slots.size / run * run, at => {
    Slot { ..slots[at], period: slots[at / run * run].period }
  }))

  marks = random_marks(seed, usual.size)
  day = zeroed_in_breaks(usual, marks)
  for extra in [0, spare % 16, spare] {
    expect_blocks_are_true(book, day, marks, buffer_with_spare(book, day, extra))
  }
}

test "a household's blocks are true, with breaks or without" (seed: Int) {
  book = household_book()
  for marks in [random_marks(seed, 96), List.filled(96, Mark.measured)] {
    day = zeroed_in_breaks(households.days(seed, 1, 1)[0], marks)
    for size in [17, 32, 64] { expect_blocks_are_true(book, day, marks, size) }
  }
}

test "the largest day's blocks are true" {
  var rng = random.new(1)
  period_count = each(1, max_periods)
  book = flat_book(Tariff(List.filled_by(max_intervals, at => u8(at / 12 % period_count))))
  marks = marks_of(each(".", "x?", "..x").repeat(max_intervals)[..max_intervals])
  usual = largest_day(edit rng)
  for spare in [0, 400, 2000] {
    size = smallest_buffer(book, top) + spare
    expect_blocks_are_true(book, zeroed_in_breaks(usual, marks), marks, size)
  }
}

fn blocks_of(book: Codebook, day: [u32], marks: Str, buffer_size: Size, size: Size) -> List<Block> {
  decode_blocks(book, encoded(book, day, buffer_size, marks_of(marks)), size)
}

test "hours that weren't measured are told apart from hours with no use" {
  book = quarter_hour_book()
  expect blocks_of(book, [0; 96], "?".repeat(96), 32, 4)
    == List.filled(24, exactly(0, 0, :incomplete))

  no_use = List.filled(24, exactly(0, 0, :measured))
  expect blocks_of(book, [0; 96], "x".repeat(96), 32, 4) == no_use
  expect decode_blocks(book, encoded(book, [0; 96], 32), 4) == no_use
}

fn one_rate_book() -> Codebook { flat_book(Tariff([0; 6])) }

const broken_day: [u32; 6] = [0, 0, 100, 100, 200, 0]

test "a block is incomplete if any of it wasn't measured, but not for a listed power cut" {
  book = one_rate_book()
  expect blocks_of(book, broken_day, "xx...?", 11, 2)
    == [exactly(0, 0, :measured), exactly(0, 200, :measured), exactly(0, 200, :incomplete)]
  expect blocks_of(book, broken_day, "xx...?", 11, 6) == [exactly(0, 400, :incomplete)]
}

test "blocks with breaks that were left out are told apart from blocks with none" {
  book = one_rate_book()
  told = blocks_of(book, broken_day, "xx...?", 9, 2)
  rough = block(0, 80, 0, 200, :unsure)
  expect told == [rough, rough, block(0, 240, 200, 300, :unsure)]
  expect decode_blocks(book, encoded(book, broken_day, 9), 2)
    == told.map(each => Block { ..each, coverage: :measured })
}

test "a block that's known to be incomplete says so, even if other breaks were left out" {
  expect blocks_of(one_rate_book(), broken_day, "??...x", 10, 2) == [
    exactly(0, 0, :incomplete),
    block(0, 133, 100, 200, :unsure),
    block(0, 267, 200, 300, :unsure),
  ]
}

test "spikes that fit are corrected exactly, and not roughly with bytes to spare" {
  book = Codebook(1, Tariff([0; 6]), [[1, 5, 1, 5, 10, 10]])
  day: List<u32> = [400, 1000, 100, 500, 1000, 1500]
  expect decode(book, encoded(book, day, each(13, 14, 15))) == day
}

test "spikes that fit are corrected, even if they make other intervals look more unusual" {
  book = Codebook(1, Tariff([0; 6]), [[10, 10, 1, 5, 10, 5]])
  day: List<u32> = [1000, 1800, 100, 500, 1800, 1000]
  expect decode(book, encoded(book, day, each(14, 15, 16))) == day
}

test "spikes may be below the shape, beside a break, and in a period with a multiple of its own" {
  book = Codebook(1, Tariff([0, 0, 0, 1, 1, 1, 1, 1, 1, 1]), [[10, 10, 1, 5, 5, 10, 5, 10, 1, 5]])
  day: List<u32> = [100, 100, 10, 0, 500, 1000, 50, 200, 100, 1500]
  told = reported(book, day, "...x......", 17)
  expect told.readings == day
  expect told.certainties[3] == :no_supply and not told.are_breaks_left_out
}

// Returns the smallest buffer with room for what a message has to say, and exact corrections for
// just its shape's spikes. It's none if the day isn't that shape plus spikes.
fn buffer_for_spikes(book: Codebook, day: [u32], sent: Choices) -> Int? {
  spikes = try plain_spikes(book.tariff, book.shapes()[sent.shape], day, sent.listed)
  if spikes.is_empty() { return 0 }
  runner_up = day.sorted()[day.size - 2]
  (sent.fixed_bits + plain_size(spikes, runner_up.to_radix(2).size)).ceil_div(8)
}

// The rule is about the shape that the message names, whichever that turns out to be.
fn expect_exact_if_spikes_fit(book: Codebook, day: [u32], marks: [Mark], buffer_size: Size) {
  bytes = encoded(book, day, buffer_size, marks)
  sent = plain_choices(book.tariff, book.shape_count, bytes)
  if buffer_for_spikes(book, day, sent) is some(needed) and needed <= buffer_size {
    expect decode(book, bytes) == day
    expect sent.corrected == plain_spikes(book.tariff, book.shapes()[sent.shape], day, sent.listed)
  }

  expect_best_choices_in(bytes, book, day, buffer_size)
}

// Draws an uneven shape, and a day that's a multiple of it in each period, apart from spikes of any
// size in either direction. Its rivals come first, and are the same but for a few intervals. Some
// of them have the day's spikes, so they may be closer at first, or tie with it in the end.
fn spiked_book_and_day(seed: Int, size: Size) -> (Codebook, List<u32>) {
  var rng = random.new(seed)
  period_count = rng.between(1, min(size.ceil_div(4), max_periods))
  tariff = Tariff(List.filled_by(size, at => u8(at * period_count / size)))

  // The weights share a factor, so that a multiple can be a fraction.
  factor = rng.between(1, 7)
  most = (255 / factor) >> rng.below(4)
  usual = List.filled_by(size, _ => rng.between(1, most))
  share = rng.between(5, 50)
  spiked = usual.map(step => if rng.below(100) < share { rng.between(0, most) } else { step })

  highest = ((Int(top) - 1) / most) >> rng.below(25)
  scales =
    List.filled_by(period_count, _ => if rng.below(6) == 0 { 0 } else { rng.between(1, highest) })
  day = List.filled_by(size, at => {
    reading = spiked[at] * scales[tariff.periods[at]]
    is_just_off = rng.below(100) < share / 4
    u32(if is_just_off { max(reading + rng.between(-1, 1), 0) } else { reading })
  })

  rivals = List.filled_by(rng.below(4), _ => List.filled_by(size, at => {
    if rng.below(2 * size) == 0 { return rng.between(1, most) }
    if rng.below(2) == 0 { max(spiked[at], 1) } else { usual[at] }
  }))

  shapes = (rivals + [usual]).map(steps => steps.map(step => u8(step * factor)))
  (Codebook(1, tariff, shapes), day)
}

test "a short day that's its message's shape plus spikes that fit comes back exactly" (seed: Int) {
  var rng = random.new(seed)
  for size in 3..=16 {
    (book, usual) = spiked_book_and_day(rng.below(1 << 48), size)
    for marks in [List.filled(size, Mark.measured), random_marks(rng.below(1 << 48), size)] {
      day = zeroed_in_breaks(usual, marks)
      for spare in 0..2 * size {
        expect_exact_if_spikes_fit(book, day, marks, buffer_with_spare(book, day, spare))
      }
    }
  }
}

test "a long day comes back exactly in a buffer that its spikes only just fit" (seed: Int) {
  for size in [48, 96, max_intervals] {
    (book, usual) = spiked_book_and_day(seed, size)
    for marks in [List.filled(size, Mark.measured), random_marks(seed, size)] {
      day = zeroed_in_breaks(usual, marks)
      roomy = plain_choices(book.tariff, book.shape_count, encoded(book, day, 3000, marks))
      needed = buffer_for_spikes(book, day, roomy) else continue
      for buffer_size in max(needed - 1, buffer_with_spare(book, day, 0))..needed + 2 {
        expect_exact_if_spikes_fit(book, day, marks, buffer_size)
      }
    }
  }
}

test "a simple day comes back exactly, if it's its message's shape plus spikes that fit" (
  seed: Int,
) {
  (book, usual) = simple_book_and_day(seed)
  for marks in [List.filled(usual.size, Mark.measured), random_marks(seed, usual.size)] {
    day = zeroed_in_breaks(usual, marks)
    for spare in 0..8 {
      expect_exact_if_spikes_fit(book, day, marks, buffer_with_spare(book, day, spare))
    }
  }
}

// The second shape is the closest at first, with spikes at 1 and 2. Without those the two shapes
// tie, and the first only needs one of them.
test "a tie that correcting the spikes brings about goes to the first shape" {
  book = Codebook(1, Tariff([0; 6]), [[1, 10, 1, 5, 5, 1], [1, 5, 5, 5, 5, 1]])
  day: List<u32> = [100, 100, 100, 500, 500, 100]
  bytes = encoded(book, day, 13)
  sent = plain_choices(book.tariff, 2, bytes)
  expect sent.shape == 0 and sent.corrected == [1] and decode(book, bytes) == day
}
