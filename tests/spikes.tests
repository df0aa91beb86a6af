// Days that are a shape plus spikes, which come back exactly if there's room to correct those.

import meterday { Codebook, Mark, Tariff, decode, max_intervals, max_periods, smallest_buffer }
import random
import ../src/helpers { flat_book }
import ../src/plain { Choices, plain_choices, plain_size, plain_spikes }
import ./checks {
  buffer_with_spare, encoded, expect_best_choices, expect_best_choices_in, reported,
}
import ./samples { random_marks, simple_book_and_day, top, zeroed_in_breaks }

test "spikes that fit are corrected exactly, and not roughly with bytes to spare" {
  book = Codebook(1, Tariff([0; 6]), [[1, 5, 1, 5, 10, 10]])
  day: List<u32> = [400, 1000, 100, 500, 1000, 1500]
  expect decode(book, encoded(book, day, each(13, 14, 15))) == day
}

test "spikes that fit are corrected, even if they make other intervals look more unusual" {
  book = Codebook(1, Tariff([0; 6]), [[10, 10, 1, 5, 10, 5]])
  day: List<u32> = [1000, 1800, 100, 500, 1800, 1000]
  expect decode(book, encoded(book, day, each(14, 15, 16))) == day
}

test "spikes may be below the shape, beside a break, and in a period with a multiple of its own" {
  book = Codebook(1, Tariff([0, 0, 0, 1, 1, 1, 1, 1, 1, 1]), [[10, 10, 1, 5, 5, 10, 5, 10, 1, 5]])
  day: List<u32> = [100, 100, 10, 0, 500, 1000, 50, 200, 100, 1500]
  told = reported(book, day, "...x......", 17)
  expect told.readings == day
  expect told.certainties[3] == :no_supply and not told.are_breaks_left_out
}

// The second shape is the closest at first, with spikes at 1 and 2. Without those the two shapes
// tie, and the first only needs one of them.
test "a tie that correcting the spikes brings about goes to the first shape" {
  book = Codebook(1, Tariff([0; 6]), [[1, 10, 1, 5, 5, 1], [1, 5, 5, 5, 5, 1]])
  day: List<u32> = [100, 100, 100, 500, 500, 100]
  bytes = encoded(book, day, 13)
  sent = plain_choices(book.tariff, 2, bytes)
  expect sent.shape == 0 and sent.corrected == [1] and decode(book, bytes) == day
}

test "a spike that's too far off to correct doesn't stop nearer corrections" {
  book = flat_book(Tariff([0; 40]))
  day = List.filled_by(40, at => u32(at == 1 or at == 39))
  for spare in 0..3 {
    expect_best_choices(book, day, smallest_buffer(book, 1) + spare)
  }
}

// Apart from its spike at interval 1, this day has the second shape. The first has that spike too,
// so it's the closest until the spike is corrected.
const spiked_day: [u32; 12] = [3000, 2000, 100, 100, 100, 100, 300, 300, 300, 500, 500, 500]

fn spiked_book() -> Codebook {
  Codebook(1, Tariff([0; 12]), [
    [1, 9, 1, 1, 1, 1, 1, 1, 1, 1, 1, 1],
    [1, 1, 1, 1, 1, 1, 3, 3, 3, 5, 5, 5],
  ])
}

test "what a newly chosen shape gets exactly right isn't corrected" {
  book = spiked_book()
  sent = plain_choices(book.tariff, 2, encoded(book, spiked_day, each(12, 13, 14)))
  expect sent.shape == 1 and sent.corrected == [1]
}

test "a spike is corrected as finely as a newly chosen shape leaves room for" {
  book = spiked_book()
  expect decode(book, encoded(book, spiked_day, each(13, 14))) == spiked_day[..]

  // Here a level gets all of the five bits that its gap leaves.
  sent = plain_choices(book.tariff, 2, encoded(book, spiked_day, 12))
  expect sent.level_bits == 5 and sent.fixed_bits + plain_size(sent.corrected, 5) == 8 * 12
}

// The day is built from a known answer. Its shape is even enough for the spikes to be its most
// unusual intervals, and each rival has some of the spikes, so that it may be the closest at first.
test "a shape plus spikes comes back exactly, if that shape is sent and the spikes fit" (
  seed: Int,
) {
  var rng = random.new(seed)
  size = rng.between(48, 96)
  tariff = Tariff(List.filled_by(size, at => u8(at % 2)))
  usual = List.filled_by(size, _ => u8(rng.between(20, 40)))
  spikes = rng.sample(List.filled_by(size, at => at), rng.between(2, 4))
  scale = u32(rng.between(1, 1 << rng.below(24)))
  var day = usual.map(weight => scale * u32(weight))
  for at in spikes { day[at] += scale * u32(rng.between(100, 200)) }

  rivals = List.filled_by(3, _ => List.filled_by(size, at => {
    u8(if spikes.has(at) and rng.below(3) > 0 { rng.between(120, 240) } else { 30 })
  }))

  book = Codebook(1, tariff, rivals + [usual])
  peak = day.max() else panic("no day is empty")
  for spare in 0..40 {
    buffer_size = smallest_buffer(book, peak) + spare
    bytes = encoded(book, day, buffer_size)
    sent = plain_choices(tariff, book.shape_count, bytes)
    exact_size = sent.fixed_bits + plain_size(spikes, Int(peak).bit_width())
    if sent.shape == rivals.size and exact_size <= 8 * buffer_size {
      expect decode(book, bytes) == day
    }
  }
}

// Returns the smallest buffer with room for what a message has to say, and exact corrections for
// just its shape's spikes. It's none if the day isn't that shape plus spikes.
fn buffer_for_spikes(book: Codebook, day: [u32], sent: Choices) -> Int? {
  spikes = try plain_spikes(book.tariff, book.shapes()[sent.shape], day, sent.listed)
  if spikes.is_empty() { return 0 }
  runner_up = day.sorted()[day.size - 2]
  (sent.fixed_bits + plain_size(spikes, runner_up.to_radix(2).size)).ceil_div(8)
}

// The rule is about the shape that the message names, whichever that turns out to be.
fn expect_exact_if_spikes_fit(book: Codebook, day: [u32], marks: [Mark], buffer_size: Size) {
  bytes = encoded(book, day, buffer_size, marks)
  sent = plain_choices(book.tariff, book.shape_count, bytes)
  if buffer_for_spikes(book, day, sent) is some(needed) and needed <= buffer_size {
    expect decode(book, bytes) == day
    expect sent.corrected == plain_spikes(book.tariff, book.shapes()[sent.shape], day, sent.listed)
  }

  expect_best_choices_in(bytes, book, day, buffer_size)
}

// Draws an uneven shape, and a day that's a multiple of it in each period, apart from spikes of any
// size in either direction. Its rivals come first, and are the same but for a few intervals. Some
// of them have the day's spikes, so they may be closer at first, or tie with it in the end.
fn spiked_book_and_day(seed: Int, size: Size) -> (Codebook, List<u32>) {
  var rng = random.new(seed)
  period_count = rng.between(1, min(size.ceil_div(4), max_periods))
  tariff = Tariff(List.filled_by(size, at => u8(at * period_count / size)))

  // The weights share a factor, so that a multiple can be a fraction.
  factor = rng.between(1, 7)
  most = (255 / factor) >> rng.below(4)
  usual = List.filled_by(size, _ => rng.between(1, most))
  share = rng.between(5, 50)
  spiked = usual.map(step => if rng.below(100) < share { rng.between(0, most) } else { step })

  highest = ((Int(top) - 1) / most) >> rng.below(25)
  scales =
    List.filled_by(period_count, _ => if rng.below(6) == 0 { 0 } else { rng.between(1, highest) })
  day = List.filled_by(size, at => {
    reading = spiked[at] * scales[tariff.periods[at]]
    is_just_off = rng.below(100) < share / 4
    u32(if is_just_off { max(reading + rng.between(-1, 1), 0) } else { reading })
  })

  rivals = List.filled_by(rng.below(4), _ => List.filled_by(size, at => {
    if rng.below(2 * size) == 0 { return rng.between(1, most) }
    if rng.below(2) == 0 { max(spiked[at], 1) } else { usual[at] }
  }))

  shapes = (rivals + [usual]).map(steps => steps.map(step => u8(step * factor)))
  (Codebook(1, tariff, shapes), day)
}

test "a short day that's its message's shape plus spikes that fit comes back exactly" (seed: Int) {
  var rng = random.new(seed)
  for size in 3..=16 {
    (book, usual) = spiked_book_and_day(rng.below(1 << 48), size)
    for marks in [List.filled(size, Mark.measured), random_marks(rng.below(1 << 48), size)] {
      day = zeroed_in_breaks(usual, marks)
      for spare in 0..2 * size {
        expect_exact_if_spikes_fit(book, day, marks, buffer_with_spare(book, day, spare))
      }
    }
  }
}

test "a long day comes back exactly in a buffer that its spikes only just fit" (seed: Int) {
  for size in [48, 96, max_intervals] {
    (book, usual) = spiked_book_and_day(seed, size)
    for marks in [List.filled(size, Mark.measured), random_marks(seed, size)] {
      day = zeroed_in_breaks(usual, marks)
      roomy = plain_choices(book.tariff, book.shape_count, encoded(book, day, 3000, marks))
      needed = buffer_for_spikes(book, day, roomy) else continue
      for buffer_size in max(needed - 1, buffer_with_spare(book, day, 0))..needed + 2 {
        expect_exact_if_spikes_fit(book, day, marks, buffer_size)
      }
    }
  }
}

test "a simple day comes back exactly, if it's its message's shape plus spikes that fit" (
  seed: Int,
) {
  (book, usual) = simple_book_and_day(seed)
  for marks in [List.filled(usual.size, Mark.measured), random_marks(seed, usual.size)] {
    day = zeroed_in_breaks(usual, marks)
    for spare in 0..8 {
      expect_exact_if_spikes_fit(book, day, marks, buffer_with_spare(book, day, spare))
    }
  }
}
