// Times learning, encoding and decoding, for ordinary days and for the largest that are allowed.

import meterday { Codebook, Tariff }
import meterday/households

fn main() {
  three_rates =
    List.filled_by(96, at => u8(if at < 28 or at >= 92 { 0 } else { 1 + Int(64 <= at < 80) }))
  time("96 intervals, 64 shapes, 32 bytes", Tariff(three_rates), 64, 32)

  // One period is the slowest, as each correction changes every other interval's share.
  one_rate = Tariff([0; meterday.max_intervals])
  time("300 intervals, 256 shapes, 400 bytes", one_rate, meterday.max_shapes, 400)
}

fn time(title: Str, tariff: Tariff, shape_count: meterday.ShapeCount, size: Size) {
  Console.print(title)
  samples = households.days(1, 2000, 5, tariff.interval_count())
  days = households.days(2, 10_000, 5, tariff.interval_count())

  var start = Clock.monotonic()
  book = meterday.learn(1, tariff, samples, size, shape_count)
  Console.print("  learn from {samples.size} days: {(Clock.monotonic() - start).ms()} ms")

  var buffers = List.filled(days.size, List.filled(size, u8(0)))
  start = Clock.monotonic()
  for at, day in days {
    written = meterday.encode(book, day, edit buffers[at])
    buffers[at].truncate(written)
  }

  Console.print("  encode a day: {nanoseconds_since(start) / days.size} ns")

  var first_readings = 0
  start = Clock.monotonic()
  for message in buffers { first_readings += meterday.decode(book, message)[0] }
  Console.print("  decode a day: {nanoseconds_since(start) / days.size} ns")
  Console.print("  the first readings add up to {first_readings} Wh")
}

fn nanoseconds_since(start: MonotonicTime) -> Int { 1000 * (Clock.monotonic() - start).micros() }
