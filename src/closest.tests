import big { Integer }
import random
import ../households
import ./codebook { Codebook }
import ./plain { plain_closest, plain_distance }
import ./summary { Summary }
import ./tariff { Tariff, max_periods }

fn closest(book: Codebook, readings: [u32], corrected: [Int] = []) -> Size {
  var corrections = Corrections.none_yet()
  for at in corrected { corrections = corrections.plus(Interval(at)) }
  summary = Summary.of_day(book.tariff, readings)
  closest_shape(Day { book, readings, summary }, corrections)
}

fn expect_closest(tariff: Tariff, shapes: [List<u8>], readings: [u32], corrected: [Int]) {
  expect closest(Codebook(1, tariff, shapes), readings, corrected)
    == plain_closest(tariff, shapes, readings, corrected)
}

test "each period is scaled by itself, and the peak is left out" {
  book = Codebook(1, Tariff([0, 0, 0, 1, 1]), [[1, 1, 1, 1, 1], [9, 1, 2, 3, 1], [1, 2, 1, 1, 3]])
  expect closest(book, [999, 10, 20, 300, 100]) == 1
  expect closest(book, [999, 20, 10, 1, 3]) == 2
  expect closest(book, [0, 0, 0, 0, 0]) == 0
}

test "the ones that fill up a group aren't taken for a flat shape" {
  book = Codebook(1, Tariff([0, 0, 0]), [[1, 1, 200], [1, 1, 9]])
  expect closest(book, [5, 5, 5]) == 1
}

test "the largest readings and weights don't overflow" {
  steps = List.filled_by(300, at => u8(if at < 150 { 254 } else { 255 }))
  book = Codebook(1, Tariff([0; 300]), [steps, List.filled(300, u8(255))])
  expect closest(book, [u32.max_value(); 300]) == 1
}

test "a shape that's closer by less than a watt-hour wins" {
  book = Codebook(1, Tariff([0; 3]), [[1, 100, 199], [1, 100, 200]])
  expect closest(book, [9, 1, 2]) == 1
}

test "of shapes that are equally close, the first wins" {
  shapes: List<List<u8>> = [[1, 1, 2], [1, 2, 1], [9, 3, 6], [1, 254, 127]]
  reading = each(u32(1), 7, 1000, u32.max_value())
  for first in 0..shapes.size {
    book = Codebook(1, Tariff([0; 3]), shapes[first..] + shapes[..first])
    expect closest(book, [reading; 3]) == 0
  }
}

test "huge readings that don't count don't hide the small ones that do" {
  book = Codebook(1, Tariff([0; 4]), [[1, 1, 1, 1], [1, 1, 1, 3]])
  expect closest(book, [4_000_000_000, 20, 10, 60], corrected: [2]) == 1
  expect closest(book, [4_000_000_000, 3_000_000_000, 10, 30], corrected: [1]) == 1
}

test "a household's closest shape is the plain version's" (seed: Int) {
  var rng = random.new(seed)
  tariff = Tariff(List.filled_by(48, at => u8(at / 10 % 3)))
  shapes = List.filled_by(rng.between(1, 40), _ => List.filled_by(48, _ => u8(rng.between(1, 255))))
  day = households.days(seed, 1, 1, 48)[0]
  expect_closest(tariff, shapes, day, [])
  expect_closest(tariff, shapes, day, List.filled_by(48, at => at).filter(_ => rng.below(3) == 0))
}

// Shapes that differ by a weight or two are what rounding could put in the wrong order.
test "the closest of nearly equal shapes is the plain version's, at any scale" (seed: Int) {
  var rng = random.new(seed)
  size = rng.between(2, [4, 12, 48, max_intervals][rng.below(4)])
  period_count = rng.between(1, min(size, [1, 3, max_periods][rng.below(3)]))
  tariff = Tariff(List.filled_by(size, at => u8(at % period_count)))
  heaviest = [2, 9, 254][rng.below(3)]
  usual = List.filled_by(size, _ => u8(rng.between(1, heaviest)))
  shapes = List.filled_by(rng.between(2, 20), _ => {
    var weights = copy usual
    for _ in 0..rng.below(3) { weights[rng.below(size)] = usual[rng.below(size)] + 1 }
    weights
  })

  // The day is near the shapes too, apart from some spikes, which may be corrected.
  for bits in [0, 4, 12, 18, 23] {
    scale = rng.between(1, 1 << bits)
    noise = 1 << rng.between(0, bits + 1)
    var day = usual.map(weight => u32(scale * weight + rng.below(noise))), corrected = List<Int>()
    for _ in 0..rng.below(4) {
      at = rng.below(size)
      day[at] = u32.wrap(rng.next())
      if rng.below(4) > 0 { corrected.push_unique(at) }
    }

    expect_closest(tariff, shapes, day, corrected)
  }
}

test "estimates are within their slack, which is small next to the distances" (seed: Int) {
  var rng = random.new(seed)
  size = rng.between(3, [4, 48, max_intervals][rng.below(3)])
  tariff = Tariff(List.filled(size, u8(0)))
  heaviest = [2, 255][rng.below(2)]
  shapes = List.filled_by(2, _ => List.filled_by(size, _ => u8(rng.between(1, heaviest))))
  for bits in [2, 12, 20, 26, 31] {
    var readings = List.filled_by(size, _ => u32(rng.below(1 << bits)))
    readings[0] = u32.max_value()
    summary = Summary.of_day(tariff, readings)
    book = Codebook(1, tariff, shapes)
    estimates = estimates_of(Day { book, readings, summary }, Corrections.none_yet(), 0)

    a = plain_distance(tariff, shapes[0], readings, [])
    b = plain_distance(tariff, shapes[1], readings, [])
    common = a.denominator.mul(b.denominator)
    lead = a.numerator.mul(b.denominator).sub(b.numerator.mul(a.denominator)).shl(2 * fraction_bits)
    estimated = Integer.from_i128(estimates.distances[0] - estimates.distances[1]).mul(common)
    error = estimated.sub(lead).abs()
    expect error.is_zero() or error.compare(Integer.from_i128(estimates.slack).mul(common)) < 0

    // A wide slack would still give the right shape, but by the slow way.
    total = i128(readings[1..].sum(reading => Int(reading)))
    expect estimates.slack >> (2 * fraction_bits) <= (1 << bits) / 256 + total * total / 500_000
  }
}
