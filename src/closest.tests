import random
import ../households
import ./tariff { Tariff }

fn closest(book: Codebook, readings: [u32]) -> Size {
  closest_shape(book, readings, Summary.of_day(book.tariff, readings), Corrections.none_yet())
}

// The plain version scales the shape, and adds up the squared errors in floats.
fn plain_distance(tariff: Tariff, weights: [u8], readings: [u32]) -> F64 {
  peak_at = readings.find(readings.max() else 0)
  var distance = 0.0
  for intervals in tariff.intervals {
    others = intervals.filter(at => Int(at) != peak_at)
    scale = F64(others.sum(at => Int(readings[at]))) / F64(others.sum(at => Int(weights[at])))
    for at in others {
      distance += (F64(readings[at]) - scale * F64(weights[at])).powi(2)
    }
  }

  distance
}

test "each period is scaled by itself, and the peak is left out" {
  book = Codebook(1, Tariff([0, 0, 0, 1, 1]), [[1, 1, 1, 1, 1], [9, 1, 2, 3, 1], [1, 2, 1, 1, 3]])
  expect closest(book, [999, 10, 20, 300, 100]) == 1
  expect closest(book, [999, 20, 10, 1, 3]) == 2
  expect closest(book, [0, 0, 0, 0, 0]) == 0
}

test "the ones that fill up a group aren't taken for a flat shape" {
  book = Codebook(1, Tariff([0, 0, 0]), [[1, 1, 200], [1, 1, 9]])
  expect closest(book, [5, 5, 5]) == 1
}

test "the largest readings and weights don't overflow" {
  steps = List.filled_by(300, at => u8(if at < 150 { 254 } else { 255 }))
  book = Codebook(1, Tariff([0; 300]), [steps, List.filled(300, u8(255))])
  expect closest(book, [u32.max_value(); 300]) == 1
}

test "no shape is closer than the one that's found, by the plain version" (seed: Int) {
  var rng = random.new(seed)
  tariff = Tariff(List.filled_by(48, at => u8(at / 10 % 3)))
  shapes = List.filled_by(rng.between(1, 40), _ => List.filled_by(48, _ => u8(rng.between(1, 255))))
  day = households.days(seed, 1, 1, 48)[0]
  distances = shapes.map(weights => plain_distance(tariff, weights, day))

  // In each period, the search rounds off less than the scale plus one.
  rounding = F64(day.max() else 0) + 1.0
  found = distances[closest(Codebook(1, tariff, shapes), day)]
  expect distances.all(distance => found <= distance + 3.0 * rounding)
}
