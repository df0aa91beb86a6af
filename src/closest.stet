// Finds the shape that's closest to a day.
//
// The distance to a shape is the sum of the squared errors that it would leave, once it's scaled to
// each period's total. For readings x and weights w, with the scale s = Σx / Σw, a period adds
//
//   Σ(x - s w)²  =  Σx² + s (s Σw² - 2 Σxw)
//
// Σx² is the same for every shape, so one pass that adds up w, w² and xw is enough to compare them.

import ./codebook { Codebook, group_size }
import ./corrections { Corrections }
import ./summary { Summary }

// Readings are cut to this many bits, so that a period's Σxw fits in 32. That loses nothing unless
// two readings in a day are over 32,767 watt-hours.
const reading_bits = 15

// Returns the closest shape, or the first of them. The peak and the corrected intervals don't
// count, since the shape doesn't have to describe them.
pub simd fn closest_shape(
  book: Codebook,
  readings: [u32],
  summary: Summary,
  corrections: Corrections,
) -> Size {
  require readings.size == book.tariff.interval_count()

  dropped_bits = max(Int(summary.runner_up).bit_width() - reading_bits, 0)
  var best: Size = 0, best_distance = Int.max_value()
  for group, rows in book.groups {
    var distances = [0; group_size]
    for intervals in book.tariff.intervals {
      var total = 0
      var weights = [u32(0); group_size]
      var squares = [u32(0); group_size]
      var products = [u32(0); group_size]
      for at in intervals {
        if at == summary.peak_at or corrections.has(at) { continue }
        reading = readings[at] >> dropped_bits
        total += reading
        row = rows[at]
        for lane in 0..group_size {
          weight = u32(row[lane])
          weights[lane] += weight
          squares[lane] += weight * weight
          products[lane] += weight * reading
        }
      }

      if total == 0 { continue }
      for lane in 0..group_size {
        scaled_squares = total * squares[lane] / weights[lane]
        distances[lane] += total * (scaled_squares - 2 * Int(products[lane])) / weights[lane]
      }
    }

    for lane in 0..min(group_size, book.shape_count - group * group_size) {
      if distances[lane] < best_distance {
        (best, best_distance) = (group * group_size + lane, distances[lane])
      }
    }
  }

  best
}
