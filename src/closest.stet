// Finds the shape that's closest to a day.
//
// The distance to a shape is the sum of the squared errors that it would leave, once it's scaled to
// each period's total. For readings x and weights w, with the scale s = Σx / Σw, a period adds
//
//   Σ(x - s w)²  =  Σx² + s (s Σw² - 2 Σxw)
//
// Σx² is the same for every shape, so one pass that adds up w, w² and xw is enough to compare them.

import ./codebook { Codebook, Weight, group_size }
import ./corrections { Corrections }
import ./summary { Summary }
import ./tariff { Interval, max_intervals }

// Readings are cut to this many bits, so that a period's Σxw fits in 32. That loses nothing unless
// two readings in a day are over 32,767 watt-hours.
const reading_bits = 15

type Reading = u32 where it < 1 << reading_bits

// A period's Σx, and its Σw, Σw² and Σxw for each shape of a group.
type Sums {
  total: u32,
  weights: [u32; group_size],
  squares: [u32; group_size],
  products: [u32; group_size],
}

// Returns the closest shape, or the first of them. The peak and the corrected intervals don't
// count, since the shape doesn't have to describe them.
pub simd fn closest_shape(
  book: Codebook,
  readings: [u32],
  summary: Summary,
  corrections: Corrections,
) -> Size {
  require readings.size == book.tariff.interval_count()

  dropped_bits = max(Int(summary.runner_up).bit_width() - reading_bits, 0)
  var best: Size = 0, best_distance = Int.max_value()
  for group, rows in book.groups {
    var distances = [0; group_size]
    for intervals in book.tariff.intervals {
      sums = sums_of(rows, intervals, at => {
        if at == summary.peak_at or corrections.has(at) {
          none
        } else {
          Reading(readings[at] >> dropped_bits)
        }
      })

      if sums.total == 0 { continue }
      for lane in 0..group_size {
        scaled_squares = Int(sums.total) * sums.squares[lane] / sums.weights[lane]
        slope = scaled_squares - 2 * Int(sums.products[lane])
        distances[lane] += Int(sums.total) * slope / sums.weights[lane]
      }
    }

    for lane in 0..min(group_size, book.shape_count - group * group_size) {
      if distances[lane] < best_distance {
        (best, best_distance) = (group * group_size + lane, distances[lane])
      }
    }
  }

  best
}

inline fn sums_of(
  rows: [[Weight; group_size]],
  intervals: [Interval],
  reading_at: fn(Interval) -> Reading?,
) -> Sums {
  require intervals.size <= max_intervals

  var total = u32(0)
  var weights = [u32(0); group_size]
  var squares = [u32(0); group_size]
  var products = [u32(0); group_size]
  for done, at in intervals {
    // These show that no lane overflows, so the inner loop needs no tests.
    invariant every lane in 0..group_size {
      weights[lane] <= done * 255
        and squares[lane] <= done * 255 * 255
        and products[lane] <= done * 255 * 32_767
    }

    reading = reading_at(at) else continue
    total += reading
    row = rows[at]
    for lane in 0..group_size {
      weight = u32(row[lane])
      weights[lane] += weight
      squares[lane] += weight * weight
      products[lane] += weight * reading
    }
  }

  Sums { total, weights, squares, products }
}
