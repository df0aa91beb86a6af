// Finds the shape that's closest to a day.
//
// The distance to a shape is the sum of the squared errors that it would leave, once it's scaled to
// each period's total. For readings x and weights w, with the scale s = Σx / Σw, a period adds
//
//   Σ(x - s w)²  =  Σx² + s (s Σw² - 2 Σxw)
//
// Σx² is the same for every shape, so one pass that adds up w, w² and xw is enough to compare them.
// That's done with rounding, which settles nearly every comparison, and then exactly for the rest.

import ./codebook { Weight, group_size }
import ./corrections { Corrections }
import ./day { Day }
import ./fractions { FractionSum }
import ./tariff { Interval, max_intervals, max_periods }

// An estimate works in 256ths of a watt-hour, so that it can tell apart shapes that all fit well.
// It then cuts a period's Σx to 23 bits, so that its arithmetic fits in 64.
const fraction_bits = 8
const total_bits = 23

// How many of a period's readings count, their Σx, and Σw, Σw² and Σxw for each shape of a group.
type Sums {
  count: Size,
  total: Int,
  weights: [u32; group_size],
  squares: [u32; group_size],
  products: [u64; group_size],
}

// The distances to a group's shapes, less an amount that's the same for every shape. The difference
// between any two, even of different groups, is off by less than the slack, or else it's exact.
type Estimates { distances: [i128; group_size], slack: i128 }

// Returns the closest shape, or the first of them. Only the intervals that are left to it count.
pub simd fn closest_shape(day: Day, corrections: Corrections) -> Size {
  claim never panics
  claim result < day.book.shape_count

  book = day.book
  var best: Size = 0, best_distance = i128(0)
  for group in 0..book.groups.size {
    invariant best < book.shape_count and is_estimate(best_distance, max_periods)

    estimates = estimates_of(day, corrections, group)
    for lane in 0..min(group_size, book.shape_count - group * group_size) {
      invariant best < book.shape_count and is_estimate(best_distance, max_periods)

      shape = group * group_size + lane
      lead = best_distance - estimates.distances[lane]
      if shape == 0
          or lead > estimates.slack
          or (lead > -estimates.slack and is_closer(day, corrections, shape, best)) {
        (best, best_distance) = (shape, estimates.distances[lane])
      }
    }
  }

  best
}

inline fn estimates_of(day: Day, corrections: Corrections, group: Size) -> Estimates {
  proved require group < day.book.groups.size
  claim never panics
  claim is_estimate(result.slack, max_periods)
  claim every distance in result.distances { is_estimate(distance, max_periods) }

  var distances = [i128(0); group_size], slack = i128(0)
  for done, intervals in day.book.tariff.intervals {
    invariant is_estimate(slack, done)
      and every distance in distances { is_estimate(distance, done) }

    sums = sums_of(day, corrections, day.book.groups[group], intervals)
    if sums.fit_any_shape() { continue }

    dropped_bits = max(sums.total.bit_width() + fraction_bits - total_bits, 0)
    unit = 1 << (2 * dropped_bits)
    total = cut(sums.total, dropped_bits)
    prove 0 <= dropped_bits <= 26 and 1 <= unit <= 1 << 52 and 0 <= total < 1 << total_bits
    for lane in 0..group_size {
      invariant every each in 0..group_size {
        is_estimate(distances[each], done + Int(each < lane))
      }

      product = cut(Int(sums.products[lane]), dropped_bits)
      prove 0 <= product < 1 << (total_bits + 8)
      scaled_squares = total * sums.squares[lane] / sums.weights[lane]
      slope = scaled_squares - 2 * product
      prove -(1 << 55) <= total * slope <= 1 << 55
      distances[lane] += i128(total * slope / sums.weights[lane]) * unit
    }

    // The first division takes off less than the scale, and the second is within 1 either way.
    // Cutting Σx and Σxw takes off less than 2 Σx + 1, or adds less than 3 Σx + 2.
    rounding = total / sums.count + 3
    cutting = if dropped_bits > fraction_bits { 5 * total + 3 } else { 0 }
    slack += i128(rounding + cutting) * unit
  }

  Estimates { distances, slack }
}

// Whether this many periods could add up to a number.
spec fn is_estimate(number: Int, period_count: Int) -> Bool {
  -period_count * (1 << 107) <= number <= period_count * (1 << 107)
}

inline fn cut(sum: Int, dropped_bits: Int) -> Int { (sum << fraction_bits) >> dropped_bits }

// Whether a shape is closer than its rival, with no rounding.
simd fn is_closer(day: Day, corrections: Corrections, shape: Size, rival: Size) -> Bool {
  proved require shape < day.book.shape_count, rival < day.book.shape_count
  claim never panics

  var difference = FractionSum.zero()
  for done, intervals in day.book.tariff.intervals {
    for side, number in [shape, rival] {
      invariant difference.count <= 2 * done + side

      sums = sums_of(day, corrections, day.book.groups[number / group_size], intervals)
      if sums.fit_any_shape() { continue }

      lane = number % group_size
      weight_sum = Int(sums.weights[lane])
      slope = i128(sums.total) * sums.squares[lane] - 2 * i128(sums.products[lane]) * weight_sum
      numerator = sums.total * slope
      difference.add(if side == 0 { numerator } else { -numerator }, weight_sum * weight_sum)
    }
  }

  difference.is_negative()
}

// Whether every shape gets the period exactly right.
fn Sums.fit_any_shape(self) -> Bool { @count <= 1 or @total == 0 }

// This takes a whole group of shapes in one pass, with a vector lane for each, so it can't use
// `Day.scale`, which takes one.
inline fn sums_of(
  day: Day,
  corrections: Corrections,
  rows: [[Weight; group_size]],
  intervals: [Interval],
) -> Sums {
  require intervals.size <= max_intervals
  proved require every at in intervals { at < rows.size and at < day.readings.size }
  claim never panics
  claim result.count <= max_intervals and 0 <= result.total <= max_intervals * 0xffff_ffff
  claim every lane in 0..group_size {
    result.count <= result.weights[lane] <= max_intervals * 255
      and result.squares[lane] <= 255 * result.weights[lane]
      and result.products[lane] <= 255 * result.total
  }

  var count = 0, total = 0
  var weights = [u32(0); group_size]
  var squares = [u32(0); group_size]
  var products = [u64(0); group_size]
  for done, at in intervals {
    // These show that no lane overflows, so the inner loop needs no tests.
    invariant every lane in 0..group_size {
      weights[lane] <= done * 255
        and squares[lane] <= done * 255 * 255
        and products[lane] <= done * 255 * 0xffff_ffff
    }

    if not day.is_left_to_shape(at, corrections) { continue }
    reading = day.readings[at]
    count += 1
    total += reading
    row = rows[at]
    for lane in 0..group_size {
      weight = u32(row[lane])
      weights[lane] += weight
      squares[lane] += weight * weight
      products[lane] += u64(weight) * u64(reading)
    }
  }

  Sums { count, total, weights, squares, products }
}
