// Slow and obvious versions of the rules for encoding and decoding, and a reader of messages, for
// tests to compare the package with. They call none of the code that they check.
//
// The `known` intervals are those that are corrected or in a listed break. The shape doesn't have
// to describe those, or the peak.

import big { Integer }
import cursor/low_bits
import ./blocks { Coverage }
import ./breaks { Mark }
import ./tariff { Tariff }

// Returns the intervals of each break, in order of time.
pub fn plain_breaks(marks: [Mark]) -> List<List<Int>> {
  var found = List<List<Int>>()
  for at, mark in marks {
    if mark == :measured { continue }
    if at == 0 or marks[at - 1] != mark { found.push([]) }
    found[found.size - 1].push(at)
  }

  found
}

// Returns the marks that are left if only this many breaks are listed.
pub fn plain_listed(marks: [Mark], count: Size) -> List<Mark> {
  in_order = plain_breaks(marks).sorted_by(intervals => (-intervals.size, intervals[0]))
  var listed = List.filled(marks.size, Mark.measured)
  for intervals in in_order.first_items(count) {
    for at in intervals { listed[at] = marks[at] }
  }

  listed
}

pub data Ratio { numerator: Integer, denominator: Integer }

// The plain version scales the shape, and adds up the squared errors with no rounding.
pub fn plain_distance(tariff: Tariff, weights: [u8], readings: [u32], known: [Int]) -> Ratio {
  peak_at = readings.find(readings.max() else 0)
  var numerator = Integer.from_int(0), denominator = Integer.from_int(1)
  for intervals in tariff.intervals {
    others = intervals.filter(at => Int(at) != peak_at and not known.has(at))
    if others.is_empty() { continue }
    total = others.sum(at => Int(readings[at]))
    weight_sum = others.sum(at => Int(weights[at]))

    // Each error is multiplied by the sum of the weights, to make it whole.
    var squares = i128(0)
    for at in others {
      error = i128(readings[at]) * weight_sum - total * weights[at]
      squares += error * error
    }

    numerator =
      numerator.mul_int(weight_sum * weight_sum).add(Integer.from_i128(squares).mul(denominator))
    denominator = denominator.mul_int(weight_sum * weight_sum)
  }

  Ratio { numerator, denominator }
}

pub fn plain_closest(tariff: Tariff, shapes: [List<u8>], readings: [u32], known: [Int]) -> Size {
  distances = shapes.map(weights => plain_distance(tariff, weights, readings, known))
  var best: Size = 0
  for shape, distance in distances {
    least = distances[best]
    if distance.numerator.mul(least.denominator).compare(least.numerator.mul(distance.denominator))
        < 0 {
      best = shape
    }
  }

  best
}

// The plain version of what some corrections take to write.
pub fn plain_size(corrected: [Int], level_bits: Int) -> Int {
  var size = 0, previous = -1
  for at in corrected.sorted() {
    size += 2 * (at - previous).to_radix(2).size - 1 + level_bits
    previous = at
  }

  size
}

// Returns how far each reading is from its share, in 256ths of a watt-hour and rounded up, once the
// peak and the known ones are left out.
pub fn plain_misses(tariff: Tariff, weights: [u8], readings: [u32], known: [Int]) -> List<Int> {
  peak_at = readings.find(readings.max() else 0)
  var misses = List.filled(readings.size, 0)
  for intervals in tariff.intervals {
    others = intervals.filter(at => Int(at) != peak_at and not known.has(at))
    total = others.sum(at => Int(readings[at]))
    weight_sum = others.sum(at => Int(weights[at]))
    for at in others {
      scaled = (Int(readings[at]) * weight_sum - total * weights[at]).abs()
      misses[at] = (256 * scaled).ceil_div(weight_sum)
    }
  }

  misses
}

// Returns the known intervals that would get exactly their readings if they were left to the shape.
pub fn plain_needless(tariff: Tariff, weights: [u8], readings: [u32], known: [Int]) -> List<Int> {
  known.filter(at => {
    plain_misses(tariff, weights, readings, known.filter(other => other != at))[at] == 0
  })
}

// Leaves out the peak and the listed breaks, and returns the readings that aren't the same multiple
// of the shape as more than half of their period's. It's none if a period has no such multiple.
pub fn plain_spikes(tariff: Tariff, weights: [u8], readings: [u32], listed: [Mark]) -> List<Int>? {
  peak_at = readings.find(readings.max() else 0)
  var spikes = List<Int>()
  for intervals in tariff.intervals {
    left = intervals.map(at => Int(at)).filter(at => at != peak_at and listed[at] == :measured)
    unusual = left.filter(at => {
      alike = left.count(
        other => Int(readings[other]) * weights[at] == Int(readings[at]) * weights[other]
      )
      2 * alike <= left.size
    })

    if not left.is_empty() and unusual == left { return none }
    spikes.extend(unusual)
  }

  spikes.sorted()
}

// Returns each reading's bounds, given which are in listed breaks and which are corrected.
pub fn plain_bounds(tariff: Tariff, readings: [u32], sent: Choices) -> List<(Int, Int)> {
  in_order = readings.sorted().reversed()
  peak = Int(in_order[0])
  peak_at = readings.find(in_order[0]) else panic("it's among them")
  runner_up = Int(in_order.get(1) else 0)
  step = runner_up / (1 << sent.level_bits) + 1
  starts = List.filled_by(readings.size, at => {
    if sent.listed[at] != :measured { return (0, 0) }
    if at == peak_at { return (peak, peak) }
    cap = if at < peak_at { min(runner_up, peak - 1) } else { runner_up }
    if not sent.corrected.has(at) { return (0, cap) }
    low = readings[at] / step * step
    (low, min(low + step - 1, cap))
  })

  List.filled_by(readings.size, at => {
    intervals = tariff.intervals[tariff.periods[at]]
    total = intervals.sum(each => Int(readings[each]))
    others = intervals.filter(other => other != at)
    low = max(starts[at].0, total - others.sum(other => starts[other].1))
    (low, min(starts[at].1, total - others.sum(other => starts[other].0)))
  })
}

// Returns the least and the most that some intervals of one period could add up to, given each
// reading's bounds.
pub fn plain_sum_bounds(
  tariff: Tariff,
  readings: [u32],
  bounds: [(Int, Int)],
  inside: [Int],
) -> (Int, Int) {
  intervals = tariff.intervals[tariff.periods[inside[0]]]
  total = intervals.sum(at => Int(readings[at]))
  outside = intervals.filter(at => not inside.has(at))
  low = max(inside.sum(at => bounds[at].0), total - outside.sum(at => bounds[at].1))
  (low, min(inside.sum(at => bounds[at].1), total - outside.sum(at => bounds[at].0)))
}

// Says whether some intervals were all measured, as far as the listed breaks can tell.
pub fn plain_coverage(marks: [Mark], listed: [Mark], inside: [Int]) -> Coverage {
  if inside.any(at => listed[at] == :not_measured) { return :incomplete }
  if listed != marks { :unsure } else { :measured }
}

// What a message chose. Its fixed bits are all but the corrections and the padding. If it has no
// corrections, its levels are taken to be exact.
pub data Choices {
  shape: Int,
  listed: List<Mark>,
  level_bits: Int,
  corrected: List<Int>,
  fixed_bits: Int,
}

pub fn Choices.known(self) -> List<Int> {
  @corrected + plain_breaks(@listed).flat_map(intervals => intervals)
}

// Reads a message by the format at the top of message.stet.
pub fn plain_choices(tariff: Tariff, shape_count: Int, message: [u8]) -> Choices {
  var reader = low_bits.reader(message[..message.size - 2])
  reader.skip(16)
  width = reader.unsigned(5) + 1
  peak = reader.unsigned(width)
  reader.skip(digits(tariff.periods.size - 1))
  exact_bits = max(digits(reader.unsigned(width)), 1)
  for intervals in tariff.intervals { reader.skip(digits(intervals.size * peak)) }
  shape = reader.unsigned(digits(shape_count - 1))
  var listed = List.filled(tariff.periods.size, Mark.measured)
  while reader.unsigned(1) == 1 {
    mark = [Mark.no_supply, :not_measured][reader.unsigned(1)]
    first = reader.unsigned(digits(listed.size - 1))
    for at in first..=reader.unsigned(digits(listed.size - 1)) { listed[at] = mark }
  }

  reader.skip(1)
  fixed_bits = reader.position + digits(exact_bits - 1) + 16

  var level_bits = exact_bits, corrected = List<Int>()
  if reader.peek() != 0 { level_bits = reader.unsigned(digits(exact_bits - 1)) + 1 }
  while reader.peek() != 0 {
    zeros = reader.unary()
    corrected.push((corrected.last() else -1) + (1 << zeros) + reader.unsigned(zeros))
    reader.skip(level_bits)
  }

  expect reader.remaining() < 8
  Choices { shape, listed, level_bits, corrected, fixed_bits }
}

fn digits(number: Int) -> Int {
  if number == 0 { 0 } else { number.to_radix(2).size }
}
