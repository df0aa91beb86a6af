// A day as the planner sees it, and which of its readings a shape has to describe.

import ./codebook { Codebook, Shape, Weight }
import ./corrections { Corrections }
import ./summary { Summary }
import ./tariff { Interval, Total, max_intervals }

// All that stays the same while the planner tries shapes and corrections.
pub data Day { book: read Codebook, readings: [u32], summary: read Summary }
  where readings.size == book.tariff.periods.size

type WeightSum = u32 where it <= 255 * max_intervals

// A multiple of a shape, as a fraction: `total` watt-hours for `weight_sum` of its weight.
pub data Scale { total: Total = 0, weight_sum: WeightSum = 0 }

pub inline fn Scale.add(edit self, reading: u32, weight: Weight) {
  proved require @total + reading <= max_intervals * 0xffff_ffff,
    @weight_sum + weight <= 255 * max_intervals

  @total += reading
  @weight_sum += weight
}

pub inline fn Scale.remove(edit self, reading: u32, weight: Weight) {
  proved require reading <= @total, weight <= @weight_sum

  @total -= reading
  @weight_sum -= weight
}

// Returns how far a reading is above its share, times `weight_sum`, so that it's a whole number.
pub inline fn Scale.excess(self, reading: u32, weight: Weight) -> Int {
  Int(reading) * @weight_sum - @total * weight
}

// Whether a reading is exactly its share.
pub fn Scale.matches(self, reading: u32, weight: Weight) -> Bool { @excess(reading, weight) == 0 }

// A message gives the peak, the listed breaks and the corrected intervals itself. The others share
// what's left of their period's total, by the shape.
pub inline fn Day.is_left_to_shape(self, at: Interval, corrections: Corrections) -> Bool {
  not (@summary.is_peak_or_break(at) or corrections.has(at))
}

// Adds up the readings and the weights of those of a period's intervals that are left to the shape.
pub inline fn Day.scale(
  self,
  shape: Shape,
  intervals: [Interval],
  corrections: Corrections,
) -> Scale {
  proved require intervals.size <= max_intervals
  proved require every at in intervals { at < shape.size() and at < @readings.size }
  claim never panics

  var scale = Scale {}
  for done, at in intervals {
    invariant scale.weight_sum <= done * 255 and scale.total <= done * 0xffff_ffff

    if @is_left_to_shape(at, corrections) { scale.add(@readings[at], shape.weight(at)) }
  }

  scale
}
