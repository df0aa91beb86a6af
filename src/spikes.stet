// Finds the spikes of a day that otherwise has one of the shapes exactly.
//
// A ranking can't be trusted to. It scales the shape to all of a period's readings, so the spikes
// skew the scale, and readings that have the shape may then look more unusual than they do. This
// takes the scale from the majority instead.

import ./codebook { Shape, Weight }
import ./corrections { Corrections }
import ./ranking { Fit }
import ./summary { Summary }
import ./tariff { Interval, max_intervals, max_periods }

// A multiple of a shape, as a fraction. The default is 0.
type Multiple { reading: u32 = 0, weight: Weight = 1 }

// Leaves out the peak and the listed breaks, and returns the intervals that aren't the same
// multiple of the shape as more than half of their period's. It's none if a period has no such one.
pub simd fn spikes_of(fit: Fit, summary: Summary) -> Corrections? {
  claim never panics
  claim if result is some(spikes) {
    every at: Int {
      if spikes.corrects(at) {
        at < fit.readings.size and not summary.is_peak_or_break(Interval(at))
      }
    }
  }

  shape = fit.book.shape(fit.shape)
  var multiples = [Multiple {}; max_periods]
  for period, intervals in fit.book.tariff.intervals {
    multiples[period] = try usual_multiple(shape, fit.readings, summary, intervals)
  }

  var spikes = Corrections.none_yet()
  for at, period in fit.book.tariff.periods {
    invariant every each: Int {
      if spikes.corrects(each) { each < at and not summary.is_peak_or_break(Interval(each)) }
    }

    if summary.is_peak_or_break(Interval(at)) { continue }
    if not multiples[period].matches(fit.readings[at], shape.weight(at)) {
      spikes = spikes.plus(Interval(at))
    }
  }

  spikes
}

// Returns the multiple that more than half of a period's intervals have, by Boyer and Moore's vote.
// A period with none left takes any.
fn usual_multiple(
  shape: Shape,
  readings: [u32],
  summary: Summary,
  intervals: [Interval],
) -> Multiple? {
  proved require intervals.size <= max_intervals
  proved require every at in intervals { at < shape.size() and at < readings.size }
  claim never panics

  // Unlike multiples cancel in pairs, so if one has a majority, it's the one that's left.
  var leader = Multiple {}, lead = 0
  for at in intervals {
    if summary.is_peak_or_break(at) { continue }
    if lead == 0 {
      leader = Multiple { reading: readings[at], weight: shape.weight(at) }
    }

    lead += if leader.matches(readings[at], shape.weight(at)) { 1 } else { -1 }
  }

  var count = 0, votes = 0
  for at in intervals {
    if summary.is_peak_or_break(at) { continue }
    count += 1
    votes += Int(leader.matches(readings[at], shape.weight(at)))
  }

  if count == 0 or 2 * votes > count { leader } else { none }
}

// Whether this multiple of a weight is exactly the reading.
fn Multiple.matches(self, reading: u32, weight: Weight) -> Bool {
  Int(reading) * @weight == Int(@reading) * weight
}
