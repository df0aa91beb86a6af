// Finds the spikes of a day that otherwise has one of the shapes exactly.
//
// A ranking can't be trusted to. It scales the shape to all of a period's readings, so the spikes
// skew the scale, and readings that have the shape may then look more unusual than they do. This
// takes the scale from the majority instead.

import ./codebook { Shape }
import ./corrections { Corrections }
import ./day { Day, Scale }
import ./tariff { Interval, max_intervals, max_periods }

// Leaves out the peak and the listed breaks, and returns the intervals that aren't the same
// multiple of the shape as more than half of their period's. It's none if a period has no such one.
//
// It's `simd` only so that it isn't inlined, which would add over 100 bytes to the encoder's stack.
pub simd fn spikes_of(day: Day, shape_number: Size) -> Corrections? {
  proved require shape_number < day.book.shape_count
  claim never panics
  claim if result is some(spikes) {
    every at: Int {
      if spikes.corrects(at) {
        at < day.readings.size and not day.summary.is_peak_or_break(Interval(at))
      }
    }
  }

  shape = day.book.shape(shape_number)
  var multiples = [Scale {}; max_periods]
  for period, intervals in day.book.tariff.intervals {
    multiples[period] = try usual_multiple(day, shape, intervals)
  }

  var spikes = Corrections.none_yet()
  for at, period in day.book.tariff.periods {
    invariant every each: Int {
      if spikes.corrects(each) {
        each < at and not day.summary.is_peak_or_break(Interval(each))
      }
    }

    if day.summary.is_peak_or_break(Interval(at)) { continue }
    if not multiples[period].matches(day.readings[at], shape.weight(at)) {
      spikes = spikes.plus(Interval(at))
    }
  }

  spikes
}

// Returns the multiple that more than half of a period's intervals have, by Boyer and Moore's vote.
// A period with none left takes any.
fn usual_multiple(day: Day, shape: Shape, intervals: [Interval]) -> Scale? {
  proved require intervals.size <= max_intervals
  proved require every at in intervals { at < shape.size() and at < day.readings.size }
  claim never panics

  // Unlike multiples cancel in pairs, so if one has a majority, it's the one that's left.
  var leader = Scale {}, lead = 0
  for at in intervals {
    if day.summary.is_peak_or_break(at) { continue }
    if lead == 0 {
      leader = Scale { total: day.readings[at], weight_sum: shape.weight(at) }
    }

    lead += if leader.matches(day.readings[at], shape.weight(at)) { 1 } else { -1 }
  }

  var count = 0, votes = 0
  for at in intervals {
    if day.summary.is_peak_or_break(at) { continue }
    count += 1
    votes += Int(leader.matches(day.readings[at], shape.weight(at)))
  }

  if count == 0 or 2 * votes > count { leader } else { none }
}
