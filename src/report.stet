// Tells the utility how sure each decoded reading is.

import ./bounds { Bounds, Extremes }
import ./breaks { Breaks, Mark }
import ./decoded { Decoded }
import ./tariff { max_intervals }

// The first two are for an interval in a listed break. An estimate has the least and the most that
// the meter could have read, and the decoded reading is within those too.
pub type Certainty = no_supply | not_measured | exact | estimated(low: u32, high: u32)

// A decoded day, with a certainty for each reading. The intervals of a break that was left out are
// reported as if the meter had measured 0 in them.
pub data Report { readings: List<u32>, certainties: List<Certainty>, are_breaks_left_out: Bool }

// The mark that the utility is told an interval had.
pub spec fn Certainty.mark(self) -> Mark {
  match self {
    :no_supply => :no_supply
    :not_measured => :not_measured
    :exact | :estimated(_, _) => :measured
  }
}

// Whether what this says about a decoded reading is true of the one at the meter.
pub spec fn Certainty.is_true(self, decoded: u32, measured: u32) -> Bool {
  match self {
    :no_supply | :not_measured => decoded == 0 and measured == 0
    :exact => decoded == measured
    :estimated(low, high) => low < high and low <= decoded <= high and low <= measured <= high
  }
}

pub spec fn Report.is_true_to(self, day: [u32]) -> Bool {
  @readings.size == day.size
    and @certainties.size == day.size
    and every at in 0..day.size { @certainties[at].is_true(@readings[at], day[at]) }
}

pub spec fn lists(report: Report, breaks: Breaks) -> Bool {
  report.are_breaks_left_out == breaks.are_any_left_out
    and report.certainties.size <= max_intervals
    and every at in 0..report.certainties.size { report.certainties[at].mark() == breaks.marks[at] }
}

pub fn of(take decoded: Decoded) -> Report {
  proved require decoded.allows(decoded.readings)
  proved require every at in 0..decoded.ranges.size {
    if decoded.summary.breaks.has(at) { decoded.ranges[at].high == 0 }
  }

  claim never panics
  claim result.readings == (old decoded).readings and lists(result, (old decoded).summary.breaks)
  claim every day: [u32] {
    if (old decoded).allows(day) { result.is_true_to(day) }
  }

  breaks = decoded.summary.breaks
  extremes = Extremes(decoded)
  certainties = List.filled_by(decoded.readings.size, at => {
    certainty_of(breaks.marks[at], extremes.narrowed(decoded, at, at + 1))
  })

  Report {
    readings: take decoded.readings,
    certainties,
    are_breaks_left_out: breaks.are_any_left_out,
  }
}

fn certainty_of(mark: Mark, bounds: Bounds) -> Certainty {
  proved require bounds.low <= bounds.high <= u32.max_value()

  match mark {
    :no_supply => :no_supply
    :not_measured => :not_measured
    :measured if bounds.low == bounds.high => :exact
    :measured => :estimated(u32(bounds.low), u32(bounds.high))
  }
}
