// Tells the utility how sure each decoded reading is.

import ./breaks { Mark }
import ./share { Range }
import ./summary { Summary }
import ./tariff { Tariff }

// The first two are for an interval in a listed break. An estimate has the least and the most that
// the meter could have read, and the decoded reading is within those too.
pub type Certainty = no_supply | not_measured | exact | estimated(low: u32, high: u32)

// A decoded day, with a certainty for each reading. The intervals of a break that was left out are
// reported as if the meter had measured 0 in them.
pub data Report { readings: List<u32>, certainties: List<Certainty>, are_breaks_left_out: Bool }

// Takes the ranges that a message gives, and the readings that were shared out within them.
pub fn of(tariff: Tariff, summary: Summary, ranges: [Range], take readings: List<u32>) -> Report {
  bounds = share.narrowed(tariff, summary.totals, ranges)
  certainties =
    List.filled_by(bounds.size, at => certainty_of(summary.breaks.marks[at], bounds[at]))
  Report { readings, certainties, are_breaks_left_out: summary.breaks.are_any_left_out }
}

fn certainty_of(mark: Mark, bounds: Range) -> Certainty {
  match mark {
    :no_supply => :no_supply
    :not_measured => :not_measured
    :measured if bounds.low == bounds.high => :exact
    :measured => :estimated(bounds.low, bounds.high)
  }
}
