// A decoded message, from which both a report and blocks are made.

import ./share { Range, is_shared_out }
import ./summary { Summary }
import ./tariff { Tariff }

// The ranges are what the message says of each reading, and the readings were shared out in them.
pub data Decoded {
  tariff: read Tariff,
  summary: read Summary,
  ranges: [Range],
  readings: List<u32>,
}

// Whether a day is within the message's ranges, and has its totals.
pub spec fn Decoded.allows(self, day: [u32]) -> Bool {
  @ranges.size == @tariff.periods.size and is_shared_out(@tariff, @summary.totals, @ranges, day)
}
