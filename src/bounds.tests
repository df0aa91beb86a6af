// Runs of more than one reading are tested in blocks.tests.

import ./helpers { SmallRange, possible_days }
import ./summary { Summary }

test "narrowed ranges go from the least to the most that any day with the totals has" (
  smalls: [SmallRange; 5],
  is_night: [Bool; 5],
) {
  // The first two intervals make sure that both periods are used.
  tariff = Tariff(List.filled_by(5, at => u8(if at < 2 { at } else { Int(is_night[at]) })))
  ranges = smalls.map(small => small.range())
  one_day = smalls.map(small => small.reading())
  summary = Summary.of_day(tariff, one_day)
  decoded = Decoded { tariff, summary, ranges, readings: one_day }
  possible = possible_days(tariff, summary.totals, ranges)
  for at in 0..5 {
    bounds = Extremes(decoded).narrowed(decoded, at, at + 1)
    readings = possible.map(day => Int(day[at]))
    expect bounds.low == readings.min() and bounds.high == readings.max()
  }
}
