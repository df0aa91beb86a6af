// What tests of several modules build their inputs from.

import ./breaks { Mark }
import ./codebook { Codebook }
import ./share { Range }
import ./tariff { Tariff, Totals }

// Its one shape is all ones.
pub fn flat_book(tariff: Tariff, version: u16 = 1) -> Codebook {
  Codebook(version, tariff, [List.filled(tariff.interval_count(), u8(1))])
}

// Reads marks from a picture, in which x is no supply and ? is not measured.
pub fn marks_of(picture: Str) -> List<Mark> {
  picture.bytes.map(letter => match letter {
    'x' => Mark.no_supply
    '?' => :not_measured
    else => :measured
  })
}

pub fn between(low: u32, high: u32) -> Range { Range { low, high, is_open: false } }

// A range with a reading in it. It's narrow enough for a test to try every day that a few allow.
pub data SmallRange { low: u8, width: u8, guess: u8 }

pub fn SmallRange.range(self) -> Range { between(@low % 4, @low % 4 + @width % 4) }

pub fn SmallRange.reading(self) -> u32 { @low % 4 + @guess % (@width % 4 + 1) }

// Returns every day that's within the ranges and has these totals.
pub fn possible_days(tariff: Tariff, totals: Totals, ranges: [Range]) -> List<List<u32>> {
  var days: List<List<u32>> = [[]]
  for range in ranges {
    readings = List.filled_by(range.high - range.low + 1, above => range.low + u32(above))
    days = days.flat_map(start => readings.map(reading => start + [reading]))
  }

  days.filter(day => tariff.totals(day) == totals)
}
