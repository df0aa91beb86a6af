// Which intervals a message corrects, and how finely.
//
// A correction doesn't say what a reading was, but which level it's on. The levels are equal steps
// from 0 to the day's runner-up, and each bit more halves them, down to one watt-hour. The true day
// is on every level that's sent, so a decoder can always meet both the levels and the totals.

import ./tariff { Interval, max_intervals }

pub type LevelBits = Int where 1 <= it <= 32

// How far a correction is from the one before it. The first counts from interval -1.
pub type Gap = Int where 1 <= it <= max_intervals

pub type Corrections {
  pub readonly is_corrected: [Bool; max_intervals] = [false; max_intervals],
  pub readonly count: Size = 0,
  // What all the gaps take to write.
  pub readonly gap_bits: Int = 0,
}

pub fn Corrections.none_yet() -> Corrections { Corrections {} }

// Whether these corrections and one more would take at most `room` bits.
pub fn Corrections.has_room_for(self, at: Interval, level_bits: LevelBits, room: Int) -> Bool {
  @gap_bits_with(at) + (@count + 1) * level_bits <= room
}

// Returns what the gaps would take to write, with one more interval corrected.
fn Corrections.gap_bits_with(self, at: Interval) -> Int {
  before = @is_corrected[..at].find_last_where(is_set => is_set) else -1
  with_gap_before = @gap_bits + gap_size(at - before)
  after = @is_corrected[at + 1..].find(true) else return with_gap_before
  with_gap_before + gap_size(after + 1) - gap_size(after + 1 + at - before)
}

pub fn Corrections.add(edit self, at: Interval) {
  require not @is_corrected[at]

  @gap_bits = @gap_bits_with(at)
  @is_corrected[at] = true
  @count += 1
}

// A gap is written in Elias gamma code. So a run of unusual intervals, as when an oven is on, costs
// one bit for each after the first.
pub fn gap_size(gap: Gap) -> Int { 2 * gap.bit_width() - 1 }

// Returns how many bits make a level one watt-hour.
pub fn exact_level_bits(runner_up: u32) -> LevelBits { max(Int(runner_up).bit_width(), 1) }

// Returns how many watt-hours a level spans.
pub fn level_step(runner_up: u32, level_bits: LevelBits) -> Int {
  (Int(runner_up) >> level_bits) + 1
}
