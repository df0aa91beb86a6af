// Which intervals a message corrects, and how finely.
//
// A correction doesn't say what a reading was, but which level it's on. The levels are equal steps
// from 0 to the day's runner-up, and each bit more halves them, down to one watt-hour. The true day
// is on every level that's sent, so a decoder can always meet both the levels and the totals.

part proofs/corrections

import ./tariff { Interval, max_intervals }

pub type LevelBits = Int where 1 <= it <= 32

// How far a correction is from the one before it. The first counts from interval -1.
pub type Gap = Int where 1 <= it <= max_intervals

const word_count = (max_intervals + 63) / 64

type Words = [u64; word_count]

pub type Corrections {
  // A bit for each interval, which is set if it's corrected.
  words: Words = [0; word_count],
  pub readonly count: Size = 0,
  // What all the gaps take to write.
  gap_bits: Int = 0,
}
  claim @count == count_after(@words, -1) and @gap_bits == gap_bits_after(@words, -1)
  claim every at in max_intervals..64 * word_count { not is_set(@words, at) }

pub fn Corrections.none_yet() -> Corrections {
  claim result.count == 0 and every at: Int { not result.corrects(at) }

  Corrections {}
}

pub spec fn Corrections.corrects(self, at: Int) -> Bool { is_set(@words, at) }

// What the corrections that come after an interval take to write.
pub spec fn Corrections.size_after(self, previous: Int, level_bits: Int) -> Int {
  require previous >= -1, level_bits >= 0
  claim result >= 0

  gap_bits_after(@words, previous) + count_after(@words, previous) * level_bits
}

pub fn Corrections.has(self, at: Interval) -> Bool {
  claim result == @corrects(at)

  (@words[at / 64] >> (at % 64)) & 1 == 1
}

// Returns how many bits the gaps and the levels take to write.
pub fn Corrections.size(self, level_bits: LevelBits) -> Int {
  claim never panics
  claim result == @size_after(-1, level_bits), 0 <= result <= 49 * max_intervals

  @gap_bits + @count * level_bits
}

// Returns the least that they could take with one more. Splitting a gap in two saves a bit at most.
pub fn Corrections.least_size_with_another(self, level_bits: LevelBits) -> Int {
  @size(level_bits) + level_bits - 1
}

// Returns how many bits they would take with this one too.
pub fn Corrections.size_with(self, at: Interval, level_bits: LevelBits) -> Int {
  claim never panics
  claim if not @has(at) { result == @plus(at).size(level_bits) }

  if @has(at) { return @size(level_bits) }
  @size(level_bits) + @gap_bits_of(at) + level_bits
}

// Returns these corrections and one more.
pub fn Corrections.plus(self, at: Interval) -> Corrections {
  require not @has(at)
  claim never panics
  claim every other: Int { result.corrects(other) == (other == at or @corrects(other)) }
  claim result.count == @count + 1 <= max_intervals

  var words = @words
  words[at / 64] |= u64(1) << (at % 64)
  proof one_more_adds(words, @words, at, -1)
  Corrections { words, count: @count + 1, gap_bits: @gap_bits + @gap_bits_of(at) }
}

// Returns these corrections without one of them.
pub fn Corrections.minus(self, at: Interval) -> Corrections {
  require @has(at)
  claim never panics
  claim every other: Int { result.corrects(other) == (other != at and @corrects(other)) }
  claim every level_bits: LevelBits {
    result.size_after(-1, level_bits) <= @size_after(-1, level_bits)
  }

  var words = @words
  words[at / 64] &= ~(u64(1) << (at % 64))
  proof one_more_adds(@words, words, at, -1)
  Corrections { words, count: @count - 1, gap_bits: @gap_bits - @gap_bits_of(at) }
}

// Returns how many more bits the gaps take with this interval than without it.
fn Corrections.gap_bits_of(self, at: Interval) -> Int {
  claim never panics
  claim result == gap_bits_for(@words, at)

  before = @last_before(at) else -1
  after = @first_from(Int(at) + 1) else return gap_size(at - before)
  gap_size(at - before) + gap_size(after - at) - gap_size(after - before)
}

// Returns the first corrected interval that isn't before `start`.
pub fn Corrections.first_from(self, start: Size) -> Int? {
  claim never panics
  claim (result else max_intervals) == next_set(@words, start)
  claim if result is some(at) { start <= at < max_intervals and @corrects(at) }

  var mask = u64.max_value() <<% (start % 64)
  for index in start / 64..word_count {
    invariant every at in start..64 * index { not is_set(@words, at) }
    invariant every bit in 0..64 { has_bit(mask, bit) == (64 * index + bit >= start) }

    word = @words[index] & mask
    if word != 0 { return 64 * index + word.trailing_zeros() }
    mask = u64.max_value()
  }

  none
}

fn Corrections.last_before(self, end: Interval) -> Int? {
  claim never panics
  claim (result else -1) == last_set(@words, end)

  var mask = (u64(1) << (end % 64)) - 1
  for index in reverse 0..Int(end) / 64 + 1 {
    invariant every at in 64 * index..end { not is_set(@words, at) }
    invariant every bit in 0..64 { has_bit(mask, bit) == (64 * (index - 1) + bit < end) }

    word = @words[index] & mask
    if word != 0 {
      at = 64 * index + word.bit_width() - 1
      proof top_bit_is_set(word)
      prove at < end and is_set(@words, at)
      prove every later in at + 1..end { not is_set(@words, later) }
      return at
    }

    mask = u64.max_value()
  }

  none
}

// A gap is written in Elias gamma code. So a run of unusual intervals, as when an oven is on, costs
// one bit for each after the first.
pub fn gap_size(gap: Gap) -> Int {
  claim 1 <= result <= 17

  2 * gap.bit_width() - 1
}

// Returns how many bits make a level one watt-hour.
pub fn exact_level_bits(runner_up: u32) -> LevelBits { max(Int(runner_up).bit_width(), 1) }

// Returns how many watt-hours a level spans.
pub fn level_step(runner_up: u32, level_bits: LevelBits) -> Int {
  claim 1 <= result <= 1 << 32, runner_up < result * (1 << level_bits)

  (Int(runner_up) >> level_bits) + 1
}
