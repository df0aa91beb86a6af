// What it is for a message's corrections to be true to a day, and why the writer's are.

part of message

// What the corrections of a message have to agree with.
spec data Truth { day: List<u32>, peak_at: Interval, runner_up: u32, marks: [Mark; max_intervals] }

spec fn truth_of(day: [u32], summary: Summary) -> Truth {
  Truth { day, peak_at: summary.peak_at, runner_up: summary.runner_up, marks: summary.breaks.marks }
}

// Whether the rest of a body, from the end of its breaks, is well formed and gives levels that the
// day is on.
spec fn has_corrections(body: [u8], position: Int, truth: Truth) -> Bool {
  if is_end(body, position) { return true }
  width = (exact_level_bits(truth.runner_up) - 1).bit_width()
  level_bits = number_at(body, position, width) + 1
  position + width <= 8 * body.size
    and level_bits <= exact_level_bits(truth.runner_up)
    and has_levels(body, position + width, -1, level_bits, truth)
}

// The same, for what follows the correction of the interval `previous`.
spec fn has_levels(
  body: [u8],
  position: Int,
  previous: Int,
  level_bits: LevelBits,
  truth: Truth,
) -> Bool {
  require previous >= -1
  decreases max_intervals - previous

  if is_end(body, position) { return true }
  zeros = zeros_at(body, position)
  if zeros >= longest_run { return false }
  at = previous + (1 << zeros) + number_at(body, position + zeros + 1, zeros)
  level_start = position + 2 * zeros + 1
  at < min(truth.day.size, max_intervals)
    and at != truth.peak_at
    and truth.marks[at] == :measured
    and level_start + level_bits <= 8 * body.size
    and number_at(body, level_start, level_bits)
      == truth.day[at] / level_step(truth.runner_up, level_bits)
    and has_levels(body, level_start + level_bits, at, level_bits, truth)
}

spec fn is_end(body: [u8], position: Int) -> Bool {
  8 * body.size - position < 8 and number_at(body, position, longest_run) == 0
}

spec fn zeros_at(body: [u8], position: Int) -> Int {
  u64(number_at(body, position, longest_run)).trailing_zeros()
}

spec fn is_within(inner: Range, outer: Range) -> Bool {
  outer.low <= inner.low and inner.high <= outer.high
}

// Whether what's been written so far leads a reader from `start` to `position`, so that any true
// corrections after the interval `previous` would make the whole true.
spec fn leads_to(
  buffer: [u8],
  start: Int,
  position: Int,
  previous: Int,
  level_bits: LevelBits,
  truth: Truth,
) -> Bool {
  require previous >= -1

  every body: [u8] {
    if position <= 8 * body.size
        and agree_before(body, buffer, position)
        and has_levels(body, position, previous, level_bits, truth) {
      has_corrections(body, start, truth)
    }
  }
}

// Whether the correction of `at` is written at this position.
spec fn has_correction(
  body: [u8],
  position: Int,
  previous: Int,
  at: Int,
  level_bits: LevelBits,
  truth: Truth,
) -> Bool {
  require -1 <= previous < at < min(truth.day.size, max_intervals)

  zeros = (at - previous).bit_width() - 1
  number_at(body, position, zeros + 1) == 1 << zeros
    and number_at(body, position + zeros + 1, zeros) == at - previous - (1 << zeros)
    and number_at(body, position + 2 * zeros + 1, level_bits)
      == truth.day[at] / level_step(truth.runner_up, level_bits)
}

proof fn one_more_leads_on(
  buffer: [u8],
  before: [u8],
  start: Int,
  position: Int,
  previous: Int,
  at: Int,
  level_bits: LevelBits,
  truth: Truth,
) {
  require 0 <= position,
    -1 <= previous < at < min(truth.day.size, max_intervals),
    at != truth.peak_at,
    truth.marks[at] == :measured
  require leads_to(before, start, position, previous, level_bits, truth),
    agree_before(buffer, before, position)
  require has_correction(buffer, position, previous, at, level_bits, truth)
  claim leads_to(
    buffer,
    start,
    position + gap_size(at - previous) + level_bits,
    at,
    level_bits,
    truth,
  )

  end = position + gap_size(at - previous) + level_bits
  prove every body: [u8] {
    if end <= 8 * body.size
        and agree_before(body, buffer, end)
        and has_levels(body, end, at, level_bits, truth) {
      has_corrections(body, start, truth)
    }
  } by {
    run_is_found(body, position, (at - previous).bit_width() - 1)
  }
}

proof fn run_is_found(body: [u8], position: Int, zeros: Int) {
  require 0 <= zeros < longest_run, number_at(body, position, zeros + 1) == 1 << zeros
  claim zeros_at(body, position) == zeros

  low_bits.number_splits(body, position, zeros + 1, longest_run - zeros - 1)
  prove zeros_at(body, position) == zeros by { cases zeros }
}

proof fn padding_is_the_end(buffer: [u8], position: Int) {
  require 0 <= position <= 8 * buffer.size, bits.is_padded(buffer, position)
  claim is_end(buffer[..position.ceil_div(8)], position)
  claim agree_before(buffer[..position.ceil_div(8)], buffer, position)

  body = buffer[..position.ceil_div(8)]
  prove every bit in position..position + longest_run { low_bits.bit_at(body, bit) == 0 }
}
