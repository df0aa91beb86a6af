// Writes and reads a message's corrections.

part of message

// The zeros that begin a gap, and the one after them, take at most this many bits.
const longest_run = max_intervals.bit_width()

fn write_corrections(
  readings: [u32],
  summary: Summary,
  plan: Plan,
  edit buffer: [u8],
  edit position: Size,
) {
  proved require position + corrections_size(summary, plan) <= 8 * buffer.size
  proved require bits.is_padded(buffer, position)
  proved require plan.level_bits <= exact_level_bits(summary.runner_up)
  proved require every at: Int {
    if plan.corrections.corrects(at) {
      0 <= at < readings.size
        and not summary.is_peak_or_break(Interval(at))
        and readings[at] <= summary.runner_up
    }
  }

  claim never panics
  claim position == old position + corrections_size(summary, plan)
  claim position >= old position and agree_before(buffer, old buffer, old position)
  claim every at in position.ceil_div(8)..buffer.size { buffer[at] == (old buffer)[at] }
  claim has_corrections(buffer[..position.ceil_div(8)], old position, truth_of(readings, summary))

  if plan.corrections.count == 0 {
    proof padding_is_the_end(buffer, position)
    return
  }

  spec truth = truth_of(readings, summary)
  bits.put(edit buffer, edit position, plan.level_bits - 1, level_bits_width(summary))

  step = level_step(summary.runner_up, plan.level_bits)
  var previous = -1
  while plan.corrections.first_from(previous + 1) is some(at) {
    invariant -1 <= previous < max_intervals and position >= old position
    invariant position + plan.corrections.size_after(previous, plan.level_bits)
      == old position + corrections_size(summary, plan)

    invariant leads_to(buffer, old position, position, previous, plan.level_bits, truth)

    spec before = buffer
    spec start = position
    gap = at - previous
    prove plan.corrections.size_after(previous, plan.level_bits)
      == gap_size(gap) + plan.level_bits + plan.corrections.size_after(at, plan.level_bits)
    low_width = gap.bit_width() - 1
    bits.put(edit buffer, edit position, 1 << low_width, low_width + 1)
    bits.put(edit buffer, edit position, gap - (1 << low_width), low_width)
    bits.put(edit buffer, edit position, readings[at] / step, plan.level_bits)
    proof one_more_leads_on(
      buffer,
      before,
      old position,
      start,
      previous,
      at,
      plan.level_bits,
      truth,
    )
    previous = at
  }

  proof padding_is_the_end(buffer, position)
  prove has_levels(buffer[..position.ceil_div(8)], position, previous, plan.level_bits, truth)
}

// Narrows each corrected interval's range to its level.
fn read_corrections(summary: Summary, body: [u8], edit position: Size, edit ranges: [Range])
    fails DecodeError {
  proved require ranges.size <= max_intervals
  proved require every at in 0..ranges.size {
    summary.is_peak_or_break(Interval(at)) or ranges[at].is_open
  }

  claim every at in 0..ranges.size { is_within(ranges[at], (old ranges)[at]) }
  claim every day: [u32] {
    if are_in_ranges(day, old ranges)
        and has_corrections(body, old position, truth_of(day, summary)) {
      succeeds and are_in_ranges(day, ranges)
    }
  }

  if is_at_padding(body, position) { return }
  level_bits = field(body, edit position, level_bits_width(summary)) + 1
  if level_bits > exact_level_bits(summary.runner_up) { fail :damaged }

  step = level_step(summary.runner_up, level_bits)
  var at = -1
  while not is_at_padding(body, position) {
    invariant -1 <= at < max(ranges.size, 0)
    invariant every later in at + 1..ranges.size {
      summary.is_peak_or_break(Interval(later)) or ranges[later].is_open
    }

    invariant every day: [u32] {
      if are_in_ranges(day, old ranges)
          and has_corrections(body, old position, truth_of(day, summary)) {
        are_in_ranges(day, ranges)
          and has_levels(body, position, at, level_bits, truth_of(day, summary))
      }
    }

    at += read_gap(body, edit position)
    if at >= ranges.size or not ranges[at].is_open { fail :damaged }
    level = field(body, edit position, level_bits)
    low = max(level * step, ranges[at].low)
    high = min(level * step + step - 1, ranges[at].high)
    if low > high { fail :damaged }
    ranges[at] = Range { low: u32(low), high: u32(high), is_open: false }
  }
}

fn read_gap(body: [u8], edit position: Size) -> Gap fails DecodeError {
  spec zeros = zeros_at(body, old position)
  spec gap = (1 << zeros) + number_at(body, old position + zeros + 1, zeros)
  claim succeeds
    == (zeros < longest_run
      and old position + 2 * zeros + 1 <= 8 * body.size
      and gap <= max_intervals)
  claim if succeeds { result == gap and position == old position + 2 * zeros + 1 }

  low_width = peek(body, position).trailing_zeros()
  if low_width >= longest_run { fail :damaged }
  proof low_bits.number_splits(body, position, low_width + 1, low_width)
  low_part = field(body, edit position, 2 * low_width + 1) >> (low_width + 1)
  Gap.of((1 << low_width) + low_part) else fail :damaged
}

fn is_at_padding(body: [u8], position: Size) -> Bool {
  claim result == is_end(body, position)

  8 * body.size - position < 8 and peek(body, position) == 0
}

// Returns enough of the next bits to have a gap's first one in them, with zeros past the end.
inline fn peek(body: [u8], position: Size) -> u64 {
  claim result == number_at(body, position, longest_run)

  word = low_bits.peek_at(body, position)
  proof low_bits.buffer_has_number(word, body, position, 64 - (position & 7), longest_run)
  word & ((1 << longest_run) - 1)
}
