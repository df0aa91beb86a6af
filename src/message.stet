// The format of a message. Fields are packed lowest bit first, and each is only as wide as its
// largest possible value, given the codebook and the fields before it.
//
//   version     16 bits
//   peak width  5 bits, for a width of 1 to 32
//   peak        the day's highest reading
//   peak time   its interval, from 0
//   runner-up   the highest of the other readings, up to the peak
//   totals      one for each period, up to the peak times the period's number of intervals
//   shape       its place in the codebook, from 0
//   breaks      for each that's listed, in order of time: a one, then a zero for no supply or a one
//               for not measured, and then its first and last intervals. A zero ends the list
//   left out    1 bit, which is set if the day has other breaks
//   level bits  how wide a level is, less 1. It's left out if there are no corrections
//   corrections for each, in order of time, its gap from the one before and then its level
//   padding     zeros, up to a whole byte
//   checksum    16 bits, of all of the above, high byte first. It carries on from the checksum of
//               the codebook's bytes, with every bit of that flipped
//
// A gap with n + 1 bits is written as n zeros, a one, and then its low n bits. So corrections need
// no count, since only the padding has no one in it.

part proofs/levels, proofs/listed, proofs/message, proofs/sizes

import cursor/low_bits { number_at }
import ./bits { Width, agree_before }
import ./breaks { Break, Breaks, Mark, break_count_from, each_break_is_found, first_break_from }
import ./checksum
import ./codebook { Codebook }
import ./corrections { Gap, LevelBits, exact_level_bits, gap_size, level_step }
import ./plan { Plan }
import ./share { Range, are_in_ranges }
import ./summary { Summary }
import ./tariff { Interval, Tariff, Total, Totals, bill_is_limited, max_intervals, max_periods }

const version_bits = 16
const peak_width_bits = 5

// Every message has the zero that ends its list of breaks, and the bit after it.
const end_of_breaks_bits = 2

// The zeros that begin a gap, and the one after them, take at most this many bits.
const longest_run = max_intervals.bit_width()

pub type DecodeError = other_version(u16) | damaged

DecodeError is Shown {
  fn text(self) -> Text {
    match self {
      :other_version(version) => "the message was built with another codebook, version {version}"
      :damaged => "the message is damaged, or its codebook has this version but other contents"
    }
  }
}

// What a message says about its day.
pub data Contents { summary: Summary, shape: Size, ranges: List<Range> }

// Whether a message has this summary's fields, where the format puts them.
pub spec fn states(tariff: Tariff, message: [u8], summary: Summary) -> Bool {
  message.size >= checksum.size
    and has_summary(tariff, message[..message.size - checksum.size], summary)
}

// Whether a message is whole and well formed, and all that it says is true of this day.
pub spec fn describes(book: Codebook, message: [u8], day: [u32], summary: Summary) -> Bool {
  end = message.size - checksum.size
  summary.is_of(book.tariff, day)
    and states(book.tariff, message, summary)
    and version_of(message) == book.version
    and message.size <= 1 << 48
    and message.load_be16(end) == checksum.of(message[..end], earlier: checksum_start(book))
    and breaks_end(book, summary) <= 8 * end
    and number_at(message[..end], summary_end(book.tariff, summary.peak), shape_width(book))
      < book.shape_count
    and has_breaks(
      book.tariff,
      message[..end],
      shape_end(book, summary.peak),
      0,
      summary.breaks,
      breaks_end(book, summary),
    )
    and has_corrections(message[..end], breaks_end(book, summary), truth_of(day, summary))
}

// How many bits a message takes, apart from its padding.
pub spec fn size_in_bits(book: Codebook, summary: Summary, plan: Plan) -> Int {
  breaks_end(book, summary) + corrections_size(summary, plan) + 8 * checksum.size
}

// Whether any readings in these ranges have the summary's peak.
pub spec fn keep_peak(ranges: [Range], summary: Summary) -> Bool {
  summary.peak_at < ranges.size
    and ranges[summary.peak_at].low == summary.peak
    and every at in 0..ranges.size {
      if at < summary.peak_at {
        ranges[at].high < summary.peak
      } else {
        ranges[at].high <= summary.peak
      }
    }
}

// Returns how many bits it takes to say everything that's mandatory about a day with this peak.
pub fn mandatory_bits(book: Codebook, peak: u32) -> Int {
  claim never panics
  claim result == shape_end(book, peak) + end_of_breaks_bits + 8 * checksum.size, 0 <= result <= 800

  var count = version_bits + peak_width_bits + 2 * peak_width(peak) + time_width(book.tariff)
  for period in 0..book.tariff.period_count() {
    invariant count == total_start(book.tariff, peak, period) and count <= 94 + 41 * period

    count += total_width(book.tariff, period, peak)
  }

  count + shape_width(book) + end_of_breaks_bits + 8 * checksum.size
}

// Returns how many bits it takes to list a break.
pub fn break_bits(tariff: Tariff) -> Int { 2 + 2 * time_width(tariff) }

// Returns how many breaks a buffer can list, after all that's mandatory about a day with this peak.
pub fn room_for_breaks(book: Codebook, peak: u32, buffer_size: Size) -> Size {
  require 8 * buffer_size >= mandatory_bits(book, peak), buffer_size <= 1 << 48
  claim never panics
  claim every count: Size {
    (count <= result)
      == (mandatory_bits(book, peak) + count * break_bits(book.tariff) <= 8 * buffer_size)
  }

  (8 * buffer_size - mandatory_bits(book, peak)) / break_bits(book.tariff)
}

// Returns how many bits of a buffer are left for gaps and levels. It may be negative.
pub fn room_for_corrections(book: Codebook, summary: Summary, buffer_size: Size) -> Int {
  claim never panics

  // It's neither more nor less than the room that there is.
  claim every plan: Plan {
    if plan.corrections.count > 0 {
      plan.fits(result) == (size_in_bits(book, summary, plan) <= 8 * buffer_size)
    }
  }

  used = mandatory_bits(book, summary.peak) + summary.breaks.count * break_bits(book.tariff)
  8 * buffer_size - used - level_bits_width(summary)
}

// Writes a plan that fits in the buffer, and returns the message's size in bytes.
pub fn write(
  book: Codebook,
  readings: [u32],
  summary: Summary,
  plan: Plan,
  edit buffer: [u8],
) -> Size {
  proved require summary.is_of(book.tariff, readings), plan.is_for(book, summary)
  proved require size_in_bits(book, summary, plan) <= 8 * buffer.size
  claim never panics
  claim result == size_in_bits(book, summary, plan).ceil_div(8), result <= buffer.size
  claim every at in result..buffer.size { buffer[at] == (old buffer)[at] }
  claim describes(book, buffer[..result], readings, summary)

  prove every period in 0..book.tariff.intervals.size {
    summary.totals[period] <= book.tariff.intervals[period].size * summary.peak
  } by {
    bill_is_limited(book.tariff, readings, period, summary.peak)
  }

  buffer.store_le16(0, book.version)
  spec with_version = buffer
  var position: Size = version_bits
  write_summary(book.tariff, summary, edit buffer, edit position)
  spec with_summary = buffer
  bits.put(edit buffer, edit position, plan.shape, shape_width(book))
  write_breaks(book.tariff, summary.breaks, edit buffer, edit position)
  spec with_breaks = buffer
  write_corrections(readings, summary, plan, edit buffer, edit position)

  end = position.ceil_div(8)
  spec unsealed = buffer
  checksum.seal(edit buffer[..end + checksum.size], earlier: checksum_start(book))
  proof bits.same_bytes_agree(buffer[..end], unsealed, end)
  proof summary_is_kept(book.tariff, buffer[..end], with_summary, summary)
  proof version_is_kept(unsealed, with_version)
  prove agree_before(buffer[..end], with_breaks, breaks_end(book, summary))
  end + checksum.size
}

// The format from before there were breaks began with the fingerprint itself. The same bytes never
// have the same checksum from two starts, so none of its messages can be misread as one of these.
pub fn checksum_start(book: Codebook) -> u16 { ~book.fingerprint }

pub fn version_of(message: [u8]) -> u16? { message.le16(0) }

pub fn read(book: Codebook, message: [u8]) -> Contents fails DecodeError {
  claim if version_of(message) is some(version) and version != book.version {
    fails :other_version(_)
  }

  claim if succeeds {
    states(book.tariff, message, result.summary)
      and result.shape < book.shape_count
      and result.ranges.size == book.tariff.periods.size
      and keep_peak(result.ranges, result.summary)
      and every at in 0..result.ranges.size {
        if result.summary.breaks.has(at) { result.ranges[at].high == 0 }
      }
  }

  claim every day: [u32] {
    every stated: Summary {
      if describes(book, message, day, stated) {
        succeeds
          and share.is_shared_out(book.tariff, result.summary.totals, result.ranges, day)
          and result.summary.breaks.are_any_left_out == stated.breaks.are_any_left_out
          and every at in 0..max_intervals {
            result.summary.breaks.marks[at] == stated.breaks.marks[at]
          }
      }
    }
  }

  version = version_of(message) else fail :damaged
  if version != book.version { fail :other_version(version) }
  if not checksum.is_sealed(message, earlier: checksum_start(book)) { fail :damaged }

  body = message[..message.size - checksum.size]
  var position: Size = version_bits
  var summary = read_summary(book.tariff, body, edit position)
  shape = field(body, edit position, shape_width(book))
  if shape >= book.shape_count { fail :damaged }
  summary.breaks = read_breaks(book.tariff, body, edit position)
  if summary.peak > 0 and summary.breaks.has(summary.peak_at) { fail :damaged }

  var ranges = List.filled_by(book.tariff.interval_count(), at => summary.range(at))
  read_corrections(summary, body, edit position, edit ranges)
  Contents { summary, shape, ranges }
}

fn write_summary(tariff: Tariff, summary: Summary, edit buffer: [u8], edit position: Size) {
  require position == version_bits
  proved require summary_end(tariff, summary.peak) <= 8 * buffer.size,
    summary.peak_at < tariff.periods.size
  proved require every period in 0..tariff.intervals.size {
    summary.totals[period] <= tariff.intervals[period].size * summary.peak
  }

  claim never panics
  claim every at in position.ceil_div(8)..buffer.size { buffer[at] == (old buffer)[at] }
  claim bits.is_padded(buffer, position)
  claim has_summary(tariff, buffer, summary), position == summary_end(tariff, summary.peak)
  claim agree_before(buffer, old buffer, version_bits)

  width = peak_width(summary.peak)
  bits.put(edit buffer, edit position, width - 1, peak_width_bits)
  bits.put(edit buffer, edit position, summary.peak, width)
  bits.put(edit buffer, edit position, summary.peak_at, time_width(tariff))
  bits.put(edit buffer, edit position, summary.runner_up, width)
  for period in 0..tariff.period_count() {
    invariant position == total_start(tariff, summary.peak, period)
    invariant has_peak(tariff, buffer, summary) and agree_before(buffer, old buffer, version_bits)

    // Each total leaves the earlier ones as they were written.
    invariant every done in 0..period { has_total(tariff, buffer, summary, done) }

    proof totals_are_in_order(tariff, summary.peak, period)
    proof totals_are_in_order(tariff, summary.peak, tariff.intervals.size)
    total = summary.totals[period]
    bits.put(edit buffer, edit position, total, total_width(tariff, period, summary.peak))
  }
}

fn read_summary(tariff: Tariff, body: [u8], edit position: Size) -> Summary fails DecodeError {
  require position == version_bits
  claim if succeeds {
    has_summary(tariff, body, result)
      and result.peak_at < tariff.periods.size
      and position == summary_end(tariff, result.peak)
  }

  claim every stated: Summary {
    if has_summary(tariff, body, stated)
        and stated.peak_at < tariff.periods.size
        and summary_end(tariff, stated.peak) <= 8 * body.size {
      succeeds
    }
  }

  width = field(body, edit position, peak_width_bits) + 1
  peak = u32(field(body, edit position, width))
  peak_at = field(body, edit position, time_width(tariff))
  runner_up = u32(field(body, edit position, width))
  if peak_at >= tariff.interval_count() or runner_up > peak { fail :damaged }
  if width != peak_width(peak) or (peak == 0 and peak_at > 0) { fail :damaged }

  var totals: Totals = [0; max_periods]
  for period in 0..tariff.period_count() {
    invariant position == total_start(tariff, peak, period)
    invariant every done in 0..period {
      number_at(body, total_start(tariff, peak, done), total_width(tariff, done, peak))
        == totals[done]
    }

    proof totals_are_in_order(tariff, peak, tariff.intervals.size)
    total = field(body, edit position, total_width(tariff, period, peak))
    totals[period] = Total.of(total) else fail :damaged
  }

  Summary { peak_at: Interval(peak_at), peak, runner_up, totals }
}

fn write_breaks(tariff: Tariff, breaks: Breaks, edit buffer: [u8], edit position: Size) {
  spec end = old position + breaks.count * break_bits(tariff) + end_of_breaks_bits
  proved require position + breaks.count * break_bits(tariff) + end_of_breaks_bits
    <= 8 * buffer.size
  proved require every at in tariff.periods.size..max_intervals { not breaks.has(at) }
  claim never panics
  claim position == end and agree_before(buffer, old buffer, old position)
  claim every at in position.ceil_div(8)..buffer.size { buffer[at] == (old buffer)[at] }
  claim bits.is_padded(buffer, position)
  claim every body: [u8] {
    if agree_before(body, buffer, end) { has_breaks(tariff, body, old position, 0, breaks, end) }
  }

  var start: Size = 0
  for done in 0..breaks.count {
    invariant start <= tariff.periods.size
      and break_count_from(breaks.marks, start) == breaks.count - done
    invariant start == 0 or start == max_intervals or breaks.marks[start - 1] != breaks.marks[start]
    invariant position == old position + done * break_bits(tariff)
    invariant agree_before(buffer, old buffer, old position)
    invariant every at in position.ceil_div(8)..buffer.size { buffer[at] == (old buffer)[at] }
    invariant leads_to_breaks(tariff, buffer, old position, position, start, breaks, end)

    proof each_break_is_found(breaks.marks, start)
    next = first_break_from(breaks.marks, start) else panic("the breaks were counted")
    prove position + break_bits(tariff) + end_of_breaks_bits <= end
    bits.put(edit buffer, edit position, 1, 1)
    bits.put(edit buffer, edit position, Int(next.mark == :not_measured), 1)
    bits.put(edit buffer, edit position, next.first, time_width(tariff))
    bits.put(edit buffer, edit position, next.last, time_width(tariff))
    start = Int(next.last) + 1
  }

  proof each_break_is_found(breaks.marks, start)
  bits.put(edit buffer, edit position, 0, 1)
  bits.put(edit buffer, edit position, Int(breaks.are_any_left_out), 1)
}

fn read_breaks(tariff: Tariff, body: [u8], edit position: Size) -> Breaks fails DecodeError {
  claim every stated: Breaks {
    every end in 0..8 * body.size + 1 {
      if has_breaks(tariff, body, old position, 0, stated, end) {
        succeeds
          and position == end
          and result.are_any_left_out == stated.are_any_left_out
          and every at in 0..max_intervals { result.marks[at] == stated.marks[at] }
      }
    }
  }

  var breaks = Breaks.none_yet(), start: Size = 0
  while field(body, edit position, 1) == 1 {
    invariant start <= tariff.periods.size
      and every at in start..max_intervals { breaks.marks[at] == :measured }
    invariant every stated: Breaks {
      every end in 0..8 * body.size + 1 {
        if has_breaks(tariff, body, old position, 0, stated, end) {
          has_breaks(tariff, body, position, start, stated, end)
            and every at in 0..start { breaks.marks[at] == stated.marks[at] }
        }
      }
    }

    decreases max_intervals - start

    mark: Mark = if field(body, edit position, 1) == 1 { :not_measured } else { :no_supply }
    first = field(body, edit position, time_width(tariff))
    last = field(body, edit position, time_width(tariff))
    if not (start <= first <= last < tariff.interval_count()) { fail :damaged }

    // A break is a whole run, so it never carries on from the one before.
    if first > 0 and breaks.marks[first - 1] == mark { fail :damaged }
    breaks.add(Break { mark, first: Interval(first), last: Interval(last) })
    start = last + 1
  }

  breaks.are_any_left_out = field(body, edit position, 1) == 1
  breaks
}

fn write_corrections(
  readings: [u32],
  summary: Summary,
  plan: Plan,
  edit buffer: [u8],
  edit position: Size,
) {
  proved require position + corrections_size(summary, plan) <= 8 * buffer.size
  proved require bits.is_padded(buffer, position)
  proved require plan.level_bits <= exact_level_bits(summary.runner_up)
  proved require every at: Int {
    if plan.corrections.corrects(at) {
      0 <= at < readings.size
        and not summary.is_peak_or_break(Interval(at))
        and readings[at] <= summary.runner_up
    }
  }

  claim never panics
  claim position == old position + corrections_size(summary, plan)
  claim position >= old position and agree_before(buffer, old buffer, old position)
  claim every at in position.ceil_div(8)..buffer.size { buffer[at] == (old buffer)[at] }
  claim has_corrections(buffer[..position.ceil_div(8)], old position, truth_of(readings, summary))

  if plan.corrections.count == 0 {
    proof padding_is_the_end(buffer, position)
    return
  }

  spec truth = truth_of(readings, summary)
  bits.put(edit buffer, edit position, plan.level_bits - 1, level_bits_width(summary))

  step = level_step(summary.runner_up, plan.level_bits)
  var previous = -1
  while plan.corrections.first_from(previous + 1) is some(at) {
    invariant -1 <= previous < max_intervals and position >= old position
    invariant position + plan.corrections.size_after(previous, plan.level_bits)
      == old position + corrections_size(summary, plan)

    invariant leads_to(buffer, old position, position, previous, plan.level_bits, truth)

    spec before = buffer
    spec start = position
    gap = at - previous
    prove plan.corrections.size_after(previous, plan.level_bits)
      == gap_size(gap) + plan.level_bits + plan.corrections.size_after(at, plan.level_bits)
    low_width = gap.bit_width() - 1
    bits.put(edit buffer, edit position, 1 << low_width, low_width + 1)
    bits.put(edit buffer, edit position, gap - (1 << low_width), low_width)
    bits.put(edit buffer, edit position, readings[at] / step, plan.level_bits)
    proof one_more_leads_on(
      buffer,
      before,
      old position,
      start,
      previous,
      at,
      plan.level_bits,
      truth,
    )
    previous = at
  }

  proof padding_is_the_end(buffer, position)
  prove has_levels(buffer[..position.ceil_div(8)], position, previous, plan.level_bits, truth)
}

// Narrows each corrected interval's range to its level.
fn read_corrections(summary: Summary, body: [u8], edit position: Size, edit ranges: [Range])
    fails DecodeError {
  proved require ranges.size <= max_intervals
  proved require every at in 0..ranges.size {
    summary.is_peak_or_break(Interval(at)) or ranges[at].is_open
  }

  claim every at in 0..ranges.size { is_within(ranges[at], (old ranges)[at]) }
  claim every day: [u32] {
    if are_in_ranges(day, old ranges)
        and has_corrections(body, old position, truth_of(day, summary)) {
      succeeds and are_in_ranges(day, ranges)
    }
  }

  if is_at_padding(body, position) { return }
  level_bits = field(body, edit position, level_bits_width(summary)) + 1
  if level_bits > exact_level_bits(summary.runner_up) { fail :damaged }

  step = level_step(summary.runner_up, level_bits)
  var at = -1
  while not is_at_padding(body, position) {
    invariant -1 <= at < max(ranges.size, 0)
    invariant every later in at + 1..ranges.size {
      summary.is_peak_or_break(Interval(later)) or ranges[later].is_open
    }

    invariant every day: [u32] {
      if are_in_ranges(day, old ranges)
          and has_corrections(body, old position, truth_of(day, summary)) {
        are_in_ranges(day, ranges)
          and has_levels(body, position, at, level_bits, truth_of(day, summary))
      }
    }

    at += read_gap(body, edit position)
    if at >= ranges.size or not ranges[at].is_open { fail :damaged }
    level = field(body, edit position, level_bits)
    low = max(level * step, ranges[at].low)
    high = min(level * step + step - 1, ranges[at].high)
    if low > high { fail :damaged }
    ranges[at] = Range { low: u32(low), high: u32(high), is_open: false }
  }
}

fn read_gap(body: [u8], edit position: Size) -> Gap fails DecodeError {
  spec zeros = zeros_at(body, old position)
  spec gap = (1 << zeros) + number_at(body, old position + zeros + 1, zeros)
  claim succeeds
    == (zeros < longest_run
      and old position + 2 * zeros + 1 <= 8 * body.size
      and gap <= max_intervals)
  claim if succeeds { result == gap and position == old position + 2 * zeros + 1 }

  low_width = peek(body, position).trailing_zeros()
  if low_width >= longest_run { fail :damaged }
  proof low_bits.number_splits(body, position, low_width + 1, low_width)
  low_part = field(body, edit position, 2 * low_width + 1) >> (low_width + 1)
  Gap.of((1 << low_width) + low_part) else fail :damaged
}

inline fn field(body: [u8], edit position: Size, width: Width) -> Int fails DecodeError {
  bits.get(body, edit position, width) else fail :damaged
}

fn is_at_padding(body: [u8], position: Size) -> Bool {
  claim result == is_end(body, position)

  8 * body.size - position < 8 and peek(body, position) == 0
}

// Returns enough of the next bits to have a gap's first one in them, with zeros past the end.
inline fn peek(body: [u8], position: Size) -> u64 {
  claim result == number_at(body, position, longest_run)

  word = low_bits.peek_at(body, position)
  proof low_bits.buffer_has_number(word, body, position, 64 - (position & 7), longest_run)
  word & ((1 << longest_run) - 1)
}

fn peak_width(peak: u32) -> Width { max(Int(peak).bit_width(), 1) }

fn time_width(tariff: Tariff) -> Width { (tariff.interval_count() - 1).bit_width() }

fn total_width(tariff: Tariff, period: Size, peak: u32) -> Width {
  require period < tariff.period_count()
  claim never panics

  (tariff.intervals[period].size * Int(peak)).bit_width()
}

fn shape_width(book: Codebook) -> Width { (book.shape_count - 1).bit_width() }

fn level_bits_width(summary: Summary) -> Width {
  (exact_level_bits(summary.runner_up) - 1).bit_width()
}
