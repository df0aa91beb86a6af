// Codes a smart meter's day in a few dozen bytes, as a familiar usage shape plus corrections, and
// keeps the total of every tariff period exact.

pub module

import ./src/blocks
import ./src/breaks { Breaks }
import ./src/codebook
import ./src/day { Day }
import ./src/decoded { Decoded }
import ./src/learn as learning
import ./src/message { Contents }
import ./src/plan
import ./src/report
import ./src/share
import ./src/summary { Summary }
import ./src/tariff

pub const max_intervals = tariff.max_intervals
pub const max_periods = tariff.max_periods
pub const max_shapes = codebook.max_shapes

pub type Tariff = tariff.Tariff
pub type Interval = tariff.Interval
pub type Period = tariff.Period
pub type Total = tariff.Total
pub type TariffError = tariff.TariffError

pub type Codebook = codebook.Codebook
pub type Shape = codebook.Shape
pub type Weight = codebook.Weight
pub type CodebookError = codebook.CodebookError

pub type Mark = breaks.Mark
pub type Report = report.Report
pub type Certainty = report.Certainty
pub type Block = blocks.Block
pub type Coverage = blocks.Coverage

pub type ShapeCount = learning.ShapeCount
pub type LearnError = learning.LearnError
pub type DecodeError = message.DecodeError

// Each case has the size that would have done.
pub type EncodeError = wrong_reading_count(Size) | buffer_too_small(Size)

EncodeError is Shown {
  fn text(self) -> Text {
    match self {
      :wrong_reading_count(count) => "this codebook is for days of {count} readings"
      :buffer_too_small(size) => "this day's totals and peak need a buffer of {size} bytes"
    }
  }
}

// These have the number of marks that would have done, and the first interval that's at fault.
// They aren't cases of EncodeError, so that a caller of `encode` doesn't have to match them.
pub type MarkError = wrong_mark_count(Size) | reading_in_break(Interval)

MarkError is Shown {
  fn text(self) -> Text {
    match self {
      :wrong_mark_count(count) => "this codebook is for days of {count} marks"
      :reading_in_break(at) => "interval {at} is in a break, but its reading isn't 0"
    }
  }
}

// These have the number of intervals that a block's size has to divide, and the first interval at
// which the period changes inside a block. They aren't cases of DecodeError, so that a caller of
// `decode` doesn't have to match them.
pub type BlockError = bad_block_size(Size) | crosses_periods(Interval)

BlockError is Shown {
  fn text(self) -> Text {
    match self {
      :bad_block_size(count) => "a block's size has to divide the day's {count} intervals evenly"
      :crosses_periods(at) => "the tariff's period changes inside a block, at interval {at}"
    }
  }
}

// Learns the shapes that best suit days like these, when they're sent in `message_size` bytes. The
// codebook works at any other size too. Give each new one a version that you haven't used. Leave
// out days with breaks, since their zeros would be learned as usage.
//
// A shape can be a copy of one of the days, and every meter gets the codebook. So use made-up days,
// or else treat the codebook as personal data.
pub fn learn(
  version: u16,
  tariff: Tariff,
  days: [List<u32>],
  message_size: Size,
  shape_count: ShapeCount = 64,
  rounds: Size = 20,
) -> Codebook fails LearnError {
  learning.learn(version, tariff, days, message_size, shape_count, rounds)
}

// Writes a message for a day's readings, in watt-hours, at the start of the buffer, and returns its
// size. The buffer's size is the most that the meter can send.
pub fn encode(book: Codebook, readings: [u32], edit buffer: [u8]) -> Size fails EncodeError {
  claim never panics
  claim never allocates
  claim terminates
  claim fails
    == (readings.size != book.tariff.periods.size
      or buffer.size < smallest_buffer(book, readings.max() else 0))
  claim if fails { buffer == old buffer }
  claim if succeeds {
    smallest_buffer(book, readings.max() else 0) <= result <= buffer.size
      and buffer[result..] == (old buffer)[result..]
  }

  claim if succeeds {
    message.describes(book, buffer[..result], readings, Summary.of_day(book.tariff, readings))
  }

  interval_count = book.tariff.interval_count()
  if readings.size != interval_count { fail :wrong_reading_count(interval_count) }
  encode_summarized(book, readings, summary_within(book, readings, buffer.size), edit buffer)
}

// Does the same for a day with a mark for each interval. A break is a whole run of intervals with
// no supply, or that weren't measured, and its readings have to be 0. The message lists the longest
// breaks that fit, and says if it leaves any out.
pub fn encode_marked(book: Codebook, readings: [u32], marks: [Mark], edit buffer: [u8]) -> Size
    fails EncodeError | MarkError {
  claim never panics
  claim never allocates
  claim terminates
  claim fails
    == (readings.size != book.tariff.periods.size
      or marks.size != readings.size
      or (any at in 0..marks.size { marks[at] != :measured and readings[at] != 0 })
      or buffer.size < smallest_buffer(book, readings.max() else 0))
  claim if fails :reading_in_break(at) {
    at < marks.size
      and at < readings.size
      and marks[at] != :measured
      and readings[at] != 0
      and every earlier in 0..Int(at) { marks[earlier] == :measured or readings[earlier] == 0 }
  }

  claim if fails { buffer == old buffer }
  claim if succeeds {
    smallest_buffer(book, readings.max() else 0) <= result <= buffer.size
      and buffer[result..] == (old buffer)[result..]
  }

  // The message lists as many breaks as there's room for. `Breaks.longest` is called here and not
  // in a spec function, where an importer's proof couldn't tell that it returns.
  spec unmarked = Summary.of_day(book.tariff, readings)
  spec room = message.room_for_breaks(book, unmarked.peak, (old buffer).size)
  claim if succeeds { Breaks.longest(marks, room) returns _ }
  claim if succeeds and Breaks.longest(marks, room) returns listed {
    message.describes(book, buffer[..result], readings, Summary { ..unmarked, breaks: listed })
  }

  interval_count = book.tariff.interval_count()
  if readings.size != interval_count { fail EncodeError.wrong_reading_count(interval_count) }
  if marks.size != interval_count { fail MarkError.wrong_mark_count(interval_count) }
  for at, mark in marks {
    if mark != :measured and readings[at] != 0 { fail MarkError.reading_in_break(Interval(at)) }
  }

  var summary = summary_within(book, readings, buffer.size)
  summary.breaks = Breaks.longest(marks, message.room_for_breaks(book, summary.peak, buffer.size))
  encode_summarized(book, readings, summary, edit buffer)
}

// Returns a day's summary, if its totals and peak fit in the buffer.
fn summary_within(book: Codebook, readings: [u32], buffer_size: Size) -> Summary fails EncodeError {
  summary = Summary.of_day(book.tariff, readings)
  needed = smallest_buffer(book, summary.peak)
  if buffer_size < needed { fail :buffer_too_small(needed) }
  summary
}

fn encode_summarized(book: Codebook, readings: [u32], summary: Summary, edit buffer: [u8]) -> Size {
  proved require summary.is_of(book.tariff, readings)
  proved require summary.breaks.count * message.break_bits(book.tariff)
    <= 8 * buffer.size - message.mandatory_bits(book, summary.peak)
  claim never panics
  claim smallest_buffer(book, summary.peak) <= result <= buffer.size
    and buffer[result..] == (old buffer)[result..]
  claim message.describes(book, buffer[..result], readings, summary)

  room = message.room_for_corrections(book, summary, buffer.size)
  chosen = plan.choose(Day { book, readings, summary }, room)
  message.write(book, readings, summary, chosen, edit buffer)
}

// Returns the size of the smallest buffer that will do for every day with no reading above this,
// and will list this many of its breaks. A day with more is sent too.
pub fn smallest_buffer(book: Codebook, highest_reading: u32, break_count: Size = 0) -> Size {
  // No day has more breaks than intervals.
  break_bits = min(break_count, book.tariff.interval_count()) * message.break_bits(book.tariff)
  (message.mandatory_bits(book, highest_reading) + break_bits).ceil_div(8)
}

// Returns a day's readings, in watt-hours. Those in a listed break are 0, even if they weren't
// measured, so use `decode_report` or `decode_blocks` where that matters.
pub fn decode(book: Codebook, bytes: [u8]) -> List<u32> fails DecodeError {
  claim never panics
  claim terminates
  claim if version_of(bytes) is some(version) and version != book.version {
    fails :other_version(_)
  }

  claim if succeeds {
    every stated: Summary {
      if message.states(book.tariff, bytes, stated) { stated.is_kept_by(book.tariff, result) }
    }
  }

  // It refuses no message that's true of some day, as each of encode's is.
  claim every day: [u32] {
    every stated: Summary {
      if message.describes(book, bytes, day, stated) { succeeds }
    }
  }

  contents = message.read(book, bytes)
  decoded = decoded_from(book, contents)
  take decoded.readings
}

// Returns the same readings, how sure each one is, and whether any breaks were left out. It refuses
// the same messages as `decode`.
pub fn decode_report(book: Codebook, bytes: [u8]) -> Report fails DecodeError {
  claim never panics
  claim terminates
  claim if succeeds {
    every stated: Summary {
      if message.states(book.tariff, bytes, stated) {
        stated.is_kept_by(book.tariff, result.readings)
      }
    }
  }

  claim every day: [u32] {
    every stated: Summary {
      if message.describes(book, bytes, day, stated) {
        succeeds and result.is_true_to(day) and report.lists(result, stated.breaks)
      }
    }
  }

  contents = message.read(book, bytes)
  report.of(decoded_from(book, contents))
}

// Returns the day in blocks of this many intervals, such as 4 for hours from quarter hours. The
// size has to divide the day evenly, and leave each block in one tariff period. Each block says
// whether the meter measured all of it. It refuses the same messages as `decode`.
pub fn decode_blocks(book: Codebook, bytes: [u8], block_size: Size) -> List<Block>
    fails DecodeError | BlockError {
  claim never panics
  claim terminates
  claim if succeeds {
    every stated: Summary {
      if message.states(book.tariff, bytes, stated) {
        every period in 0..book.tariff.intervals.size {
          blocks.priced_in(result, period) == stated.totals[period]
        }
      }
    }
  }

  claim every day: [u32] {
    every stated: Summary {
      if message.describes(book, bytes, day, stated) {
        succeeds
            == (blocks.each_has_one_period(book.tariff, block_size) and day.size % block_size == 0)
          and if succeeds {
            blocks.bounds_include(result, day, block_size)
              and blocks.coverage_follows(result, stated.breaks, block_size)
          }
      }
    }
  }

  interval_count = book.tariff.interval_count()
  if block_size == 0 or interval_count % block_size != 0 {
    fail BlockError.bad_block_size(interval_count)
  }

  contents = message.read(book, bytes)
  decoded = decoded_from(book, contents)

  // Whichever of its periods such a block was priced in, it would change a bill.
  if blocks.first_crossing(book.tariff, block_size) is some(at) {
    fail BlockError.crosses_periods(at)
  }

  blocks.of(decoded, block_size)
}

// Shares out a message's totals by its shape.
fn decoded_from(book: Codebook, contents: Contents) -> Decoded fails DecodeError {
  proved require contents.shape < book.shape_count, contents.ranges.size == book.tariff.periods.size
  claim if succeeds {
    identical(result.tariff, book.tariff)
      and identical(result.summary, contents.summary)
      and result.ranges == contents.ranges
      and result.allows(result.readings)
  }

  claim every day: [u32] {
    if share.is_shared_out(book.tariff, contents.summary.totals, contents.ranges, day) { succeeds }
  }

  // The day at the meter is one way to meet the totals, so sharing them out can't fail.
  prove every day: [u32] {
    if share.is_shared_out(book.tariff, contents.summary.totals, contents.ranges, day) {
      share.is_in_reach(book.tariff, contents.summary.totals, contents.ranges)
    }
  } by {
    // Its readings are between the lows and the highs, so its totals are between theirs.
    share.true_totals_are_in_reach(book.tariff, contents.summary.totals, contents.ranges, day)
  }

  Contents { summary, shape, ranges } = contents
  readings =
    share.share_out(book.tariff, book.shape(shape), summary.totals, ranges) else fail :damaged
  Decoded { tariff: book.tariff, summary, ranges, readings }
}

// Returns the version that a message names, or none if it's too short to have one. Damage can make
// it name another, so a utility with several codebooks is safest with the one that it expects.
pub fn version_of(bytes: [u8]) -> u16? { message.version_of(bytes) }
