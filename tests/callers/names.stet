// Uses every name that the package offers, as a program that imports it may. If a change breaks
// this file, it breaks such programs too, so mend the package and leave this as it is.
//
// Arguments have their labels, results have their types, and each match lists every case.

import meterday {
  Block, BlockError, Certainty, Codebook, CodebookError, Coverage, DecodeError, EncodeError,
  Interval, LearnError, Mark, MarkError, Period, Report, Shape, ShapeCount, Tariff, TariffError,
  Total, Weight,
}
import meterday/households

// Limits

claim meterday.max_intervals == 300 and meterday.max_periods == 16 and meterday.max_shapes == 256

claim every n: Int { (Interval.of(n) is not none) == (0 <= n < 300) }
claim every n: Int { (Period.of(n) is not none) == (0 <= n < 16) }
claim every n: Int { (Total.of(n) is not none) == (0 <= n <= 300 * 0xffff_ffff) }
claim every n: Int { (Weight.of(n) is not none) == (1 <= n <= 255) }
claim every n: Int { (ShapeCount.of(n) is not none) == (1 <= n <= 256) }

// Calls and fields

pub fn use_a_tariff(periods: [u8], readings: [u32]) fails TariffError {
  tariff: Tariff = Tariff.new(periods: periods)
  _: List<Period> = tariff.periods
  _: List<List<Interval>> = tariff.intervals
  _: Size = tariff.interval_count()
  _: Size = tariff.period_count()
  _: Int = tariff.total(readings: readings, period: 0)
  _: [Total; 16] = tariff.totals(readings: readings)
  _: Bool = tariff == Tariff(periods)
}

pub fn use_a_codebook(version: u16, tariff: Tariff, shapes: [List<u8>]) fails CodebookError {
  book: Codebook = Codebook.new(version: version, tariff: tariff, shapes: shapes)
  _: u16 = book.version
  _: Tariff = book.tariff
  _: Size = book.shape_count
  _: u16 = book.fingerprint
  _: List<List<[Weight; 16]>> = book.groups
  _: List<List<u8>> = book.shapes()
  bytes: List<u8> = book.to_bytes()
  _: Bool = book == Codebook.from_bytes(bytes: bytes)

  shape: Shape = book.shape(number: 0)
  _: Size = shape.size()
  _: Weight = shape.weight(at: 0)
}

pub fn learn(version: u16, tariff: Tariff, seed: Int, size: Size, count: ShapeCount)
    fails LearnError {
  days: List<List<u32>> = households.days(seed: seed, household_count: size, day_count: size)
  _ = households.days(seed, size, size, interval_count: size)
  _: Codebook = meterday.learn(version: version, tariff: tariff, days: days, message_size: size)
  _ = meterday.learn(version, tariff, days, size, shape_count: count, rounds: size)
}

pub fn encode(book: Codebook, day: [u32], highest: u32, edit buffer: [u8]) fails EncodeError {
  _: Size = meterday.smallest_buffer(book: book, highest_reading: highest)
  _ = meterday.smallest_buffer(book, highest, break_count: 1)
  _: Size = meterday.encode(book: book, readings: day, buffer: edit buffer)
}

pub fn encode_marked(book: Codebook, day: [u32], marks: [Mark], edit buffer: [u8])
    fails EncodeError | MarkError {
  _: Size = meterday.encode_marked(book: book, readings: day, marks: marks, buffer: edit buffer)
}

pub fn decode(book: Codebook, bytes: [u8]) fails DecodeError {
  _: u16? = meterday.version_of(bytes: bytes)
  _: List<u32> = meterday.decode(book: book, bytes: bytes)
  _: Report = meterday.decode_report(book: book, bytes: bytes)
}

pub fn decode_blocks(book: Codebook, bytes: [u8], size: Size) fails DecodeError | BlockError {
  _: List<Block> = meterday.decode_blocks(book: book, bytes: bytes, block_size: size)
}

// Records and cases

pub fn block_of(
  period: Period,
  energy: Total,
  low: Total,
  high: Total,
  coverage: Coverage,
) -> Block {
  Block { period, energy, low, high, coverage }
}

pub fn report_of(readings: List<u32>, certainties: List<Certainty>, left_out: Bool) -> Report {
  Report { readings, certainties, are_breaks_left_out: left_out }
}

pub fn match_cases(mark: Mark, certainty: Certainty, coverage: Coverage) {
  match mark {
    :measured | :no_supply | :not_measured => {}
  }

  match coverage {
    :incomplete | :unsure | :measured => {}
  }

  match certainty {
    :no_supply | :not_measured | :exact => {}
    :estimated(low, high) => _ = Certainty.estimated(low: low, high: high)
  }
}

pub fn match_setup_errors(
  tariff: TariffError,
  codebook: CodebookError,
  learning: LearnError,
) -> Text {
  match tariff {
    :bad_interval_count(_) | :bad_period(_) | :unused_period(_) => {}
  }

  match codebook {
    :bad_shape_count(_) | :bad_shape_size(_) | :zero_weight(_) | :damaged => {}
  }

  match learning {
    :no_days | :wrong_day_size(_) => {}
  }

  "{tariff} {codebook} {learning}"
}

pub fn match_meter_errors(encoding: EncodeError, marking: MarkError) -> Text {
  match encoding {
    :wrong_reading_count(_) | :buffer_too_small(_) => {}
  }

  match marking {
    :wrong_mark_count(_) | :reading_in_break(_) => {}
  }

  "{encoding} {marking}"
}

pub fn match_utility_errors(decoding: DecodeError, blocks: BlockError) -> Text {
  match decoding {
    :other_version(_) | :damaged => {}
  }

  match blocks {
    :bad_block_size(_) | :crosses_periods(_) => {}
  }

  "{decoding} {blocks}"
}

// Names for proofs. A caller's proof rests on what each one means, so that can't change either.

pub proof fn what_is_billed(tariff: Tariff, day: [u32], period: Int, at: Size) {
  require day.size == tariff.periods.size, at < day.size
  claim tariff.billed(readings: day, period: period) == tariff.billed_before(day, period, day.size)
  claim tariff.billed_before(readings: day, period: period, end: 0) == 0
  claim tariff.billed_before(day, period, at + 1)
    == tariff.billed_before(day, period, at)
      + if tariff.periods[at] == period { day[at] } else { 0 }
}

pub proof fn what_a_certainty_says(certainty: Certainty, decoded: u32, measured: u32) {
  claim (certainty.mark() == :no_supply) == (certainty == :no_supply)
  claim (certainty.mark() == :not_measured) == (certainty == :not_measured)
  claim certainty.is_true(decoded: decoded, measured: measured) == match certainty {
    :no_supply | :not_measured => decoded == 0 and measured == 0
    :exact => decoded == measured
    :estimated(low, high) => low < high and low <= decoded <= high and low <= measured <= high
  }
}

pub proof fn what_a_report_says(report: Report, day: [u32]) {
  claim report.is_true_to(day: day)
    == (report.readings.size == day.size
      and report.certainties.size == day.size
      and every at, reading in day { report.certainties[at].is_true(report.readings[at], reading) })
}

pub proof fn what_a_block_says(block: Block, tariff: Tariff, day: [u32], start: Int, end: Int) {
  spec is_run = 0 <= start < end <= day.size

  claim block.bounds(day: day, start: start, end: end)
    == (is_run and block.low <= day[start..end].sum() <= block.high)
  claim block.adds_up(tariff: tariff, readings: day, start: start, end: end)
    == (is_run
      and day.size == tariff.periods.size
      and block.energy == day[start..end].sum()
      and every at in start..end { tariff.periods[at] == block.period })
}
