import ./corrections { Corrections }
import ./helpers { flat_book, marks_of }

fn written(
  book: Codebook,
  readings: [u32],
  level_bits: LevelBits,
  corrected: [Interval],
  breaks: Breaks = Breaks.none_yet(),
) -> List<u8> {
  var corrections = Corrections.none_yet(), buffer = [u8(0); 2000]
  for at in corrected { corrections = corrections.plus(at) }
  plan = Plan { shape: 0, level_bits, corrections }
  summary = Summary { ..Summary.of_day(book.tariff, readings), breaks }
  size = write(book, readings, summary, plan, edit buffer)
  copy buffer[..size]
}

// Makes a message of version 1 from its fields, each of which is written lowest bit first.
fn forged(book: Codebook, fields: Str) -> List<u8> {
  var writer = low_bits.Writer.append_to([1, 0])
  for digit in fields.bytes {
    if digit != ' ' { writer.put(Int(digit == '1'), 1) }
  }

  body = writer.finish()
  concat([body, checksum.of(body, earlier: ~book.fingerprint).be_bytes()])
}

// The peak has 4 bits and is 15, at interval 1. The runner-up is 11, and the total is 36.
const day: [u32; 6] = [11, 15, 1, 1, 1, 7]
const summary_of_day = "11000 1111 100 1101 0010010"

test "corrections, worked by hand" {
  // Two zeros say that there are no breaks. Levels have 2 bits, so their step is 3. A gap of 1
  // leads to level 3, and one of 5 to level 2.
  book = flat_book(Tariff([0; 6]))
  bytes = forged(book, "{summary_of_day} 0 0 10 1 11 00110 01")
  expect written(book, day, 2, [0, 5]) == bytes

  ranges = read(book, bytes).ranges
  expect ranges[0] == Range { low: 9, high: 11, is_open: false }
  expect ranges[4] == Range { low: 0, high: 11, is_open: true }
  expect ranges[5] == Range { low: 6, high: 8, is_open: false }
}

test "every gap reads back" {
  book = flat_book(Tariff([0; max_intervals]))
  for at in 0..max_intervals {
    var readings = [u32(0); max_intervals]
    readings[(at + 1) % max_intervals] = 99
    readings[at] = 77
    ranges = read(book, written(book, readings, 7, [Interval(at)])).ranges
    expect ranges[at] == Range { low: 77, high: 77, is_open: false }
  }
}

test "impossible fields are refused, even with a right checksum" {
  fields = each(
    "11000 1111 011 1101 0010010 0 0",  // The peak is at interval 6.
    "11000 0011 100 1111 0010010 0 0",  // The runner-up is above the peak.
    "00000 0 100 0",  // The peak is 0, but isn't the first reading.
    "00100 11110 100 11010 0010010",  // The peak is wider than it needs to be.
    "11000 1111 100 1101",  // There's no total.
    "11000 1111 100 1010 0010010 0 0 11 1 0000",  // A runner-up of 3 bits has levels of 4.
    "{summary_of_day} 0 0 10 00000000 1 11111111 11",  // A gap is longer than any day.
    "{summary_of_day} 0 0 10 010 11",  // The peak is corrected.
    "{summary_of_day} 0 0 10 00111 11",  // Interval 6 is corrected.
    "{summary_of_day} 0 0 11 1 0011",  // A level is above the runner-up.
    "{summary_of_day} 0 0 11 011 01",  // A level is cut short.
    "{summary_of_day} 0 0 10 1 11 00 00000000",  // There's a whole byte of padding.
  )
  book = flat_book(Tariff([0; 6]))
  expect read(book, forged(book, fields)) fails :damaged
}

test "a shape that the codebook doesn't have is refused" {
  book = Codebook(1, Tariff([0; 6]), List.filled(3, List.filled(6, u8(1))))
  expect read(book, forged(book, "{summary_of_day} 01 0 0")).shape == 2
  expect read(book, forged(book, "{summary_of_day} 11 0 0")) fails :damaged
}

// The peak has 4 bits and is 15, at interval 3. The runner-up is 7, and the total is 22.
const broken_day: [u32; 6] = [0, 0, 0, 15, 0, 7]
const summary_of_broken_day = "11000 1111 110 1110 0110100"

test "breaks, worked by hand" {
  // There's no supply from 0 to 1, 2 isn't measured, and the break at 4 is left out. Then levels
  // have 3 bits, and a gap of 6 leads to level 7.
  book = flat_book(Tariff([0; 6]))
  breaks = Breaks.longest(marks_of("xx?.x."), 2)
  bytes = forged(book, "{summary_of_broken_day} 1 0 000 100 1 1 010 010 0 1 01 00101 111")
  expect written(book, broken_day, 3, [5], breaks) == bytes

  contents = read(book, bytes)
  expect contents.summary.breaks == breaks
  expect contents.ranges[..3].all(range => range == Range { low: 0, high: 0, is_open: false })
  expect contents.ranges[4] == Range { low: 0, high: 7, is_open: true }
}

type Marks = List<Mark> where 1 <= it.size <= max_intervals

test "any breaks read back" (marks: Marks, limit: u8) {
  book = flat_book(Tariff(List.filled(marks.size, u8(0))))
  breaks = Breaks.longest(marks, limit)
  readings = marks.map(mark => u32(mark == :measured))
  expect read(book, written(book, readings, 1, [], breaks)).summary.breaks == breaks
}

test "impossible breaks are refused, even with a right checksum" {
  fields = each(
    "1 0 100 000 0 0",              // A break ends before it begins.
    "1 0 001 011 0 0",              // It ends at interval 6.
    "1 0 010 110 0 0",              // It has the peak in it.
    "1 0 000 100 1 1 100 010 0 0",  // Two breaks overlap.
    "1 0 010 010 1 1 000 000 0 0",  // They're out of order.
    "1 0 000 100 1 0 010 010 0 0",  // They're parts of one run.
    "1 0 000 100 0 0 01 1 000",     // An interval in a break is corrected.
    "1 0 000 100 1",                // A break is cut short.
  )
  book = flat_book(Tariff([0; 6]))
  expect read(book, forged(book, "{summary_of_broken_day} {fields}")) fails :damaged
}
