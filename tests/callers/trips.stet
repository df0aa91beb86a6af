// What a program that imports the package can prove about any day, with only the names that it's
// offered. Between them, these rely on the claims of each call that encodes or decodes.

import meterday { Block, Codebook, Mark, Report, smallest_buffer }

spec fn keeps_bills_and_peak(book: Codebook, day: [u32], decoded: [u32]) -> Bool {
  decoded.max() == day.max() and every period in 0..book.tariff.intervals.size {
    book.tariff.billed(decoded, period) == book.tariff.billed(day, period)
  }
}

spec fn fits(book: Codebook, day: [u32], buffer_size: Size) -> Bool {
  day.size == book.tariff.periods.size and buffer_size >= smallest_buffer(book, day.max() else 0)
}

spec fn are_bounds_on(blocks: [Block], day: [u32], size: Size) -> Bool {
  blocks.size * size == day.size
    and every number, block in blocks { block.bounds(day, number * size, (number + 1) * size) }
}

// Days with no marks

pub fn readings_of(book: Codebook, day: [u32], edit buffer: [u8]) -> List<u32> {
  claim succeeds == fits(book, day, buffer.size)
  claim if succeeds { keeps_bills_and_peak(book, day, result) }

  size = meterday.encode(book, day, edit buffer)
  meterday.decode(book, buffer[..size])
}

pub fn report_on(book: Codebook, day: [u32], edit buffer: [u8]) -> Report {
  claim if succeeds { result.is_true_to(day) }

  size = meterday.encode(book, day, edit buffer)
  meterday.decode_report(book, buffer[..size])
}

pub fn blocks_of(book: Codebook, day: [u32], edit buffer: [u8], block_size: Size) -> List<Block> {
  claim if succeeds { are_bounds_on(result, day, block_size) }
  claim if succeeds {
    every block in result { block.coverage == :measured }
  }

  size = meterday.encode(book, day, edit buffer)
  meterday.decode_blocks(book, buffer[..size], block_size)
}

// Days with marks

pub fn marked_readings_of(
  book: Codebook,
  day: [u32],
  marks: [Mark],
  edit buffer: [u8],
) -> List<u32> {
  claim never panics
  claim terminates
  claim succeeds
    == (fits(book, day, buffer.size)
      and marks.size == day.size
      and every at, mark in marks { mark == :measured or day[at] == 0 })
  claim if succeeds { keeps_bills_and_peak(book, day, result) }

  size = meterday.encode_marked(book, day, marks, edit buffer)
  meterday.decode(book, buffer[..size])
}

pub fn marked_report_on(book: Codebook, day: [u32], marks: [Mark], edit buffer: [u8]) -> Report {
  claim if succeeds { result.is_true_to(day) }

  size = meterday.encode_marked(book, day, marks, edit buffer)
  meterday.decode_report(book, buffer[..size])
}

// These claims are apart from the one above, since they'd lead the prover to another proof of it.
pub fn report_of_breaks(book: Codebook, day: [u32], marks: [Mark], edit buffer: [u8]) -> Report {
  claim if succeeds {
    every at, told in result.certainties { told.mark() == :measured or told.mark() == marks[at] }
  }

  claim if succeeds {
    result.are_breaks_left_out == any at, told in result.certainties { told.mark() != marks[at] }
  }

  size = meterday.encode_marked(book, day, marks, edit buffer)
  meterday.decode_report(book, buffer[..size])
}

pub fn marked_blocks_of(
  book: Codebook,
  day: [u32],
  marks: [Mark],
  edit buffer: [u8],
  block_size: Size,
) -> List<Block> {
  claim if succeeds { are_bounds_on(result, day, block_size) }
  claim if succeeds {
    every number, block in result {
      if block.coverage == :measured {
        every at in number * block_size..(number + 1) * block_size { marks[at] != :not_measured }
      }
    }
  }

  size = meterday.encode_marked(book, day, marks, edit buffer)
  meterday.decode_blocks(book, buffer[..size], block_size)
}
