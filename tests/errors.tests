// The words of the errors, and which of them a caller has to handle.

import meterday { Mark, decode, decode_blocks, encode }
import ../src/helpers { marks_of }
import ./checks { encoded }
import ./samples { small_book, small_day, two_rate_book }

const day: [u32; 6] = [100, 0, 100, 50, 300, 50]

fn encode_error(readings: [u32], buffer_size: Size, marks: [Mark]? = none) -> Text {
  _ = encoded(two_rate_book(), readings, buffer_size, marks) catch e { return "{e}" }
  panic("it was encoded")
}

fn block_error(block_size: Size) -> Text {
  book = two_rate_book()
  _ = decode_blocks(book, encoded(book, day, 32), block_size) catch e { return "{e}" }
  panic("it was decoded")
}

test "a day that's refused says why in words" {
  expect encode_error(day, 9) == "this day's totals and peak need a buffer of 10 bytes"
  expect encode_error(day[..5], 32) == "this codebook is for days of 6 readings"
  expect encode_error(day, 32, marks_of("..x..."))
    == "interval 2 is in a break, but its reading isn't 0"
}

test "a size of block that's refused says why in words" {
  expect block_error(4) == "a block's size has to divide the day's 6 intervals evenly"
  expect block_error(2) == "the tariff's period changes inside a block, at interval 3"
}

// If `encode` gained a way to fail, this wouldn't compile, and nor would a program like it.
test "a caller of encode has only two failures to handle" {
  book = small_book()
  var buffer = [u8(0); 1]
  needed = encode(book, small_day, edit buffer) catch e {
    match e {
      :wrong_reading_count(_) => 0
      :buffer_too_small(size) => size
    }
  }

  expect needed == 10
}

// If `decode` gained a way to fail, this wouldn't compile, and nor would a program like it.
test "a caller of decode has only two failures to handle" {
  book = small_book()
  readings: List<u32> = decode(book, []) catch e {
    match e {
      :other_version(_) => [1]
      :damaged => [2]
    }
  }

  expect readings == [2]
}
