// The encoder alone, as a C library, for test/firmware.sh to look at. The codebook is a parameter,
// so that the compiler can't leave out any code that some codebook would need.

import meterday { Codebook, Mark }

// Returns the message's size, or 0 if the day is refused.
export fn encode(book: Codebook, readings: [u32], edit buffer: [u8]) -> Size {
  meterday.encode(book, readings, edit buffer) catch _ { 0 }
}

export fn encode_marked(book: Codebook, readings: [u32], marks: [Mark], edit buffer: [u8]) -> Size {
  meterday.encode_marked(book, readings, marks, edit buffer) catch _ { 0 }
}
