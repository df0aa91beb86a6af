// Writes fields of bits into a caller's buffer, in the order that cursor/low_bits reads them. That
// module's own writer needs the heap.

part proofs/bits

import cursor/low_bits { bit_at, number_at }

// The widest field is a total.
pub type Width = Int where 0 <= it <= 41

// Writes a field at a position that's counted in bits, and moves the position past it. The rest of
// the field's last byte becomes zeros.
pub fn put(edit buffer: [u8], edit position: Size, value: Int, width: Width) {
  require 0 <= value < 1 << width, position + width <= 8 * buffer.size
  claim never panics
  claim position == old position + width
  claim number_at(buffer, old position, width) == value
  claim agree_before(buffer, old buffer, old position)
  claim every at in position.ceil_div(8)..buffer.size { buffer[at] == (old buffer)[at] }
  claim if width > 0 or is_padded(old buffer, old position) { is_padded(buffer, position) }

  if width == 0 { return }
  first = position / 8
  kept = position % 8
  word = (u64(buffer[first]) & ((u64(1) << kept) - 1)) | (u64(value) << kept)
  end = (position + width + 7) / 8
  for at in first..end { buffer[at] = u8.wrap(word >> (8 * (at - first))) }

  // The bytes now have the word's bits.
  prove every bit in 8 * first..8 * end {
    bit_at(buffer, bit) == bit_of(word, bit - 8 * first)
  } by {
    byte_has_its_bits(word, bit / 8 - first, bit % 8)
  }

  // And the word began with the bits that its first byte already had.
  prove every bit in 8 * first..position { bit_at(buffer, bit) == bit_at(old buffer, bit) } by {
    word_keeps_start((old buffer)[first], kept, u64(value), bit % 8)
  }

  prove every bit in position + width..8 * end { bit_at(buffer, bit) == 0 } by {
    word_ends_in_zeros((old buffer)[first], kept, u64(value), width, bit - 8 * first)
  }

  proof same_bits_agree(buffer, old buffer, position)
  proof bits_make_number(buffer, position, u64(value), width)
  position += width
}

// Reads a field, and moves the position past it. Returns none if the bytes end first.
pub inline fn get(bytes: [u8], edit position: Size, width: Width) -> Int? {
  claim (result is not none) == (old position + width <= 8 * bytes.size)
  claim if result is some(value) {
    value == number_at(bytes, old position, width)
      and 0 <= value < 1 << width
      and position == old position + width
  }

  var reader = low_bits.reader(bytes)
  reader.skip(position) catch _ { return none }
  value = reader.unsigned(width) catch _ { return none }
  position += width
  value
}

// Whether the byte that this position is inside has only zeros from there on.
pub spec fn is_padded(bytes: [u8], position: Int) -> Bool {
  every bit in position..8 * position.ceil_div(8) { bit_at(bytes, bit) == 0 }
}

// Whether every field that ends by this position is the same in both.
pub spec fn agree_before(a: [u8], b: [u8], end: Int) -> Bool {
  every start: Int {
    every width: Int {
      if 0 <= start and 0 <= width and start + width <= end {
        number_at(a, start, width) == number_at(b, start, width)
      }
    }
  }
}
