// Writes fields of bits into a caller's buffer, in the order that cursor/low_bits reads them. That
// module's own writer needs the heap.

// The widest field is a total.
pub type Width = Int where 0 <= it <= 41

// Writes a field at a position that's counted in bits, and moves the position past it. The rest of
// the field's last byte becomes zeros.
pub fn put(edit buffer: [u8], edit position: Size, value: Int, width: Width) {
  require 0 <= value < 1 << width, position + width <= 8 * buffer.size

  if width == 0 { return }
  first = position / 8
  kept = position % 8
  var word = (u64(buffer[first]) & ((u64(1) << kept) - 1)) | (u64(value) << kept)
  position += width
  for at in first..position.ceil_div(8) {
    buffer[at] = u8.wrap(word)
    word >>= 8
  }
}
