// Lemmas that relate a field's bytes, its bits and its number.

part of bits

spec fn bit_of(word: u64, bit: Int) -> Int { Int(has_bit(word, bit)) }

spec fn byte_of_word(word: u64, byte: Int) -> u8 {
  if 0 <= byte < 8 { u8.wrap(word >> (8 * byte)) } else { 0 }
}

proof fn byte_has_its_bits(word: u64, byte: Int, bit: Int) {
  require 0 <= byte < 8, 0 <= bit < 8
  claim Int(byte_of_word(word, byte) >> bit) % 2 == bit_of(word, 8 * byte + bit) by bits
}

proof fn word_keeps_start(start: u8, kept: Int, value: u64, bit: Int) {
  require 0 <= kept < 8, value < 1 << 41, 0 <= bit < kept
  claim bit_of((u64(start) & ((u64(1) << kept) - 1)) | (value << kept), bit)
    == Int(start >> bit) % 2 by bits
}

pub proof fn same_bits_agree(a: [u8], b: [u8], end: Int) {
  require every bit in 0..end { bit_at(a, bit) == bit_at(b, bit) }
  claim agree_before(a, b, end)
}

proof fn bits_make_number(bytes: [u8], start: Int, value: u64, width: Int) {
  require 0 <= width <= 41, value < 1 << width
  require every bit in 0..width { bit_at(bytes, start + bit) == bit_of(value, bit) }
  claim number_at(bytes, start, width) == value
  decreases width

  if width > 0 {
    prove bit_at(bytes, start + 0) == bit_of(value, 0)
    bits_make_number(bytes, start + 1, value / 2, width - 1)
  }
}

pub proof fn same_bytes_agree(a: [u8], b: [u8], count: Int) {
  require 0 <= count <= a.size, count <= b.size, every at in 0..count { a[at] == b[at] }
  claim agree_before(a, b, 8 * count), agree_before(b, a, 8 * count)
}

proof fn word_ends_in_zeros(start: u8, kept: Int, value: u64, width: Int, bit: Int) {
  require 0 <= kept < 8, 0 <= width <= 41, value < 1 << width, kept + width <= bit < 64
  claim bit_of((u64(start) & ((u64(1) << kept) - 1)) | (value << kept), bit) == 0 by bits
}
