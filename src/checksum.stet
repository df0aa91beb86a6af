// CRC-16/GENIBUS. It has no table, to save a meter's flash.

part proofs/checksum

pub const size = 2

// Returns the checksum of some earlier bytes followed by these, given that of the earlier ones.
pub fn of(bytes: [u8], earlier: u16 = 0) -> u16 {
  claim result == ~register_after(bytes, earlier, bytes.size)

  var register = ~earlier
  for byte in bytes { register = step(register, byte) }
  ~register
}

// Writes the checksum of the other bytes into the last two. Its high byte goes first, as that's the
// order in which this CRC takes bits. In any other, some short bursts of damage would get past it.
pub fn seal(edit bytes: [u8], earlier: u16 = 0) {
  require bytes.size >= size

  end = bytes.size - size
  bytes.store_be16(end, of(bytes[..end], earlier))
}

// Whether the last two bytes are the checksum of the others.
pub fn is_sealed(bytes: [u8], earlier: u16 = 0) -> Bool {
  end = bytes.size - size
  end >= 0 and bytes.load_be16(end) == of(bytes[..end], earlier)
}

fn step(register: u16, byte: u8) -> u16 {
  var top = (register >> 8) ^ u16(byte)
  top ^= top >> 4
  (register <<% 8) ^ (top <<% 12) ^ (top <<% 5) ^ top
}
