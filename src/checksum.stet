// CRC-16/GENIBUS. It has no table, to save a meter's flash.

pub const size = 2

// Returns the checksum of some earlier bytes followed by these, given that of the earlier ones.
pub fn of(bytes: [u8], earlier: u16 = 0) -> u16 {
  var register = ~earlier
  for byte in bytes {
    var top = (register >> 8) ^ u16(byte)
    top ^= top >> 4
    register = (register <<% 8) ^ (top <<% 12) ^ (top <<% 5) ^ top
  }

  ~register
}
