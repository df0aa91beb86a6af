// Does both of the things that a meter can't, so that test/firmware.sh can show that it sees them.

export fn square_at(readings: [u32], at: Size) -> Int {
  var squares = [0.0; 3000]
  for slot, reading in readings { squares[slot] = F64(reading) * F64(reading) }
  squares[at].to_int_clamped(0, Int.max_value())
}
