// This is the check value that's published for CRC-16/GENIBUS.
expect of("123456789") == 0xd64e

test "a seal has the checksum's high byte first" {
  var bytes = concat(["123456789", [0, 0]])
  seal(edit bytes)
  expect bytes == concat(["123456789", [0xd6, 0x4e]])
  expect is_sealed(bytes)
  expect not is_sealed(concat(["123456789", [0x4e, 0xd6]]))
}

expect not is_sealed("") and not is_sealed([0])

test "a checksum can be carried on" (first: List<u8>, second: List<u8>) {
  expect of(second, earlier: of(first)) == of(first + second)
}
