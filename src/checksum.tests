// This is the check value that's published for CRC-16/GENIBUS.
expect of("123456789") == 0xd64e

test "a checksum can be carried on" (first: List<u8>, second: List<u8>) {
  expect of(second, earlier: of(first)) == of(first + second)
}
