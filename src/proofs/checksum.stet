// Why some kinds of damage always break a seal. Whatever the bytes are, sealed ones leave the same
// number in the register, and so it's enough to show that the damage leaves another.

part of checksum

const residue: u16 = 0x1d0f

// What's in the register after the first `count` bytes.
spec fn register_after(bytes: [u8], earlier: u16, count: Int) -> u16 {
  require 0 <= count <= bytes.size

  if count == 0 {
    ~earlier
  } else {
    step(register_after(bytes, earlier, count - 1), bytes[count - 1])
  }
}

// What's in the register after sealed bytes and then `count` bytes of padding.
spec fn register_after_padding(fill: u8, count: Int) -> u16 {
  if count <= 0 { residue } else { step(register_after_padding(fill, count - 1), fill) }
}

pub proof fn damage_to_a_pair_breaks_the_seal(sent: [u8], received: [u8], at: Int, earlier: u16) {
  require received.size == sent.size, 0 <= at < sent.size - 1
  require received[at] != sent[at] or received[at + 1] != sent[at + 1]
  require every other in 0..sent.size {
    other == at or other == at + 1 or received[other] == sent[other]
  }

  claim not (is_sealed(sent, earlier) and is_sealed(received, earlier))

  pairs_leave_different_registers(
    register_after(sent, earlier, at),
    sent[at],
    sent[at + 1],
    received[at],
    received[at + 1],
  )
  same_end_keeps_a_difference(sent, received, earlier, at + 2, sent.size)
  sealed_bytes_leave_the_residue(sent, earlier)
  sealed_bytes_leave_the_residue(received, earlier)
}

pub proof fn padding_breaks_the_seal(sent: [u8], received: [u8], fill: u8, earlier: u16) {
  require fill == 0x00 or fill == 0xff, 1 <= received.size - sent.size <= 64
  require every at in 0..sent.size { received[at] == sent[at] }
  require every at in sent.size..received.size { received[at] == fill }
  claim not (is_sealed(sent, earlier) and is_sealed(received, earlier))

  sealed_bytes_leave_the_residue(sent, earlier)
  sealed_bytes_leave_the_residue(received, earlier)
  if is_sealed(sent, earlier) {
    padding_goes_on_from_the_residue(received, earlier, fill, sent.size, received.size - sent.size)
  }

  padding_never_leaves_the_residue(fill, received.size - sent.size)
}

pub proof fn another_start_breaks_the_seal(bytes: [u8], earlier: u16, other: u16) {
  require earlier != other
  claim not (is_sealed(bytes, earlier) and is_sealed(bytes, other))

  same_bytes_keep_a_difference(bytes, earlier, other, bytes.size)
}

proof fn sealed_bytes_leave_the_residue(bytes: [u8], earlier: u16) {
  claim if is_sealed(bytes, earlier) { register_after(bytes, earlier, bytes.size) == residue }

  if bytes.size >= size {
    end = bytes.size - size
    checksum_leaves_the_residue(register_after(bytes, earlier, end), bytes[end], bytes[end + 1])
  }
}

proof fn checksum_leaves_the_residue(register: u16, high: u8, low: u8) {
  claim if 256 * Int(high) + low == ~register { step(step(register, high), low) == residue } by bits
}

proof fn pairs_leave_different_registers(register: u16, a: u8, b: u8, c: u8, d: u8) {
  require a != c or b != d
  claim step(step(register, a), b) != step(step(register, c), d)

  first = mixed(register, a, b)
  second = mixed(register, c, d)
  step_keeps_a_difference(first, second, 0)
  step_keeps_a_difference(step(first, 0), step(second, 0), 0)
  pair_can_be_mixed_in_first(register, a, b)
  pair_can_be_mixed_in_first(register, c, d)
}

spec fn mixed(register: u16, high: u8, low: u8) -> u16 { register ^ (u16(high) << 8) ^ u16(low) }

proof fn pair_can_be_mixed_in_first(register: u16, high: u8, low: u8) {
  claim step(step(register, high), low) == step(step(mixed(register, high, low), 0), 0) by bits
}

proof fn step_keeps_a_difference(a: u16, b: u16, byte: u8) {
  require a != b
  claim step(a, byte) != step(b, byte) by bits
}

proof fn same_end_keeps_a_difference(a: [u8], b: [u8], earlier: u16, start: Int, end: Int) {
  require 0 <= start <= end <= a.size, end <= b.size, every at in start..end { a[at] == b[at] }
  require register_after(a, earlier, start) != register_after(b, earlier, start)
  claim register_after(a, earlier, end) != register_after(b, earlier, end)

  if end > start {
    same_end_keeps_a_difference(a, b, earlier, start, end - 1)
    step_keeps_a_difference(
      register_after(a, earlier, end - 1),
      register_after(b, earlier, end - 1),
      a[end - 1],
    )
  }
}

proof fn same_bytes_keep_a_difference(bytes: [u8], earlier: u16, other: u16, end: Int) {
  require earlier != other, 0 <= end <= bytes.size
  claim register_after(bytes, earlier, end) != register_after(bytes, other, end)

  if end > 0 {
    same_bytes_keep_a_difference(bytes, earlier, other, end - 1)
    step_keeps_a_difference(
      register_after(bytes, earlier, end - 1),
      register_after(bytes, other, end - 1),
      bytes[end - 1],
    )
  }
}

proof fn padding_goes_on_from_the_residue(
  bytes: [u8],
  earlier: u16,
  fill: u8,
  start: Int,
  count: Int,
) {
  require 0 <= start,
    0 <= count <= bytes.size - start,
    every at in start..start + count { bytes[at] == fill }
  require register_after(bytes, earlier, start) == residue
  claim register_after(bytes, earlier, start + count) == register_after_padding(fill, count)

  if count > 0 {
    padding_goes_on_from_the_residue(bytes, earlier, fill, start, count - 1)
  }
}

proof fn padding_never_leaves_the_residue(fill: u8, count: Int) {
  require fill == 0x00 or fill == 0xff, 1 <= count <= 64
  claim register_after_padding(fill, count) != residue

  prove every each in 1..=64 { register_after_padding(0x00, each) != residue }
  prove every each in 1..=64 { register_after_padding(0xff, each) != residue }
}
