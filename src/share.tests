import ./codebook { Codebook }
import ./helpers { between }

fn open(high: u32) -> Range { Range { low: 0, high, is_open: true } }

// Shares out one total by one shape.
fn shared(total: Total, weights: [u8], ranges: [Range]) -> List<u32>? {
  book = Codebook(1, Tariff(List.filled(weights.size, u8(0))), [copy weights])
  share_out(book.tariff, book.shape(0), [total; max_periods], ranges)
}

test "a total is shared in proportion to the weights" {
  expect shared(60, [1, 2, 3], [open(99); 3]) == [10, 20, 30]
  expect shared(0, [1, 2, 3], [open(99); 3]) == [0, 0, 0]
}

test "odd watt-hours are spread through the period" {
  expect shared(10, [1, 1, 1], [open(99); 3]) == [3, 4, 3]
  expect shared(2, [1; 6], [open(99); 6]) == [0, 1, 0, 0, 1, 0]
}

test "a reading that isn't open is the middle of its range, and the others share the rest" {
  expect shared(80, [1, 9, 2], [open(99), between(40, 60), open(99)]) == [10, 50, 20]
}

test "what a full interval can't take goes to the others, even if that fills another" {
  expect shared(70, [1, 2, 97], [open(40); 3]) == [10, 20, 40]
  expect shared(110, [1, 2, 20, 200], [open(40); 4]) == [10, 20, 40, 40]
}

test "readings leave the middle of their ranges if the total needs it" {
  expect shared(21, [1, 1], [between(10, 20); 2]) == [11, 10]
  expect shared(39, [1, 1], [between(10, 20); 2]) == [19, 20]
  expect shared(19, [1, 1], [between(10, 20); 2]) is none
  expect shared(41, [1, 1], [between(10, 20); 2]) is none
}

test "the largest total is shared among the most uneven weights" {
  top = u32.max_value()
  weights = List.filled_by(300, at => u8(if at == 0 { 1 } else { 255 }))
  expect shared(300 * 0xffff_ffff, weights, [open(top); 300]) == List.filled(300, top)
}

data Slot { is_night: Bool, weight: u8, range: Range, guess: u32 }
type Slots = List<Slot> where 1 <= it.size <= 298

test "any totals that the ranges allow are met exactly" (slots: Slots) {
  // The first two intervals make sure that both periods are used.
  tariff = Tariff(concat([[0, 1], slots.map(slot => u8(slot.is_night))]))
  book = Codebook(1, tariff, [concat([[1, 1], slots.map(slot => max(slot.weight, 1))])])
  var ranges: List<Range> = [open(0), open(0)], totals: Totals = [0; max_periods]
  for slot in slots {
    ranges.push(slot.range)
    totals[Int(slot.is_night)] += slot.guess.clamp(slot.range.low, slot.range.high)
  }

  readings =
    share_out(book.tariff, book.shape(0), totals, ranges) else panic("the guesses are one answer")
  for at, range in ranges { expect range.low <= readings[at] <= range.high }
  for period in 0..2 { expect tariff.total(readings, period) == totals[period] }
}
