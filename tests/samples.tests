// The codebooks and days that several of these files use.

import meterday { Codebook, Mark, Period, Tariff, Weight, max_intervals, max_periods, max_shapes }
import random
import meterday/households
import ../src/helpers { flat_book }

pub const top = u32.max_value()

// Night until 7:00 and from 23:00, a peak rate from 16:00 to 20:00, and a day rate otherwise.
pub fn three_rates() -> Tariff {
  Tariff(List.filled_by(96, at => match at / 4 {
    0..=6 | 23 => u8(0)
    16..=19 => 2
    else => 1
  })) catch e {
    panic("{e}")
  }
}

pub fn small_book() -> Codebook { flat_book(Tariff([0, 0, 1, 1])) }

pub const small_day: [u32; 4] = [100, 300, 100, 200]

pub fn two_rate_book() -> Codebook { flat_book(Tariff([0, 0, 0, 1, 1, 1])) }

pub const two_rate_day: [u32; 6] = [110, 120, 90, 190, 30, 290]

pub fn quarter_hour_book() -> Codebook { flat_book(Tariff([0; 96])) }

pub fn household_book() -> Codebook {
  days = households.days(0, 5, 1)
  Codebook(1, three_rates(), days.map(day => day.map(reading => u8(min(reading / 4 + 1, 255)))))
}

// One interval of a generated day. `drop` makes small readings and ties as likely as huge ones.
pub data Slot { period: Period, weights: [Weight; 3], reading: u32, drop: u8 }
pub type Slots = List<Slot> where 1 <= it.size <= max_intervals

pub fn book_and_day(slots: Slots) -> (Codebook, List<u32>) {
  used = Set.of(slots.map(slot => slot.period)).keys()
  tariff = Tariff(slots.map(slot => u8(used.find(slot.period) else panic("it's among them"))))
  shapes = List.filled_by(3, shape => slots.map(slot => u8(slot.weights[shape])))
  (Codebook(1, tariff, shapes), slots.map(slot => slot.reading >> (slot.drop % 32)))
}

// Few values make for ties, and for shapes that are right in some periods and not in others.
pub fn simple_book_and_day(seed: Int) -> (Codebook, List<u32>) {
  var rng = random.new(seed)
  size = rng.between(3, 12)
  period_count = rng.between(1, 3)
  tariff = Tariff(List.filled_by(size, at => u8(at % period_count)))
  book =
    Codebook(1, tariff, List.filled_by(4, _ => List.filled_by(size, _ => u8(rng.between(1, 2)))))
  (book, List.filled_by(size, _ => [u32(2), 2, 4, 4, 0, 9][rng.below(6)]))
}

// Returns a day that has the shape exactly, at each period's own scale.
pub fn scaled(tariff: Tariff, shape: [u8], scales: [u16; max_periods]) -> List<u32> {
  List.filled_by(shape.size, at => u32(shape[at]) * u32(scales[tariff.periods[at]]))
}

pub fn largest_book(period_count: Size, edit rng: random.Rng) -> Codebook {
  tariff = Tariff(List.filled_by(max_intervals, at => u8(at % period_count)))
  shapes =
    List.filled_by(max_shapes, _ => List.filled_by(max_intervals, _ => u8(rng.between(1, 255))))
  Codebook(u16.max_value(), tariff, shapes)
}

pub fn largest_day(edit rng: random.Rng) -> List<u32> {
  List.filled_by(max_intervals, _ => top - (u32.wrap(rng.next()) >> rng.below(32)))
}

// Makes anything from a few long breaks to one in nearly every interval.
pub fn random_marks(seed: Int, size: Size) -> List<Mark> {
  var rng = random.new(seed), marks = List<Mark>()
  longest = 1 << rng.below(6)
  while marks.size < size {
    marks.grow_by(rng.between(1, longest), Mark.all[max(rng.below(5) - 2, 0)])
  }

  copy marks[..size]
}

pub fn zeroed_in_breaks(readings: [u32], marks: [Mark]) -> List<u32> {
  List.filled_by(readings.size, at => if marks[at] == :measured { readings[at] } else { 0 })
}
