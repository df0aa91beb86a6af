import ../households
import ./helpers { flat_book }
import ./plain { plain_misses, plain_size }
import ./tariff { Interval, Tariff }

fn three_equal_periods() -> Tariff { Tariff(List.filled_by(96, at => u8(at / 32))) }

fn chosen(book: Codebook, readings: [u32], room: Int) -> Plan {
  summary = Summary.of_day(book.tariff, readings)
  choose(Day { book, readings, summary }, room)
}

fn expect_room_is_filled(seed: Int, room: Int) -> List<Int> {
  book = flat_book(three_equal_periods())
  readings = households.days(seed, 1, 1)[0]
  summary = Summary.of_day(book.tariff, readings)
  day = Day { book, readings, summary }
  plan = choose(day, room)
  corrected = List.filled_by(96, at => at).filter(at => plan.corrections.has(Interval(at)))
  expect plain_size(corrected, plan.level_bits) <= room

  misses = plain_misses(book.tariff, book.shapes()[0], readings, corrected)
  var ranking = Ranking(day, 0, Corrections.none_yet(), _ => true)
  while ranking.worst() is some(at) {
    expect corrected.has(at)
      or misses[at] == 0
      or plain_size(corrected + [Int(at)], plan.level_bits) > room
    ranking.remove_worst(day)
  }

  corrected
}

test "the corrections fit, and no other unusual interval would" (seed: Int, room: u8) {
  _ = expect_room_is_filled(seed, room)
}

test "an interval that the shape gets exactly right isn't corrected, even if it would fit" {
  // Interval 9 would take the last two bits.
  expect expect_room_is_filled(-7105412492, 20) == [0, 1, 2, 3, 4, 5, 6, 7, 8]
}

test "a few spikes are corrected exactly, and many are corrected roughly" {
  book = flat_book(three_equal_periods())
  few = List.filled_by(96, at => u32(if at % 32 == 5 { 900 + at } else { 20 }))
  exact = chosen(book, few, 100)
  expect exact.level_bits == 10 and exact.corrections.count == 2

  many = List.filled_by(96, at => u32(if at % 10 == 5 { 900 + at } else { 20 }))
  rough = chosen(book, many, 100)
  expect rough.level_bits == 4 and rough.corrections.count == 9
}

test "the shape that's sent is the closest to what's left uncorrected" {
  spiked: List<u8> = [1, 255, 1, 1, 1, 1, 1, 1, 1]
  rising: List<u8> = [1, 1, 1, 1, 2, 2, 3, 3, 3]
  book = Codebook(1, Tariff([0; 9]), [spiked, rising])
  readings: [u32; 9] = [9000, 8000, 10, 10, 20, 20, 30, 30, 30]
  expect chosen(book, readings, 0).shape == 0

  plan = chosen(book, readings, 20)
  expect plan.corrections.has(1) and plan.shape == 1
}
