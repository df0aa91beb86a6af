import ./codebook { Codebook }
import ./plain { plain_spikes }
import ./summary { Summary }
import ./tariff { Tariff }

fn found(periods: [u8], weights: [u8], readings: [u32]) -> List<Int>? {
  book = Codebook(1, Tariff(periods), [copy weights])
  summary = Summary.of_day(book.tariff, readings)
  spikes = try spikes_of(Day { book, readings, summary }, 0)
  List.filled_by(readings.size, at => at).filter(at => spikes.has(Interval(at)))
}

test "a period's multiple may be 0 or a fraction, and its spikes above or below it" {
  expect found([0; 4], [1, 2, 3, 4], [0, 7, 0, 9]) == [1]
  expect found([0; 6], [3, 3, 6, 9, 3, 1], [0, 5, 2, 3, 1, 9]) == [0, 1]
}

test "half of a period isn't enough, and each period needs a majority of its own" {
  expect found([0; 5], [1; 5], [5, 5, 6, 7, 9]) is none
  expect found([0, 0, 0, 0, 0, 1, 1], [1; 7], [5, 5, 5, 5, 9, 1, 2]) is none
}

test "a period with only the peak in it needs no multiple" {
  expect found([0, 0, 0, 1], [1; 4], [5, 6, 5, 9]) == [1]
}

test "every small day has the spikes that the plain version finds" {
  periods: [u8; 7] = each([0; 7], [0, 1, 0, 0, 1, 0, 1])
  weights: [u8; 7] = [1, 2, 2, 1, 2, 1, 1]
  for digits in 0..4.pow(7) {
    day = List.filled_by(7, at => [u32(0), 1, 2, 4][digits / 4.pow(at) % 4])
    expect found(periods, weights, day)
      == plain_spikes(Tariff(periods), weights, day, [:measured; 7])
  }
}
