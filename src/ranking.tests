import ./codebook { Codebook }
import ./plain { plain_misses }
import ./summary { Summary }
import ./tariff { Tariff }

fn ranked(periods: [u8], weights: [u8], readings: [u32]) -> List<Interval> {
  book = Codebook(1, Tariff(periods), [copy weights])
  summary = Summary.of_day(book.tariff, readings)
  day = Day { book, readings, summary }
  var ranking = Ranking(day, 0, Corrections.none_yet(), _ => true)
  var order = List<Interval>()
  while ranking.worst() is some(at) {
    order.push(at)
    ranking.remove_worst(day)
  }

  order
}

test "once the spikes are out, the readings around them aren't unusual" {
  expect ranked([0; 8], [1; 8], [10, 900, 10, 500, 10, 10, 80, 10]) == [3, 6]
}

test "a dip is unusual too, and periods take turns by their misses" {
  expect ranked([0, 0, 0, 0, 1, 1, 1, 1], [1; 8], [999, 90, 0, 90, 5, 5, 200, 5]) == [6, 2]
}

test "a day that has the shape has nothing unusual, and one watt-hour off is noticed" {
  expect ranked([0; 4], [1, 2, 3, 4], [10, 20, 30, 999]) == []
  expect ranked([0; 4], [255; 4], [4_000_000_000, 4_000_000_001, 4_000_000_000, 4_000_000_002])
    == [1]
}

data Sample { is_night: Bool, weight: Weight, reading: u32, drop: u8 }
type Samples = List<Sample> where 2 <= it.size <= 40

test "each interval is the worst of those left, until none is missed" (samples: Samples) {
  // The first two intervals make sure that both periods are used.
  periods =
    List.filled_by(samples.size, at => u8(if at < 2 { at } else { Int(samples[at].is_night) }))
  weights = samples.map(sample => u8(sample.weight))
  readings = samples.map(sample => sample.reading >> (sample.drop % 32))

  var corrected = List<Int>()
  for at in ranked(periods, weights, readings) {
    misses = plain_misses(Tariff(periods), weights, readings, corrected)
    expect misses[at] > 0 and misses[at] == misses.max()
    corrected.push(at)
  }

  expect plain_misses(Tariff(periods), weights, readings, corrected).all(miss => miss == 0)
}
