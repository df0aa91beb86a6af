import ./tariff { Tariff }

fn ranked(periods: [u8], weights: [u8], readings: [u32]) -> List<Interval> {
  book = Codebook(1, Tariff(periods), [copy weights])
  fit = Fit { book, shape: 0, readings }
  var ranking =
    Ranking(fit, Summary.of_day(book.tariff, readings), Corrections.none_yet(), _ => true)
  var order = List<Interval>()
  while ranking.worst() is some(at) {
    order.push(at)
    ranking.remove_worst(fit)
  }

  order
}

test "once the spikes are out, the readings around them aren't unusual" {
  expect ranked([0; 8], [1; 8], [10, 900, 10, 500, 10, 10, 80, 10]) == [3, 6]
}

test "a dip is unusual too, and periods take turns by their misses" {
  expect ranked([0, 0, 0, 0, 1, 1, 1, 1], [1; 8], [999, 90, 0, 90, 5, 5, 200, 5]) == [6, 2]
}

test "a day that has the shape has nothing unusual, and one watt-hour off is noticed" {
  expect ranked([0; 4], [1, 2, 3, 4], [10, 20, 30, 999]) == []
  expect ranked([0; 4], [255; 4], [4_000_000_000, 4_000_000_001, 4_000_000_000, 4_000_000_002])
    == [1]
}
