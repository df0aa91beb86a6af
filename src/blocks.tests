import ./helpers { SmallRange, between, possible_days }
import ./share { Range }
import ./summary { Summary }

fn blocks_of(tariff: Tariff, ranges: [Range], readings: [u32], block_size: Size) -> List<Block> {
  summary = Summary.of_day(tariff, readings)
  of(Decoded { tariff, summary, ranges, readings }, block_size)
}

test "a block's bounds are narrower than its readings' bounds add up to" {
  tariff = Tariff([0; 4])
  day: [u32; 4] = [10, 20, 30, 40]
  expect blocks_of(tariff, [between(0, 40); 4], day, 2) == [
    Block { period: 0, energy: 30, low: 20, high: 80, coverage: :measured },
    Block { period: 0, energy: 70, low: 20, high: 80, coverage: :measured },
  ]
}

test "a block can hold the largest total" {
  tariff = Tariff([0; max_intervals])
  day = [u32.max_value(); max_intervals]
  ranges = [between(0, u32.max_value()); max_intervals]
  total = 300 * 0xffff_ffff
  expect blocks_of(tariff, ranges, day, max_intervals)
    == [Block { period: 0, energy: total, low: total, high: total, coverage: :measured }]
}

test "a block's bounds are the least and the most that any day with the totals has in it" (
  smalls: [SmallRange; 6],
) {
  ranges = smalls.map(small => small.range())
  readings = smalls.map(small => small.reading())
  for (size, periods) in [(2, [u8(0), 0, 1, 1, 0, 0]), (2, [0; 6]), (3, [0; 6]), (6, [0; 6])] {
    tariff = Tariff(periods)
    totals = tariff.totals(readings)
    possible = possible_days(tariff, totals, ranges)
    for number, block in blocks_of(tariff, ranges, readings, size) {
      sums = possible.map(day => day[number * size..][..size].sum(reading => Int(reading)))
      expect block.low == sums.min() and block.high == sums.max()
    }
  }
}
