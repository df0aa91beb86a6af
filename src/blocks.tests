import ./tariff { max_intervals }

fn between(low: u32, high: u32) -> Range { Range { low, high, is_open: false } }

test "a block's bounds are narrower than its readings' bounds add up to" {
  tariff = Tariff([0; 4])
  day: [u32; 4] = [10, 20, 30, 40]
  expect of(tariff, tariff.totals(day), Breaks.none_yet(), [between(0, 40); 4], day, 2) == [
    Block { period: 0, energy: 30, low: 20, high: 80, coverage: :measured },
    Block { period: 0, energy: 70, low: 20, high: 80, coverage: :measured },
  ]
}

test "a block can hold the largest total" {
  tariff = Tariff([0; max_intervals])
  day = [u32.max_value(); max_intervals]
  ranges = [between(0, u32.max_value()); max_intervals]
  total = 300 * 0xffff_ffff
  expect of(tariff, tariff.totals(day), Breaks.none_yet(), ranges, day, max_intervals)
    == [Block { period: 0, energy: total, low: total, high: total, coverage: :measured }]
}

data SmallRange { low: u8, width: u8, guess: u8 }

test "a block's bounds are the least and the most that any day with the totals has in it" (
  smalls: [SmallRange; 6],
) {
  ranges = smalls.map(small => between(small.low % 4, small.low % 4 + small.width % 3))
  readings = smalls.map(small => u32(small.low % 4 + small.guess % (small.width % 3 + 1)))
  days = List.filled_by(3.pow(6), digits => {
    List.filled_by(6, at => min(ranges[at].low + u32(digits / 3.pow(at) % 3), ranges[at].high))
  })

  for (size, periods) in [(2, [u8(0), 0, 1, 1, 0, 0]), (2, [0; 6]), (3, [0; 6]), (6, [0; 6])] {
    tariff = Tariff(periods)
    totals = tariff.totals(readings)
    possible = days.filter(day => tariff.totals(day) == totals)
    for number, block in of(tariff, totals, Breaks.none_yet(), ranges, readings, size) {
      sums = possible.map(day => day[number * size..][..size].sum(reading => Int(reading)))
      expect block.low == sums.min() and block.high == sums.max()
    }
  }
}
