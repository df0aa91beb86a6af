fn watt_hours(day: [u32]) -> Int { day.sum(reading => Int(reading)) }

test "a seed gives the same days again, and another seed doesn't" {
  expect days(1, 3, 2).size == 6
  expect days(1, 3, 2) == days(1, 3, 2)
  expect days(1, 3, 2) != days(2, 3, 2)
}

test "a day uses the same energy however often it's read" (seed: Int) {
  [quarter_hours] = days(seed, 1, 1) else panic("one day was asked for")
  for interval_count in [1, 48, 92, 300] {
    day = days(seed, 1, 1, interval_count)[0]
    expect day.size == interval_count and watt_hours(day) == watt_hours(quarter_hours)
  }
}

test "households use about what real ones do, and most of it in the evening" {
  sample = days(1, 100, 3)
  expect 8_000 < sample.sum(day => watt_hours(day)) / sample.size < 20_000
  expect sample.sum(day => watt_hours(day[72..88])) > 2 * sample.sum(day => watt_hours(day[40..56]))
}
