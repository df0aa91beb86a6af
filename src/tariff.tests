test "a period can come up twice in a day" {
  tariff = Tariff([0, 0, 1, 2, 1, 0])
  expect tariff.interval_count() == 6 and tariff.period_count() == 3
  expect tariff.intervals == [[0, 1, 5], [2, 4], [3]]

  readings: [u32; 6] = [1, 2, 30, 400, 50, 4]
  expect tariff.total(readings, 0) == 7
  expect tariff.total(readings, 1) == 80
  expect tariff.total(readings, 2) == 400
}

test "the largest total doesn't overflow" {
  tariff = Tariff([0; max_intervals])
  expect tariff.total([u32.max_value(); max_intervals], 0) == 300 * 0xffff_ffff
}

test "an impossible tariff is refused" {
  expect Tariff([]) fails :bad_interval_count(0)
  expect Tariff([0; 301]) fails :bad_interval_count(301)
  expect Tariff([0, 16]) fails :bad_period(16)
  expect Tariff([0, 2, 2]) fails :unused_period(1)
  expect Tariff(List.filled_by(16, at => u8(at))) succeeds
}
