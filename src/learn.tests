test "two kinds of day give their two shapes, whatever their scales and spikes" {
  rising: [u32; 8] = [1, 1, 1, 3, 3, 5, 5, 5]
  days = List.filled_by(64, day => {
    var readings =
      List.filled_by(8, at => rising[if day % 2 == 0 { at } else { 7 - at }] * u32(50 + day))
    readings[day / 2 % 8] = 600
    readings
  })

  shapes = learn(1, Tariff([0; 8]), days, 0, 2, 20).shapes().sorted()
  expect shapes == [[51, 51, 51, 153, 153, 255, 255, 255], [255, 255, 255, 153, 153, 51, 51, 51]]
}

test "any days give a codebook, and the same one each time" (samples: List<[u32; 4]>, size: u8) {
  tariff = Tariff([0, 1, 1, 0])
  days = samples.map(sample => copy sample[..]) + [List.filled(4, u32(0))]
  book = learn(9, tariff, days, size, 3, 4)
  expect book.version == 9 and book.shape_count == 3 and book.tariff == tariff
  expect learn(9, tariff, days, size, 3, 4) == book
}

test "missing and misshapen days are refused" {
  expect learn(1, Tariff([0, 0]), [], 32, 4, 4) fails :no_days
  expect learn(1, Tariff([0, 0]), [[1, 2], [3]], 32, 4, 4) fails :wrong_day_size(1)
}

test "usage from a vast number of days doesn't overflow" {
  expect weights_of(Tariff([0, 0, 0]), [1 << 62, 1 << 61, 0]) == [255, 128, 1]
}
