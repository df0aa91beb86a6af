test "a day's summary" {
  summary = Summary.of_day(Tariff([0, 0, 1, 1]), [5, 9, 7, 0])
  expect summary.peak_at == 1 and summary.peak == 9 and summary.runner_up == 7
  expect summary.totals[..3] == [14, 7, 0]
  expect [0, 1, 2].map(at => summary.range(at).high) == [7, 9, 7]
}

test "after a tie, only later readings may be as high as the peak" {
  summary = Summary.of_day(Tariff([0; 4]), [5, 9, 0, 9])
  expect summary.peak_at == 1 and summary.runner_up == 9
  expect [0, 2, 3].map(at => summary.range(at).high) == [8, 9, 9]
}
