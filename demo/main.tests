test "a chart's bars are to scale" {
  expect chart([0, 1, 20, 40]) == "   █\n   █\n  ▄█\n  ██\n ▁██"
}

test "the highest reading is shown with its time" {
  expect highest([1, 2, 3, 4, 5, 9, 9]) == "9 Wh at 01:15"
}
