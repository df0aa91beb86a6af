test "a chart's bars are to scale" {
  expect chart([0, 1, 20, 40]) == "   █\n   █\n  ▄█\n  ██\n ▁██"
}

test "the highest reading is shown with its time" {
  expect highest([1, 2, 3, 4, 5, 9, 9]) == "9 Wh at 01:15"
}

test "an estimate is shown with its bounds, and a break with no reading" {
  expect in_words(50, :estimated(0, 100)) == "about 50 Wh, and surely from 0 to 100"
  expect in_words(0, :no_supply) == "no supply"
}
