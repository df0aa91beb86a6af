test "the size of the gaps doesn't depend on the order they're added in" (added: List<Interval>) {
  var corrections = Corrections.none_yet()
  for at in Set.of(added) { corrections = corrections.plus(at) }

  var expected = 0, previous = -1
  for at in Set.of(added).keys().sorted() {
    expected += 2 * (at - previous).to_radix(2).size - 1
    previous = at
  }

  expect corrections.gap_bits == expected and corrections.count == Set.of(added).size
}

test "taking a correction out undoes adding it" (added: List<Interval>, extra: Interval) {
  var corrections = Corrections.none_yet()
  for at in Set.of(added) {
    if at != extra { corrections = corrections.plus(at) }
  }

  expect corrections.plus(extra).minus(extra) == corrections
}

test "every reading up to the runner-up has a level" (runner_up: u32, level_bits: LevelBits) {
  expect runner_up / level_step(runner_up, level_bits) < 1 << level_bits
  expect level_step(runner_up, exact_level_bits(runner_up)) == 1
}
