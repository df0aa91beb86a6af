// What a set of corrections takes to write, and how one more changes that.

part of corrections

spec fn is_set(words: Words, at: Int) -> Bool {
  0 <= at < 64 * word_count and has_bit(words[at / 64], at % 64)
}

// The first interval that's set and isn't before `start`, or else max_intervals.
spec fn next_set(words: Words, start: Int) -> Int {
  decreases max_intervals - start
  claim min(start, max_intervals) <= result <= max_intervals
  claim result == max_intervals or is_set(words, result)
  claim every at in start..result { not is_set(words, at) }

  if start >= max_intervals { return max_intervals }
  if is_set(words, start) { start } else { next_set(words, start + 1) }
}

// The last interval that's set and is before `end`, or else -1.
spec fn last_set(words: Words, end: Int) -> Int {
  decreases end
  claim -1 <= result < max(end, 0)
  claim result == -1 or is_set(words, result)
  claim every at in result + 1..end { not is_set(words, at) }

  if end <= 0 { return -1 }
  if is_set(words, end - 1) { end - 1 } else { last_set(words, end - 1) }
}

spec fn count_after(words: Words, previous: Int) -> Int {
  require previous >= -1
  decreases max_intervals - previous
  claim 0 <= result <= max(max_intervals - 1 - previous, 0)

  at = next_set(words, previous + 1)
  if at == max_intervals { 0 } else { 1 + count_after(words, at) }
}

spec fn gap_bits_after(words: Words, previous: Int) -> Int {
  require previous >= -1
  decreases max_intervals - previous
  claim 0 <= result <= 17 * count_after(words, previous)

  at = next_set(words, previous + 1)
  if at == max_intervals { 0 } else { gap_size(at - previous) + gap_bits_after(words, at) }
}

// What an interval adds to the gaps between the others.
spec fn gap_bits_for(words: Words, at: Interval) -> Int {
  before = last_set(words, at)
  after = next_set(words, at + 1)
  if after == max_intervals { return gap_size(at - before) }
  gap_size(at - before) + gap_size(after - at) - gap_size(after - before)
}

spec fn is_one_more(more: Words, words: Words, at: Int) -> Bool {
  not is_set(words, at)
    and every other: Int { is_set(more, other) == (other == at or is_set(words, other)) }
}

proof fn one_more_adds(more: Words, words: Words, at: Interval, previous: Int) {
  require is_one_more(more, words, at), previous < at, previous == -1 or is_set(words, previous)
  claim count_after(more, previous) == count_after(words, previous) + 1
  claim gap_bits_after(more, previous) == gap_bits_after(words, previous) + gap_bits_for(words, at)
  decreases at - previous

  next = next_set(words, previous + 1)
  if next < at {
    prove next_set(more, previous + 1) == next
    one_more_adds(more, words, at, next)
  } else {
    later_ones_are_the_same(more, words, at, at)
  }
}

proof fn later_ones_are_the_same(more: Words, words: Words, at: Interval, previous: Int) {
  require is_one_more(more, words, at), at <= previous < max_intervals
  claim count_after(more, previous) == count_after(words, previous)
  claim gap_bits_after(more, previous) == gap_bits_after(words, previous)
  decreases max_intervals - previous

  next = next_set(words, previous + 1)
  if next < max_intervals { later_ones_are_the_same(more, words, at, next) }
}

proof fn top_bit_is_set(word: u64) {
  require word != 0
  claim has_bit(word, word.bit_width() - 1)
  claim every bit in 0..64 { bit < word.bit_width() or not has_bit(word, bit) }
}
