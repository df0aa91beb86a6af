import ./helpers { marks_of }
import ./plain { plain_breaks, plain_listed }

fn listed(marks: Str, limit: Size) -> List<Mark> {
  copy Breaks.longest(marks_of(marks), limit).marks[..marks.size]
}

test "the longest breaks are listed first, and the earliest on a tie" {
  day = "x.??.xxx.xx"
  expect listed(day, 0) == marks_of("...........")
  expect listed(day, 1) == marks_of(".....xxx...")
  expect listed(day, 2) == marks_of("..??.xxx...")
  expect listed(day, 3) == marks_of("..??.xxx.xx")
  expect listed(day, 4) == marks_of(day)
}

test "neighbours with different marks are different breaks" {
  expect listed("xx???x", 1) == marks_of("..???.")
  expect Breaks.longest(marks_of("xx???x"), 9).count == 3
}

test "a break may fill the longest day, and so may one in each interval" {
  expect listed("?".repeat(max_intervals), 1) == marks_of("?".repeat(max_intervals))
  day = "x?".repeat(max_intervals / 2)
  expect listed(day, max_intervals) == marks_of(day)
}

type Marks = List<Mark> where it.size <= max_intervals

test "the listed breaks are the plain version's, at any limit" (marks: Marks) {
  count = plain_breaks(marks).size
  for limit in [0, 1, count / 2, max(count - 1, 0), count, count + 1] {
    breaks = Breaks.longest(marks, limit)
    expect breaks.marks[..marks.size] == plain_listed(marks, limit)
    expect breaks.count == min(limit, count) and breaks.are_any_left_out == (limit < count)
  }
}
