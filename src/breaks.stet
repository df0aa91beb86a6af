// The times when a meter had no supply, or wasn't measuring, and which of them a message lists.

part proofs/breaks

import ./tariff { Interval, max_intervals }

pub type Mark = measured | no_supply | not_measured

// A run of neighbouring intervals with the same mark.
pub data Break { mark: Mark, first: Interval, last: Interval }
  where mark != :measured and first <= last

pub fn Break.length(self) -> Size { Int(@last) - @first + 1 }

// Whether this is the whole of one of a day's breaks.
pub spec fn Break.is_in(self, marks: [Mark]) -> Bool {
  @last < marks.size
    and (every at in Int(@first)..Int(@last) + 1 { marks[at] == @mark })
    and (@first == 0 or marks[@first - 1] != @mark)
    and (@last + 1 == marks.size or marks[@last + 1] != @mark)
}

// How many breaks there are in the intervals from `start` on.
pub spec fn break_count_from(marks: [Mark], start: Int) -> Int {
  require start >= 0
  decreases marks.size - start
  claim 0 <= result <= max(marks.size - start, 0)

  if start >= marks.size { return 0 }
  is_last = start + 1 == marks.size or marks[start + 1] != marks[start]
  Int(marks[start] != :measured and is_last) + break_count_from(marks, start + 1)
}

// The breaks that a message lists. An interval that isn't in one counts as measured.
pub type Breaks {
  pub readonly marks: [Mark; max_intervals] = [:measured; max_intervals],
  pub readonly count: Size = 0,
  pub are_any_left_out: Bool = false,
} where count <= max_intervals
  claim @count == break_count_from(@marks, 0)

// Whether each listed break is the whole of one that the meter marked.
pub spec fn Breaks.are_among(self, marks: [Mark]) -> Bool {
  marks.size <= max_intervals
    and (every at in 0..max_intervals {
      if @has(at) { at < marks.size and marks[at] == @marks[at] }
    })
    and every at in 1..marks.size {
      if marks[at - 1] == marks[at] { @marks[at - 1] == @marks[at] }
    }
}

pub fn Breaks.none_yet() -> Breaks {
  claim result.count == 0 and not result.are_any_left_out
  claim every at in 0..max_intervals { result.marks[at] == :measured }

  Breaks {}
}

// Lists a day's longest breaks, and the earliest on a tie, until there are `limit` of them.
pub fn Breaks.longest(marks: [Mark], limit: Size) -> Breaks {
  require marks.size <= max_intervals
  claim never panics
  claim terminates
  claim result.are_among(marks) and result.count <= limit
  claim result.are_any_left_out == any at in 0..marks.size { result.marks[at] != marks[at] }
  claim if result.are_any_left_out { result.count == limit }

  var breaks = Breaks.none_yet()
  while breaks.longest_left_out(marks) is some(longest) {
    decreases limit - breaks.count

    if breaks.count == limit {
      breaks.are_any_left_out = true
      prove breaks.marks[longest.first] != marks[longest.first]
      break
    }

    breaks.add(longest)
  }

  breaks
}

pub fn Breaks.has(self, at: Size) -> Bool {
  require at < max_intervals

  @marks[at] != :measured
}

pub fn Breaks.add(edit self, added: Break) {
  proved require is_apart(added, @marks)
  claim never panics
  claim is_one_more(@marks, old @marks, added)
  claim @count == old @count + 1 and @are_any_left_out == old @are_any_left_out

  for at in Int(added.first)..Int(added.last) + 1 { @marks[at] = added.mark }

  proof one_more_adds(@marks, old @marks, added, 0)
  @count += 1
}

fn Breaks.longest_left_out(self, marks: [Mark]) -> Break? {
  require marks.size <= max_intervals
  proved require @are_among(marks)
  claim never panics
  claim if result is some(found) { found.is_in(marks) and is_apart(found, @marks) }
  claim if result is none {
    every at in 0..marks.size { @marks[at] == marks[at] }
  }

  var longest: Break? = none, start: Size = 0
  while first_break_from(marks, start) is some(next) {
    invariant start == 0 or start == marks.size or marks[start - 1] != marks[start]
    invariant if longest is none {
      every at in 0..start { @marks[at] == marks[at] }
    }

    decreases marks.size - start

    if not @has(next.first) and next.length() > (longest?.length() else 0) { longest = next }
    start = Int(next.last) + 1
  }

  longest
}

// Returns the first break in the intervals from `start` on.
pub fn first_break_from(marks: [Mark], start: Size) -> Break? {
  require start <= marks.size <= max_intervals
  claim never panics
  claim if result is none {
    every at in start..marks.size { marks[at] == :measured }
  }

  claim if result is some(found) {
    start <= found.first
      and found.last < marks.size
      and (every at in start..Int(found.first) { marks[at] == :measured })
      and (every at in Int(found.first)..Int(found.last) + 1 { marks[at] == found.mark })
      and (found.last + 1 == marks.size or marks[found.last + 1] != found.mark)
  }

  first = start + try marks[start..].find_where(mark => mark != :measured)
  var last = first
  while last + 1 < marks.size and marks[last + 1] == marks[first] { last += 1 }
  Break { mark: marks[first], first: Interval(first), last: Interval(last) }
}
