// The times when a meter had no supply, or wasn't measuring, and which of them a message lists.

import ./tariff { Interval, max_intervals }

pub type Mark = measured | no_supply | not_measured

// A run of neighbouring intervals with the same mark.
pub data Break { mark: Mark, first: Interval, last: Interval }
  where mark != :measured and first <= last

pub fn Break.length(self) -> Size { Int(@last) - @first + 1 }

// The breaks that a message lists. An interval that isn't in one counts as measured.
pub type Breaks {
  pub readonly marks: [Mark; max_intervals] = [:measured; max_intervals],
  pub readonly count: Size = 0,
  pub are_any_left_out: Bool = false,
} where count <= max_intervals

pub fn Breaks.none_yet() -> Breaks { Breaks {} }

// Lists a day's longest breaks, and the earliest on a tie, until there are `limit` of them.
pub fn Breaks.longest(marks: [Mark], limit: Size) -> Breaks {
  require marks.size <= max_intervals

  var breaks = Breaks.none_yet()
  while breaks.longest_left_out(marks) is some(longest) {
    if breaks.count == limit {
      breaks.are_any_left_out = true
      break
    }

    breaks.add(longest)
  }

  breaks
}

pub fn Breaks.has(self, at: Size) -> Bool {
  require at < max_intervals

  @marks[at] != :measured
}

pub fn Breaks.add(edit self, added: Break) {
  for at in Int(added.first)..Int(added.last) + 1 { @marks[at] = added.mark }
  @count += 1
}

fn Breaks.longest_left_out(self, marks: [Mark]) -> Break? {
  require marks.size <= max_intervals

  var longest: Break? = none, start: Size = 0
  while first_break_from(marks, start) is some(next) {
    if not @has(next.first) and next.length() > (longest?.length() else 0) { longest = next }
    start = Int(next.last) + 1
  }

  longest
}

// Returns the first break in the intervals from `start` on.
pub fn first_break_from(marks: [Mark], start: Size) -> Break? {
  require start <= marks.size <= max_intervals

  first = start + try marks[start..].find_where(mark => mark != :measured)
  var last = first
  while last + 1 < marks.size and marks[last + 1] == marks[first] { last += 1 }
  Break { mark: marks[first], first: Interval(first), last: Interval(last) }
}
