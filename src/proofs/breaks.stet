// How many breaks some marks have, and how one more changes that.

part of breaks

// Whether a break could be added without touching another, or carrying one on.
pub spec fn is_apart(added: Break, marks: [Mark]) -> Bool {
  added.last < marks.size
    and (every at in Int(added.first)..Int(added.last) + 1 { marks[at] == :measured })
    and (added.first == 0 or marks[added.first - 1] != added.mark)
    and (added.last + 1 == marks.size or marks[added.last + 1] != added.mark)
}

pub spec fn is_one_more(more: [Mark], marks: [Mark], added: Break) -> Bool {
  more.size == marks.size and every at in 0..marks.size {
    more[at] == if added.first <= at <= added.last { added.mark } else { marks[at] }
  }
}

proof fn one_more_adds(more: [Mark], marks: [Mark], added: Break, start: Int) {
  require is_one_more(more, marks, added), is_apart(added, marks), start >= 0
  claim break_count_from(more, start) == break_count_from(marks, start) + Int(start <= added.last)
  decreases marks.size - start

  if start < marks.size { one_more_adds(more, marks, added, start + 1) }
}

// Going from each break to the next finds them all.
pub proof fn each_break_is_found(marks: [Mark], start: Size) {
  require start <= marks.size <= max_intervals
  claim break_count_from(marks, start)
    == if first_break_from(marks, start) is some(next) {
      1 + break_count_from(marks, next.last + 1)
    } else {
      0
    }
}

// A day has as many breaks as a longer one that's measured after it. That's one for each interval
// only if none of them is measured.
pub proof fn a_longer_day_has_the_same_breaks(marks: [Mark], longer: [Mark], start: Int) {
  require 0 <= start <= marks.size <= longer.size
  require every at in 0..longer.size {
    longer[at] == if at < marks.size { marks[at] } else { :measured }
  }

  claim break_count_from(marks, start) == break_count_from(longer, start)
  claim if break_count_from(marks, start) == marks.size - start {
    every at in start..marks.size { marks[at] != :measured }
  }

  decreases marks.size - start

  if start < marks.size { a_longer_day_has_the_same_breaks(marks, longer, start + 1) }
}
