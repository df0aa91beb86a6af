// What it is for a message to list some breaks, and why the writer's does.

part of message

// Whether the bits from `position` to `end` list the breaks in the intervals from `start` on.
spec fn has_breaks(
  tariff: Tariff,
  body: [u8],
  position: Int,
  start: Int,
  breaks: Breaks,
  end: Int,
) -> Bool {
  require start >= 0
  decreases max_intervals - start

  if number_at(body, position, 1) == 0 {
    return end == position + end_of_breaks_bits
      and number_at(body, position + 1, 1) == Int(breaks.are_any_left_out)
      and every at in start..max_intervals { breaks.marks[at] == :measured }
  }

  mark: Mark = if number_at(body, position + 1, 1) == 1 { :not_measured } else { :no_supply }
  first = number_at(body, position + 2, time_width(tariff))
  last = number_at(body, position + 2 + time_width(tariff), time_width(tariff))
  start <= first <= last < tariff.periods.size
    and position + break_bits(tariff) < end
    and (every at in start..first { breaks.marks[at] == :measured })
    and (every at in first..last + 1 { breaks.marks[at] == mark })
    and (first == 0 or breaks.marks[first - 1] != mark)
    and has_breaks(tariff, body, position + break_bits(tariff), last + 1, breaks, end)
}

// Whether what's been written so far leads a reader from `list_start` to `position`, so that the
// breaks from `start` on would make the list whole.
spec fn leads_to_breaks(
  tariff: Tariff,
  buffer: [u8],
  list_start: Int,
  position: Int,
  start: Int,
  breaks: Breaks,
  end: Int,
) -> Bool {
  require start >= 0

  every body: [u8] {
    if agree_before(body, buffer, position)
        and has_breaks(tariff, body, position, start, breaks, end) {
      has_breaks(tariff, body, list_start, 0, breaks, end)
    }
  }
}
