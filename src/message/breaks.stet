// Writes and reads a message's list of breaks.

part of message

fn write_breaks(tariff: Tariff, breaks: Breaks, edit buffer: [u8], edit position: Size) {
  spec end = old position + breaks.count * break_bits(tariff) + end_of_breaks_bits
  proved require position + breaks.count * break_bits(tariff) + end_of_breaks_bits
    <= 8 * buffer.size
  proved require every at in tariff.periods.size..max_intervals { not breaks.has(at) }
  claim never panics
  claim position == end and agree_before(buffer, old buffer, old position)
  claim every at in position.ceil_div(8)..buffer.size { buffer[at] == (old buffer)[at] }
  claim bits.is_padded(buffer, position)
  claim every body: [u8] {
    if agree_before(body, buffer, end) { has_breaks(tariff, body, old position, 0, breaks, end) }
  }

  var start: Size = 0
  for done in 0..breaks.count {
    invariant start <= tariff.periods.size
      and break_count_from(breaks.marks, start) == breaks.count - done
    invariant start == 0 or start == max_intervals or breaks.marks[start - 1] != breaks.marks[start]
    invariant position == old position + done * break_bits(tariff)
    invariant agree_before(buffer, old buffer, old position)
    invariant every at in position.ceil_div(8)..buffer.size { buffer[at] == (old buffer)[at] }
    invariant leads_to_breaks(tariff, buffer, old position, position, start, breaks, end)

    proof each_break_is_found(breaks.marks, start)
    next = first_break_from(breaks.marks, start) else panic("the breaks were counted")
    prove position + break_bits(tariff) + end_of_breaks_bits <= end
    bits.put(edit buffer, edit position, 1, 1)
    bits.put(edit buffer, edit position, Int(next.mark == :not_measured), 1)
    bits.put(edit buffer, edit position, next.first, time_width(tariff))
    bits.put(edit buffer, edit position, next.last, time_width(tariff))
    start = Int(next.last) + 1
  }

  proof each_break_is_found(breaks.marks, start)
  bits.put(edit buffer, edit position, 0, 1)
  bits.put(edit buffer, edit position, Int(breaks.are_any_left_out), 1)
}

fn read_breaks(tariff: Tariff, body: [u8], edit position: Size) -> Breaks fails DecodeError {
  claim every stated: Breaks {
    every end in 0..8 * body.size + 1 {
      if has_breaks(tariff, body, old position, 0, stated, end) {
        succeeds
          and position == end
          and result.are_any_left_out == stated.are_any_left_out
          and every at in 0..max_intervals { result.marks[at] == stated.marks[at] }
      }
    }
  }

  var breaks = Breaks.none_yet(), start: Size = 0
  while field(body, edit position, 1) == 1 {
    invariant start <= tariff.periods.size
      and every at in start..max_intervals { breaks.marks[at] == :measured }
    invariant every stated: Breaks {
      every end in 0..8 * body.size + 1 {
        if has_breaks(tariff, body, old position, 0, stated, end) {
          has_breaks(tariff, body, position, start, stated, end)
            and every at in 0..start { breaks.marks[at] == stated.marks[at] }
        }
      }
    }

    decreases max_intervals - start

    mark: Mark = if field(body, edit position, 1) == 1 { :not_measured } else { :no_supply }
    first = field(body, edit position, time_width(tariff))
    last = field(body, edit position, time_width(tariff))
    if not (start <= first <= last < tariff.interval_count()) { fail :damaged }

    // A break is a whole run, so it never carries on from the one before.
    if first > 0 and breaks.marks[first - 1] == mark { fail :damaged }
    breaks.add(Break { mark, first: Interval(first), last: Interval(last) })
    start = last + 1
  }

  breaks.are_any_left_out = field(body, edit position, 1) == 1
  breaks
}
