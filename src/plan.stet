// Decides how to spend a message's spare bits.

import ./closest { closest_shape }
import ./codebook { Codebook }
import ./corrections { Corrections, LevelBits, exact_level_bits, level_step }
import ./message { Plan }
import ./ranking { Fit, Ranking, miss_unit }
import ./summary { Summary }
import ./tariff { Interval, max_intervals }

// Chooses the closest shape, and as many corrections as fit in `room` bits.
pub fn choose(book: Codebook, readings: [u32], summary: Summary, room: Int) -> Plan {
  shape = closest_shape(book, readings, summary, Corrections.none_yet())
  (plan, is_perfect) = correct(Fit { book, shape, readings }, summary, room)
  if is_perfect or plan.corrections.count == 0 { return plan }

  // That shape may have won by matching a spike, which is now corrected anyway.
  Plan { ..plan, shape: closest_shape(book, readings, summary, plan.corrections) }
}

// Corrects the most unusual intervals, and says whether the shape is perfect for all the others.
//
// Coarser levels leave room for more corrections, but make each one rougher. So it goes down the
// ranking, and each time that the next correction wouldn't fit, it estimates the day's error as
// things stand and takes a bit off the levels. The levels with the least error win.
fn correct(fit: Fit, summary: Summary, room: Int) -> (Plan, Bool) {
  var ranking = Ranking(fit, summary)
  var order = [Interval(0); max_intervals], taken = Corrections.none_yet()
  var level_bits: Int = exact_level_bits(summary.runner_up)
  var best_bits: LevelBits = level_bits, best_error = Int.max_value()
  loop {
    miss_sum = ranking.miss_sum(fit)
    next = ranking.take_worst(fit)
    while level_bits > 0 and not (next is some(at) and taken.has_room_for(at, level_bits, room)) {
      error = miss_sum + taken.count * mean_miss(level_step(summary.runner_up, level_bits))
      if error < best_error { (best_bits, best_error) = (level_bits, error) }
      level_bits -= 1
    }

    at = next else break
    order[taken.count] = at
    taken.add(at)
  }

  // An interval that doesn't fit is passed over, since a later one may have a cheaper gap.
  var corrections = Corrections.none_yet()
  for at in order[..taken.count] {
    if corrections.has_room_for(at, best_bits, room) { corrections.add(at) }
  }

  (Plan { shape: fit.shape, level_bits: best_bits, corrections }, corrections.count == taken.count)
}

// Returns about how far a reading is from the middle of its level. That's a quarter of a step, or
// nothing if the level is one watt-hour.
fn mean_miss(step: Int) -> Int {
  if step == 1 { 0 } else { step * miss_unit / 4 }
}
