// Decides how to spend a message's spare bits.

import hint
import ./closest { closest_shape }
import ./codebook { Codebook }
import ./corrections { Corrections, exact_level_bits, level_step }
import ./message { Plan }
import ./ranking { Fit, Ranking, miss_unit }
import ./summary { Summary }

// Chooses the closest shape, and as many corrections as fit in `room` bits.
pub fn choose(book: Codebook, readings: [u32], summary: Summary, room: Int) -> Plan {
  shape = closest_shape(book, readings, summary, Corrections.none_yet())
  fit = Fit { book, shape, readings }
  (plan, is_perfect) = best_levels(fit, summary, room)
  if is_perfect { return plan }

  // That shape may have won by matching a spike, which is now corrected anyway.
  corrections = topped_up(fit, summary, plan, room)
  if corrections.count == 0 { return plan }
  Plan { ..plan, shape: closest_shape(book, readings, summary, corrections), corrections }
}

// Corrects the most unusual intervals until one doesn't fit, and says whether the shape is perfect
// for all the others.
//
// Coarser levels leave room for more corrections, but make each one rougher. So each time that the
// room runs out, it estimates the day's error as things stand, takes a bit off the levels and goes
// on. The levels with the least error win.
fn best_levels(fit: Fit, summary: Summary, room: Int) -> (Plan, Bool) {
  hint.no_inline()  // Or its ranking would stay on the stack during the search for a shape.
  var corrections = Corrections.none_yet()
  var ranking = Ranking(fit, summary, corrections)
  var best = (Plan { shape: fit.shape, level_bits: 1, corrections }, false)
  var best_error = Int.max_value()
  for level_bits in reverse 1..exact_level_bits(summary.runner_up) + 1 {
    // From here on there would only be more corrections, and rougher ones.
    roughness = mean_miss(level_step(summary.runner_up, level_bits))
    if corrections.count * roughness >= best_error { break }

    for _ in 0..fit.readings.size {
      more = corrections.plus(ranking.worst() else break)
      if more.size(level_bits) > room { break }
      corrections = more
      ranking.remove_worst(fit)
    }

    miss_sum = ranking.miss_sum(fit)
    error = miss_sum + corrections.count * roughness
    if error < best_error {
      best = (Plan { shape: fit.shape, level_bits, corrections }, miss_sum == 0)
      best_error = error
    }
  }

  best
}

// Goes on down the ranking, since a less unusual interval may have a cheaper gap and still fit.
fn topped_up(fit: Fit, summary: Summary, plan: Plan, room: Int) -> Corrections {
  hint.no_inline()  // As in best_levels.
  var corrections = plan.corrections
  var ranking = Ranking(fit, summary, corrections)
  for _ in 0..fit.readings.size {
    if corrections.least_size_with_another(plan.level_bits) > room { break }
    more = corrections.plus(ranking.worst() else break)
    if more.size(plan.level_bits) <= room { corrections = more }
    ranking.remove_worst(fit)
  }

  corrections
}

// Returns about how far a reading is from the middle of its level. That's a quarter of a step, or
// nothing if the level is one watt-hour.
fn mean_miss(step: Int) -> Int {
  if step == 1 { 0 } else { step * miss_unit / 4 }
}
