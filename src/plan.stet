// Decides how to spend a message's spare bits. Where these rules clash, the earlier one wins.
//
//   1. The corrections fit in the room. Every step keeps to that.
//   2. A day that's the shape plus spikes that fit gets exact corrections for just those
//      (`exact_plan`).
//   3. The shape is the closest to what's left to it, and there's no room to correct another
//      interval that it misses (`fill`).
//   4. No interval that the shape gets exactly right is corrected (`take_back_needless`).
//   5. The levels are those with the least estimated error (`best_levels`).

import ./closest { closest_shape }
import ./codebook { Codebook }
import ./corrections { Corrections, LevelBits, exact_level_bits, level_step }
import ./day { Day }
import ./ranking { Ranking, miss_unit }
import ./spikes { spikes_of }
import ./summary { Summary }
import ./tariff { Interval, max_intervals }

// Taking corrections back has to stop somewhere, since it can go in circles: without a correction
// another shape is the closest, that one misses the interval, and so it's corrected again.
const max_takebacks = 8

// What the encoder chose to say about a day, besides its summary.
pub data Plan { shape: Size, level_bits: LevelBits, corrections: Corrections }

// Whether a message can say it. The format has no way to correct the peak, or a listed break.
pub spec fn Plan.is_for(self, book: Codebook, summary: Summary) -> Bool {
  @shape < book.shape_count
    and @level_bits <= exact_level_bits(summary.runner_up)
    and every at: Int {
      if @corrections.corrects(at) {
        at < book.tariff.periods.size and not summary.is_peak_or_break(Interval(at))
      }
    }
}

pub spec fn Plan.fits(self, room: Int) -> Bool {
  @corrections.count == 0 or @corrections.size_after(-1, @level_bits) <= room
}

// Chooses a shape, and corrections that fit in `room` bits.
pub fn choose(day: Day, room: Int) -> Plan {
  claim never panics
  claim result.is_for(day.book, day.summary) and result.fits(room)

  // Rule 2 is about the shape that would be sent, so the search has to run first, to find that.
  searched = search(day, room)
  exact_plan(day, searched, room) else searched
}

// Returns the plan that corrects just the spikes, if the day is the searched plan's shape plus
// spikes that fit.
fn exact_plan(day: Day, searched: Plan, room: Int) -> Plan? {
  proved require searched.shape < day.book.shape_count
  claim never panics
  claim if result is some(plan) { plan.is_for(day.book, day.summary) and plan.fits(room) }

  spikes = try spikes_of(day, searched.shape)
  level_bits = exact_level_bits(day.summary.runner_up)
  if spikes.count > 0 and spikes.size(level_bits) > room { return none }
  if spikes == searched.corrections { return Plan { ..searched, level_bits } }

  // An earlier shape may be just as exact outside the spikes, and then it wins the tie. It may get
  // some of the spikes right too.
  shape = closest_shape(day, spikes)
  Plan { shape, level_bits, corrections: still_missed(day, shape, spikes) }
}

// Returns a plan by rules 3 to 5, which suit any day.
fn search(day: Day, room: Int) -> Plan {
  claim never panics
  claim result.is_for(day.book, day.summary) and result.fits(room)

  var start = closest_shape(day, Corrections.none_yet())
  var plan = plan_from(day, start, room)

  // A plan that ends with another shape has levels that were chosen for the first one, and may be
  // much too coarse. So it starts again from that shape, for as long as that gives less error.
  while plan.shape != start {
    decreases error_of(day, plan)

    start = plan.shape
    again = plan_from(day, start, room)
    if error_of(day, again) >= error_of(day, plan) { break }
    plan = again
  }

  plan
}

// Chooses the levels that suit one shape, and then the corrections and the shape that's sent.
fn plan_from(day: Day, start: Size, room: Int) -> Plan {
  proved require start < day.book.shape_count
  claim never panics
  claim result.is_for(day.book, day.summary) and result.fits(room)

  var plan = best_levels(day, start, room)
  fill(day, room, edit plan)
  take_back_needless(day, room, edit plan)
  plan
}

// A plan's shape, or its scale, may have become exactly right for an interval that was corrected
// earlier. This takes such corrections back, and fills the room that they leave.
fn take_back_needless(day: Day, room: Int, edit plan: Plan) {
  proved require plan.is_for(day.book, day.summary) and plan.fits(room)
  claim never panics
  claim plan.is_for(day.book, day.summary) and plan.fits(room)

  for _ in 0..max_takebacks {
    needed = still_missed(day, plan.shape, plan.corrections)
    if needed.count == plan.corrections.count { return }
    plan.corrections = needed
    fill(day, room, edit plan)
  }
}

// Adds corrections and changes the shape, until it's the closest and no other correction fits.
fn fill(day: Day, room: Int, edit plan: Plan) {
  proved require plan.is_for(day.book, day.summary) and plan.fits(room)
  claim never panics
  claim plan.is_for(day.book, day.summary) and plan.fits(room)

  // A shape may have won by matching a spike, which is now corrected anyway. And the one that
  // replaces it may miss some interval that it got right, for which there's still room.
  var count_at_last_search = -1
  loop {
    invariant count_at_last_search <= plan.corrections.count
    decreases max_intervals - count_at_last_search

    plan.corrections = topped_up(day, plan, room)
    if plan.corrections.count == count_at_last_search { return }
    count_at_last_search = plan.corrections.count

    shape = closest_shape(day, plan.corrections)
    if shape == plan.shape { return }
    plan.shape = shape
  }
}

// Corrects the most unusual intervals until one doesn't fit.
//
// Coarser levels leave room for more corrections, but make each one rougher. So each time that the
// room runs out, it estimates the day's error as things stand, takes a bit off the levels and goes
// on. The levels with the least error win.
//
// This, topped_up and error_of are `simd` since such a call isn't inlined. Their rankings would
// otherwise stay on the stack during the search for a shape, and test/firmware.sh would fail.
simd fn best_levels(day: Day, shape: Size, room: Int) -> Plan {
  proved require shape < day.book.shape_count
  claim never panics
  claim result.is_for(day.book, day.summary) and result.fits(room)

  var corrections = Corrections.none_yet()
  var ranking = Ranking(day, shape, corrections, _ => true)
  var best = Plan { shape, level_bits: 1, corrections }
  var best_error = Int.max_value()
  for level_bits in reverse 1..exact_level_bits(day.summary.runner_up) + 1 {
    invariant is_in_step(ranking, corrections, day)

    // Corrections that fitted with finer levels still fit.
    invariant corrections.count == 0 or corrections.size_after(-1, level_bits) <= room

    // From here on there would only be more corrections, and rougher ones.
    roughness = mean_miss(level_step(day.summary.runner_up, level_bits))
    if corrections.count * roughness >= best_error { break }

    for _ in 0..day.readings.size {
      invariant is_in_step(ranking, corrections, day)
      invariant corrections.count == 0 or corrections.size_after(-1, level_bits) <= room

      more = corrections.plus(ranking.worst() else break)
      if more.size(level_bits) > room { break }
      corrections = more
      ranking.remove_worst(day)
    }

    error = ranking.miss_sum(day) + corrections.count * roughness
    if error < best_error {
      best = Plan { shape, level_bits, corrections }
      best_error = error
    }
  }

  best
}

// Whether each interval is at most one of these: the peak, in a break, corrected or ranked.
spec fn is_in_step(ranking: Ranking, corrections: Corrections, day: Day) -> Bool {
  ranking.is_of(day)
    and (every at: Int {
      if corrections.corrects(at) {
        at < day.readings.size and not day.summary.is_peak_or_break(Interval(at))
      }
    })
    and every at: Interval {
      if ranking.ranks(day, at) { day.is_left_to_shape(at, corrections) }
    }
}

// Adds the most unusual interval that still fits, until none does. A less unusual one may have a
// cheaper gap than the one that didn't fit.
simd fn topped_up(day: Day, plan: Plan, room: Int) -> Corrections {
  proved require plan.is_for(day.book, day.summary) and plan.fits(room)
  claim never panics
  claim Plan { ..plan, corrections: result }.is_for(day.book, day.summary)
  claim Plan { ..plan, corrections: result }.fits(room)
  claim result.count >= plan.corrections.count

  var corrections = plan.corrections
  for _ in 0..day.readings.size {
    if corrections.least_size_with_another(plan.level_bits) > room { break }
    ranking = Ranking(
      day,
      plan.shape,
      corrections,
      at => corrections.size_with(at, plan.level_bits) <= room,
    )
    corrections = corrections.plus(ranking.worst() else break)
  }

  corrections
}

// Leaves out each correction whose reading is exactly its share. That changes no period's scale.
fn still_missed(day: Day, shape_number: Size, corrections: Corrections) -> Corrections {
  proved require shape_number < day.book.shape_count
  claim never panics
  claim every at: Int {
    if result.corrects(at) { corrections.corrects(at) }
  }

  claim every level_bits: LevelBits {
    result.size_after(-1, level_bits) <= corrections.size_after(-1, level_bits)
  }

  shape = day.book.shape(shape_number)
  var missed = corrections
  for intervals in day.book.tariff.intervals {
    scale = day.scale(shape, intervals, corrections)
    for at in intervals {
      if missed.has(at) and scale.matches(day.readings[at], shape.weight(at)) {
        missed = missed.minus(at)
      }
    }
  }

  missed
}

// Estimates a day's error with this plan, as best_levels does.
simd fn error_of(day: Day, plan: Plan) -> Int {
  proved require plan.shape < day.book.shape_count
  claim never panics
  claim result >= 0

  roughness = mean_miss(level_step(day.summary.runner_up, plan.level_bits))
  Ranking(day, plan.shape, plan.corrections, _ => true).miss_sum(day)
    + plan.corrections.count * roughness
}

// Returns about how far a reading is from the middle of its level. That's a quarter of a step, or
// nothing if the level is one watt-hour.
fn mean_miss(step: Int) -> Int {
  if step == 1 { 0 } else { step * miss_unit / 4 }
}
