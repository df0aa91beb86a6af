// Learns a codebook's shapes from sample days, by k-means.
//
// Each round plans every day's message just as a meter would, and then makes each shape the sum of
// the days that chose it. Corrected readings are left out, because a shape that copied them would
// only be worse at the rest. It all works in integers, so the same days give the same codebook on
// every machine.

import parallel
import random
import ./codebook { Codebook, Weight, max_shapes }
import ./day { Day, Scale }
import ./message
import ./plan { Plan }
import ./summary { Summary }
import ./tariff { Tariff }

pub type ShapeCount = Int where 1 <= it <= max_shapes

pub type LearnError = no_days | wrong_day_size(Size)

LearnError is Shown {
  fn text(self) -> Text {
    match self {
      :no_days => "there are no days to learn from"
      :wrong_day_size(day) => "day {day} doesn't have one reading for each interval of the tariff"
    }
  }
}

pub fn learn(
  version: u16,
  tariff: Tariff,
  days: [List<u32>],
  message_size: Size,
  shape_count: ShapeCount,
  rounds: Size,
) -> Codebook fails LearnError {
  if days.is_empty() { fail :no_days }
  interval_count = tariff.interval_count()
  if days.find_where(day => day.size != interval_count) is some(day) { fail :wrong_day_size(day) }

  summaries = days.map(day => Summary.of_day(tariff, day))
  var rng = random.new(0)
  var book = codebook_of(version, tariff, List.filled_by(shape_count, _ => any_of(days, edit rng)))
  for round in 0..rounds {
    // The first rounds allow no corrections, so that the shapes find the broad kinds of day.
    size = if round < rounds / 4 { 0 } else { message_size }
    plans = parallel.filled_by(days.size, day => {
      room = message.room_for_corrections(book, summaries[day], size)
      plan.choose(Day { book, readings: days[day], summary: summaries[day] }, room)
    })

    var usages = List.filled(shape_count, List.filled(interval_count, 0))
    var is_used = List.filled(shape_count, false)
    for day, chosen in plans {
      sample = Day { book, readings: days[day], summary: summaries[day] }
      add_usual(sample, chosen, edit usages[chosen.shape])
      is_used[chosen.shape] = true
    }

    // A shape that no day chose starts again.
    for shape in 0..shape_count {
      if not is_used[shape] { usages[shape] = any_of(days, edit rng) }
    }

    book = codebook_of(version, tariff, usages)
  }

  book
}

fn any_of(days: [List<u32>], edit rng: random.Rng) -> List<Int> {
  days[rng.below(days.size)].map(reading => Int(reading))
}

// Adds a day to a shape's usage. Its peak and its corrected readings are replaced by their shares,
// at the scale of the others, so they pull the shape neither way.
fn add_usual(day: Day, chosen: Plan, edit usage: [Int]) {
  require usage.size == day.readings.size

  // Adding every reading at once, and then replacing a few, is faster than choosing for each.
  for at, reading in day.readings { usage[at] += reading }

  shape = day.book.shape(chosen.shape)
  for intervals in day.book.tariff.intervals {
    scale = day.scale(shape, intervals, chosen.corrections)
    for at in intervals {
      if day.is_left_to_shape(at, chosen.corrections) { continue }
      usage[at] += share_of(scale, shape.weight(at)) - day.readings[at]
    }
  }
}

// Rounds to the nearest watt-hour. A period with nothing left to the shape adds no usage.
fn share_of(scale: Scale, weight: Weight) -> Int {
  if scale.weight_sum == 0 { return 0 }
  (scale.total * weight + scale.weight_sum / 2) / scale.weight_sum
}

fn codebook_of(version: u16, tariff: Tariff, usages: [List<Int>]) -> Codebook {
  shapes = usages.map(usage => weights_of(tariff, usage))
  Codebook(version, tariff, shapes) catch e { panic("learned an impossible shape: {e}") }
}

// Scales each period so that its highest weight is 255. One with no usage is flat.
fn weights_of(tariff: Tariff, usage: [Int]) -> List<u8> {
  var weights = List.filled(usage.size, u8(255))
  for intervals in tariff.intervals {
    var highest = 0
    for at in intervals { highest = max(highest, usage[at]) }
    if highest == 0 { continue }
    for at in intervals {
      weights[at] = u8(max((i128(usage[at]) * 255 + highest / 2) / highest, 1))
    }
  }

  weights
}
