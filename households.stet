// Made-up households, to learn a codebook from and to try one on.
//
// Each has a routine that it roughly keeps to, which is what a shape can capture, and switches on
// kettles, ovens and washing machines at odd times, which is what corrections are for. A seed gives
// the same readings on every machine.

pub module

import random { Rng }

const hour = 60
const minutes_per_day = 24 * hour

// Times are minutes after midnight. A late bedtime is past 24 hours, and wraps around.
table Routine  | wakes: Int | leaves: Int | returns: Int | sleeps: Int {
  commuter     | 390        | 480         | 1080         | 1380
  early_shift  | 285        | 330         | 870          | 1290
  family       | 405        | 510         | 945          | 1350
  home_all_day | 450        | 660         | 720          | 1350
  night_owl    | 600        | 780         | 1200         | 1560
}

type Heating = gas | heat_pump | storage_heaters

type Household {
  routine: Routine,
  // How many minutes later than its routine the household does everything.
  lateness: Int,
  standby_watts: Int,
  awake_watts: Int,
  heating: Heating,
  has_car: Bool,
  solar_watts: Int,
}

// The watts that are drawn in each minute of a day.
type Power { watts: [Int; minutes_per_day] }

// Returns `day_count` days for each of `household_count` households, one household after another.
// A day is `interval_count` readings in watt-hours, which together cover 24 hours.
pub fn days(
  seed: Int,
  household_count: Size,
  day_count: Size,
  interval_count: Size = 96,
) -> List<List<u32>> {
  require 1 <= interval_count <= minutes_per_day

  var all_days = List<List<u32>>()
  for number in 0..household_count {
    var rng = random.stream(seed, number)
    household = make_up(edit rng)
    for _ in 0..day_count {
      all_days.push(household.live_a_day(edit rng).metered(interval_count))
    }
  }

  all_days
}

fn make_up(edit rng: Rng) -> Household {
  Household {
    routine: Routine.all[rng.below(Routine.all.size)],
    lateness: rng.between(-45, 45),
    standby_watts: rng.between(40, 180),
    awake_watts: rng.between(120, 520),
    heating: match rng.below(10) {
      0 | 1 => :heat_pump
      2 => :storage_heaters
      else => :gas
    },
    has_car: rng.below(6) == 0,
    solar_watts: if rng.below(6) == 0 { rng.between(1000, 3500) } else { 0 },
  }
}

fn Household.live_a_day(self, edit rng: Rng) -> Power {
  var power = Power { watts: [@standby_watts; minutes_per_day] }

  // The fridge runs for a third of the time.
  cycle = rng.between(45, 75)
  for start in rng.below(cycle)..minutes_per_day by cycle { power.draw(start, cycle / 3, 70) }

  is_away = rng.below(30) == 0
  if not is_away { @use_appliances(edit power, edit rng) }
  if @solar_watts > 0 { power.generate(@solar_watts * rng.between(10, 100) / 100) }
  power
}

fn Household.use_appliances(self, edit power: Power, edit rng: Rng) {
  is_day_off = rng.below(7) < 2
  wakes = @routine.wakes + @lateness + rng.between(-15, 15) + if is_day_off { 75 } else { 0 }
  returns = @routine.returns + @lateness + rng.between(-30, 30)
  leaves = if is_day_off { returns } else { @routine.leaves + @lateness + rng.between(-10, 10) }
  sleeps = @routine.sleeps + @lateness + rng.between(-30, 30)

  // Lights and screens are on while someone is up, and more of them in the evening.
  power.draw(wakes, leaves - wakes, @awake_watts * 2 / 3)
  power.draw(returns, sleeps - returns, @awake_watts * 2 / 3)
  power.draw(sleeps - 4 * hour, 4 * hour, @awake_watts * 2 / 3)

  // A kettle at breakfast and a few more later, then dinner, and some days the washing.
  power.draw(wakes + rng.below(20), 4, 2400)
  for _ in 0..rng.below(4) { power.draw(rng.between(returns, sleeps), 3, 2400) }
  dinner = max(returns + 15, sleeps - 5 * hour) + rng.below(hour)
  if rng.below(5) > 0 {
    power.draw(dinner, rng.between(20, 60), rng.between(1000, 2600))
  }

  if rng.below(3) == 0 {
    washing = rng.between(if is_day_off { wakes } else { returns }, sleeps - hour)
    power.draw(washing, 20, 1900)
    power.draw(washing, 90, 180)
  }

  cold = rng.between(20, 100)
  match @heating {
    :gas => {}
    :heat_pump => {
      power.draw(0, minutes_per_day, 4 * cold)
      power.draw(wakes - hour, 2 * hour, 12 * cold)
      power.draw(returns - hour, sleeps - returns, 8 * cold)
    }
    :storage_heaters => power.draw(30, 2 * hour + 2 * cold, 3000)
  }

  if @has_car and rng.below(2) == 0 { power.draw(hour, rng.between(hour, 4 * hour), 7000) }
}

fn Power.draw(edit self, start: Int, minutes: Int, watts: Int) {
  for minute in start..start + minutes { @watts[minute.floor_mod(minutes_per_day)] += watts }
}

// Takes off what solar panels make between 7:00 and 19:00.
fn Power.generate(edit self, noon_watts: Int) {
  half = 6 * hour
  for offset in -half..half {
    @watts[13 * hour + offset] -= noon_watts * (half * half - offset * offset) / (half * half)
  }
}

// Reads a register of whole watt-hours at the end of each interval. It counts only what's drawn
// from the grid, and not what's exported.
fn Power.metered(self, interval_count: Size) -> List<u32> {
  var readings = List<u32>(), watt_minutes = 0
  for at in 0..interval_count {
    register_before = watt_minutes / hour
    start = at * minutes_per_day / interval_count
    end = (at + 1) * minutes_per_day / interval_count
    for watts in @watts[start..end] { watt_minutes += max(watts, 0) }
    readings.push(u32(watt_minutes / hour - register_before))
  }

  readings
}
