// Goes through a day's intervals from the most unusual to the least.
//
// An interval is as unusual as its reading is far from its share by the shape. Once it's corrected,
// its reading no longer counts toward its period's scale, so the others' shares are worked out
// again. Otherwise one oven would make the whole evening around it look unusually low.

part proofs/ranking

import ./codebook { Weight }
import ./corrections { Corrections }
import ./day { Day, Scale }
import ./tariff { Interval, max_intervals, max_periods }

// Misses are measured in 256ths of a watt-hour, and rounded up, so only a perfect share has none.
pub const miss_unit = 256

type Slot = u16 where it <= max_intervals
type UsedSlot = u16 where it < max_intervals

const slot_bits = 9
const slot_mask = (1 << slot_bits) - 1

// A period's ranked intervals are in the slots from start up to end. The scale is of all that are
// left to the shape, whether they're ranked or not.
type Pool {
  start: Slot = 0,
  end: Slot = 0,
  worst_slot: UsedSlot = 0,
  scale: Scale = Scale {},
  worst_miss: Int = 0,
}

pub type Ranking {
  intervals: [Interval; max_intervals],
  weights: [Weight; max_intervals],
  pools: [Pool; max_periods],
  worst_period: Size,
} where worst_period < max_periods

// Whether this is a ranking of some of that day's intervals, as its methods need it to be.
pub spec fn Ranking.is_of(self, day: Day) -> Bool {
  count = day.book.tariff.intervals.size
  @has_pools(day, count)
    and @worst_period < count
    and every period in 0..count { knows_worst(@pools[period]) }
}

pub spec fn Ranking.ranks(self, day: Day, at: Interval) -> Bool {
  at < day.book.tariff.periods.size and @ranked(day.book.tariff.periods[at]).has(at)
}

// Ranks the candidates among the intervals that are left to the shape. It adds up each period's
// scale as it goes, since a second pass by `Day.scale` would add 2% to the encoder's work.
pub fn Ranking.new(
  day: Day,
  shape_number: Size,
  corrections: Corrections,
  is_candidate: pure fn(Interval) -> Bool,
) -> Ranking {
  proved require shape_number < day.book.shape_count
  claim never panics
  claim result.is_of(day)
  claim every at: Interval {
    if result.ranks(day, at) { day.is_left_to_shape(at, corrections) and is_candidate(at) }
  }

  var ranking = Ranking {
    intervals: [0; max_intervals],
    weights: [1; max_intervals],
    pools: [Pool {}; max_periods],
    worst_period: 0,
  }

  shape = day.book.shape(shape_number)
  var end: Slot = 0
  for period, intervals in day.book.tariff.intervals {
    invariant end <= day.book.tariff.intervals[..period].sum(list => list.size)
    invariant ranking.has_pools(day, period)
      and ranking.worst_period < day.book.tariff.intervals.size
    invariant every done in 0..period {
      ranking.pools[done].end <= end and knows_worst(ranking.pools[done])
    }

    invariant every done in 0..period {
      every at in ranking.ranked(done) {
        day.is_left_to_shape(at, corrections) and is_candidate(at)
      }
    }

    prove end + intervals.size <= max_intervals
    spec before = ranking
    var pool = Pool { start: end, end }
    for done, at in intervals {
      invariant pool.start == end and end <= pool.end <= end + done
      invariant pool.scale.weight_sum <= done * 255 and pool.scale.total <= done * 0xffff_ffff
      invariant ranking.pools == before.pools and ranking.worst_period == before.worst_period
      invariant ranking.intervals[..end] == before.intervals[..end]
        and ranking.weights[..end] == before.weights[..end]
      invariant is_pool(
        day,
        period,
        pool.scale,
        ranking.intervals[end..pool.end],
        ranking.weights[end..pool.end],
      )
      invariant every each in ranking.intervals[end..pool.end] {
        done > 0
          and each <= intervals[done - 1]
          and day.is_left_to_shape(each, corrections)
          and is_candidate(each)
      }

      if not day.is_left_to_shape(at, corrections) { continue }
      weight = shape.weight(at)
      pool.scale.add(day.readings[at], weight)
      if not is_candidate(at) { continue }
      ranking.intervals[pool.end] = at
      ranking.weights[pool.end] = weight
      pool.end += 1
    }

    ranking.pools[period] = pool
    proof pools_are_kept(ranking, before, day, period, period)
    ranking.find_worst(day, period)
    end = pool.end
  }

  ranking
}

// Returns the ranked interval with the worst miss, or none if every share is perfect.
pub fn Ranking.worst(self) -> Interval? {
  claim never panics
  claim every day: Day {
    if @is_of(day) and result is some(at) { @ranks(day, at) }
  }

  pool = @pools[@worst_period]
  if pool.worst_miss > 0 { @intervals[pool.worst_slot] } else { none }
}

pub fn Ranking.remove_worst(edit self, day: Day) {
  require @worst() is not none
  proved require @is_of(day)
  claim never panics
  claim @is_of(day)
  claim every at: Interval {
    if @ranks(day, at) { (old self).ranks(day, at) and (old self).worst() != at }
  }

  spec was = @pools[@worst_period]
  spec intervals = @intervals[was.start..was.end]
  spec weights = @weights[was.start..was.end]
  spec index = was.worst_slot - was.start
  proof removal_keeps_pool(day, @worst_period, was.scale, intervals, weights, index)

  edit pool = @pools[@worst_period]
  slot = Int(pool.worst_slot)
  pool.scale.remove(day.readings[@intervals[slot]], @weights[slot])
  pool.end -= 1
  @intervals.copy_items(slot + 1, slot, pool.end - slot)
  @weights.copy_items(slot + 1, slot, pool.end - slot)
  prove @intervals[was.start..was.end - 1] == intervals.without(index)
  prove @weights[was.start..was.end - 1] == weights.without(index)
  proof pools_are_kept(self, old self, day, @worst_period, day.book.tariff.intervals.size)
  @find_worst(day, @worst_period)
}

// Returns the sum of the ranked intervals' misses.
pub fn Ranking.miss_sum(self, day: Day) -> Int {
  proved require @is_of(day)
  claim never panics
  claim 0 <= result <= 1 << 62

  var sum = 0
  for period, pool in @pools[..day.book.tariff.period_count()] {
    invariant 0 <= sum <= period << 58

    if pool.worst_miss == 0 { continue }
    var scaled = 0
    for slot in pool.start..pool.end {
      invariant 0 <= scaled <= (slot - pool.start) * (Int(pool.scale.weight_sum) << 41)

      scaled += @scaled_miss(day, pool, slot)
    }

    weight_sum = pool.scale.weight_sum
    sum += scaled / weight_sum * miss_unit + (scaled % weight_sum * miss_unit).ceil_div(weight_sum)
  }

  sum
}

// Finds the worst interval of a period that has changed, and then the worst period.
fn Ranking.find_worst(edit self, day: Day, changed: Size) {
  proved require changed < day.book.tariff.intervals.size, @is_sound(day, changed)
  claim never panics
  claim @intervals == old @intervals and @weights == old @weights
  claim every period in 0..max_periods {
    if period == changed {
      has_same_contents(@pools[period], (old @pools)[period])
    } else {
      @pools[period] == (old @pools)[period]
    }
  }

  claim knows_worst(@pools[changed]) and @worst_period < day.book.tariff.intervals.size

  // With the slot in the low bits, the earliest of the worst misses can be found without a branch.
  pool = @pools[changed]
  var worst = 0
  for slot in pool.start..pool.end {
    invariant 0 <= worst < 1 << 60
    invariant worst == 0 or pool.start <= slot_mask - (worst & slot_mask) < slot

    worst = max(worst, (@scaled_miss(day, pool, slot) << slot_bits) | (slot_mask - slot))
  }

  scaled = worst >> slot_bits
  @pools[changed].worst_miss = if scaled == 0 {
    0
  } else {
    (scaled * miss_unit).ceil_div(pool.scale.weight_sum)
  }

  if scaled > 0 {
    @pools[changed].worst_slot = UsedSlot(slot_mask - (worst & slot_mask))
  }

  @worst_period = 0
  for period in 1..day.book.tariff.period_count() {
    if @pools[period].worst_miss > @pools[@worst_period].worst_miss { @worst_period = period }
  }
}

// Returns a miss times its period's sum of weights, which is exact and needs no division.
inline fn Ranking.scaled_miss(self, day: Day, pool: Pool, slot: Int) -> Int {
  proved require 0 <= slot < max_intervals,
    @intervals[slot] < day.readings.size,
    @weights[slot] <= pool.scale.weight_sum
  claim never panics
  claim 0 <= result <= Int(pool.scale.weight_sum) << 41, result < 1 << 49

  pool.scale.excess(day.readings[@intervals[slot]], @weights[slot]).abs()
}
