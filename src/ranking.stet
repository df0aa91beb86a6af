// Goes through a day's intervals from the most unusual to the least.
//
// An interval is as unusual as its reading is far from its share by the shape. Once it's corrected,
// its reading no longer counts toward its period's scale, so the others' shares are worked out
// again. Otherwise one oven would make the whole evening around it look unusually low.

import ./codebook { Codebook, Weight }
import ./corrections { Corrections }
import ./summary { Summary }
import ./tariff { Interval, Total, max_intervals, max_periods }

// Misses are measured in 256ths of a watt-hour, and rounded up, so only a perfect share has none.
pub const miss_unit = 256

type Slot = u16 where it <= max_intervals
type WeightSum = u32 where it <= 255 * max_intervals

const slot_bits = 9
const slot_mask = (1 << slot_bits) - 1

// A period's ranked intervals are in the slots from start up to end. The sums are of all its open
// intervals, whether they're ranked or not.
type Pool {
  start: Slot = 0,
  end: Slot = 0,
  worst_slot: Slot = 0,
  weight_sum: WeightSum = 0,
  total: Total = 0,
  worst_miss: Int = 0,
}

pub type Ranking {
  intervals: [Interval; max_intervals],
  weights: [Weight; max_intervals],
  pools: [Pool; max_periods],
  worst_period: Size,
}

// The shape and the readings that are being compared.
pub data Fit { book: read Codebook, shape: Size, readings: [u32] }

// Ranks the candidates among the open intervals, which are all but the peak and the corrected ones.
pub fn Ranking.new(
  fit: Fit,
  summary: Summary,
  corrections: Corrections,
  is_candidate: fn(Interval) -> Bool,
) -> Ranking {
  var ranking = Ranking {
    intervals: [0; max_intervals],
    weights: [1; max_intervals],
    pools: [Pool {}; max_periods],
    worst_period: 0,
  }

  shape = fit.book.shape(fit.shape)
  var end: Slot = 0
  for period, intervals in fit.book.tariff.intervals {
    var pool = Pool { start: end, end }
    for at in intervals {
      if at == summary.peak_at or corrections.has(at) { continue }
      weight = shape.weight(at)
      pool.weight_sum += weight
      pool.total += fit.readings[at]
      if not is_candidate(at) { continue }
      ranking.intervals[pool.end] = at
      ranking.weights[pool.end] = weight
      pool.end += 1
    }

    ranking.pools[period] = pool
    ranking.find_worst(fit, period)
    end = pool.end
  }

  ranking
}

// Returns the ranked interval with the worst miss, or none if every share is perfect.
pub fn Ranking.worst(self) -> Interval? {
  pool = @pools[@worst_period]
  if pool.worst_miss > 0 { @intervals[pool.worst_slot] } else { none }
}

pub fn Ranking.remove_worst(edit self, fit: Fit) {
  require @worst() is not none

  edit pool = @pools[@worst_period]
  slot = Int(pool.worst_slot)
  pool.weight_sum -= @weights[slot]
  pool.total -= fit.readings[@intervals[slot]]
  pool.end -= 1
  @intervals.copy_items(slot + 1, slot, pool.end - slot)
  @weights.copy_items(slot + 1, slot, pool.end - slot)
  @find_worst(fit, @worst_period)
}

// Returns the sum of the ranked intervals' misses.
pub fn Ranking.miss_sum(self, fit: Fit) -> Int {
  var sum = 0
  for pool in @pools[..fit.book.tariff.period_count()] {
    if pool.worst_miss == 0 { continue }
    var scaled = 0
    for slot in pool.start..pool.end { scaled += @scaled_miss(fit, pool, slot) }
    whole = scaled / pool.weight_sum
    sum += whole * miss_unit + (scaled % pool.weight_sum * miss_unit).ceil_div(pool.weight_sum)
  }

  sum
}

// Finds the worst interval of a period that has changed, and then the worst period.
fn Ranking.find_worst(edit self, fit: Fit, changed: Size) {
  // With the slot in the low bits, the earliest of the worst misses can be found without a branch.
  pool = @pools[changed]
  var worst = 0
  for slot in pool.start..pool.end {
    worst = max(worst, (@scaled_miss(fit, pool, slot) << slot_bits) | (slot_mask - slot))
  }

  scaled = worst >> slot_bits
  @pools[changed].worst_miss = if scaled == 0 {
    0
  } else {
    (scaled * miss_unit).ceil_div(pool.weight_sum)
  }

  if scaled > 0 {
    @pools[changed].worst_slot = Slot(slot_mask - (worst & slot_mask))
  }

  @worst_period = 0
  for period in 1..fit.book.tariff.period_count() {
    if @pools[period].worst_miss > @pools[@worst_period].worst_miss { @worst_period = period }
  }
}

// Returns a miss times its period's sum of weights, which is exact and needs no division.
inline fn Ranking.scaled_miss(self, fit: Fit, pool: Pool, slot: Int) -> Int {
  (Int(fit.readings[@intervals[slot]]) * pool.weight_sum - pool.total * @weights[slot]).abs()
}
