// Goes through a day's intervals from the most unusual to the least.
//
// An interval is as unusual as its reading is far from its share by the shape. Once it's corrected,
// its reading no longer counts toward its period's scale, so the others' shares are worked out
// again. Otherwise one oven would make the whole evening around it look unusually low.

import ./codebook { Codebook }
import ./summary { Summary }
import ./tariff { Interval, max_intervals, max_periods }

// Misses are measured in 256ths of a watt-hour, and rounded up, so only a perfect share has none.
pub const miss_unit = 256

// The intervals of a period that are still open, which are open[start..end].
type Pool {
  start: u16 = 0,
  end: u16 = 0,
  weight_sum: u32 = 0,
  total: Int = 0,
  worst_slot: u16 = 0,
  worst_miss: Int = 0,
  miss_sum: Int = 0,
}

pub type Ranking { open: [Interval; max_intervals], pools: [Pool; max_periods] }

// The shape and the readings that are being compared.
pub data Fit { book: read Codebook, shape: Size, readings: [u32] }

pub fn Ranking.new(fit: Fit, summary: Summary) -> Ranking {
  var ranking = Ranking { open: [0; max_intervals], pools: [Pool {}; max_periods] }
  var end = u16(0)
  for period, intervals in fit.book.tariff.intervals {
    var pool = Pool { start: end, end }
    for at in intervals {
      if at == summary.peak_at { continue }
      ranking.open[pool.end] = at
      pool.end += 1
      pool.weight_sum += fit.book.weight(fit.shape, at)
      pool.total += fit.readings[at]
    }

    pool.measure(fit, ranking.open)
    ranking.pools[period] = pool
    end = pool.end
  }

  ranking
}

// Returns the sum of the open intervals' misses.
pub fn Ranking.miss_sum(self, fit: Fit) -> Int {
  @pools[..fit.book.tariff.period_count()].sum(pool => pool.miss_sum)
}

// Removes and returns the open interval with the worst miss, or none if every share is perfect.
pub fn Ranking.take_worst(edit self, fit: Fit) -> Interval? {
  period = try @pools[..fit.book.tariff.period_count()].find_max_by(pool => pool.worst_miss)
  edit pool = @pools[period]
  if pool.worst_miss == 0 { return none }

  at = @open[pool.worst_slot]
  pool.end -= 1
  @open[pool.worst_slot] = @open[pool.end]
  pool.weight_sum -= fit.book.weight(fit.shape, at)
  pool.total -= fit.readings[at]
  pool.measure(fit, @open)
  at
}

fn Pool.measure(edit self, fit: Fit, open: [Interval; max_intervals]) {
  // Here each miss is times the sum of the weights, which keeps it exact with no division.
  var worst = 0, sum = 0
  for slot in @start..@end {
    at = open[slot]
    miss = (Int(fit.readings[at]) * @weight_sum - @total * fit.book.weight(fit.shape, at)).abs()
    sum += miss
    if miss > worst { (@worst_slot, worst) = (u16(slot), miss) }
  }

  (@worst_miss, @miss_sum) = if worst == 0 { (0, 0) } else { (@in_units(worst), @in_units(sum)) }
}

fn Pool.in_units(self, miss: Int) -> Int {
  miss / @weight_sum * miss_unit + (miss % @weight_sum * miss_unit).ceil_div(@weight_sum)
}
