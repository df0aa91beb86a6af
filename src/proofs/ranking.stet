// What holds of a ranking's pools, so that its sums and indexes stay in range.

part of ranking

spec fn Ranking.ranked(self, period: Int) -> [Interval] {
  require 0 <= period < max_periods

  pool = @pools[period]
  if pool.start <= pool.end { @intervals[pool.start..pool.end] } else { [] }
}

// Whether the first pools are sound, and none shares a slot with another.
spec fn Ranking.has_pools(self, day: Day, count: Int) -> Bool {
  require 0 <= count <= max_periods

  (every period in 0..count { @is_sound(day, period) }) and every later in 0..count {
    every earlier in 0..later { @pools[earlier].end <= @pools[later].start }
  }
}

spec fn Ranking.is_sound(self, day: Day, period: Int) -> Bool {
  require 0 <= period < max_periods

  pool = @pools[period]
  pool.start <= pool.end
    and is_pool(
      day,
      period,
      pool.scale,
      @intervals[pool.start..pool.end],
      @weights[pool.start..pool.end],
    )
}

// Whether these intervals are all of one period, are in order, and are covered by its scale.
spec fn is_pool(
  day: Day,
  period: Int,
  scale: Scale,
  intervals: [Interval],
  weights: [Weight],
) -> Bool {
  (every at in intervals {
    at < day.readings.size and day.book.tariff.periods[at] == period
  })
    and (every later in 0..intervals.size {
      every earlier in 0..later { intervals[earlier] < intervals[later] }
    })
    and weights.sum() <= scale.weight_sum
    and intervals.sum(at => day.readings.get(at) else 0) <= scale.total
}

spec fn knows_worst(pool: Pool) -> Bool {
  pool.worst_miss == 0 or pool.start <= pool.worst_slot < pool.end
}

spec fn has_same_contents(a: Pool, b: Pool) -> Bool {
  a.start == b.start and a.end == b.end and a.scale == b.scale
}

proof fn removal_keeps_pool(
  day: Day,
  period: Int,
  scale: Scale,
  intervals: [Interval],
  weights: [Weight],
  index: Int,
) {
  require is_pool(day, period, scale, intervals, weights),
    0 <= index < intervals.size,
    weights.size == intervals.size
  claim intervals[index] < day.readings.size,
    weights[index] <= scale.weight_sum,
    day.readings[intervals[index]] <= scale.total
  claim is_pool(
    day,
    period,
    Scale {
      total: scale.total - day.readings[intervals[index]],
      weight_sum: scale.weight_sum - weights[index],
    },
    intervals.without(index),
    weights.without(index),
  )
  claim every at in intervals.without(index) { intervals.has(at) and at != intervals[index] }
}

// A change to one pool's slots leaves the first `count` of the others as they were.
proof fn pools_are_kept(ranking: Ranking, before: Ranking, day: Day, changed: Int, count: Int) {
  require 0 <= changed < max_periods, 0 <= count <= max_periods, before.has_pools(day, count)
  require every period in 0..count {
    period == changed
      or has_same_contents(ranking.pools[period], before.pools[period])
        and every slot in before.pools[period].start..before.pools[period].end {
          ranking.intervals[slot] == before.intervals[slot]
            and ranking.weights[slot] == before.weights[slot]
        }
  }

  claim every period in 0..count {
    period == changed
      or ranking.is_sound(day, period) and ranking.ranked(period) == before.ranked(period)
  }
}
