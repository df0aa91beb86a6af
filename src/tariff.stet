// A tariff says how many intervals a day has, and which period each of them is billed in.

// These two limits are what let the encoder work in arrays of a fixed size. The longest day has
// five-minute readings and 25 hours, as when the clocks go back.
pub const max_intervals = 300
pub const max_periods = 16

pub type Interval = u16 where it < max_intervals
pub type Period = u8 where it < max_periods

// The watt-hours of one period, and of each period. Those that a tariff doesn't have are 0.
pub type Total = Int where 0 <= it <= max_intervals * 0xffff_ffff
pub type Totals = [Total; max_periods]

pub type TariffError = bad_interval_count(Size) | bad_period(Int) | unused_period(Int)

TariffError is Shown {
  fn text(self) -> Text {
    match self {
      :bad_interval_count(count) => "a day has 1 to {max_intervals} intervals, and not {count}"
      :bad_period(period) => "periods are numbered 0 to {max_periods - 1}, so {period} isn't one"
      :unused_period(period) => "no interval is in period {period}"
    }
  }
}

pub type Tariff {
  // The period of each interval of the day.
  pub readonly periods: List<Period>,
  // The intervals of each period, in order of time.
  pub readonly intervals: List<List<Interval>>,
} where 1 <= periods.size <= max_intervals and 1 <= intervals.size <= max_periods
  claim every period in @periods { period < @intervals.size }
  claim every list in @intervals { list.size <= @periods.size }
  claim every list in @intervals {
    every at in list { at < @periods.size }
  }
  // Each interval is in its own period's list, once, and in no other.
  claim every period, list in @intervals { is_list_of(@periods, period, list) }
  claim @intervals.sum(list => list.size) == @periods.size

pub spec fn is_list_of(periods: [Period], period: Int, list: [Interval]) -> Bool {
  list.size == periods.count(each => each == period)
    and (every at in list { at < periods.size and periods[at] == period })
    and (every later in 0..list.size {
      every earlier in 0..later { list[earlier] < list[later] }
    })
}

Tariff is Equal

// Takes the period of each interval. Periods are numbered from 0 with none left out, and one may
// come up several times in a day, as a night rate does.
pub fn Tariff.new(periods: [u8]) -> Tariff fails TariffError {
  claim if succeeds {
    result.periods.size == periods.size
      and every at in 0..periods.size { result.periods[at] == periods[at] }
  }

  if not (1 <= periods.size <= max_intervals) { fail :bad_interval_count(periods.size) }

  var checked = List<Period>(), intervals = List<List<Interval>>()
  for at, number in periods {
    period = Period.of(number) else fail :bad_period(number)
    checked.push(period)
    intervals.grow_to(Int(period) + 1, [])
    intervals[period].push(Interval(at))
  }

  if intervals.find_where(list => list.is_empty()) is some(period) { fail :unused_period(period) }
  Tariff { periods: checked, intervals }
}

pub fn Tariff.interval_count(self) -> Size { @periods.size }

pub fn Tariff.period_count(self) -> Size { @intervals.size }

// Returns the watt-hours that a day's readings add up to in one period.
pub fn Tariff.total(self, readings: [u32], period: Int) -> Int {
  require readings.size == @interval_count(), 0 <= period < @period_count()
  claim result == @billed(readings, period)

  @totals(readings)[period]
}

pub fn Tariff.totals(self, readings: [u32]) -> Totals {
  require readings.size == @interval_count()
  claim every period in 0..max_periods { result[period] == @billed(readings, period) }

  var totals: Totals = [0; max_periods]
  for at, period in @periods { totals[period] += readings[at] }

  totals
}

// What a period's readings add up to.
pub spec fn Tariff.billed(self, readings: [u32], period: Int) -> Int {
  @billed_before(readings, period, @periods.size)
}

// The same, for just the intervals before `end`.
pub spec fn Tariff.billed_before(self, readings: [u32], period: Int, end: Int) -> Int {
  decreases end
  claim 0 <= result <= max(end, 0) * 0xffff_ffff

  if end <= 0 { return 0 }
  is_in_period = @periods.get(end - 1) is some(its_period) and its_period == period
  @billed_before(readings, period, end - 1)
    + if is_in_period { readings.get(end - 1) else 0 } else { 0 }
}

pub proof fn bill_is_limited(tariff: Tariff, readings: [u32], period: Int, peak: u32) {
  require 0 <= period < tariff.intervals.size, every reading in readings { reading <= peak }
  claim tariff.billed(readings, period) <= tariff.intervals[period].size * peak

  start_of_bill_is_limited(tariff, readings, period, peak, tariff.periods.size)
}

proof fn start_of_bill_is_limited(
  tariff: Tariff,
  readings: [u32],
  period: Int,
  peak: u32,
  end: Int,
) {
  require 0 <= end <= tariff.periods.size, every reading in readings { reading <= peak }
  claim tariff.billed_before(readings, period, end)
    <= tariff.periods[..end].count(each => each == period) * peak

  if end > 0 {
    start_of_bill_is_limited(tariff, readings, period, peak, end - 1)
  }
}
