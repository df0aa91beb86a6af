// Codes a smart meter's day in a few dozen bytes, as a familiar usage shape plus corrections, and
// keeps the total of every tariff period exact.

pub module

import ./src/tariff

pub type Interval = tariff.Interval

pub type Period = tariff.Period

pub const max_intervals = tariff.max_intervals
pub const max_periods = tariff.max_periods

pub type Tariff = tariff.Tariff
pub type TariffError = tariff.TariffError
