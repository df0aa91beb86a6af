// Codes a smart meter's day in a few dozen bytes, as a familiar usage shape plus corrections, and
// keeps the total of every tariff period exact.

pub module

import ./src/codebook
import ./src/tariff

pub const max_intervals = tariff.max_intervals
pub const max_periods = tariff.max_periods
pub const max_shapes = codebook.max_shapes

pub type Tariff = tariff.Tariff
pub type Interval = tariff.Interval
pub type Period = tariff.Period
pub type TariffError = tariff.TariffError

pub type Codebook = codebook.Codebook
pub type Weight = codebook.Weight
pub type CodebookError = codebook.CodebookError
