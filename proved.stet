// The package's promises about a whole trip from a meter to the utility. This file has no "pub
// module" line, so the package's users can't import it.

import ./meterday { Codebook }
import ./src/summary { is_peak }

// Returns what the utility gets for a day, or none if either side refuses.
pub fn send_and_receive(
  meter: Codebook,
  utility: Codebook,
  measured: [u32],
  edit buffer: [u8],
) -> List<u32>? {
  claim if meter.version != utility.version { result is none }
  claim if result is some(decoded) and identical(meter.tariff, utility.tariff) {
    decoded.size == measured.size
      and (every period in 0..meter.tariff.intervals.size {
        meter.tariff.billed(decoded, period) == meter.tariff.billed(measured, period)
      })
      and every at in 0..measured.size {
        is_peak(decoded, at, decoded[at]) == is_peak(measured, at, measured[at])
          and if is_peak(measured, at, measured[at]) { decoded[at] == measured[at] }
      }
  }

  size = meterday.encode(meter, measured, edit buffer) catch _ { return none }
  meterday.decode(utility, buffer[..size]) catch _ { return none }
}
