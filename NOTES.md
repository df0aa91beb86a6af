# Notes

## Open questions about the spec
- **Which reading is "the highest" when several tie?** We keep the earliest. Keeping them all can't
  be promised in a few dozen bytes.
- **What if the totals and the highest reading don't fit in the message?** We refuse to encode the
  day, and say how many bytes it needs. Nothing that a bill depends on is ever rounded or left out.
- **Does a correction have to be exact?** We take it that it doesn't: many rough corrections give a
  better curve than a few exact ones. Only the totals and the highest reading are always exact.
- **What about weekend tariffs, and the days on which the clocks change?** A codebook is for one
  tariff and one length of day, so each of those days needs a codebook with a version of its own.

## Rules that must always hold
1. **Nobody's bill changes.** In every tariff period, the decoded readings add up to exactly what
   the meter measured.
2. **No decoded reading is negative,** and each is a whole number of watt-hours.
3. **The day's highest reading keeps its exact time and value.** No other decoded reading is higher,
   and no earlier one is as high.
4. **A message built with another codebook version is refused.**
5. **A meter never runs out of room.** Encoding uses only integers, takes nothing from the heap, and
   stays inside the buffer that it's given.
6. **No message can crash the utility's decoder,** however it was damaged or forged.
