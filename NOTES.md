# Notes

## Open questions about the spec
- **Which reading is "the highest" when several tie?** We keep the earliest. Keeping them all can't
  be promised in a few dozen bytes.
- **What if the totals and the highest reading don't fit in the message?** We refuse to encode the
  day, and say how many bytes it needs. Nothing that a bill depends on is ever rounded or left out.
- **Does a correction have to be exact?** We take it that it doesn't: many rough corrections give a
  better curve than a few exact ones. Only the totals and the highest reading are always exact.
- **What about weekend tariffs, and the days on which the clocks change?** A codebook is for one
  tariff and one length of day, so each of those days needs a codebook with a version of its own.

## Rules that must always hold
1. **Nobody's bill changes.** In every tariff period, the decoded readings add up to exactly what
   the meter measured.
2. **No decoded reading is negative,** and each is a whole number of watt-hours.
3. **The day's highest reading keeps its exact time and value.** No other decoded reading is higher,
   and no earlier one is as high.
4. **A message built with another codebook version is refused.**
5. **A meter never runs out of room.** Encoding uses only integers, takes nothing from the heap, and
   stays inside the buffer that it's given. Its own frames take at most 4,096 bytes of stack on x86-64.
6. **No message can crash the utility's decoder,** however it was damaged or forged.
7. **No day is lost.** With a buffer of `smallest_buffer` bytes or more, a meter can encode any day
   that stays within that reading, and a utility with the same codebook accepts the message.

## Other rules
- The closest shape is the one with the least squared error once each period is scaled to its total.
  The peak and the corrected intervals don't count, and a tie goes to the first shape.
- The most unusual intervals are corrected first. The encoder chooses how coarse a day's corrections
  are, and sends none for intervals that the shape already gets exactly right. That last rule gives
  way on the rare day when it goes in circles with the one above and the one below, as when leaving
  a correction out makes another shape the closest, and that shape misses the interval.
- A message has no room left, at that coarseness, to correct any other interval that its shape
  misses. An interval is missed if its reading isn't exactly its share of what the peak and the
  corrected readings leave of its period's total.
- A highest reading that was alone stays alone: no decoded reading ties with it.
- `encode` leaves the buffer past the returned size as it was. Only that many bytes may be sent, as
  a padded message is refused.
- A message names a version, and not a meter or a date. Those are the transport's job.
- If one version number is given to two different codebooks, the checksum refuses the other's
  messages as `:damaged`, apart from about 1 pair of codebooks in 65,536.
- The same days and settings always learn the same codebook.
