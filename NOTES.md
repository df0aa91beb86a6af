# Notes

## Open questions about the spec
- **Is a better checksum worth a new format?** Either change would refuse the messages of meters that
  are already installed, so we've made neither.
  - Its two bytes are sent in the order that makes a CRC weaker. So about 1 in 5,000 messages that
    are padded with two bytes of 0xff is accepted, with the right totals. So is one pattern of damage
    to the two bytes where the checksum begins. With the bytes swapped, neither got past in a million.
  - It has 16 bits. Of 6 million messages with up to four damaged bytes, 7 gave a wrong bill. So can
    a version number that's reused for another tariff. Two bytes more would make both far rarer.
- **Should a correction be sent even if it makes the curve worse?** The spec says as many as fit, so
  we send it. About 1 message in 1,000 is then further off than it would be with no corrections.
- **Must more bytes give a better curve for every day?** We take it that on average will do. The
  encoder doesn't try every shape with its own corrections, so it can stay with one that only matched
  a spike. `spiked_day` in meterday.tests is exact at 12 to 14 bytes, but not at 15 to 21.
- **Which reading is "the highest" when several tie?** We keep the earliest. Keeping them all can't
  be promised in a few dozen bytes.
- **What if the totals and the highest reading don't fit in the message?** We refuse to encode the
  day, and say how many bytes it needs. Nothing that a bill depends on is ever rounded or left out.
- **Does a correction have to be exact?** We take it that it doesn't: many rough corrections give a
  better curve than a few exact ones. Only the totals and the highest reading are always exact.
- **What about weekend tariffs, and the days on which the clocks change?** A codebook is for one
  tariff and one length of day, so each of those days needs a codebook with a version of its own.

## Rules that must always hold
1. **Nobody's bill changes.** In every tariff period, the decoded readings add up to exactly what
   the meter measured.
2. **No decoded reading is negative,** and each is a whole number of watt-hours.
3. **The day's highest reading keeps its exact time and value.** No other decoded reading is higher,
   and no earlier one is as high.
4. **A message built with another codebook version is refused.**
5. **A meter never runs out of room.** Encoding uses only integers, takes nothing from the heap, and
   stays inside the buffer that it's given. Its own frames take at most 4,096 bytes of stack on x86-64.
6. **No message can crash the utility's decoder,** however it was damaged or forged.
7. **No day is lost.** With a buffer of `smallest_buffer` bytes or more, a meter can encode any day
   that stays within that reading, and a utility with the same codebook accepts the message.

## Other rules
- The closest shape is the one with the least squared error once each period is scaled to its total.
  The peak and the corrected intervals don't count, and a tie goes to the first shape.
- The most unusual intervals are corrected first. The encoder chooses how coarse a day's corrections
  are, and sends none for intervals that the shape already gets exactly right. That last rule gives
  way on the rare day when it goes in circles with the one above and the one below, as when leaving
  a correction out makes another shape the closest, and that shape misses the interval.
- A message has no room left, at that coarseness, to correct any other interval that its shape
  misses. An interval is missed if its reading isn't exactly its share of what the peak and the
  corrected readings leave of its period's total.
- A highest reading that was alone stays alone: no decoded reading ties with it.
- `encode` leaves the buffer past the returned size as it was. Only that many bytes may be sent, as
  a padded message counts as damaged.
- A message names a version, and not a meter or a date. Those are the transport's job.
- If one version number is given to two different codebooks, the checksum refuses the other's
  messages as `:damaged`, apart from about 1 pair of codebooks in 65,536, or 1 in 35,000 of those
  that differ only in a tariff's hours.
- The same days and settings always learn the same codebook.
