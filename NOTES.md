# Notes
README.md explains the terms that are used here, such as shape, correction, break and block.

## Open questions about the spec
There are none.

## Rules that must always hold
These hold for days with breaks too. A break may cross periods, or fill the day.

1. **Nobody's bill changes.** In every tariff period, the decoded readings add up to exactly what
   the meter measured. So do the energies of the blocks that are priced in it.
2. **No decoded reading is negative,** and each is a whole number of watt-hours.
3. **The day's highest reading keeps its exact time and value.** No other decoded reading is higher,
   and no earlier one is as high.
4. **A message built with another codebook version is refused.**
5. **A meter never runs out of room.** Encoding uses only integers, takes nothing from the heap, and
   stays inside the buffer that it's given. Its own frames take at most 4,096 bytes of stack on x86-64.
6. **No message can crash the utility's decoder,** however it was damaged or forged.
7. **No day is lost.** With a buffer of `smallest_buffer` bytes or more, a meter can encode any day
   that stays within that reading, however many breaks it has, and a utility with the same codebook
   accepts the message. The buffer for a number of breaks lists at least that many, or them all.
8. **Small damage never reaches a bill or a meter's codebook.** That's any change within two
   neighbouring bytes, even in the checksum, or 1 to 64 bytes added to a message, all 0x00 or all
   0xff. The error is `:damaged`, or `:other_version` for a message that now names another version.
   The utility has to decode with the codebook that the meter used, since 16 bits can't both keep
   every two versions apart and notice a reused one.
9. **What the utility is told is true.** Each listed break is exactly one that the meter marked, and
   the message says that breaks were left out exactly when they were. Every other interval's reading
   at the meter is within its bounds. A block's bounds include its energy and what the meter read in
   it. A block that's called measured has no interval that the meter marked as not measured, and no
   use decoded in an interval that had no supply.
10. **A day that's its message's shape plus spikes that fit comes back exactly,** with just the
    spikes corrected. Leave out the peak and the listed breaks. In each period with intervals left,
    more than half of their readings have to be one multiple of the shape, which may be 0 or a
    fraction. The others are the spikes, and they fit if there's room to correct just them, to the
    watt-hour. A day may still come back roughly when another shape plus spikes would have fitted.
11. **Saved codebooks still load, and messages that were already sent decode to the same numbers.**
    The exception is a message in the early format that had no list of breaks, which is refused as
    `:damaged`. A change to the encoder leaves households' curves no worse on average.
12. **A program that imports the package still builds, and its claims are still proved.** Each name
    that the package offers keeps its spelling and its meaning, whether it's for running or for
    proofs. That includes the `pub` fields and methods of the types that meterday.stet gives an
    alias, though they're declared in src/.

## Other rules
- Each tariff and each length of day has a codebook of its own, with its own version. That includes
  weekend tariffs, and the days on which the clocks change.
- If one version number is given to two different codebooks, the checksum refuses the other's
  messages as `:damaged`, apart from about 1 pair of codebooks in 65,536, or 1 in 35,000 of those
  that differ only in a tariff's hours.
- The same days and settings learn the same codebook within one release of the package.
- A message names a version, and not a meter or a date. Those are the transport's job.
- A day is refused for the first of these that applies: a wrong number of readings, a wrong number
  of marks (even none at all), a reading in a break that isn't 0, and too small a buffer. That
  reading is refused even if its break would have been left out. The error for too small a buffer
  has the size that the day needs.
- Asking for room for more breaks than a day has intervals gives the buffer for one in each.
- The closest shape is the one with the least squared error once each period is scaled to its total.
  The peak, the listed breaks and the corrected intervals don't count, and a tie goes to the first
  shape.
- Unless rule 10 applies, the most unusual intervals are corrected first, at a coarseness that the
  encoder chooses, until there's no room to correct another that the shape misses. That's so even on
  the rare day that's worse for it. An interval is missed if its reading isn't exactly its share of
  what the peak and the corrected readings leave of its period's total. A message with no
  corrections is judged by the room for an exact one.
- The peak and the listed breaks are never corrected, and nor is an interval that the shape gets
  exactly right. The last gives way on the rare day when it goes in circles with the two rules
  above, as when leaving a correction out makes another shape the closest, and that shape misses the
  interval.
- A reading's bounds start as its correction's range, or else as 0 upwards. They're capped at the
  highest reading besides the peak, and stay below the peak if the interval is earlier. Then they're
  narrowed as far as the period's total and its other intervals' bounds allow. The peak is exact,
  unless it's in a listed break.
- A block that's in more than one period is refused even on a day that used nothing there.
