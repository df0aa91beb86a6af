# Notes

## Open questions about the spec
There are none.

## Rules that must always hold
These hold for days with breaks too. A break is a whole run of neighbouring intervals that the meter
marked as all no supply, or all not measured. It may cross periods, or fill the day.

1. **Nobody's bill changes.** In every tariff period, the decoded readings add up to exactly what
   the meter measured. So do the energies of the blocks that are priced in it.
2. **No decoded reading is negative,** and each is a whole number of watt-hours.
3. **The day's highest reading keeps its exact time and value.** No other decoded reading is higher,
   and no earlier one is as high.
4. **A message built with another codebook version is refused.**
5. **A meter never runs out of room.** Encoding uses only integers, takes nothing from the heap, and
   stays inside the buffer that it's given. Its own frames take at most 4,096 bytes of stack on x86-64.
6. **No message can crash the utility's decoder,** however it was damaged or forged.
7. **No day is lost.** With a buffer of `smallest_buffer` bytes or more, a meter can encode any day
   that stays within that reading, however many breaks it has, and a utility with the same codebook
   accepts the message. The buffer for a number of breaks lists at least that many, or them all.
8. **Damage within two neighbouring bytes never reaches a bill or a meter's codebook,** even if
   it's in the checksum. The error is `:damaged`, or `:other_version` for a message that now names
   another version. For a message, this needs the utility to decode with the codebook that the
   meter used. Picking one by a damaged version is only as safe as any other damage, since 16 bits
   can't both keep every two versions apart and notice a reused one, which would change bills too.
9. **A message with 1 to 64 bytes added, all 0x00 or all 0xff, is refused** as `:damaged`.
10. **What the utility is told is true.** Each listed break is exactly one that the meter marked,
    every other interval's reading at the meter is within its bounds, and the message says that
    breaks were left out exactly when they were. What the meter read in a block is within the
    block's bounds, and so is the block's energy.
11. **A block that's called measured hides no break.** It has no interval that the meter marked as
    not measured, and no use decoded in an interval that had no supply.
12. **A day that's its message's shape plus spikes that fit comes back exactly.** Leave out the peak
    and the listed breaks. In each period with intervals left, more than half of their readings have
    to be one multiple of the shape, which may be 0 or a fraction. The others are the spikes, and
    they fit if there's room to correct just them, with levels of one watt-hour.
13. **Saved codebooks still load, and messages that were already sent decode to the same numbers.**
    That holds from the format with breaks on. A change to the encoder leaves households' curves no
    worse on average.

## Other rules
- The checksum has 16 bits, and stays that size to leave room for corrections.
- The earliest of tied peaks is the one that's kept.
- A day whose totals and peak don't fit is refused, with the size that it needs. Nothing that a bill
  depends on is ever rounded or left out.
- A day is refused for the first of these that applies: a wrong number of readings, a wrong number
  of marks (even none at all), a reading in a break that isn't 0, and too small a buffer. That
  reading is refused even if its break would have been left out.
- Breaks get the room that the totals and the peak leave, and corrections get the rest. The longest
  breaks are listed, and the earliest on a tie, until one doesn't fit. The intervals of those that
  are left out count as measured zeros.
- Saying that a day has no breaks takes 2 bits, which are part of `smallest_buffer`. They stay, so a
  program should ask `smallest_buffer`. 17 bytes is only sure to be enough for up to 3 periods, 96
  intervals, 64 shapes and readings of 4,000 Wh. With 4 periods, an ordinary day can need more.
- Asking for room for more breaks than a day has intervals gives the buffer for one in each.
- A message from before there were breaks is refused as `:damaged`.
- Each tariff and each length of day has a codebook of its own, with its own version. That includes
  weekend tariffs, and the days on which the clocks change.
- As many corrections as fit are sent, even on the rare day that's worse for them. They may be coarse.
- More bytes need only give a better curve on average, and not for every day.
- The closest shape is the one with the least squared error once each period is scaled to its total.
  The peak, the listed breaks and the corrected intervals don't count, and a tie goes to the first
  shape.
- An interval in a listed break gets no correction and no share of a total. A day that has one of
  the shapes outside its listed breaks gets no corrections.
- On a day that rule 12 covers, just the spikes are corrected. It's only about the shape that's
  sent, so a day may come back roughly even though another shape plus spikes would have fitted.
- On other days, the most unusual intervals are corrected first. The encoder chooses how coarse the
  corrections are, and sends none for intervals that the shape already gets exactly right. That last
  rule gives way on the rare day when it goes in circles with those on the closest shape and the
  room left, as when leaving a correction out makes another shape the closest, and that shape misses
  the interval.
- A message has no room left, at that coarseness, to correct any other interval that its shape
  misses. An interval is missed if its reading isn't exactly its share of what the peak and the
  corrected readings leave of its period's total. For this rule, a message with no corrections
  counts as exact.
- A reading's bounds start as its correction's range, or else as 0 upwards. They're capped at the
  highest reading besides the peak, and stay below the peak if the interval is earlier. Then they're
  narrowed as far as the period's total and its other intervals' bounds allow. The peak is exact,
  unless it's in a listed break.
- Blocks start at the day's first interval, and come in order of time. A block's energy is the sum of
  its decoded readings. Its bounds are the least and the most that its intervals could add up to,
  given their own bounds and the period's total. An interval in a listed break counts as exactly 0.
- Blocks are refused for the first of these that applies: a size that's 0 or doesn't divide the day
  evenly, a message that `decode` refuses, and a block that's in more than one period. The last is
  refused even on a day that used nothing there, and the utility asks for smaller blocks.
- A highest reading that was alone stays alone: no decoded reading ties with it.
- `encode` leaves the buffer past the returned size as it was. Only that many bytes may be sent, as
  a padded message counts as damaged.
- A message names a version, and not a meter or a date. Those are the transport's job.
- If one version number is given to two different codebooks, the checksum refuses the other's
  messages as `:damaged`, apart from about 1 pair of codebooks in 65,536, or 1 in 35,000 of those
  that differ only in a tariff's hours.
- The same days and settings learn the same codebook within one release of the package.
