# Reviews
Each is about the commit that it names. The bug below has since been fixed, and the owner has settled
every question. README.md and NOTES.md say what holds today.

## 2027-01-07, at 6ddc1f3
One bug, which makes a curve rougher than README.md promises. No undamaged message gave a wrong
total, peak, bound or break with its own codebook, and nothing panicked.

**Tried,** from a separate program that imports the package:
- 138,600 generated days against an independent model in exact fractions, with 1 to 300 intervals,
  up to 16 periods, near-equal shapes, tied peaks, readings up to the largest `u32`, breaks, and
  buffers from the smallest up. It compared totals, the peak, the closest shape, the room left, the
  listed breaks, bounds, blocks and their errors. All agreed.
- Days built from a known shape plus spikes, at several sizes of buffer. That found the bug.
- 2,000 households' messages cut at every length, doubled, and damaged in each pair of neighbouring
  bytes, and 500 of them padded. All were refused. 30,000 forged ones caused no panic.
- `learn` on one day, equal days, zeros and the largest readings, and with odd sizes and rounds. The
  slowest took 9 s, for 10,000 equal days. The largest day with 256 equal shapes encodes in 6 ms.
- README.md's examples and table, and firmware builds with an embedded codebook, up to the largest.
  Their own frames took at most 3,856 bytes of stack.

### Bug: a shape plus a few spikes that fit doesn't always come back exactly
**Input.** `Codebook(1, Tariff([0; 6]), [[1, 5, 1, 5, 10, 10]])` and the readings
`[400, 1000, 100, 500, 1000, 1500]`, in a buffer of 13 bytes. That's the shape times 100, with spikes
at intervals 0 and 1, and the peak at 5.

**Right answer.** The same readings. README.md says that a day comes back exactly "if it's the
message's shape plus a few spikes that fit". These fit: given 16 bytes, the encoder itself writes an
exact message of 13.

**What it did.** It corrected just those two intervals, but coarsely, and left bytes unused:

| Buffer | Bytes sent | Decoded |
|-:|-:|-|
| 13 | 12 | 409, 972, 103, 516, 1000, 1500 |
| 14 | 12 | 407, 996, 100, 499, 998, 1500 |
| 15 | 13 | 401, 1000, 100, 500, 999, 1500 |
| 16 | 13 | 400, 1000, 100, 500, 1000, 1500 |

The corrections can also miss a spike. With the one shape `[10, 10, 1, 5, 10, 5]`, the readings
`[1000, 1800, 100, 500, 1800, 1000]` have spikes at 4 and 5 besides the peak, which fit in 14 bytes.
In 14 it corrects 0, 2, 3 and 5, and gives `[997, 1800, 85, 493, 1800, 1025]`. It's exact from 17.

At the smallest buffer that fits the spikes, it happened on 8% of 20,000 such short days with uneven
shapes, and on 4 of 6,000 days of 96 intervals made from learned shapes. Bills and bounds stay true.

### For the owner to decide
1. **17 bytes isn't enough for a household on a tariff with four or more periods.** The ticket and
   NOTES.md say to "allow 17 bytes for a household", but that's proved only for up to three. With 96
   intervals, 64 shapes and four periods of six hours, a peak of 1,366 Wh needs 18. Of the 2,000 days
   in `households.days(2, 1000, 2)`, 158 failed with `:buffer_too_small`, and with five periods 1,645
   did. A meter with a fixed buffer can't send those days. README.md now gives the limits. Should
   NOTES.md too?
2. **Time that wasn't measured looks like no use in blocks.** A day that's all `:not_measured` gives
   24 hours of 0 Wh, each from 0 to 0, just as an empty house does. The ticket asks for that, but a
   utility that settles from `decode_blocks` alone gets no warning.
3. **A power cut that's left out comes back as use.** In 17 bytes, with three periods, a cut from
   12:00 to 15:00 was left out on 184 of those 2,000 days, and up to 2,842 Wh was decoded inside it.
   Only `decode_report` says that a break was left out.
4. **Damage in two separate places can change a bill.** Of a million messages with two random bytes
   changed, 2 were accepted, and one of them billed 1,335 Wh for a period's 311. README.md says that
   the link needs a check of its own. Can the utility count on that?
5. **A reused version can change bills, day after day.** Take two codebooks of version 1, with 96
   intervals and one shape of all ones, where 0 to 3 are period 0. Period 2 is 60 to 91 in one and 68
   to 81 in the other, and the rest is period 1. The second accepted 30 of 200 messages from the
   first, and gave 1,949 Wh for a day of 2,724. I had to search for the pair, and NOTES.md has the odds.
6. **Hours can't be decoded on a tariff that changes rate on the half hour.** That's NOTES.md's open
   question, and it fails as described there.

## 2027-01-07, second review, at eeb1650
No new bug. The code is the same as at the first review, so its bug and its questions are still open.

**Tried,** from separate programs that import the package, where the first review didn't look:
- A million generated days, many of them full of ties and zeros. Wherever the corrections left a
  total within reach of the other intervals, each of those decoded within 1 Wh of its ideal share.
  No correction was needless, a lone peak stayed alone, and what the buffer held before made no
  difference. With 2,000 bytes, every day came back exactly.
- The ticket's "as they were": learned codebooks, messages and reports for 4,000 days hash the same
  as at d1d1b15. They also do on one core, and with `--dev`, `--min` and `--no-avx512`.
- Firmware with an embedded codebook, run from C on four threads at once. Its 2,000 messages matched
  a Stet caller's, in 3,280 bytes of stack. By its header, test/firmware/meter.stet takes 3,856 in a
  release, 4,064 with `--min`, and 5,552 with `--dev`, which isn't for shipping.
- 200,000 messages cut at every length, with each byte lost in turn, and padded with five other
  bytes. All the padded ones were refused. Of 6.4 million each, 19 cut ones and 27 with a lost byte
  were accepted, which README.md allows. None changed a bill.
- Curves at each size of buffer, for 24 to 288 intervals, and for street lights, an empty house,
  solar panels and coarse or noisy meters. A search for days that are slow to encode found none.
- `learn` on days made from known shapes, with faulty readings or power cuts among them, and on a
  million days, which took 80 s. With only as many shapes as kinds of day, it often misses a kind.
- `households` with extreme seeds, and every number of intervals that it allows.

JavaScript, Wasm and ARM versions build, but I didn't run them.

### For the owner to decide
Below, a tariff has 96 intervals. The "three rates" are those of demo/main.stet.

1. **A codebook that's learned from real days can give away one household's day.** README.md allows
   real days, with no warning, and every meter gets the codebook. Learn from the 200 days of
   `households.days(1, 200, 1)`, with three rates and 32 bytes. Then 8 of the 64 shapes are each
   exactly one sample, with each period scaled to 255. Shape 43 is day 26, for one. A shape has no
   name or totals, but shows when that home got up, went out and went to bed. With 2,000 days, none
   of 64 shapes was such a copy, but 12 of 256 were. Should a shape need several households?
2. **The encoder can't be built for a microcontroller.** Stet has no target yet for one, or for any
   32-bit processor, and refuses `--target thumbv7em-none-eabi`. README.md speaks of firmware without
   saying so. On x86-64 the build is about 85 KB with its codebook. What do the meters run on?
3. **One more byte can make a curve much worse.** NOTES.md allows that, but doesn't say by how much.
   Learn from `households.days(1, 500, 4)`, with three rates and 32 bytes, and send day 43 of
   `households.days(2, 5000, 2)`. The energy in a wrong quarter hour is 16% in 16 bytes, 7% in 18,
   and 21% in 19. There, nine readings of about 1,780 Wh decode as 1,340, and one of 56 as 572. Going
   from 31 bytes to 32 made 922 of those 10,000 days worse, and more than doubled the error of 19.
   Bills stay exact, but this matters to a utility that settles on hours.
4. **If the codebook is picked by `version_of`, one flipped bit can change a bill.** Take two with one
   shape of all ones. Version 1 has period 0 before interval 28, and period 2 from 64 to 79. Version
   257 has period 0 before 30, and period 2 from 70 to 95. The rest is period 1. With the lowest bit
   of their second byte flipped, 64 of the first's 200 messages of 32 bytes, for
   `households.days(2, 100, 2)`, were accepted by the second. Day 198 had 4,878 Wh in period 2, for
   2,439. README.md warns of this, and only 10 of the 178,695 pairs that I tried did it. But such a
   pair does it again and again, and the package has no call that tells a utility that it has one.
