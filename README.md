# meterday
Codes a smart meter's day in a few dozen bytes, as a familiar usage shape plus corrections. The curve comes back roughly, but every tariff period's total comes back exactly, and so does the day's highest reading.

Add it to a program with `stet add PATH_TO_THIS_FOLDER utility/meterday`.

```stet
import utility/meterday { Codebook, Tariff }
import utility/meterday/households

fn main() {
  // The utility learns a codebook, version 1, for messages of 32 bytes. Its tariff has 96 quarter
  // hours, and those before 7:00 are period 0.
  tariff = Tariff(List.filled_by(96, at => u8(if at < 28 { 0 } else { 1 })))
  samples = households.days(seed: 1, household_count: 500, day_count: 4)
  book = meterday.learn(1, tariff, samples, message_size: 32)

  // A meter gets the codebook once, and then encodes each day's watt-hours.
  installed = Codebook.from_bytes(book.to_bytes())
  readings = households.days(seed: 2, household_count: 1, day_count: 1)[0]
  var buffer = [u8(0); 32]
  size = meterday.encode(installed, readings, edit buffer)

  // The utility decodes them.
  decoded = meterday.decode(book, buffer[..size])
  Console.print("{tariff.total(readings, 0)} Wh at night, and {tariff.total(decoded, 0)} Wh decoded")
}
```

The demo draws a day before and after, and again with a power cut: `stet build demo/main.stet -o tmp/demo && tmp/demo`.

| Call | What it does |
|-|-|
| `Tariff(periods)` | Takes the period of each interval, numbered from 0. |
| `learn(version, tariff, days, message_size)` | Learns 64 shapes, or `shape_count` of them, from sample days. **Use made-up ones,** for the reason below. Leave days with breaks out of them, as it takes no marks and would learn their zeros as usage. |
| `Codebook(version, tariff, shapes)` | Makes a codebook from shapes of your own. `to_bytes` and `from_bytes` save and load one. |
| `encode(book, readings, edit buffer)` | Fills as much of the buffer as is useful, and returns the size to send. It fails if even the totals and the peak don't fit. |
| `encode_marked(book, readings, marks, edit buffer)` | Does the same for a day whose intervals are each `:measured`, `:no_supply` or `:not_measured`. It also fails with `:wrong_mark_count` or `:reading_in_break`. |
| `smallest_buffer(book, highest_reading, break_count)` | Says how many bytes are sure to be enough for the totals, the peak and that many breaks, or none if it's left out. |
| `decode(book, message)` | Returns the readings, in which unmeasured time looks like no use, or fails with `:other_version` or `:damaged`. |
| `decode_report(book, message)` | Returns the same readings, how sure each one is, and whether breaks were left out. It fails in the same way. |
| `decode_blocks(book, message, block_size)` | Returns the day in blocks of that many intervals, each with its period, energy, bounds and coverage. It fails in the same way, or with `:bad_block_size` or `:crosses_periods`. |
| `version_of(message)` | Says which codebook a message names. It doesn't check for damage. |
| `households.days(seed, household_count, day_count)` | Makes up days, by default of 96 readings. |

**A learned shape can be a copy of one sample day,** with each period scaled. That shows when a home got up, went out and went to bed, and every meter gets the codebook. So learn from made-up days, such as those of `households.days`. If you learn from real ones, treat the codebook as personal data. More samples make a copy rarer, but don't rule it out.

A reading is a `u32`. So that the encoder's arrays have a fixed size, a day has at most 300 intervals and 16 periods, and a codebook at most 256 shapes. The message format is at the top of src/message.stet.

**The encoder can't be built for a microcontroller,** so firmware needs a 64-bit processor. Stet has no target for a 32-bit chip, and refuses to build for a 32-bit ARM one. The encoder has only been run on x86-64. It builds for 64-bit ARM, but hasn't been run there. Firmware with no heap can load its codebook when it's built, with `const saved: [u8] = embed "book.bin"` and `const book = Codebook.from_bytes(saved)`.

To size a meter's buffer, ask `smallest_buffer`. 17 bytes is enough for up to 3 periods, 96 intervals, 64 shapes and readings of 4,000 Wh. Beyond those limits an ordinary day can need more, and is refused: with 4 periods of six hours, a peak of 1,366 Wh needs 18.

Keep a codebook's bytes, and never learn it again under its old version. Another release of this package may learn other shapes from the same days.

## Power cuts, and how sure a reading is
A break is a whole run of neighbouring intervals that are all `:no_supply`, or all `:not_measured`. Its readings have to be 0.

```stet
import utility/meterday { Codebook, Mark, Tariff }

fn main() {
  book = Codebook(1, Tariff([0, 0, 0, 1, 1, 1]), [[1, 1, 1, 1, 1, 1]])

  // The power was off in interval 1. The buffer is for readings up to 300 Wh, and one break.
  marks: [Mark; 6] = [:measured, :no_supply, :measured, :measured, :measured, :measured]
  var buffer = List.filled(meterday.smallest_buffer(book, 300, break_count: 1), u8(0))
  size = meterday.encode_marked(book, [100, 0, 100, 50, 300, 50], marks, edit buffer)

  report = meterday.decode_report(book, buffer[..size])
  if report.are_breaks_left_out { Console.print("The day had other breaks too.") }
  for at, reading in report.readings {
    Console.print(match report.certainties[at] {
      :no_supply => "no supply"
      :not_measured => "not measured"
      :exact => "exactly {reading} Wh"
      :estimated(low, high) => "about {reading} Wh, and surely from {low} to {high}"
    })
  }
}
```

That gives interval 1 as no supply, 3 and 5 as about 50 Wh and surely from 0 to 100, and the others as exact.

The totals and the peak get their room first, then the breaks, and corrections get what's left. A break takes 2 bytes in a day of 96 intervals. If they don't all fit, the longest are listed, and the earliest on a tie. The message then says that some were left out, and their intervals count as measured zeros, so they may decode as use. A listed break always decodes as zeros.

## Half hours and hours
A block is a fixed number of neighbouring intervals, such as 2 for half hours or 4 for hours. Blocks start at the day's first interval, and come in order of time.

```stet
import utility/meterday { Codebook, Tariff }

fn main() {
  // Six quarter hours, of which the first two are at the night rate.
  book = Codebook(1, Tariff([0, 0, 1, 1, 1, 1]), [[1, 1, 1, 2, 3, 5]])
  var buffer = [u8(0); 32]
  size = meterday.encode(book, [20, 20, 10, 20, 30, 400], edit buffer)

  for block in meterday.decode_blocks(book, buffer[..size], block_size: 2) {
    amount = "{block.energy} Wh, from {block.low} to {block.high}"
    Console.print("period {block.period}: {amount}, {block.coverage.name}")
  }
}
```

That prints three half hours:

```text
period 0: 40 Wh, from 40 to 40, measured
period 1: 30 Wh, from 30 to 60, measured
period 1: 430 Wh, from 400 to 430, measured
```

A block's energy is the sum of its decoded readings. Its bounds are the least and the most that its intervals could add up to, given their own bounds and the period's total, so they're often narrower than those bounds added up by hand. They're equal if the energy is exact.

An interval in a listed break counts as exactly 0, even if it wasn't measured. So **look at a block's `coverage` before you settle from it.** It's the first of these that applies:

| Coverage | When | What to do |
|-|-|-|
| `:incomplete` | One of its intervals is in a listed break that's not measured. | Estimate what was used then, which neither its energy nor its bounds include. `decode_report` says which intervals those are. |
| `:unsure` | The message says that breaks were left out. | Check it. It may have unmeasured time in it, or show use during a power cut. |
| `:measured` | Otherwise. A listed break with no supply counts as measured, since nothing could be used in it. | Use it. Its energy is still only as exact as its bounds say. |

A size that's 0, or doesn't divide the day evenly, fails with `:bad_block_size`, whatever the message. **Each block also has to be in one tariff period,** since pricing it in either of two would change the bill. If the night rate ends at 7:30, half hours work, but hours fail with `:crosses_periods` and the interval at which the rate changes. A message that `decode` refuses gets that error instead.

## Damaged bytes
Messages and saved codebooks end in a 16-bit checksum. These are always refused:
- A message or a saved codebook whose damage is all within two neighbouring bytes, wherever they are. The error is `:damaged`, or `:other_version` for a message that now names another version.
- A message with 1 to 64 bytes added at its end, all 0x00 or all 0xff. The error is `:damaged`.

About 1 in 65,536 of the rest gets past the checksum, and may give a wrong bill, so **the link should have a check of its own.** The checksum is no defense against forgery.

If you have several codebooks, decode with the one that the meter should have used on that day. If you pick one by `version_of` alone, damage to the version can lead you to another of yours, and that counts among the rest.

## How good and how fast
This is the share of energy that lands in a wrong quarter hour, from the demo. It has three periods, and is tried on made-up households that it didn't learn from. Real ones are noisier, so expect more.

| Bytes | 64 learned shapes | One flat shape |
|-:|-:|-:|
| 18 | 9.5% | 20.6% |
| 24 | 5.7% | 9.8% |
| 32 | 3.4% | 4.7% |
| 48 | 1.7% | 1.8% |

Those are averages, and one day's curve can get worse with more bytes. Shapes help most in small messages: one flat shape does as well from about 64 bytes, or 32 for half-hourly readings.

A day that's its message's shape plus spikes comes back exactly, if exact corrections for just the spikes fit in the buffer. Leaving out the peak and the listed breaks, more than half of each period's readings have to be one multiple of that shape. The multiple may be 0 or a fraction, and may differ between periods. The other readings are the spikes, whether they're above or below it.

On one core of a server, such a day takes 10 to 20 µs to encode and about 2 µs to decode, and learning from 10,000 days takes about a second on four. bench/main.stet measures that. A codebook full of equal shapes makes encoding 10 to 40 times slower. The encoder uses only integers, and its own frames take about 3.9 KB of stack on x86-64.

## What's proved
The claims are in proved.stet and meterday.stet. Unless a rule says otherwise, it's about a message that arrives unchanged, and is decoded with the codebook that the meter used.

**No day is lost.**
- If the buffer is at least `smallest_buffer` for the day's highest reading, or for any higher one, the day is encoded and the utility can decode it. The day needs one reading for each interval. If it has marks, it needs one for each too, and readings of 0 in its breaks.
- A buffer that's sized for some number of breaks lists at least that many, or all that the day has.
- `smallest_buffer` is at most 17 bytes, plus 2 for each break, for up to 3 periods, 96 intervals, 64 shapes and readings of 4,000 Wh. proved.stet has the bound for any codebook, with no breaks.

**Bills and the peak are exact.** This holds even if the message is accepted by another codebook of the same tariff.
- The decoded readings add up to exactly the measured total in every period. None is negative, by their type.
- The day's highest reading has the same value and time. If several tie, that's the earliest.

**What `decode_report` says is true,** for a message from `encode_marked`.
- Each listed break is the whole of one that the meter marked, with the same mark, and decodes as zeros.
- It says that breaks were left out exactly when they were.
- An exact reading is the meter's. An estimate has two different bounds, which include both the meter's reading and the decoded one.
- For any bytes, it gives the same readings as `decode`, or the same error.

**Blocks are true.**
- The blocks in each period add up to exactly its measured total.
- The blocks cover the day in order. Each has the period of all its intervals, and its energy is the sum of their decoded readings.
- A block's bounds include both its energy and what the meter read in it.
- A block that's called measured has no interval that the meter marked as not measured, and no use decoded in an interval that had no supply.
- For any bytes, a block is incomplete exactly when `decode_report` gives one of its intervals as not measured. The others are unsure if it says that breaks were left out, and measured if not. Every block from `encode`, which takes no marks, is measured.
- For any bytes, a size that's 0 or doesn't divide the day fails with `:bad_block_size`. Otherwise, a message that `decode` refuses gets the same error. Any other gives blocks, unless the period changes inside one, which is `:crosses_periods`.

**These are always refused,** with the errors under "Damaged bytes" for the first two:
- A message or a saved codebook that was changed only within two neighbouring bytes.
- A message with 1 to 64 bytes added at its end, all 0x00 or all 0xff.
- A message that was encoded with another codebook version.
- A message that the same codebook gave in the old format, from before there were breaks.

**Neither side crashes.**
- No bytes can make `decode`, `decode_report` or `decode_blocks` panic or hang, or `Codebook.from_bytes` panic.
- `encode` and `encode_marked` never panic, hang or use the heap. The message fits in the buffer, and the rest of the buffer is left as it was.
- They fail exactly when the day or the buffer isn't as "No day is lost" asks, and then write nothing. `:reading_in_break` names the first interval at fault.

**Where the proofs stop.**
- They say nothing about how close the curve is, how narrow the bounds are, how well corrections use the room that's left, or the stack. Those are only tested.
- They start from a `Codebook`. That making, learning or loading one gives the version and the tariff that you meant is only tested, and so is that undamaged bytes load at all.
- They don't cover other damage, forgery, or one version that's used for two tariffs. Each of those can give a wrong bill.
- They take the meter's readings as the truth, and those are 0 where it wasn't measuring. So "exact" and the bounds say nothing about what was really used then.

## What's only tested
- That the shape in a message is exactly the closest, or the first of a tie, that there's no room to correct another interval that it misses, and that it misses each one that is corrected (NOTES.md has a rare exception). These are read from real messages, and compared with the plain versions in src/plain.tests.
- That the listed breaks are the longest, or the earliest of a tie, that they don't count towards the closest shape, and that each reading's bounds are exactly those in NOTES.md. These are compared with plain versions too.
- That a block's bounds are exactly the least and the most that it could hold, and that `:crosses_periods` names the first interval at fault. Both are compared with plain versions, and the bounds also with every possible day of six small readings.
- That intervals are ranked from the most unusual to the least, which is compared with a plain version too, and that a day that has one of the shapes outside its listed breaks gets no corrections.
- That the encoder uses no floating point, and at most 4,096 bytes of stack for its own frames. test/firmware.sh reads both from a build for x86-64 Linux, and is skipped on other machines or without objdump.
- That a day comes back exactly if it's the message's shape plus spikes that fit. Days of that kind are drawn at random, and a plain version finds their spikes.
- That any day comes back exactly if there's room enough, and that a highest reading that was alone stays alone.
- That a saved codebook and two messages from an earlier release are read as they were then.
- That learning gives better curves than a flat shape at 24 bytes, and that a codebook survives being saved. The indexes and sums of `learn` and `households` are checked as they run.
- That a message or a saved codebook that was cut short is refused, and so is a padded codebook, or a message whose version was reused for another tariff. Each is tried on one example.
