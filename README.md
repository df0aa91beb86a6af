# meterday
Codes a smart meter's day in a few dozen bytes, as a familiar usage shape plus corrections. The curve comes back roughly, but every tariff period's total comes back exactly, and so does the day's highest reading.

Add it to a program with `stet add PATH_TO_THIS_FOLDER utility/meterday`.

```stet
import utility/meterday { Codebook, Tariff }
import utility/meterday/households

fn main() {
  // The utility learns a codebook, version 1, for messages of 32 bytes. Its tariff has 96 quarter
  // hours, and those before 7:00 are period 0.
  tariff = Tariff(List.filled_by(96, at => u8(if at < 28 { 0 } else { 1 })))
  samples = households.days(seed: 1, household_count: 500, day_count: 4)
  book = meterday.learn(1, tariff, samples, message_size: 32)

  // A meter gets the codebook once, and then encodes each day's watt-hours.
  installed = Codebook.from_bytes(book.to_bytes())
  readings = households.days(seed: 2, household_count: 1, day_count: 1)[0]
  var buffer = [u8(0); 32]
  size = meterday.encode(installed, readings, edit buffer)

  // The utility decodes them.
  decoded = meterday.decode(book, buffer[..size])
  Console.print("{tariff.total(readings, 0)} Wh at night, and {tariff.total(decoded, 0)} Wh decoded")
}
```

The demo draws a day before and after, and again with a power cut: `stet build demo/main.stet -o tmp/demo && tmp/demo`.

| Call | What it does |
|-|-|
| `Tariff(periods)` | Takes the period of each interval, numbered from 0. |
| `learn(version, tariff, days, message_size)` | Learns 64 shapes, or `shape_count` of them, from made-up or real days. Leave days with breaks out of them, as it takes no marks and would learn their zeros as usage. |
| `Codebook(version, tariff, shapes)` | Makes a codebook from shapes of your own. `to_bytes` and `from_bytes` save and load one. |
| `encode(book, readings, edit buffer)` | Fills as much of the buffer as is useful, and returns the size to send. It fails if even the totals and the peak don't fit. |
| `encode_marked(book, readings, marks, edit buffer)` | Does the same for a day whose intervals are each `:measured`, `:no_supply` or `:not_measured`. It also fails with `:wrong_mark_count` or `:reading_in_break`. |
| `smallest_buffer(book, highest_reading, break_count)` | Says how many bytes are sure to be enough for the totals, the peak and that many breaks, or none if it's left out. |
| `decode(book, message)` | Returns the readings, or fails with `:other_version` or `:damaged`. |
| `decode_report(book, message)` | Returns the same readings, how sure each one is, and whether breaks were left out. It fails in the same way. |
| `decode_blocks(book, message, block_size)` | Returns the day in blocks of that many intervals, each with its period, energy and bounds. It fails in the same way, or with `:bad_block_size` or `:crosses_periods`. |
| `version_of(message)` | Says which codebook a message names. It doesn't check for damage. |
| `households.days(seed, household_count, day_count)` | Makes up days, by default of 96 readings. |

A reading is a `u32`. So that the encoder's arrays have a fixed size, a day has at most 300 intervals and 16 periods, and a codebook at most 256 shapes. Firmware with no heap can load its codebook when it's built, with `const saved: [u8] = embed "book.bin"` and `const book = Codebook.from_bytes(saved)`. The message format is at the top of src/message.stet.

To size a meter's buffer, ask `smallest_buffer`, or allow at least 17 bytes for a household.

Keep a codebook's bytes, and never learn it again under its old version. Another release of this package may learn other shapes from the same days.

## Power cuts, and how sure a reading is
A break is a whole run of neighbouring intervals that are all `:no_supply`, or all `:not_measured`. Its readings have to be 0.

```stet
import utility/meterday { Codebook, Mark, Tariff }

fn main() {
  book = Codebook(1, Tariff([0, 0, 0, 1, 1, 1]), [[1, 1, 1, 1, 1, 1]])

  // The power was off in interval 1. The buffer is for readings up to 300 Wh, and one break.
  marks: [Mark; 6] = [:measured, :no_supply, :measured, :measured, :measured, :measured]
  var buffer = List.filled(meterday.smallest_buffer(book, 300, break_count: 1), u8(0))
  size = meterday.encode_marked(book, [100, 0, 100, 50, 300, 50], marks, edit buffer)

  report = meterday.decode_report(book, buffer[..size])
  if report.are_breaks_left_out { Console.print("The day had other breaks too.") }
  for at, reading in report.readings {
    Console.print(match report.certainties[at] {
      :no_supply => "no supply"
      :not_measured => "not measured"
      :exact => "exactly {reading} Wh"
      :estimated(low, high) => "about {reading} Wh, and surely from {low} to {high}"
    })
  }
}
```

That gives interval 1 as no supply, 3 and 5 as about 50 Wh and surely from 0 to 100, and the others as exact.

The totals and the peak get their room first, then the breaks, and corrections get what's left. A break takes 2 bytes in a day of 96 intervals. If they don't all fit, the longest are listed, and the earliest on a tie. The message then says that some were left out, and their intervals count as measured zeros, so they may decode as use. A listed break always decodes as zeros.

## Half hours and hours
A block is a fixed number of neighbouring intervals, such as 2 for half hours or 4 for hours. Blocks start at the day's first interval, and come in order of time.

```stet
import utility/meterday { Codebook, Tariff }

fn main() {
  // Six quarter hours, of which the first two are at the night rate.
  book = Codebook(1, Tariff([0, 0, 1, 1, 1, 1]), [[1, 1, 1, 2, 3, 5]])
  var buffer = [u8(0); 32]
  size = meterday.encode(book, [20, 20, 10, 20, 30, 400], edit buffer)

  for block in meterday.decode_blocks(book, buffer[..size], block_size: 2) {
    Console.print("period {block.period}: {block.energy} Wh, from {block.low} to {block.high}")
  }
}
```

That prints three half hours:

```text
period 0: 40 Wh, from 40 to 40
period 1: 30 Wh, from 30 to 60
period 1: 430 Wh, from 400 to 430
```

A block's energy is the sum of its decoded readings. Its bounds are the least and the most that its intervals could add up to, given their own bounds and the period's total, so they're often narrower than those bounds added up by hand. They're equal if the energy is exact. An interval in a listed break counts as exactly 0, even if it wasn't measured, and `decode_report` says which those are.

A size that's 0, or doesn't divide the day evenly, fails with `:bad_block_size`, whatever the message. **Each block also has to be in one tariff period,** since pricing it in either of two would change the bill. If the night rate ends at 7:30, half hours work, but hours fail with `:crosses_periods` and the interval at which the rate changes. A message that `decode` refuses gets that error instead.

## Damaged bytes
Messages and saved codebooks end in a 16-bit checksum. These are always refused:
- A message or a saved codebook whose damage is all within two neighbouring bytes, wherever they are. The error is `:damaged`, or `:other_version` for a message that now names another version.
- A message with 1 to 64 bytes added, all 0x00 or all 0xff. The error is `:damaged`.

About 1 in 65,536 of the rest gets past the checksum, and may give a wrong bill, so **the link should have a check of its own.** The checksum is no defense against forgery.

If you have several codebooks, decode with the one that the meter should have used on that day. If you pick one by `version_of` alone, damage to the version can lead you to another of yours, and that counts among the rest.

## How good and how fast
This is the share of energy that lands in a wrong quarter hour, from the demo. It has three periods, and is tried on made-up households that it didn't learn from. Real ones are noisier, so expect more.

| Bytes | 64 learned shapes | One flat shape |
|-:|-:|-:|
| 18 | 9.5% | 20.6% |
| 24 | 5.7% | 9.8% |
| 32 | 3.4% | 4.7% |
| 48 | 1.7% | 1.8% |

Those are averages, and one day's curve can get worse with more bytes. Shapes help most in small messages: one flat shape does as well from about 64 bytes, or 32 for half-hourly readings.

On one core of a server, such a day takes 10 to 20 µs to encode and about 2 µs to decode, and learning from 10,000 days takes about a second on four. bench/main.stet measures that. A codebook full of equal shapes makes encoding 10 to 40 times slower. The encoder uses only integers, and its own frames take about 3.9 KB of stack on x86-64.

## What's proved
No day is lost (proved.stet). If a day has one reading for each interval, and the buffer is at least `smallest_buffer` for a limit that none of them goes over, then `encode` writes a message and `decode` accepts it with the same codebook. The same goes for `encode_marked` and `decode_report`, with a mark for each interval and readings of 0 in the breaks, however many there are. The buffer for a number of breaks lists at least that many, or leaves none out.

`decode_report` gives the same readings as `decode` for any bytes, or fails with the same error.

Whenever `decode` accepts what `encode` or `encode_marked` wrote, even with another codebook of the same tariff:
- The decoded readings add up to exactly the measured total in every period. None is negative, by their type.
- The day's highest reading has the same value and time, and if several tie, that's the earliest.

What `decode_report` says of a message from `encode_marked` is true, with the same codebook (proved.stet):
- Each listed break is the whole of one that the meter marked, with the same mark, and decodes as zeros.
- An exact reading is the meter's. An estimate's bounds differ, and include both the meter's reading and the decoded one. That they're as narrow as NOTES.md says is only tested.
- It says that breaks were left out exactly when they were.

Blocks are true (proved.stet):
- For a message from `encode` or `encode_marked`, with the same codebook, the energies of the blocks in each period add up to exactly its measured total, and what the meter read in each block is within its bounds. That the bounds are as narrow as they can be is only tested.
- For any bytes, the blocks cover the day in order. Each has the period of all its intervals, and its energy is the sum of the readings that `decode` gives, and is within its bounds.
- A size that's 0 or doesn't divide the day always fails with `:bad_block_size`. With any other, `decode_blocks` fails as `decode` does, or else with `:crosses_periods` exactly when the period changes inside a block.

Damage is refused (proved.stet):
- If `decode` accepts a message, then with the same codebook it refuses that message after any change within two neighbouring bytes, or with 1 to 64 bytes of 0x00 or of 0xff added. It gives the errors above.
- `Codebook.from_bytes` fails with `:damaged` for what `to_bytes` wrote, after any change within two neighbouring bytes. That it loads the undamaged bytes is only tested.

And also:
- `decode` refuses every message that was encoded with another codebook version, and every one that its own codebook gave in the format from before there were breaks.
- `decode`, `decode_report` and `decode_blocks` always end, and no bytes can make them or `Codebook.from_bytes` panic.
- `encode` always ends, never panics and never allocates. It returns a size within the buffer, and leaves the rest of the buffer as it was. It fails only for a wrong number of readings or a buffer below `smallest_buffer` for the day's peak, and then writes nothing.
- All of that holds for `encode_marked`, except that it also fails for a wrong number of marks, or a reading in a break that isn't 0. When it names such a reading, that's the first.
- `smallest_buffer` is never more for a lower reading, and no message is shorter than it is for that day's peak and no breaks. It's at most 17 bytes, plus 2 for each break, for up to 96 intervals, 3 periods, 64 shapes and readings of 4,000 Wh. proved.stet has the bound for any codebook, with no breaks.
- The room that's worked out for corrections is exactly what a buffer has left, to the bit, and the chosen ones fit in it. That they fill it is only tested.

The proofs say nothing about the stack, or about how close the curve is. Apart from the damage above, they start from a `Codebook` and the bytes that `encode` wrote, so they don't cover getting either to the other side.

## What's only tested
- That the shape in a message is exactly the closest, or the first of a tie, that there's no room to correct another interval that it misses, and that it misses each one that is corrected (NOTES.md has a rare exception). These are read from real messages, and compared with the plain versions in src/plain.tests.
- That the listed breaks are the longest, or the earliest of a tie, that they don't count towards the closest shape, and that each reading's bounds are exactly those in NOTES.md. These are compared with plain versions too.
- That a block's bounds are exactly the least and the most that it could hold, and that `:crosses_periods` names the first interval at fault. Both are compared with plain versions, and the bounds also with every possible day of six small readings.
- That intervals are ranked from the most unusual to the least, which is compared with a plain version too, and that a day that has one of the shapes outside its listed breaks gets no corrections.
- That the encoder uses no floating point, and at most 4,096 bytes of stack for its own frames. test/firmware.sh reads both from a build for x86-64 Linux, and is skipped on other machines or without objdump.
- That a day comes back exactly if there's room enough, or if it's the message's shape plus a few spikes that fit, and that a highest reading that was alone stays alone.
- That learning gives better curves than a flat shape at 24 bytes, and that a codebook survives being saved. The indexes and sums of `learn` and `households` are checked as they run.
- That a message or a saved codebook that was cut short is refused, and so is a padded codebook, or a message whose version was reused for another tariff. Each is tried on one example.
