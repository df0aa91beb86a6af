# meterday
Codes a smart meter's day in a few dozen bytes, as a familiar usage shape plus corrections. The curve comes back roughly, but every tariff period's total comes back exactly, and so does the day's highest reading.

Add it to a program with `stet add PATH_TO_THIS_FOLDER utility/meterday`.

```stet
import utility/meterday { Codebook, Tariff }
import utility/meterday/households

fn main() {
  // The utility learns a codebook, version 1, for messages of 32 bytes. Its tariff has 96 quarter
  // hours, and those before 7:00 are period 0.
  tariff = Tariff(List.filled_by(96, at => u8(if at < 28 { 0 } else { 1 })))
  samples = households.days(seed: 1, household_count: 500, day_count: 4)
  book = meterday.learn(1, tariff, samples, message_size: 32)

  // A meter gets the codebook once, and then encodes each day's watt-hours.
  installed = Codebook.from_bytes(book.to_bytes())
  readings = households.days(seed: 2, household_count: 1, day_count: 1)[0]
  var buffer = [u8(0); 32]
  size = meterday.encode(installed, readings, edit buffer)

  // The utility decodes them.
  decoded = meterday.decode(book, buffer[..size])
  Console.print("{tariff.total(readings, 0)} Wh at night, and {tariff.total(decoded, 0)} Wh decoded")
}
```

The demo draws a day before and after: `stet build demo/main.stet -o tmp/demo && tmp/demo`.

| Call | What it does |
|-|-|
| `Tariff(periods)` | Takes the period of each interval, numbered from 0. |
| `learn(version, tariff, days, message_size)` | Learns 64 shapes, or `shape_count` of them, from made-up or real days. |
| `Codebook(version, tariff, shapes)` | Makes a codebook from shapes of your own. `to_bytes` and `from_bytes` save and load one. |
| `encode(book, readings, edit buffer)` | Fills as much of the buffer as is useful, and returns the size to send. It fails if even the totals and the peak don't fit. |
| `smallest_buffer(book, highest_reading)` | Says how many bytes are sure to be enough for those. |
| `decode(book, message)` | Returns the readings, or fails with `:other_version` or `:damaged`. |
| `version_of(message)` | Says which codebook a message needs. |
| `households.days(seed, household_count, day_count)` | Makes up days, by default of 96 readings. |

A reading is a `u32`. So that the encoder's arrays have a fixed size, a day has at most 300 intervals and 16 periods, and a codebook at most 256 shapes. Firmware with no heap can load its codebook when it's built, with `const saved: [u8] = embed "book.bin"` and `const book = Codebook.from_bytes(saved)`. The message format is at the top of src/message.stet.

## How good and how fast
This is the share of energy that lands in a wrong quarter hour, from the demo. It has three periods, and is tried on made-up households that it didn't learn from. Real ones are noisier, so expect more.

| Bytes | 64 learned shapes | One flat shape |
|-:|-:|-:|
| 18 | 9.3% | 19.9% |
| 24 | 5.7% | 9.6% |
| 32 | 3.4% | 4.6% |
| 48 | 1.7% | 1.8% |

On one core of a server, such a day takes about 10 µs to encode and 1.5 µs to decode, and learning from 10,000 days takes under a second on four. bench/main.stet measures that. The encoder uses only integers, and its own frames take about 3.5 KB of stack on x86-64. Both facts were read from a build, and no test checks them.

## What's proved
For any day, codebook and buffer, if `encode` writes a message and `decode` accepts it with a codebook of the same tariff (proved.stet):
- The decoded readings add up to exactly the measured total in every period. None is negative, by their type.
- The day's highest reading has the same value and time, and if several tie, that's the earliest.

And also:
- `decode` refuses every message that was encoded with another codebook version.
- `decode` always ends, and no bytes can make it or `Codebook.from_bytes` panic.
- `encode` always ends, never allocates, and returns a size within the buffer. It fails only for a wrong number of readings or a buffer below `smallest_buffer`, and then writes nothing.

## What's only tested
- That `decode` accepts every message that `encode` writes with the same codebook, and that `encode` never panics. Its indexes and sums are checked as it runs.
- That the shape is the closest, that no more corrections would fit, and that a day comes back exactly if there's room enough.
- That learning gives better curves than a flat shape at 24 bytes, and that a codebook survives being saved.
- That damaged messages are refused. A 16-bit checksum does that, so about 1 in 65,536 badly damaged ones gets past it. It's no defense against forgery.
