# meterday
This package lets a smart meter send a whole day's readings in a few dozen bytes. The utility gets the day's curve back roughly. It gets the total of every tariff period back exactly, so no bill changes, and the day's highest reading, its *peak*, is exact too.

A day is divided into *intervals*, such as 96 quarter hours, and each has a reading in watt-hours. A *tariff* puts each interval in a *period*, such as the night rate. A *shape* is a typical pattern of use through a day. A *codebook* is a tariff and a list of shapes under a version number, and the meter and the utility have the same one.

The meter's *message* gives the totals and the peak, and names the closest shape. Any room that's left goes to *corrections*, each of which says roughly or exactly what one unusual interval read. The decoder shares out the rest of each total by the shape.

## Sending a day
Add the package to a program with `stet add PATH_TO_THIS_FOLDER utility/meterday`, and run this with `stet run`.

```stet
import utility/meterday { Codebook, Tariff }
import utility/meterday/households

fn main() {
  // The utility learns a codebook, version 1, for messages of 32 bytes. Its tariff has 96 quarter
  // hours, and those before 7:00 are period 0.
  tariff = Tariff(List.filled_by(96, at => u8(if at < 28 { 0 } else { 1 })))
  samples = households.days(seed: 1, household_count: 500, day_count: 4)
  book = meterday.learn(1, tariff, samples, message_size: 32)

  // A meter gets the codebook once, and then encodes each day.
  installed = Codebook.from_bytes(book.to_bytes())
  readings = households.days(seed: 2, household_count: 1, day_count: 1)[0]
  var buffer = [u8(0); 32]
  size = meterday.encode(installed, readings, edit buffer)
  Console.print("{readings.size} readings sent in {size} bytes")

  // The utility decodes it.
  decoded = meterday.decode(book, buffer[..size])
  Console.print("{tariff.total(readings, 0)} Wh at night, and {tariff.total(decoded, 0)} Wh decoded")
}
```
```text
96 readings sent in 32 bytes
834 Wh at night, and 834 Wh decoded
```

`decode` fails with `:other_version` or `:damaged` if it can't trust a message. To see a day drawn before and after, run `stet build demo/main.stet -o tmp/demo && tmp/demo` in this folder. `stet doc ./meterday.stet -v` describes every call.

## Before you rely on it
- **Learn from made-up days,** such as those of `households.days`. A learned shape can be a copy of one sample day, which shows when a home got up, went out and went to bed, and every meter gets the codebook. More samples make that rarer, but don't rule it out. If you learn from real days, treat the codebook as personal data. Leave out days with power cuts or missing readings, since their zeros would be learned as usage.
- **Keep a codebook's bytes,** and never learn it again under its old version. Another release may learn other shapes from the same days.
- **The encoder can't be built for a microcontroller,** so firmware needs a 64-bit processor. The encoder has only been run on x86-64, though it builds for 64-bit ARM. Firmware with no heap can load its codebook when it's built, with `const saved: [u8] = embed "book.bin"` and `const book = Codebook.from_bytes(saved)`.
- **Size a meter's buffer with `smallest_buffer`.** A day whose totals and peak don't fit is refused. 17 bytes is enough for up to 3 periods, 96 intervals, 64 shapes and readings of 4,000 Wh. Beyond those an ordinary day can need more: with 4 periods of six hours, a peak of 1,366 Wh needs 18. Send only as many bytes as `encode` returns.
- **The link needs a check of its own.** A 16-bit checksum catches all of the small damage that's listed under "What's proved". About 1 in 65,536 of the rest gets past it, and may give a wrong bill. It's no defense against forgery.
- **Decode with the codebook that the meter should have used.** `version_of` says which one a message names, but damage can make it name another of yours.
- **Sizes are limited.** A reading is a `u32`. A day has at most 300 intervals and 16 periods, and a codebook at most 256 shapes.

## Power cuts, and how sure a reading is
`encode_marked` takes a mark for each interval. A *break* is a whole run of intervals that are all marked `:no_supply`, or all `:not_measured`, and its readings have to be 0. To `decode`, unmeasured time looks like no use. `decode_report` tells them apart, and gives *bounds* on each reading, which are the least and the most that the meter could have read.

```stet
import utility/meterday { Codebook, Mark, Tariff }

fn main() {
  // This codebook is made by hand, with one flat shape.
  book = Codebook(1, Tariff([0, 0, 0, 1, 1, 1]), [[1, 1, 1, 1, 1, 1]])

  // The power was off in interval 1. The buffer is for readings up to 300 Wh, and one break.
  marks: [Mark; 6] = [:measured, :no_supply, :measured, :measured, :measured, :measured]
  var buffer = List.filled(meterday.smallest_buffer(book, 300, break_count: 1), u8(0))
  size = meterday.encode_marked(book, [100, 0, 100, 50, 300, 50], marks, edit buffer)

  report = meterday.decode_report(book, buffer[..size])
  if report.are_breaks_left_out { Console.print("The day had other breaks too.") }
  for at, reading in report.readings {
    Console.print(match report.certainties[at] {
      :no_supply => "no supply"
      :not_measured => "not measured"
      :exact => "exactly {reading} Wh"
      :estimated(low, high) => "about {reading} Wh, and surely from {low} to {high}"
    })
  }
}
```
```text
exactly 100 Wh
no supply
exactly 100 Wh
about 50 Wh, and surely from 0 to 100
exactly 300 Wh
about 50 Wh, and surely from 0 to 100
```

Breaks get their room after the totals and the peak, and before corrections. Each takes 2 bytes in a day of 96 intervals. If they don't all fit, the longest are listed, and the earliest on a tie. The rest count as measured zeros, so they may decode as use.

## Half hours and hours
`decode_blocks` divides a day into *blocks* of equally many intervals, in order of time.

```stet
import utility/meterday { Codebook, Tariff }

fn main() {
  // Six quarter hours, of which the first two are at the night rate.
  book = Codebook(1, Tariff([0, 0, 1, 1, 1, 1]), [[1, 1, 1, 2, 3, 5]])
  var buffer = [u8(0); 32]
  size = meterday.encode(book, [20, 20, 10, 20, 30, 400], edit buffer)

  for block in meterday.decode_blocks(book, buffer[..size], block_size: 2) {
    amount = "{block.energy} Wh, from {block.low} to {block.high}"
    Console.print("period {block.period}: {amount}, {block.coverage.name}")
  }
}
```
```text
period 0: 40 Wh, from 40 to 40, measured
period 1: 30 Wh, from 30 to 60, measured
period 1: 430 Wh, from 400 to 430, measured
```

A block's energy is the sum of its decoded readings. Its bounds are the least and the most that it could hold, given its readings' bounds and the period's total. A listed break counts as exactly 0, even if it wasn't measured, so **look at a block's `coverage` before you settle from it.** It's the first of these that applies:

| Coverage | When | What to do |
|-|-|-|
| `:incomplete` | Part of it is in a listed break that wasn't measured. | Estimate what was used then, which its energy and bounds leave out. |
| `:unsure` | The message left breaks out. | Check it, since it may hide unmeasured time or show use during a power cut. |
| `:measured` | Neither applies. A listed power cut counts as measured. | Use it. It's still only as exact as its bounds say. |

Blocks are refused first for a size that's 0 or doesn't divide the day (`:bad_block_size`), then for a message that `decode` refuses, and then for a block that's in two periods (`:crosses_periods`). So if the night rate ends at 7:30, half hours work and hours don't.

## How good and how fast
This is the share of energy that lands in a wrong quarter hour, for the demo's made-up households. Real ones are noisier, so expect more.

| Bytes | 64 learned shapes | One flat shape |
|-:|-:|-:|
| 18 | 9.5% | 20.6% |
| 24 | 5.7% | 9.8% |
| 32 | 3.4% | 4.7% |
| 48 | 1.7% | 1.8% |

Those are averages, and one day's curve can get worse with more bytes. One flat shape does as well from about 64 bytes, or 32 for half-hourly readings.

A household's day of 96 readings takes 10 to 20 µs to encode in 32 bytes on one core of a server, and about 2 µs to decode. Learning from 10,000 days takes about a second on four cores. bench/main.stet measures those. A codebook full of equal shapes makes encoding 10 to 40 times slower.

## What's proved
The compiler proves these from the claims in proved.stet and meterday.stet. Unless it says otherwise, each is about a message that arrives unchanged, and is decoded with the meter's codebook.

- **No day is lost.** A valid day has a reading for each interval. If it has marks, it has one for each too, and readings of 0 in its breaks. Such a day is encoded and decoded if the buffer is at least `smallest_buffer` for its peak, or for any higher reading. A buffer that's sized for some number of breaks lists that many or more, or else all of them. Within the limits above, 17 bytes is enough, plus 2 for each break.
- **Bills and the peak are exact.** Each period's decoded readings add up to its measured total, and none is negative. The peak keeps its value and its time, which is the earliest if several tie. That holds with any codebook of the same tariff that accepts the message.
- **A report on a marked day is true.** Each listed break is the whole of one that the meter marked, and decodes as zeros. The report says that breaks were left out exactly when they were. An exact reading is the meter's, and an estimate's bounds include both the meter's reading and the decoded one.
- **Blocks are true.** They add up to each period's measured total. A block's bounds include its energy and what the meter read in it. A measured block has no unmeasured interval, and no use decoded during a power cut.
- **The decoders agree on any bytes.** `decode_report` gives the same readings or error as `decode`. Blocks add up those readings, and their coverage and their refusals follow the rules above.
- **Small damage is always refused.** That covers any change within two neighbouring bytes of a message or a saved codebook, and 1 to 64 bytes added to a message, all 0x00 or all 0xff. A message for another codebook version is refused too, and so is one in the early format that had no list of breaks.
- **Neither side crashes.** No bytes make a decoder panic or hang, or `Codebook.from_bytes` panic. The encoder never panics, hangs or uses the heap. It fails only for an invalid day or too small a buffer, and then writes nothing. It leaves the buffer past its message as it was.

The proofs don't cover other damage, forgery, or one version that's used for two tariffs, and each of those can give a wrong bill. They take the meter's readings as the truth, so they say nothing about what was used while it wasn't measuring.

## What's only tested
The encoder's choices are compared with slow, plain versions in src/plain.tests. The tests check that it sends the closest shape, lists the longest breaks, and corrects the most unusual intervals until no other fits. They also check that it corrects only what the shape misses, apart from a rare exception in NOTES.md. So a day that has one of the shapes outside its listed breaks gets no corrections.

The quality of the curve is only tested. Learned shapes beat a flat one at 24 bytes, and a peak that was alone stays alone. Any day comes back exactly if there's room enough. So does a day that's its message's shape apart from some readings, called *spikes*, if exact corrections for just those fit. NOTES.md has the details.

How narrow the bounds are is only tested. Plain versions check that those of readings and blocks follow their rules exactly, and that `:crosses_periods` names the first interval at fault.

The proofs start from a `Codebook`, so making, learning, saving and loading one are only tested. The sums and indexes of `learn` and `households` are checked as they run.

A few examples show that an earlier release's codebooks and messages still read the same. Others show that bytes that were cut short are refused, and so are a padded codebook and a message whose version was reused for another tariff.

test/firmware.sh checks that the encoder uses no floating point, and at most 4,096 bytes of stack for its own frames. They take about 3.9 KB. The script is skipped unless it's on x86-64 Linux with objdump.

The programs in tests/callers/ stand for those that import the package, and have to keep building and being proved. They use every name that it offers, including those for proofs, such as `Block.bounds`. test/names.sh checks that none is left out, and test/callers.sh proves them with the package added as a dependency. Another program's proofs may take other paths, so these are only samples.

## Changing it
Run `stet test --scripts` as you work, and `stet prove` when you're done. NOTES.md has the rules that a change has to keep.

Start reading at meterday.stet, which has the public calls. The message format is at the top of src/message.stet, and the encoder's rules are at the top of src/plan.stet. Each module's tests are beside it, and tests/ tries the whole package, with a file for each subject.
