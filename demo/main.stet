// Learns a codebook, sends a day from a household that it hasn't seen, and draws what arrives.

import meterday { Codebook, Tariff }
import meterday/households

const message_size = 32
const chart_rows = 5

table Rate | letter: Str {
  night    | "."
  day      | "-"
  evening  | "="
}

fn rate_at(quarter_hour: Int) -> Rate {
  match quarter_hour / 4 {
    0..=6 | 23 => :night
    16..=19 => :evening
    else => :day
  }
}

fn main() {
  // The utility learns a codebook, and installs it in its meters.
  tariff = Tariff(List.filled_by(96, at => u8(Int(rate_at(at)))))
  samples = households.days(seed: 1, household_count: 1000, day_count: 5)
  book = meterday.learn(1, tariff, samples, message_size)
  installed = book.to_bytes()
  Console.print("Learned {book.shape_count} shapes from {samples.size} made-up days.")
  Console.print("The codebook takes {installed.size} bytes.\n")

  // A meter sends its day, and the utility decodes it.
  unseen = households.days(seed: 2, household_count: 500, day_count: 2)
  measured = unseen[0]
  message = send(Codebook.from_bytes(installed), measured, message_size)
  decoded = meterday.decode(book, message)
  show_day(tariff, measured, decoded, message.size)

  // With the same shapes under another version, the message is refused.
  _ = meterday.decode(Codebook(2, tariff, book.shapes()), message) catch e {
    Console.print("\nVersion 2 refuses it: {e}")
  }

  flat = Codebook(3, tariff, [List.filled(96, u8(1))])
  Console.print("\nEnergy that lands in a wrong quarter hour, over {unseen.size} unseen days:")
  Console.print("bytes   learned shapes   one flat shape")
  for size in [18, 24, 32, 48] {
    Console.print(
      "{size}{misplaced(book, unseen, size).pad_start(20)}{misplaced(flat, unseen, size).pad_start(17)}"
    )
  }
}

fn send(book: Codebook, readings: [u32], size: Size) -> List<u8> {
  var buffer = List.filled(size, u8(0))
  buffer.truncate(meterday.encode(book, readings, edit buffer))
  buffer
}

fn show_day(tariff: Tariff, measured: [u32], decoded: [u32], size: Size) {
  Console.print("Measured:\n{chart(measured)}")
  Console.print("Decoded from {size} bytes:\n{chart(decoded)}")
  Console.print(tariff.periods.map(period => Rate.all[period].letter).join(""))
  Console.print(List.filled_by(8, at => time_of(12 * at).pad_end(12)).join("").trim_end())

  Console.print("\n{"".pad_end(8)}{"measured".pad_start(18)}{"decoded".pad_start(18)}")
  for period, rate in Rate.all {
    show_row(rate.name, "{tariff.total(measured, period)} Wh", "{tariff.total(decoded, period)} Wh")
  }

  show_row("highest", highest(measured), highest(decoded))
}

fn show_row(label: Str, measured: Str, decoded: Str) {
  Console.print("{label.pad_end(8)}{measured.pad_start(18)}{decoded.pad_start(18)}")
}

// Draws a bar for each reading, with the highest at full height.
fn chart(readings: [u32]) -> Text {
  blocks = " ▁▂▃▄▅▆▇█".char_list()
  peak = max(Int(readings.max() else 0), 1)
  var lines = List<Text>()
  for row in reverse 0..chart_rows {
    var line = ""
    for reading in readings {
      eighths = (Int(reading) * 8 * chart_rows).ceil_div(peak)
      line.push_char(blocks[(eighths - 8 * row).clamp(0, 8)])
    }

    lines.push(line.trim_end())
  }

  lines.join("\n")
}

fn highest(readings: [u32]) -> Text {
  at = readings.find_max_by(reading => reading) else panic("a day has readings")
  "{readings[at]} Wh at {time_of(at)}"
}

fn time_of(quarter_hour: Int) -> Text {
  "{(quarter_hour / 4).zero_pad(2)}:{(quarter_hour % 4 * 15).zero_pad(2)}"
}

fn misplaced(book: Codebook, days: [List<u32>], size: Size) -> Text {
  var wrong = 0, used = 0
  for day in days {
    for at, reading in meterday.decode(book, send(book, day, size)) {
      wrong += max(Int(reading) - day[at], 0)
      used += reading
    }
  }

  "{(100.0 * F64(wrong) / F64(used)).to_fixed(1)}%"
}
