// Learns a codebook, sends a day from a household that it hasn't seen, and draws what arrives.

import meterday { Certainty, Codebook, Mark, Tariff }
import meterday/households

const message_size = 32
const chart_rows = 5

// The power cut, in quarter hours.
const cut_start = 4 * 12
const cut_end = 4 * 15

table Rate | letter: Str {
  night    | "."
  day      | "-"
  evening  | "="
}

fn rate_at(quarter_hour: Int) -> Rate {
  match quarter_hour / 4 {
    0..=6 | 23 => :night
    16..=19 => :evening
    else => :day
  }
}

fn main() {
  // The utility learns a codebook, and installs it in its meters.
  tariff = Tariff(List.filled_by(96, at => u8(Int(rate_at(at)))))
  samples = households.days(seed: 1, household_count: 1000, day_count: 5)
  book = meterday.learn(1, tariff, samples, message_size)
  installed = book.to_bytes()
  Console.print("Learned {book.shape_count} shapes from {samples.size} made-up days.")
  Console.print("The codebook takes {installed.size} bytes.\n")

  // A meter sends its day, and the utility decodes it.
  unseen = households.days(seed: 2, household_count: 500, day_count: 2)
  measured = unseen[0]
  message = send(Codebook.from_bytes(installed), measured, message_size)
  decoded = meterday.decode(book, message)
  show_day(tariff, measured, decoded, message.size)

  // With the same shapes under another version, the message is refused.
  _ = meterday.decode(Codebook(2, tariff, book.shapes()), message) catch e {
    Console.print("\nVersion 2 refuses it: {e}")
  }

  show_power_cut(book, measured)

  flat = Codebook(3, tariff, [List.filled(96, u8(1))])
  Console.print("\nEnergy that lands in a wrong quarter hour, over {unseen.size} unseen days:")
  Console.print("bytes   learned shapes   one flat shape")
  for size in [18, 24, 32, 48] {
    Console.print(
      "{size}{misplaced(book, unseen, size).pad_start(20)}{misplaced(flat, unseen, size).pad_start(17)}"
    )
  }
}

fn send(book: Codebook, readings: [u32], size: Size) -> List<u8> {
  var buffer = List.filled(size, u8(0))
  buffer.truncate(meterday.encode(book, readings, edit buffer))
  buffer
}

fn show_day(tariff: Tariff, measured: [u32], decoded: [u32], size: Size) {
  Console.print("Measured:\n{chart(measured)}")
  Console.print("Decoded from {size} bytes:\n{chart(decoded)}")
  Console.print(tariff.periods.map(period => Rate.all[period].letter).join(""))
  Console.print(List.filled_by(8, at => time_of(12 * at).pad_end(12)).join("").trim_end())

  Console.print("\n{"".pad_end(8)}{"measured".pad_start(18)}{"decoded".pad_start(18)}")
  for period, rate in Rate.all {
    show_row(rate.name, "{tariff.total(measured, period)} Wh", "{tariff.total(decoded, period)} Wh")
  }

  show_row("highest", highest(measured), highest(decoded))
}

// Sends the same day again, with a power cut in it.
fn show_power_cut(book: Codebook, usual: [u32]) {
  var measured = copy usual, marks = List.filled(usual.size, Mark.measured)
  for at in cut_start..cut_end { (measured[at], marks[at]) = (0, :no_supply) }

  var buffer = [u8(0); message_size]
  size = meterday.encode_marked(book, measured, marks, edit buffer)
  report = meterday.decode_report(book, buffer[..size])
  Console.print(
    "\nWith a power cut from {time_of(cut_start)} to {time_of(cut_end)}, decoded from {size} bytes:"
  )
  Console.print(chart(report.readings))
  Console.print(report.certainties.map(letter_of).join(""))
  Console.print("x is no supply, ! is exact, and ~ is estimated.\n")
  for at in [cut_start - 1, cut_start, peak_of(measured)] {
    Console.print("{time_of(at)}  {in_words(report.readings[at], report.certainties[at])}")
  }

  unmarked = meterday.decode(book, send(book, measured, message_size))
  in_cut = unmarked[cut_start..cut_end].sum(reading => Int(reading))
  Console.print("Without its marks, the cut would come back as {in_cut} Wh of use.")
}

fn letter_of(certainty: Certainty) -> Str {
  match certainty {
    :no_supply => "x"
    :not_measured => "?"
    :exact => "!"
    :estimated(_, _) => "~"
  }
}

fn in_words(reading: u32, certainty: Certainty) -> Text {
  match certainty {
    :no_supply => "no supply"
    :not_measured => "not measured"
    :exact => "exactly {reading} Wh"
    :estimated(low, high) => "about {reading} Wh, and surely from {low} to {high}"
  }
}

fn show_row(label: Str, measured: Str, decoded: Str) {
  Console.print("{label.pad_end(8)}{measured.pad_start(18)}{decoded.pad_start(18)}")
}

// Draws a bar for each reading, with the highest at full height.
fn chart(readings: [u32]) -> Text {
  blocks = " ▁▂▃▄▅▆▇█".char_list()
  peak = max(Int(readings.max() else 0), 1)
  var lines = List<Text>()
  for row in reverse 0..chart_rows {
    var line = ""
    for reading in readings {
      eighths = (Int(reading) * 8 * chart_rows).ceil_div(peak)
      line.push_char(blocks[(eighths - 8 * row).clamp(0, 8)])
    }

    lines.push(line.trim_end())
  }

  lines.join("\n")
}

fn peak_of(readings: [u32]) -> Size {
  readings.find_max_by(reading => reading) else panic("a day has readings")
}

fn highest(readings: [u32]) -> Text {
  at = peak_of(readings)
  "{readings[at]} Wh at {time_of(at)}"
}

fn time_of(quarter_hour: Int) -> Text {
  "{(quarter_hour / 4).zero_pad(2)}:{(quarter_hour % 4 * 15).zero_pad(2)}"
}

fn misplaced(book: Codebook, days: [List<u32>], size: Size) -> Text {
  var wrong = 0, used = 0
  for day in days {
    for at, reading in meterday.decode(book, send(book, day, size)) {
      wrong += max(Int(reading) - day[at], 0)
      used += reading
    }
  }

  "{(100.0 * F64(wrong) / F64(used)).to_fixed(1)}%"
}
