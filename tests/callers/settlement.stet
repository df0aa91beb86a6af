// A utility's program that proves its own code from the package's blocks.

import meterday { Block, Codebook, Tariff }

fn most(block: Block, day: [u32]) -> Int {
  claim if block.bounds(day, 0, 2) { day[0..2].sum() <= result }

  block.high
}

const book = Codebook(1, Tariff([0, 0, 1, 1, 1, 1]), [[1, 1, 1, 2, 3, 5]])
const sample_day: [u32; 6] = [20, 20, 10, 20, 30, 400]
const message = encoded(sample_day)
const blocks = meterday.decode_blocks(book, message, block_size: 2)
const report = meterday.decode_report(book, message)
const no_use = Block { period: 1, energy: 0, low: 0, high: 0, coverage: :measured }

fn encoded(day: [u32]) -> List<u8> {
  var buffer = [u8(0); 32]
  size = meterday.encode(book, day, edit buffer)
  copy buffer[..size]
}

expect blocks.map(block => (block.low, block.high)) == [(40, 40), (30, 60), (400, 430)]
expect most(blocks[0], sample_day) == 40

// Each block bounds its own intervals. Block 1 is at its low, and block 2 is at its high.
claim blocks[0].bounds(sample_day, 0, 2)
claim blocks[1].bounds(sample_day, 2, 4)
claim blocks[2].bounds(sample_day, 4, 6)

// These days have 60, 61 and 29 Wh in block 1.
claim blocks[1].bounds([20, 20, 30, 30, 30, 370], 2, 4)
claim not blocks[1].bounds([20, 20, 30, 31, 30, 369], 2, 4)
claim not blocks[1].bounds([20, 20, 10, 19, 31, 400], 2, 4)

// A run has to be within the day, and have an interval in it.
claim not blocks[2].bounds(sample_day, 4, 7)
claim not no_use.bounds(sample_day, 2, 2)

claim blocks[2].adds_up(book.tariff, sample_day, 4, 6)
claim report.is_true_to(sample_day)
