import random
import ./tariff { max_intervals, max_periods }

fn small() -> Codebook {
  Codebook(0x0107, Tariff([0, 1, 0]), [[1, 2, 3], [255, 5, 6]])
}

fn sealed(body: [u8]) -> List<u8> { concat([body, checksum.of(body).be_bytes()]) }

test "a codebook's bytes, worked by hand" {
  body = concat(["MDC2", [7, 1, 3, 0, 2, 0], [0, 1, 0], [1, 2, 3], [255, 5, 6]])
  expect small().to_bytes() == sealed(body)
  expect Codebook.from_bytes(small().to_bytes()) == small()
}

test "shapes come back as they went in, at the edges of a group" {
  count = each(1, 15, 16, 17, 256)
  shapes = List.filled_by(count, shape => List.filled_by(7, at => u8(1 + (shape * 7 + at) % 255)))
  book = Codebook(1, Tariff([0; 7]), shapes)
  expect book.shapes() == shapes
  expect Codebook.from_bytes(book.to_bytes()) == book
}

test "a codebook of any size survives being saved" (version: u16, seed: Int) {
  var rng = random.new(seed)
  size = [1, 255, 256, max_intervals, rng.between(1, max_intervals)][rng.below(5)]
  shape_count = [1, max_shapes, rng.between(1, max_shapes)][rng.below(3)]
  period_count = rng.between(1, min(size, max_periods))
  var periods = List.filled_by(size, at => u8(at % period_count))
  rng.shuffle(edit periods)
  shapes = List.filled_by(shape_count, _ => List.filled_by(size, _ => u8(rng.between(1, 255))))

  book = Codebook(version, Tariff(periods), shapes)
  loaded = Codebook.from_bytes(book.to_bytes())
  expect loaded == book
  expect loaded.version == version
    and loaded.tariff == Tariff(periods)
    and loaded.shapes() == shapes
}

test "impossible shapes are refused" {
  tariff = Tariff([0, 0])
  expect Codebook(1, tariff, []) fails :bad_shape_count(0)
  expect Codebook(1, tariff, List.filled(257, [1, 1])) fails :bad_shape_count(257)
  expect Codebook(1, tariff, [[1, 1], [1]]) fails :bad_shape_size(1)
  expect Codebook(1, tariff, [[1, 1], [1, 0]]) fails :zero_weight(1)
}

test "bytes that were cut short, padded or had a bit flipped are refused" {
  bytes = small().to_bytes()
  for size in 0..bytes.size { expect Codebook.from_bytes(bytes[..size]) fails :damaged }
  expect Codebook.from_bytes(bytes + [0]) fails :damaged
  for bit in 0..8 * bytes.size {
    var flipped = copy bytes
    flipped[bit / 8] ^= u8(1) << (bit % 8)
    expect Codebook.from_bytes(flipped) fails :damaged
  }
}

test "a right checksum doesn't excuse a day with no intervals" {
  body = concat(["MDC2", [1, 0, 0, 0, 1, 0]])
  expect Codebook.from_bytes(sealed(body)) fails :damaged
}

test "a right checksum doesn't excuse a weight of 0, no shapes or a period that's left out" {
  zero_weight = concat(["MDC2", [1, 0, 2, 0, 2, 0], [0, 0], [1, 1], [1, 0]])
  expect Codebook.from_bytes(sealed(zero_weight)) fails :zero_weight(1)

  no_shapes = concat(["MDC2", [1, 0, 2, 0, 0, 0], [0, 0]])
  expect Codebook.from_bytes(sealed(no_shapes)) fails :bad_shape_count(0)

  no_period_1 = concat(["MDC2", [1, 0, 2, 0, 1, 0], [0, 2], [1, 1]])
  expect Codebook.from_bytes(sealed(no_period_1)) fails :damaged
}
