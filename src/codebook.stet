// A codebook is what a meter and the utility have to agree on: a tariff, a short list of typical
// day shapes, and a version that names the two.
//
// A shape has a weight for each interval. Only the ratios between weights in the same period
// matter, since every period is scaled to its own total.
//
// As bytes, with each number's low byte first, apart from the checksum's:
//
//   4 bytes   "MDC2"
//   2 bytes   the version
//   2 bytes   the number of intervals, n
//   2 bytes   the number of shapes
//   n bytes   the period of each interval
//   n bytes   the weights of a shape, for each shape
//   2 bytes   the checksum of all of the above, high byte first

import ./checksum
import ./tariff { Tariff }

// A message names its shape in at most one byte.
pub const max_shapes = 256

// Shapes are stored side by side in groups of this many, so that a search can try a group at once.
pub const group_size = 16

const magic = "MDC2"
const header_size = 10

// No weight is 0, so any set of intervals can be given a share of a total.
pub type Weight = u8 where it >= 1

pub type CodebookError = bad_shape_count(Size) | bad_shape_size(Size) | zero_weight(Size) | damaged

CodebookError is Shown {
  fn text(self) -> Text {
    match self {
      :bad_shape_count(count) => "a codebook has 1 to {max_shapes} shapes, and not {count}"
      :bad_shape_size(shape) => "shape {shape} doesn't have one weight for each interval"
      :zero_weight(shape) => "shape {shape} has a weight of 0"
      :damaged => "these bytes aren't a whole, undamaged codebook"
    }
  }
}

pub type Codebook {
  pub readonly version: u16,
  pub readonly tariff: Tariff,
  pub readonly shape_count: Size,
  // The checksum of the codebook's bytes. Every message's checksum depends on it.
  pub readonly fingerprint: u16,
  // For each group, a row of weights for each interval. The last group is filled up with ones.
  pub readonly groups: List<List<[Weight; group_size]>>,
} where 1 <= shape_count <= max_shapes and groups.size == shape_count.ceil_div(group_size)
  claim every rows in @groups { rows.size == @tariff.periods.size }

Codebook is Equal

// Makes a codebook from shapes of your own. Each has a weight from 1 to 255 for every interval.
pub fn Codebook.new(version: u16, take tariff: Tariff, shapes: [List<u8>]) -> Codebook
    fails CodebookError {
  if not (1 <= shapes.size <= max_shapes) { fail :bad_shape_count(shapes.size) }

  interval_count = tariff.interval_count()
  blank = List.filled(interval_count, [Weight(1); group_size])
  var groups = List.filled(shapes.size.ceil_div(group_size), blank)
  for shape, weights in shapes {
    if weights.size != interval_count { fail :bad_shape_size(shape) }
    for at, number in weights {
      weight = Weight.of(number) else fail :zero_weight(shape)
      groups[shape / group_size][at][shape % group_size] = weight
    }
  }

  fingerprint = checksum.of(contents(version, tariff, shapes))
  Codebook { version, tariff, shape_count: shapes.size, fingerprint, groups }
}

// One of a codebook's shapes, borrowed from its group.
pub type Shape { rows: [[Weight; group_size]], lane: Size } where lane < group_size

pub fn Shape.size(self) -> Size { @rows.size }

pub inline fn Shape.weight(self, at: Size) -> Weight {
  require at < @size()

  @rows[at][@lane]
}

pub fn Codebook.shape(self, number: Size) -> Shape {
  require number < @shape_count

  Shape { rows: @groups[number / group_size], lane: number % group_size }
}

pub fn Codebook.shapes(self) -> List<List<u8>> {
  List.filled_by(@shape_count, number => {
    shape = @shape(number)
    List.filled_by(shape.size(), at => u8(shape.weight(at)))
  })
}

// Returns the bytes to keep in a file, or to put in a meter.
pub fn Codebook.to_bytes(self) -> List<u8> {
  var bytes = contents(@version, @tariff, @shapes())
  bytes.grow_by(checksum.size, 0)
  checksum.seal(edit bytes)
  bytes
}

pub fn Codebook.from_bytes(bytes: [u8]) -> Codebook fails CodebookError {
  claim never panics

  if bytes.size < header_size or not bytes.starts_with(magic) { fail :damaged }
  interval_count = Int(bytes.load_le16(6))
  shapes_start = header_size + interval_count
  shapes_end = shapes_start + Int(bytes.load_le16(8)) * interval_count
  if bytes.size != shapes_end + checksum.size or not checksum.is_sealed(bytes) { fail :damaged }

  tariff = Tariff(bytes[header_size..shapes_start]) catch _ { fail :damaged }
  shapes = bytes[shapes_start..shapes_end].chunks(tariff.interval_count()).map(row => copy row)
  Codebook(bytes.load_le16(4), tariff, shapes)
}

// Returns all of a codebook's bytes but the checksum.
fn contents(version: u16, tariff: Tariff, shapes: [List<u8>]) -> List<u8> {
  require shapes.size <= max_shapes

  var bytes = copy magic.bytes
  bytes.put_le16(version)
  bytes.put_le16(u16(tariff.interval_count()))
  bytes.put_le16(u16(shapes.size))
  for period in tariff.periods { bytes.push(period) }
  for weights in shapes { bytes.extend(weights) }
  bytes
}
