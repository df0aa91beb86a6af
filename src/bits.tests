test "fields read back, whatever the buffer held before" (fields: List<(u64, Width)>) {
  values = fields.map(((number, width)) => Int(number % (u64(1) << width)))
  var buffer = List.filled(fields.sum(field => field.1).ceil_div(8), u8(0xff)), position: Size = 0
  for at, field in fields { put(edit buffer, edit position, values[at], field.1) }

  var reader = low_bits.reader(buffer), read_to: Size = 0
  for at, field in fields {
    expect reader.unsigned(field.1) == values[at]
    expect get(buffer, edit read_to, field.1) == values[at]
  }

  expect reader.position == position and reader.align() == 0
  expect get(buffer, edit read_to, 8) is none
}
