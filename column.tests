import sim
import tasks

type Narrow = Size where 1 <= it <= 8
type Record = Size where it < 5

fn plain_number(bytes: [u8], width: Size, record: Size) -> u64 {
  var number: u64 = 0
  for byte in reverse bytes.chunk(record, width) { number = 256 * number + u64(byte) }
  number
}

fn plain_set_number(edit bytes: [u8], width: Size, record: Size, number: u64) {
  bytes.chunk(record, width).copy_from(number.le_bytes()[..width])
}

test "a column acts as plain bytes do, whatever it held before" (
  former_width: Narrow,
  width: Narrow,
  stores: List<(Record, u64)>,
) {
  var column = Column.with_room(0), bytes = List.filled(5 * width, u8(0))
  column.zero(9, former_width)
  column.all().fill(0xff)
  column.zero(5, width)
  for (record, bits) in stores {
    number = bits & (u64.max_value() >> (64 - 8 * width))
    column.set_number(record, number)
    plain_set_number(edit bytes, width, record, number)
  }

  expect column.all() == bytes
  for record in 0..5 {
    expect column.number(record) == plain_number(bytes, width, record)
    expect column.at(record) == bytes.chunk(record, width)
  }
}

test "no width lets a stage reach outside its batch, even one that was shortened" {
  (width, record, is_write) = (each(1..=8), each(-1, 3), each(false, true))
  sim.allow_panics(1)
  expect tasks.isolated(() => {
    var column = Column.with_room(0)
    column.zero(5, width)
    column.shorten(3)
    if is_write { column.set_number(record, 0) } else { _ = column.number(record) }
  }) fails tasks.StopReport { .. }
}
