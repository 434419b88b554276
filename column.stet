// One field of a batch's records.
//
// A stage reaches its fields once for each record, so this is where a run's time goes. The `where`
// below lets the compiler drop every guard that would follow the test of a record's number.
import hint

// `bytes` has `size` records of `width` bytes each. A column with no width stands in for a field
// that a stage can't reach.
//
// `eights` is `size` if the width is 8, and otherwise 0, and likewise for the other usual widths.
// So one comparison shows that the stage has the field, how wide it is and that the record exists.
pub type Column {
  bytes: List<u8> = [],
  size: Size = 0,
  width: Size = 0,
  eights: Size = 0,
  fours: Size = 0,
  twos: Size = 0,
  ones: Size = 0,
}
  where bytes.size == size * width,
    8 * eights <= bytes.size,
    4 * fours <= bytes.size,
    2 * twos <= bytes.size,
    ones <= bytes.size

pub fn Column.absent() -> Column { Column {} }

// An empty column, which can grow to `room` bytes without moving.
pub fn Column.with_room(room: Size) -> Column {
  var bytes = List<u8>()
  bytes.reserve_exact(room)
  Column { bytes }
}

inline fn Column.of(take bytes: List<u8>, size: Size, width: Size) -> Column {
  Column {
    bytes,
    size,
    width,
    eights: if width == 8 { size } else { 0 },
    fours: if width == 4 { size } else { 0 },
    twos: if width == 2 { size } else { 0 },
    ones: if width == 1 { size } else { 0 },
  }
}

// Wipes what an earlier batch, or another temporary, left here.
pub fn Column.zero(edit self, size: Size, width: Size) {
  var bytes = replace(edit self, Column {}).bytes
  bytes.clear()
  bytes.grow_by(size * width, 0)
  self = Column.of(bytes, size, width)
}

// Keeps only the first records, for a batch that the feed didn't fill.
pub fn Column.shorten(edit self, size: Size) {
  width = @width
  var bytes = replace(edit self, Column {}).bytes
  bytes.truncate(size * width)
  self = Column.of(bytes, size, width)
}

pub inline fn Column.all(self) -> edit [u8] {
  @check_present()
  @bytes[..]
}

pub inline fn Column.at(self, record: Int) -> edit [u8] {
  if not (0 <= record < @size) {
    @check_present()
    panic("this record isn't in the batch")
  }

  @bytes.chunk(record, @width)
}

inline fn Column.check_present(self) {
  if @width == 0 {
    panic("the stage didn't declare this field, or it writes it and has to read it there")
  }
}

pub inline fn Column.number(self, record: Int) -> u64 {
  if 0 <= record < @eights { return @bytes.load_le64(8 * record) }
  if 0 <= record < @fours { return @bytes.load_le32(4 * record) }
  if 0 <= record < @twos { return @bytes.load_le16(2 * record) }
  if 0 <= record < @ones { return @bytes[record] }

  hint.cold_path()
  @number_bytes(record).load_le64_padded()
}

pub inline fn Column.set_number(edit self, record: Int, number: u64) {
  if 0 <= record < @eights {
    @bytes.store_le64(8 * record, number)
  } else if 0 <= record < @fours {
    @bytes.store_le32(4 * record, u32(number))
  } else if 0 <= record < @twos {
    @bytes.store_le16(2 * record, u16(number))
  } else if 0 <= record < @ones {
    @bytes[record] = u8(number)
  } else {
    hint.cold_path()
    var rest = number
    for edit byte in @number_bytes(record) {
      byte = u8.wrap(rest)
      rest >>= 8
    }

    if rest != 0 { panic("the number doesn't fit in the field") }
  }
}

inline fn Column.number_bytes(self, record: Int) -> edit [u8] {
  if @width > 8 { panic("this field is too wide to be a number") }
  @at(record)
}
