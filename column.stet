// One field of a batch's records.
//
// A stage reaches its fields once for each record, so this is where a run's time goes. Each `where`
// below lets the compiler drop every guard that would follow the test of a record's number.

import ./fields { Field, fours_key, near_count, others_key, seat_count, twos_key }

// What a column holds, by whichever path it's reached.
pub spec data Records { bytes: List<u8> = [], size: Int = 0, width: Int = 0 }

pub spec fn Records.has(self, record: Int) -> Bool { 0 <= record < @size }

// Whether these may be reached through a field, which may have come from another graph.
pub spec fn Records.suit(self, field: Field) -> Bool { @width == field.width }

pub spec fn Records.at(self, record: Int) -> [u8] {
  (start, end) = (record * @width, record * @width + @width)
  if 0 <= start <= end <= @bytes.size { @bytes[start..end] } else { [] }
}

pub spec fn Records.holds(self, record: Int, number: Int) -> Bool {
  @has(record) and little_endian(@at(record)) == number
}

// Whether nothing differs outside of one record's bytes.
pub spec fn Records.is_same_but_for(self, record: Int, former: Records) -> Bool {
  @size == former.size
    and @width == former.width
    and is_same_outside(@bytes, former.bytes, record * @width, record * @width + @width)
}

pub spec fn is_same_outside(bytes: [u8], former: [u8], start: Int, end: Int) -> Bool {
  bytes.size == former.size
    and every at in 0..bytes.size { start <= at < end or bytes[at] == former[at] }
}

// There are `size` records of `width` bytes each.
//
// `eights` is `size` if the width is 8, and otherwise 0, and likewise for `fours` and `twos`.
// So one comparison shows that the stage has the field, how wide it is and that the record exists.
type Shape { size: Size = 0, width: Size = 0, eights: Size = 0, fours: Size = 0, twos: Size = 0 }
  claim @eights == if @width == 8 { @size } else { 0 }
  claim @fours == if @width == 4 { @size } else { 0 }
  claim @twos == if @width == 2 { @size } else { 0 }

inline fn Shape.new(size: Size, width: Size) -> Shape {
  Shape {
    size,
    width,
    eights: if width == 8 { size } else { 0 },
    fours: if width == 4 { size } else { 0 },
    twos: if width == 2 { size } else { 0 },
  }
}

fn Shape.fits(self, byte_count: Size) -> Bool {
  @size * @width == byte_count
    and 8 * @eights <= byte_count
    and 4 * @fours <= byte_count
    and 2 * @twos <= byte_count
}

pub type Column { bytes: List<u8>, shape: Shape } where shape.fits(bytes.size)

pub spec fn Column.records(self) -> Records {
  Records { bytes: @bytes, size: @shape.size, width: @shape.width }
}

pub inline fn Column.empty() -> Column { Column { bytes: [], shape: Shape {} } }

// An empty column, which can grow to `room` bytes without moving.
pub fn Column.with_room(room: Size) -> Column {
  var bytes = List<u8>()
  bytes.reserve_exact(room)
  Column { bytes, shape: Shape {} }
}

// Wipes what an earlier batch, or another temporary, left here.
pub fn Column.zero(edit self, size: Size, width: Size) {
  claim @records().size == size and @records().width == width
  claim every byte in @records().bytes { byte == 0 }

  if @shape.size == size and @shape.width == width { return @bytes.fill(0) }

  var bytes = replace(edit self, Column.empty()).bytes
  bytes.clear()
  bytes.grow_by(size * width, 0)
  self = Column { bytes, shape: Shape.new(size, width) }
}

// Keeps only the first records, for a batch that the feed didn't fill.
pub fn Column.shorten(edit self, size: Size) {
  spec former = (old self).records()
  claim @records().size == size and @records().width == former.width
  claim @records().bytes.is_prefix_of(former.bytes)

  width = @shape.width
  var bytes = replace(edit self, Column.empty()).bytes
  bytes.truncate(size * width)
  self = Column { bytes, shape: Shape.new(size, width) }
}

// Panics unless a field may reach this column. A stage is given an empty one for each field that it
// doesn't write.
pub inline fn Column.check(self, field: Field) {
  if @shape.width != field.width {
    if @shape.width == 0 { panic("this field isn't in the stage's writes") }
    fields.refuse_foreign()
  }
}

pub inline fn Column.all(self) -> edit [u8] { @bytes[..] }

pub inline fn Column.at(self, record: Int) -> edit [u8] {
  if not (0 <= record < @shape.size) { panic("this record isn't in the batch") }
  @bytes.chunk(record, @shape.width)
}

pub inline fn Column.number(self, record: Int) -> u64 {
  claim @records().holds(record, result)

  load_whole(@bytes, @shape, record, () => load_odd(@at(record)))
}

// Calls `otherwise` unless the record is here, and has 8, 4 or 2 bytes.
inline fn load_whole(bytes: [u8], shape: Shape, record: Int, otherwise: fn() -> u64) -> u64 {
  proved require shape.fits(bytes.size)

  if 0 <= record < shape.eights { return bytes.load_le64(8 * record) }
  if 0 <= record < shape.fours { return bytes.load_le32(4 * record) }
  if 0 <= record < shape.twos { return bytes.load_le16(2 * record) }
  otherwise()
}

pub inline fn Column.set_number(edit self, record: Int, number: u64) {
  claim @records().holds(record, number)
    and @records().is_same_but_for(record, (old self).records())

  if 0 <= record < @shape.eights { return @bytes.store_le64(8 * record, number) }
  if 0 <= record < @shape.fours { return @bytes.store_le32(4 * record, u32(number)) }
  if 0 <= record < @shape.twos { return @bytes.store_le16(2 * record, u16(number)) }
  @store_odd(record, number)
}

// Calls `otherwise` unless the record is here, and the field and its column both have 8, 4 or 2
// bytes.
pub inline fn load_near(
  near: [Column; seat_count],
  field: Field,
  record: Int,
  otherwise: fn() -> u64,
) -> u64 {
  if field.key < fours_key {
    seat = field.key
    if 0 <= record < near[seat].shape.eights { return near[seat].bytes.load_le64(8 * record) }
  } else if field.key < twos_key {
    seat = field.key - fours_key
    if 0 <= record < near[seat].shape.fours { return near[seat].bytes.load_le32(4 * record) }
  } else if field.key < others_key {
    seat = field.key - twos_key
    if 0 <= record < near[seat].shape.twos { return near[seat].bytes.load_le16(2 * record) }
  }

  otherwise()
}

// Returns false in the same cases.
pub inline fn store_near(
  edit near: [Column; seat_count],
  field: Field,
  record: Int,
  number: u64,
) -> Bool {
  claim if result {
    near[field.seat].records().holds(record, number)
      and near[field.seat].records().is_same_but_for(record, (old near)[field.seat].records())
  } else {
    near == old near
  }

  if field.key < fours_key {
    seat = field.key
    if not (0 <= record < near[seat].shape.eights) { return false }
    near[seat].bytes.store_le64(8 * record, number)
  } else if field.key < twos_key {
    seat = field.key - fours_key
    if not (0 <= record < near[seat].shape.fours) { return false }
    near[seat].bytes.store_le32(4 * record, u32(number))
  } else if field.key < others_key {
    seat = field.key - twos_key
    if not (0 <= record < near[seat].shape.twos) { return false }
    near[seat].bytes.store_le16(2 * record, u16(number))
  } else {
    return false
  }

  true
}

// For the other widths. Two stores that overlap cover 5 to 7 bytes.
pub inline fn Column.store_odd(edit self, record: Int, number: u64) {
  require @shape.width <= 8
  claim @records().holds(record, number)
    and @records().is_same_but_for(record, (old self).records())

  edit bytes = @at(record)
  if bytes.size == 1 {
    bytes[0] = u8(number)
  } else if bytes.size == 3 {
    bytes[2] = u8(number >> 16)
    bytes.store_le16(0, u16.wrap(number))
  } else {
    rest = bytes.size - 4
    bytes.store_le32(rest, u32(number >> (8 * rest)))
    bytes.store_le32(0, u32.wrap(number))
  }
}

inline fn load_odd(bytes: [u8]) -> u64 {
  require bytes.size <= 8
  claim result == little_endian(bytes)

  if bytes.size == 1 { return bytes[0] }
  if bytes.size == 3 { return u64(bytes.load_le16(0)) | (u64(bytes[2]) << 16) }
  rest = bytes.size - 4
  u64(bytes.load_le32(0)) | (u64(bytes.load_le32(rest)) << (8 * rest))
}

// A borrowed column, which takes one less load to reach than a pointer to a Column would.
type View { bytes: [u8], shape: Shape } where shape.fits(bytes.size)

const no_view = View { bytes: "", shape: Shape {} }
const empty_seats = [no_view; seat_count]

// The fields that a stage reads. The others' views are empty.
pub type Views { near: [View; seat_count], far: List<View> }
  claim @near[near_count].shape.size == 0

spec fn View.records(self) -> Records {
  Records { bytes: @bytes, size: @shape.size, width: @shape.width }
}

pub spec fn Views.records(self, field: Size) -> Records {
  if field < near_count { return @near[field].records() }
  if field - near_count < @far.size { @far[field - near_count].records() } else { Records {} }
}

pub inline fn Views.new() -> Views {
  claim every field: Size { result.records(field) == Records {} }

  Views { near: empty_seats, far: [] }
}

pub inline fn Views.show(edit self, field: Size, column: read Column) {
  from column
  claim every other: Size {
    @records(other) == if other == field { column.records() } else { (old self).records(other) }
  }

  view = View { bytes: column.bytes, shape: column.shape }
  if field < near_count {
    @near[field] = view
  } else {
    @far.grow_to(field - near_count + 1, no_view)
    @far[field - near_count] = view
  }
}

pub inline fn Views.all(self, field: Field) -> [u8] {
  if field.seat < near_count { return bytes_in(@near, field.seat, field) }
  bytes_in(@far, field.number - near_count, field)
}

pub inline fn Views.at(self, field: Field, record: Int) -> [u8] {
  if 0 <= record < @near[field.seat].shape.size {
    return record_in(@near, field.seat, field, record)
  }

  if field.number < near_count { refuse(@near, field.number, field) }
  record_in(@far, field.number - near_count, field, record)
}

// This starts as `load_near` does. A View isn't a Column, so they could only share that through a
// trait, which adds an instruction a record to bench/market.
pub inline fn Views.number(self, field: Field, record: Int) -> u64 {
  if field.key < fours_key {
    seat = field.key
    if 0 <= record < @near[seat].shape.eights { return @near[seat].bytes.load_le64(8 * record) }
  } else if field.key < twos_key {
    seat = field.key - fours_key
    if 0 <= record < @near[seat].shape.fours { return @near[seat].bytes.load_le32(4 * record) }
  } else if field.key < others_key {
    seat = field.key - twos_key
    if 0 <= record < @near[seat].shape.twos { return @near[seat].bytes.load_le16(2 * record) }
  }

  if field.number < near_count {
    return load_odd(record_in(@near, field.number, field, record))
  }

  number_in(@far, field.number - near_count, field, record)
}

// These aren't View's methods, since a call of one would load the whole View.
inline fn bytes_in(views: [View], at: Size, field: Field) -> [u8] {
  if views[at].shape.size == 0 or views[at].shape.width != field.width { refuse(views, at, field) }
  views[at].bytes
}

inline fn record_in(views: [View], at: Size, field: Field, record: Int) -> [u8] {
  if not (0 <= record < views[at].shape.size) { refuse(views, at, field) }
  bytes_in(views, at, field).chunk(record, views[at].shape.width)
}

inline fn number_in(views: [View], at: Size, field: Field, record: Int) -> u64 {
  load_whole(
    bytes_in(views, at, field),
    views[at].shape,
    record,
    () => load_odd(record_in(views, at, field, record)),
  )
}

inline fn refuse(views: [View], at: Size, field: Field) -> never {
  if views[at].shape.width == field.width { panic("this record isn't in the batch") }
  if views[at].shape.width > 0 { fields.refuse_foreign() }
  panic("this field isn't in the stage's reads, or it's in its writes and has to be read there")
}
