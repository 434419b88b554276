// What a stage sees of a batch, and how a page of the ring lends it that.
//
// A column that's written is moved to its stage, and one that's read is shared with it. Either way
// only a pointer changes hands, and a stage has no way to reach a column that it didn't declare.
import ./fields { Access, Field }

// The fields that a stage only reads. The batch has `size` records, and `first` came before it.
pub unique type Reads {
  pub readonly first: Size = 0,
  pub readonly size: Size = 0,
  columns: List<Frozen<List<u8>>?>,
}

// The fields that a stage writes, which it may read here too. Until a field is first written, all
// of its bytes are 0.
pub unique type Writes {
  pub readonly first: Size = 0,
  pub readonly size: Size = 0,
  columns: List<List<u8>?>,
}

// A field of all the batch's records, one after another.
pub inline fn Reads.column(self, field: Field) -> [u8] {
  column = @columns[field.number] else panic(
    "this field isn't in the stage's reads, or it's in its writes and has to be read there"
  )
  column.value
}

// A field of one record.
pub inline fn Reads.bytes(self, field: Field, record: Int) -> [u8] {
  @column(field).chunk(record, field.width)
}

// A field of up to 8 bytes, as a little-endian number.
pub inline fn Reads.number(self, field: Field, record: Int) -> u64 { load(@bytes(field, record)) }

// A field of all the batch's records, one after another, to be changed in place.
pub fn Writes.column(self, field: Field) -> edit [u8] {
  edit column = @columns[field.number] else panic("this field isn't in the stage's writes")
  column[..]
}

// A field of one record, to be changed in place.
pub fn Writes.bytes(self, field: Field, record: Int) -> edit [u8] {
  @column(field).chunk(record, field.width)
}

// A field of up to 8 bytes, as a little-endian number.
pub inline fn Writes.number(self, field: Field, record: Int) -> u64 { load(@bytes(field, record)) }

// Stores a little-endian number in a field of up to 8 bytes. It panics if the number doesn't fit.
pub inline fn Writes.set_number(edit self, field: Field, record: Int, number: u64) {
  store(edit @bytes(field, record), number)
}

// Calls `change` with the columns of two different fields, for a loop that writes both.
pub inline fn Writes.edit_two<E>(
  edit self,
  a: Field,
  b: Field,
  change: fn(edit [u8], edit [u8]) fails E,
) fails E {
  @columns.edit_two(a.number, b.number, (edit lent_a, edit lent_b) => {
    edit column_a = lent_a else panic("this field isn't in the stage's writes")
    edit column_b = lent_b else panic("this field isn't in the stage's writes")
    change(edit column_a, edit column_b)
  })
}

inline fn load(bytes: [u8]) -> u64 {
  require bytes.size <= 8

  match bytes.size {
    8 => bytes.load_le64(0)
    4 => bytes.load_le32(0)
    2 => bytes.load_le16(0)
    1 => bytes[0]
    else => bytes.load_le64_padded()
  }
}

inline fn store(edit bytes: [u8], number: u64) {
  require bytes.size <= 8

  match bytes.size {
    8 => bytes.store_le64(0, number)
    4 => bytes.store_le32(0, u32(number))
    2 => bytes.store_le16(0, u16(number))
    1 => bytes[0] = u8(number)
    else => {
      if number.bit_width() > 8 * bytes.size { panic("the number doesn't fit in the field") }
      bytes.copy_from(number.le_bytes()[..bytes.size])
    }
  }
}

// What a thread has on loan, by field number. It's kept from job to job, so none has to allocate
// it.
pub data Loan { reads: Reads, writes: Writes }

pub fn Loan.new(field_count: Size) -> Loan {
  Loan {
    reads: Reads { columns: List.filled(field_count, none) },
    writes: Writes { columns: List.filled(field_count, none) },
  }
}

// Wipes what an earlier batch, or another temporary, left in a field's column.
pub fn Loan.zero(edit self, field: Size, width: Size) {
  edit column = @writes.columns[field] else panic("only a field's writer wipes it")
  column.clear()
  column.grow_by(@writes.size * width, 0)
}

// Keeps only the first records of a field, for a batch that the feed didn't fill.
pub fn Loan.shorten(edit self, field: Size, width: Size, size: Size) {
  edit column = @writes.columns[field] else panic("only a field's writer shortens it")
  column.truncate(size * width)
}

// The slots of one batch. A column is none while its writer has it.
pub type Page { pub first: Size = 0, pub size: Size = 0, columns: List<Frozen<List<u8>>?> }

pub fn Page.new(widths: [Size], batch_size: Size) -> Page {
  columns = widths.map(width => {
    var column = List<u8>()
    column.reserve_exact(batch_size * width)
    some(Frozen.of(column))
  })

  Page { columns }
}

pub fn Page.lend(edit self, access: Access, column_of: [Size], edit loan: Loan) {
  (loan.reads.first, loan.reads.size) = (@first, @size)
  (loan.writes.first, loan.writes.size) = (@first, @size)
  for field in access.reads {
    loan.reads.columns[field] = @columns[column_of[field]] else panic("a writer has this column")
  }

  // `into_owned` would copy a column that a reader still held, but the schedule rules that out.
  for field in access.writes {
    column = @columns[column_of[field]].take() else panic("another writer has this column")
    loan.writes.columns[field] = column.into_owned()
  }
}

pub fn Page.take_back(edit self, access: Access, column_of: [Size], edit loan: Loan) {
  for field in access.reads { loan.reads.columns[field] = none }
  for field in access.writes {
    column = loan.writes.columns[field].take() else panic("a writer keeps its columns")
    @columns[column_of[field]] = Frozen.of(column)
  }
}
