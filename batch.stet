// What a stage sees of a batch, and how a page of the ring lends it that.
//
// A column that's written is moved to its stage, and one that's read is shared with it. Either way
// only a pointer changes hands, and a stage has no way to reach a column that it didn't declare.
import ./column { Column }
import ./fields { Access, Field }

// The fields that a stage only reads. The batch has `size` records, and `first` came before it.
pub unique type Reads {
  pub readonly first: Size = 0,
  pub readonly size: Size = 0,
  columns: List<Frozen<Column>>,
}

// The fields that a stage writes, which it may read here too. Until a field is first written, all
// of its bytes are 0.
pub unique type Writes {
  pub readonly first: Size = 0,
  pub readonly size: Size = 0,
  columns: List<Column>,
}

// A field of all the batch's records, one after another.
pub inline fn Reads.column(self, field: Field) -> [u8] { @columns[field.number].all() }

// A field of one record.
pub inline fn Reads.bytes(self, field: Field, record: Int) -> [u8] {
  @columns[field.number].at(record)
}

// A field of up to 8 bytes, as a little-endian number.
pub inline fn Reads.number(self, field: Field, record: Int) -> u64 {
  @columns[field.number].number(record)
}

// A field of all the batch's records, one after another, to be changed in place.
pub fn Writes.column(self, field: Field) -> edit [u8] { @columns[field.number].all() }

// A field of one record, to be changed in place.
pub fn Writes.bytes(self, field: Field, record: Int) -> edit [u8] {
  @columns[field.number].at(record)
}

// A field of up to 8 bytes, as a little-endian number.
pub inline fn Writes.number(self, field: Field, record: Int) -> u64 {
  @columns[field.number].number(record)
}

// Stores a little-endian number in a field of up to 8 bytes. It panics if the number doesn't fit.
pub inline fn Writes.set_number(edit self, field: Field, record: Int, number: u64) {
  @columns[field.number].set_number(record, number)
}

// Calls `change` with the columns of two different fields, for a loop that writes both.
pub inline fn Writes.edit_two<E>(
  edit self,
  a: Field,
  b: Field,
  change: fn(edit [u8], edit [u8]) fails E,
) fails E {
  @columns.edit_two(a.number, b.number, (edit one, edit other) => {
    change(edit one.all(), edit other.all())
  })
}

// What a thread has on loan. `held` goes by column number, and the others by field number. It's
// kept from job to job, so none has to allocate it.
pub type Loan { pub reads: Reads, pub writes: Writes, held: List<Frozen<Column>?> }

pub fn Loan.new(field_count: Size) -> Loan {
  Loan {
    reads: Reads { columns: List.filled(field_count, Frozen.of(Column.absent())) },
    writes: Writes { columns: List.filled(field_count, Column.absent()) },
    held: List.filled(field_count, none),
  }
}

// Puts a step's columns within its reach, or, if they're there already, puts them away again.
pub fn Loan.exchange(edit self, fields: Access, column_of: [Size]) {
  for field in fields.reads {
    edit held = @held[column_of[field]] else panic("a step's columns are lent first")
    swap(edit held, edit @reads.columns[field])
  }

  // `edit_value` would copy a column that a reader still held, but the schedule rules that out.
  for field in fields.writes {
    edit held = @held[column_of[field]] else panic("a step's columns are lent first")
    edit reached = @writes.columns[field]
    held.edit_value((edit column) => swap(edit column, edit reached))
  }
}

pub fn Loan.zero(edit self, field: Size, width: Size) {
  @writes.columns[field].zero(@writes.size, width)
}

pub fn Loan.shorten(edit self, field: Size, size: Size) { @writes.columns[field].shorten(size) }

pub fn Loan.resize(edit self, size: Size) { (@reads.size, @writes.size) = (size, size) }

// The slots of one batch. A column is none while its writer has it.
pub type Page { pub first: Size = 0, pub size: Size = 0, columns: List<Frozen<Column>?> }

pub fn Page.new(widths: [Size], batch_size: Size) -> Page {
  Page { columns: widths.map(width => some(Frozen.of(Column.with_room(batch_size * width)))) }
}

// Lends one step's columns, apart from any that the loan has already for an earlier step.
pub fn Page.lend(edit self, columns: Access, edit loan: Loan) {
  (loan.reads.first, loan.writes.first) = (@first, @first)
  loan.resize(@size)
  for column in columns.reads {
    if loan.held[column] is none { loan.held[column] = @columns[column] }
  }

  for column in columns.writes {
    if @columns[column] is not none { loan.held[column] = @columns[column].take() }
  }
}

pub fn Page.take_back(edit self, columns: Access, edit loan: Loan) {
  for column in columns.reads {
    if @columns[column] is not none { loan.held[column] = none }
  }

  for column in columns.writes {
    if @columns[column] is none { @columns[column] = loan.held[column].take() }
  }
}
