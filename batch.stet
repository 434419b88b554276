// What a stage sees of a batch, and how a page of the ring lends it that.
//
// A column is moved to the stage that uses it, or shared among those that may read it side by side.
// Either way its bytes stay put, and a stage has no way to reach a column that it didn't declare.

part proofs/batch

import ./column { Column, Records, Views, load_near, store_near }
import ./fields { Field, near_count, seat_count }

// A column changes hands for every job, and a Box is much quicker to move.
type Holding = away | own(Box<Column>) | shared(Frozen<Box<Column>>)

inline fn Holding.column(self) -> read Column {
  match self {
    :own(column) => column.value
    :shared(column) => column.value.value
    :away => panic("a step's columns are lent first")
  }
}

// The fields that a stage only reads. The batch has `size` records, and `first` came before it.
pub unique type Reads { pub readonly first: Size, pub readonly size: Size, views: Views }

// The fields that a stage writes, which it may read here too. Until a field is first written, all
// of its bytes are 0.
pub unique type Writes {
  pub readonly first: Size = 0,
  pub readonly size: Size = 0,
  near: [Column; seat_count],
  far: List<Column>,
}
  claim @near[near_count].records().size == 0

spec fn Reads.records(self, field: Size) -> Records { @views.records(field) }

spec fn Writes.records(self, field: Size) -> Records {
  if field < near_count { return @near[field].records() }
  if field - near_count < @far.size { @far[field - near_count].records() } else { Records {} }
}

// Whether every other field is as it was.
spec fn Writes.is_same_beside(self, field: Size, former: Writes) -> Bool {
  every other: Size { other == field or @records(other) == former.records(other) }
}

// Whether this field of every other record is too.
spec fn Writes.is_same_but_for(self, field: Size, record: Int, former: Writes) -> Bool {
  @records(field).is_same_but_for(record, former.records(field)) and @is_same_beside(field, former)
}

// A field of all the batch's records, one after another.
pub inline fn Reads.column(self, field: Field) -> [u8] {
  claim @records(field.number).suit(field)
  claim @records(field.number).size > 0 and result == @records(field.number).bytes

  @views.all(field)
}

// A field of one record.
pub inline fn Reads.bytes(self, field: Field, record: Int) -> [u8] {
  claim @records(field.number).suit(field)
  claim @records(field.number).has(record) and result == @records(field.number).at(record)

  @views.at(field, record)
}

// A field of up to 8 bytes, as a little-endian number.
pub inline fn Reads.number(self, field: Field, record: Int) -> u64 {
  claim @records(field.number).suit(field)
  claim @records(field.number).holds(record, result)

  @views.number(field, record)
}

// A field's column, which is empty unless the stage writes the field.
//
// The methods that run for each record don't call this. They choose near or far themselves, so that
// each branch is compiled for its own kind of column. Each says what calling this would cost.
inline fn Writes.home(self, field: Size) -> edit Column {
  if field < near_count { @near[field] } else { @far[field - near_count] }
}

// A field of all the batch's records, one after another, to be changed in place.
pub fn Writes.column(self, field: Field) -> edit [u8] {
  @home(field.number).check(field)
  @home(field.number).all()
}

// A field of one record, to be changed in place.
pub inline fn Writes.bytes(self, field: Field, record: Int) -> edit [u8] {
  // `home` would add 2% to the instructions of bench/market.
  if field.number < near_count {
    @near[field.number].check(field)
    return @near[field.number].at(record)
  }

  @far[field.number - near_count].check(field)
  @far[field.number - near_count].at(record)
}

// A field of up to 8 bytes, as a little-endian number.
pub inline fn Writes.number(self, field: Field, record: Int) -> u64 {
  claim @records(field.number).suit(field)
  claim @records(field.number).holds(record, result)

  load_near(@near, field, record, () => {
    // `home` would take half as long again for a far field, in bench/fields.
    if field.number < near_count {
      @near[field.number].check(field)
      return @near[field.number].number(record)
    }

    @far[field.number - near_count].check(field)
    @far[field.number - near_count].number(record)
  })
}

// Stores a little-endian number in a field of up to 8 bytes. It panics if the number doesn't fit.
pub inline fn Writes.set_number(edit self, field: Field, record: Int, number: u64) {
  claim @records(field.number).suit(field)
  claim @records(field.number).holds(record, number)
  claim @is_same_but_for(field.number, record, old self)

  if store_near(edit @near, field, record, number) { return }

  // `home` would take a fifth longer for a far field, and two fifths for an odd width, in
  // bench/fields.
  if field.number < near_count {
    @near[field.number].check(field)
    return @near[field.number].store_odd(record, number)
  }

  @far[field.number - near_count].check(field)
  @far[field.number - near_count].set_number(record, number)
}

// Calls `change` with the columns of two different fields, for a loop that writes both.
pub inline fn Writes.edit_two<E>(
  edit self,
  a: Field,
  b: Field,
  change: fn(edit [u8], edit [u8]) fails E,
) fails E {
  claim (old self).records(a.number).suit(a) and (old self).records(b.number).suit(b)

  @home(a.number).check(a)
  var column = replace(edit @home(a.number), Column.empty())
  change(edit column.all(), edit @column(b)) catch problem {
    @home(a.number) = column
    fail problem
  }

  @home(a.number) = column
}

// What a thread has on loan. It's kept from job to job, so none has to allocate it. `held` goes by
// column.
pub type Loan { writes: Writes, held: List<Holding> }

spec fn Holding.records(self) -> Records {
  match self {
    :own(column) => column.value.records()
    :shared(column) => column.value.value.records()
    :away => Records {}
  }
}

// What's on loan in a field's column.
spec fn records_of(held: [Holding], column_of: [Size], field: Size) -> Records {
  if field >= column_of.size or column_of[field] >= held.size { return Records {} }
  held[column_of[field]].records()
}

pub fn Loan.new(field_count: Size, column_count: Size) -> Loan {
  Loan {
    writes: Writes {
      near: [Column.empty(); seat_count],
      far: List.filled(max(field_count - near_count, 0), Column.empty()),
    },
    held: List.filled(column_count, Holding.away),
  }
}

pub fn Loan.size(self) -> Size { @writes.size }

// Puts the fields that a step writes within its reach, or, if they're there already, puts them
// away.
pub fn Loan.exchange(edit self, written: [Size], column_of: [Size]) {
  claim @has_exchanged(written, column_of, old self)

  for at, field in written {
    invariant @has_exchanged(written[..at], column_of, old self)

    if edit @held[column_of[field]] is :own(column) {
      swap(edit column.value, edit @writes.home(field))
    } else {
      panic("a writer has its columns to itself")
    }
  }
}

spec fn Loan.has_exchanged(self, written: [Size], column_of: [Size], former: Loan) -> Bool {
  are_apart = every i in 0..written.size, j in 0..i {
    column_of.get(written[i]) != column_of.get(written[j])
  }

  every field: Size {
    (reached, was_reached) = (@writes.records(field), former.writes.records(field))
    held = records_of(@held, column_of, field)
    was_held = records_of(former.held, column_of, field)
    if written.has(field) {
      if are_apart { reached == was_held and held == was_reached }
    } else {
      reached == was_reached
        and (held == was_held
          or any other in written { column_of.get(other) == column_of.get(field) })
    }
  }
}

// Calls `work` with the columns that are within a step's reach.
pub inline fn Loan.use<T: Owned, E>(
  edit self,
  read_fields: [Size],
  column_of: [Size],
  work: fn(Reads, edit Writes) -> T fails E,
) -> T fails E {
  var reads = Reads { first: @writes.first, size: @writes.size, views: Views.new() }
  for at, field in read_fields {
    invariant reads.shows_just(read_fields[..at], @held, column_of)

    reads.views.show(field, @held[column_of[field]].column())
  }

  claim_here(proof_only(reads.shows_just(read_fields, @held, column_of)))
  work(reads, edit @writes)
}

// Whether each of these fields shows its own column, and no other field shows anything.
spec fn Reads.shows_just(self, shown: [Size], held: [Holding], column_of: [Size]) -> Bool {
  every field: Size {
    @records(field)
      == if shown.has(field) { records_of(held, column_of, field) } else { Records {} }
  }
}

// Makes a claim partway through a function.
inline fn claim_here(fact: ProofOnly<Bool>) {
  proved require fact
}

pub fn Loan.zero(edit self, field: Size, width: Size) {
  claim @writes.records(field).size == @writes.size and @writes.records(field).width == width
  claim every byte in @writes.records(field).bytes { byte == 0 }
  claim @writes.is_same_beside(field, old @writes)

  size = @writes.size
  @writes.home(field).zero(size, width)
}

// Keeps only the first records, for a batch that the feed didn't fill.
pub fn Loan.shorten(edit self, written: [Size], size: Size) {
  for field in written { @writes.home(field).shorten(size) }
  @writes.size = size
}

// The columns that a step borrows. It has those in `sole` to itself, which costs less than sharing.
pub data Needs { shared: List<Size> = [], sole: List<Size> = [] }

// The slots of one batch. A column is away while a step has it to itself.
pub type Page { pub first: Size = 0, pub size: Size = 0, columns: List<Holding> }

pub fn Page.new(widths: [Size], batch_size: Size) -> Page {
  Page { columns: widths.map(width => Holding.own(Box.of(Column.with_room(batch_size * width)))) }
}

pub inline fn Page.lend(edit self, needs: Needs, edit loan: Loan) {
  (loan.writes.first, loan.writes.size) = (@first, @size)
  for number in needs.shared { loan.held[number] = @columns[number].share() }

  for number in needs.sole {
    loan.held[number] = replace(edit @columns[number], :away)
    loan.held[number].unshare()
  }
}

// `into_owned` would copy a column that a reader still held, but the schedule rules that out.
fn Holding.unshare(edit self) {
  if self is not :shared(_) { return }
  if take replace(edit self, :away) is :shared(column) { self = :own(column.into_owned()) }
}

fn Holding.share(edit self) -> Holding {
  self = match take replace(edit self, :away) {
    :own(column) => :shared(Frozen.of(column))
    :shared(column) => :shared(column)
    :away => panic("another step has this column")
  }

  self
}

pub inline fn Page.take_back(edit self, needs: Needs, edit loan: Loan) {
  // The feed may have filled only part of the batch.
  if loan.size() < @size { @size = loan.size() }
  for number in needs.shared { loan.held[number] = :away }
  for number in needs.sole { swap(edit @columns[number], edit loan.held[number]) }
}
