// What a stage stores is what's read back, whatever the field's width and position.

part of batch

// Storing a number changes what's read from that field of that record, and from nowhere else.
pub fn only_the_stored_number_changes(
  edit writes: Writes,
  field: Field,
  record: Int,
  number: u64,
  other_field: Field,
  other_record: Int,
) -> Bool {
  claim result

  before = writes.number(other_field, other_record)
  writes.set_number(field, record, number)
  is_stored = other_field.number == field.number and other_record == record
  writes.number(other_field, other_record) == if is_stored { number } else { before }
}

// A stage that's shown a column reads the numbers that its writer left.
pub proof fn readers_agree_with_writers(reads: Reads, writes: Writes, field: Field, record: Int) {
  require reads.records(field.number) == writes.records(field.number)
  claim if reads.number(field, record) returns seen and writes.number(field, record) returns left {
    seen == left
  }
}

// The bytes that are lent for one record are that record's, and no others.
pub fn only_the_lent_bytes_change(edit writes: Writes, field: Field, record: Int, bytes: [u8]) {
  claim writes.records(field.number).suit(field)
  claim writes.records(field.number).at(record) == bytes
  claim writes.is_same_but_for(field.number, record, old writes)

  writes.bytes(field, record).copy_from(bytes)
}

// Likewise for a whole column.
pub fn only_the_lent_column_changes(edit writes: Writes, field: Field, bytes: [u8]) {
  claim writes.records(field.number).suit(field)
  claim writes.records(field.number).bytes == bytes
  claim writes.is_same_beside(field.number, old writes)

  writes.column(field).copy_from(bytes)
}
