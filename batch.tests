import sim
import tasks

const write_both = Access { reads: [], writes: [0, 1] }
const read_first = Access { reads: [0], writes: [] }
const own_columns: List<Size> = [0, 1]

// Two fields of one width, and a page of three records that has lent both to a writer.
data Fixture { a: Field, b: Field, page: Page, loan: Loan }

fn fixture(width: fields.Width, size: Size = 3) -> Fixture {
  var declared = List<fields.Declared>(), page = Page.new([width, width], size), loan = Loan.new(2)
  a = fields.add(edit declared, "a", :input, width)
  b = fields.add(edit declared, "b", :input, width)
  page.size = size
  page.lend(write_both, edit loan)
  loan.exchange(write_both, own_columns)
  for field in own_columns { loan.zero(field, width) }
  Fixture { a, b, page, loan }
}

fn Fixture.hand_over(edit self, from: Access, to: Access) {
  @loan.exchange(from, own_columns)
  @page.take_back(from, edit @loan)
  @page.lend(to, edit @loan)
  @loan.exchange(to, own_columns)
}

fn Fixture.hand_to_reader(edit self) { @hand_over(write_both, read_first) }

test "a number of any width reads back, and leaves its neighbors alone" {
  width = each(1..=8)
  number = u64(0xf8f7_f6f5_f4f3_f2f1) >> (64 - 8 * width)
  var it = fixture(width)
  it.loan.writes.set_number(it.a, 1, number)
  expect it.loan.writes.number(it.a, 1) == number
  it.hand_to_reader()
  expect [0, 1, 2].map(record => it.loan.reads.number(it.a, record)) == [0, number, 0]
  expect it.loan.reads.bytes(it.a, 1) == number.le_bytes()[..width]
}

test "a column has each record's bytes in turn" {
  var it = fixture(2)
  it.loan.writes.edit_two(it.b, it.a, (edit b, edit a) => {
    a.copy_from("aabbcc")
    b.fill('-')
  })

  it.loan.writes.bytes(it.a, 1).copy_from("xy")
  it.loan.writes.column(it.a)[5] = '!'
  expect it.loan.writes.column(it.b) == "------".bytes
  it.loan.shorten(1, 1)
  expect it.loan.writes.column(it.b) == "--".bytes
  it.hand_to_reader()
  expect it.loan.reads.column(it.a) == "aaxyc!".bytes
}

test "lending a page copies none of it" {
  var it = fixture(8, size: 100_000)
  allocated = sim.bytes_allocated(() => {
    it.hand_to_reader()
    it.hand_over(read_first, write_both)
    it.loan.zero(0, 8)
  })

  expect allocated < 1000
}

type Misuse = read_written | write_read | read_undeclared | past_the_end | too_large(Int) | too_wide

fn commit(misuse: Misuse) -> u64 {
  var it = fixture(if misuse is :too_large(width) { fields.Width(width) } else { 9 })
  if misuse is :write_read | :read_undeclared { it.hand_to_reader() }
  match misuse {
    :read_written => return it.loan.reads.column(it.a)[0]
    :write_read => it.loan.writes.column(it.a)[0] = 1
    :read_undeclared => return it.loan.reads.column(it.b)[0]
    :past_the_end => return it.loan.writes.bytes(it.a, 3)[0]
    :too_large(width) => it.loan.writes.set_number(it.a, 0, u64(1) << (8 * width))
    :too_wide => return it.loan.writes.number(it.a, 0)
  }

  0
}

test "a stage panics rather than touch bytes that aren't its own, or lose part of a number" {
  misuse: Misuse = each(
    :read_written,
    :write_read,
    :read_undeclared,
    :past_the_end,
    :too_large(each(1..8)),
    :too_wide,
  )

  sim.allow_panics(1)
  expect tasks.isolated(() => commit(misuse)) fails tasks.StopReport { .. }
}
