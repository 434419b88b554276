import sim
import tasks
import ./fields { Access }

// Two fields of one width, and a page of three records that has lent both to a writer.
data Fixture {
  a: Field,
  b: Field,
  column_of: List<Size>,
  page: Page,
  loan: Loan,
  access: Access = Access { reads: [], writes: [] },
  shares_reads: Bool = true,
}

// Both fields are near, or one is, or neither.
fn each_position() -> Size { each(0, near_count - 1, near_count) }

fn fixture(position: Size, width: fields.Width, size: Size = 3) -> Fixture {
  var declared = List<fields.Declared>()
  all = List.filled_by(position + 2, _ => fields.add(edit declared, "field", :input, width))
  var it = Fixture {
    a: all[position],
    b: all[position + 1],
    column_of: all.map(field => field.number),
    page: Page.new(all.map(_ => Size(width)), size),
    loan: Loan.new(all.size, all.size),
  }

  it.page.size = size
  it.begin(it.write_both())
  for field in [it.a, it.b] { it.loan.zero(field.number, width) }
  it
}

fn Fixture.write_both(self) -> Access { Access { reads: [], writes: [@a.number, @b.number] } }

fn Fixture.read_first(self) -> Access { Access { reads: [@a.number], writes: [] } }

fn Fixture.needs(self) -> Needs {
  if @shares_reads { return Needs { shared: @access.reads, sole: @access.writes } }
  Needs { sole: @access.reads + @access.writes }
}

fn Fixture.begin(edit self, access: Access) {
  @access = access
  @page.lend(@needs(), edit @loan)
  @loan.exchange(access.writes, @column_of)
}

fn Fixture.hand_over(edit self, to: Access) {
  @loan.exchange(@access.writes, @column_of)
  @page.take_back(@needs(), edit @loan)
  @begin(to)
}

fn Fixture.hand_to_reader(edit self) { @hand_over(@read_first()) }

fn Fixture.look<T: Owned>(edit self, at: fn(Reads) -> T) -> T {
  @loan.use(@access.reads, @column_of, (reads, edit _) => at(reads))
}

test "a number of any width reads back, and leaves its neighbors alone" {
  width = each(1..=8)
  number = u64(0xf8f7_f6f5_f4f3_f2f1) >> (64 - 8 * width)
  var it = fixture(each_position(), width)
  a = it.a
  it.loan.writes.set_number(a, 1, number)
  expect it.loan.writes.number(a, 1) == number
  it.hand_to_reader()
  expect it.look(reads => [0, 1, 2].map(record => reads.number(a, record))) == [0, number, 0]
  expect it.look(reads => copy reads.bytes(a, 1)) == number.le_bytes()[..width]
}

test "a column has each record's bytes in turn" {
  var it = fixture(each_position(), 2)
  (first, second) = (it.a, it.b)
  it.loan.writes.edit_two(second, first, (edit b, edit a) => {
    a.copy_from("aabbcc")
    b.fill('-')
  })

  it.loan.writes.bytes(first, 1).copy_from("xy")
  it.loan.writes.column(first)[5] = '!'
  expect it.loan.writes.column(second) == "------".bytes
  it.loan.shorten([second.number], 1)
  expect it.loan.writes.column(second) == "--".bytes
  it.hand_to_reader()
  expect it.look(reads => copy reads.column(first)) == "aaxyc!".bytes
}

test "a reader can't reach outside its batch" {
  (position, width, record) = (each_position(), each(1..=8), each(-1, 3))
  wants_bytes = each(false, true)
  sim.allow_panics(1)
  expect tasks.isolated(() => {
    var it = fixture(position, width)
    a = it.a
    it.hand_to_reader()
    it.look(reads => if wants_bytes {
      _ = reads.bytes(a, record)
    } else {
      _ = reads.number(a, record)
    })
  }) fails tasks.StopReport { .. }
}

data Broken {}

test "two columns keep their changes if the loop over them fails" {
  var it = fixture(each_position(), 1)
  expect it.loan.writes.edit_two(it.a, it.b, (edit a, edit b) => {
    (a[0], b[0]) = (1, 2)
    fail Broken {}
  }) fails Broken {}

  expect it.loan.writes.number(it.a, 0) == 1 and it.loan.writes.number(it.b, 0) == 2
}

test "lending a page copies none of it" {
  var it = fixture(0, 8, size: 100_000)
  it.shares_reads = each(false, true)
  allocated = sim.bytes_allocated(() => {
    it.hand_to_reader()
    it.hand_over(it.write_both())
    it.loan.zero(0, 8)
  })

  expect allocated < 1000
}

type Misuse =
  | read_written
  | write_read
  | read_undeclared
  | past_the_end
  | too_large(Int)
  | too_wide
  | same_twice

fn commit(misuse: Misuse, position: Size, shares_reads: Bool) -> u64 {
  var it = fixture(position, if misuse is :too_large(width) { fields.Width(width) } else { 9 })
  it.shares_reads = shares_reads
  (a, b) = (it.a, it.b)
  if misuse is :write_read | :read_undeclared { it.hand_to_reader() }
  match misuse {
    :read_written => return it.look(reads => reads.column(a)[0])
    :write_read => it.loan.writes.column(a)[0] = 1
    :read_undeclared => return it.look(reads => reads.column(b)[0])
    :past_the_end => return it.loan.writes.bytes(a, 3)[0]
    :too_large(width) => it.loan.writes.set_number(a, 0, u64(1) << (8 * width))
    :too_wide => return it.loan.writes.number(a, 0)
    :same_twice => it.loan.writes.edit_two(a, a, (edit _, edit _) => {})
  }

  0
}

test "a stage panics rather than touch bytes that aren't its own, or lose part of a number" {
  misuse: Misuse = each(
    :read_written,
    :write_read,
    :read_undeclared,
    :past_the_end,
    :too_large(each(1..8)),
    :too_wide,
    :same_twice,
  )

  (position, shares_reads) = (each_position(), each(false, true))
  sim.allow_panics(1)
  expect tasks.isolated(() => commit(misuse, position, shares_reads)) fails tasks.StopReport { .. }
}
