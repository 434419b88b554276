// Fields, and which of them the feed, each stage and the drain read and write.
import ./numbering { drain_among, feed, row_count, stage_row }

pub type Width = Size where it >= 1

// A graph's first fields are *near*: a stage finds them in a fixed array, with no test of the
// index. All the others have the array's last seat, which stays empty.
pub const near_count = 31
pub const seat_count = near_count + 1
type Seat = Size where it < seat_count

// A field's *key* is its seat, plus one of these for its width. So a loop over numbers needs only
// one value for each field, and not two, which would crowd the processor's registers.
pub const fours_key = seat_count
pub const twos_key = 2 * seat_count
pub const others_key = 3 * seat_count

table first_key(width: Int) -> Size {
  8    => 0
  4    => fours_key
  2    => twos_key
  else => others_key
}

// Names one field of every record. Use it only with the graph that it came from.
pub type Field {
  internal readonly number: Size,
  internal readonly seat: Seat,
  internal readonly key: Size,
  pub readonly width: Width,
}
  claim @seat == min(@number, near_count) and @key == first_key(@width) + @seat

// The feed writes the inputs, and the drain reads everything but the temporaries.
pub type Kind = input | output | temporary

pub data Declared { name: Text, kind: Kind, width: Width }

pub fn add(edit fields: List<Declared>, name: Str, kind: Kind, width: Width) -> Field {
  claim fields == old fields + [Declared { name, kind, width }]
  claim result.number == old fields.size and result.width == width

  number = fields.size
  fields.push(Declared { name, kind, width })
  seat = min(number, near_count)
  Field { number, seat, key: first_key(width) + seat, width }
}

// The fields that a row or a step uses, by number. It may also read what it writes. `after` has the
// rows or steps that it was told to wait for.
pub data Access { reads: List<Size>, writes: List<Size>, after: List<Size> = [] }

pub fn Access.uses(self, number: Int) -> Bool {
  @reads.any(read => read == number) or @writes.any(written => written == number)
}

// What a report calls its first row and its last.
pub const feed_name = "(feed)"
pub const drain_name = "(drain)"

pub data Stage { name: Text, lanes: Size, reads: List<Field>, writes: List<Field> }

// Why a graph can't be run.
pub type Problem =
  | duplicate_stage(stage: Text)
  | foreign_field(stage: Text)
  | read_before_write(stage: Text, field: Text)
  | never_written(field: Text)
  | no_lanes(stage: Text)
  | unknown_stage(stage: Text)
  | circular_wait(stage: Text, waits_for: Text)

Problem is Shown {
  fn text(self) -> Text {
    match self {
      :duplicate_stage(stage) => "two stages are named {stage}"
      :foreign_field(stage) => "stage {stage} lists a field of another graph"
      :read_before_write(stage, field) => "stage {stage} reads {field} before anything writes it"
      :never_written(field) => "no stage writes {field}"
      :no_lanes(stage) => "stage {stage} has no lanes"
      :unknown_stage(stage) => "a wait names {stage}, which isn't a declared stage"
      :circular_wait(stage, other) => "stage {stage} would wait for itself by waiting for {other}"
    }
  }
}

// Whether the feed or one of these stages writes a field.
spec fn is_filled(fields: [Declared], stages: [Stage], number: Int) -> Bool {
  0 <= number < fields.size
    and (fields[number].kind == :input or any stage in stages { lists(stage.writes, number) })
}

pub spec fn lists(fields: [Field], number: Int) -> Bool {
  any field in fields { field.number == number }
}

spec fn may_come_next(fields: [Declared], earlier: [Stage], stage: Stage) -> Bool {
  stage.name != feed_name
    and stage.name != drain_name
    and (every other in earlier { other.name != stage.name })
    and stage.lanes >= 1
    and (every field in stage.writes { is_declared(fields, field) })
    and every field in stage.reads {
      is_declared(fields, field) and is_filled(fields, earlier, field.number)
    }
}

// The rows have different names. The stages have lanes, list only declared fields, and read none
// before it's written. Every field gets written.
pub spec fn is_sound(fields: [Declared], stages: [Stage]) -> Bool {
  (every position, stage in stages { may_come_next(fields, stages[..position], stage) })
    and every number in 0..fields.size { is_filled(fields, stages, number) }
}

// Fails with the first problem in the stages' order, if there is one.
pub fn check(fields: [Declared], stages: [Stage]) fails Problem {
  claim succeeds == is_sound(fields, stages)

  var names = Set<Text>(), is_written = fields.map(field => field.kind == :input)
  for position, stage in stages {
    invariant every name: Text {
      names.has(name) == any other in stages[..position] { other.name == name }
    }

    invariant every number in 0..fields.size {
      is_written[number] == is_filled(fields, stages[..position], number)
    }

    // A report couldn't say which of the two is the slowest.
    if names.has(stage.name) or stage.name == feed_name or stage.name == drain_name {
      fail :duplicate_stage(stage.name)
    }

    names.add(stage.name)
    if stage.lanes == 0 { fail :no_lanes(stage.name) }

    for field in stage.reads {
      if not is_declared(fields, field) { fail :foreign_field(stage.name) }
      if not is_written[field.number] {
        fail :read_before_write(stage.name, fields[field.number].name)
      }
    }

    for at, field in stage.writes {
      invariant every number in 0..fields.size {
        is_written[number]
          == (is_filled(fields, stages[..position], number) or lists(stage.writes[..at], number))
      }

      if not is_declared(fields, field) { fail :foreign_field(stage.name) }
      is_written[field.number] = true
    }
  }

  if is_written.find(false) is some(number) { fail :never_written(fields[number].name) }
}

pub fn is_declared(fields: [Declared], field: Field) -> Bool {
  field.number < fields.size and fields[field.number].width == field.width
}

pub inline fn refuse_foreign() -> never { panic("this field belongs to another graph") }

pub spec fn has_no_repeats(numbers: [Size]) -> Bool {
  every i in 0..numbers.size, j in 0..i { numbers[i] != numbers[j] }
}

// A field that's in both of a stage's lists counts as written.
spec fn Access.is_of(self, stage: Stage) -> Bool {
  every number: Size {
    @writes.has(number) == lists(stage.writes, number)
      and @reads.has(number) == (lists(stage.reads, number) and not lists(stage.writes, number))
  }
}

// Whether these are the feed, which writes just the inputs, then the stages, and then the drain,
// which reads all but the temporaries.
pub spec fn are_rows_of(all: [Access], fields: [Declared], stages: [Stage]) -> Bool {
  all.size == row_count(stages.size)
    and all[feed].reads.is_empty()
    and all[drain_among(all.size)].writes.is_empty()
    and (every position, stage in stages { all[stage_row(position)].is_of(stage) })
    and every number: Size {
      all[feed].writes.has(number) == (number < fields.size and fields[number].kind == :input)
        and all[drain_among(all.size)].reads.has(number)
          == (number < fields.size and fields[number].kind != :temporary)
    }
}

// Whether a step reads only what an earlier one has written.
pub spec fn writes_come_first(all: [Access]) -> Bool {
  every step, access in all {
    every field in access.reads { is_written_before(all, step, field) }
  }
}

pub spec fn is_written_before(all: [Access], step: Int, field: Size) -> Bool {
  any earlier, access in all { earlier < step and access.writes.has(field) }
}

pub proof fn sound_rows_write_first(all: [Access], fields: [Declared], stages: [Stage]) {
  require is_sound(fields, stages), are_rows_of(all, fields, stages)
  claim writes_come_first(all)

  prove every position in 0..=stages.size, field in 0..fields.size {
    if is_filled(fields, stages[..position], field) {
      is_written_before(all, stage_row(position), field)
    }
  }
}

// Returns the fields that each row uses. No row has a field twice.
pub fn rows(fields: [Declared], stages: [Stage]) -> List<Access> {
  claim are_rows_of(result, fields, stages)
  claim every access in result { has_no_repeats(access.writes) and access.after.is_empty() }

  var fed = List<Size>(), drained = List<Size>()
  for number, field in fields {
    if field.kind == :input { fed.push(number) }
    if field.kind != :temporary { drained.push(number) }
  }

  var all: List<Access> = [Access { reads: [], writes: fed }]
  for stage in stages { all.push(stage.access()) }
  all.push(Access { reads: drained, writes: [] })
  all
}

fn Stage.access(self) -> Access {
  claim result.is_of(self) and has_no_repeats(result.writes)

  var access = Access { reads: [], writes: [] }
  for field in @writes { access.writes.push_unique(field.number) }
  for field in @reads {
    if not access.uses(field.number) { access.reads.push(field.number) }
  }

  access
}
