// Gives each field a *column*, which holds that field for every record of a batch.
//
// Temporaries take turns in one column only where their stages already wait for each other, so
// sharing never stops two stages from running side by side.

part proofs/layout

import ./fields { Access, Declared, is_written_before, writes_come_first }
import ./order { Order, chains_join, has_to_wait, leads }

// `column_of` goes by field, and `widths` has the bytes that each column takes for a record.
pub data Layout { column_of: List<Size>, widths: List<Size> }

pub fn Layout.slot_size(self) -> Size { @widths.sum() }

pub spec fn Layout.are_columns_of(self, columns: [Size], fields: [Size]) -> Bool {
  columns.size == fields.size
    and every at in 0..fields.size { @column_of.get(fields[at]) == columns[at] }
}

// Whether `placed` has a step's columns where `access` has its fields, and the same waits.
pub spec fn Layout.places(self, access: Access, placed: Access) -> Bool {
  @are_columns_of(placed.reads, access.reads)
    and @are_columns_of(placed.writes, access.writes)
    and placed.after == access.after
}

pub spec fn Layout.places_all(self, steps: [Access], placed: [Access]) -> Bool {
  placed.size == steps.size and every step, access in steps { @places(access, placed[step]) }
}

// Returns the columns that a step uses, given its fields.
pub fn Layout.columns(self, access: Access) -> Access {
  claim @places(access, result)

  Access {
    reads: access.reads.map(field => @column_of[field]),
    writes: access.writes.map(field => @column_of[field]),
    after: access.after,
  }
}

// The steps that use a field, in order. The first of them writes it.
type Life { users: List<Size>, is_temporary: Bool } where users.size >= 1
  claim every user in @users { @users[0] <= user }

spec fn Life.is_of(self, steps: [Access], field: Size) -> Bool {
  is_first_writer(steps, @users[0], field) and every step, access in steps {
    if touches(access, field) { @users.has(step) }
  }
}

spec fn Life.precedes(self, next: Life, order: Order) -> Bool {
  @is_temporary and next.is_temporary and every user in @users { order.has(user, next.users[0]) }
}

// A column's width, and the latest field to be given it.
type Tenancy { width: Size, tenant: Size }

pub spec fn touches(access: Access, field: Size) -> Bool {
  access.reads.has(field) or access.writes.has(field)
}

// Whether every step that uses field `b` has to wait for every step that uses `a`.
pub spec fn ends_before(steps: [Access], a: Size, b: Size) -> Bool {
  every i in 0..steps.size, j in 0..steps.size {
    if touches(steps[i], a) and touches(steps[j], b) { leads(steps, i, j) }
  }
}

// Only temporaries share a column, and only if one is finished with before the other is used.
pub spec fn Layout.shares_safely(self, fields: [Declared], steps: [Access]) -> Bool {
  @column_of.size == fields.size and every a in 0..fields.size, b in 0..fields.size {
    if a != b and @column_of[a] == @column_of[b] {
      fields[a].kind == :temporary and (ends_before(steps, a, b) or ends_before(steps, b, a))
    }
  }
}

spec fn is_first_writer(steps: [Access], step: Size, field: Size) -> Bool {
  step < steps.size
    and steps[step].writes.has(field)
    and every earlier in 0..step { not touches(steps[earlier], field) }
}

// Whether this has, for each field, the step that writes it before any other uses it.
pub spec fn are_first_writers(writers: [Size], steps: [Access]) -> Bool {
  every field, step in writers { is_first_writer(steps, step, field) }
}

// Returns each field's first writer, which wipes it. So a field starts as zeros, whatever was in
// its column, and nothing that's stored in it is lost.
pub fn first_writers(field_count: Size, steps: [Access]) -> List<Size> {
  proved require writes_come_first(steps)
  claim result.size == field_count and are_first_writers(result, steps)

  var writers = List<Size?>.filled(field_count, none)
  for step, access in steps {
    invariant every field, writer in writers { is_first_so_far(writer, steps, step, field) }

    for at, written in access.writes {
      invariant every field in access.writes[..at] {
        field < writers.size and writers[field] is not none
      }

      if writers[written] is none { writers[written] = step }
    }
  }

  writers.map(writer => writer else panic("every field is written"))
}

// Whether this is a field's first writer, or else none of the first `count` steps writes it.
spec fn is_first_so_far(writer: Size?, steps: [Access], count: Int, field: Size) -> Bool {
  if writer is some(step) {
    is_first_writer(steps, step, field)
  } else {
    not is_written_before(steps, count, field)
  }
}

pub spec fn Layout.has_room_for(self, fields: [Declared]) -> Bool {
  @column_of.size == fields.size and every number, field in fields {
    @column_of[number] < @widths.size and @widths[@column_of[number]] >= field.width
  }
}

pub fn Layout.new(fields: [Declared], steps: [Access], order: Order) -> Layout {
  proved require order.is_of(steps), writes_come_first(steps)
  claim result.shares_safely(fields, steps) and result.has_room_for(fields)

  lives = List.filled_by(fields.size, field => life_of(fields, steps, field))
  var by_birth = List.filled_by(fields.size, field => Size(field))
  by_birth.sort_by(field => (lives[field].users[0], -fields[field].width))

  var column_of = List<Size>.filled(fields.size, 0), columns = List<Tenancy>()
  for at, field in by_birth {
    invariant every placed in by_birth[..at] {
      placed < fields.size
        and column_of[placed] < columns.size
        and columns[column_of[placed]].width >= fields[placed].width
        and (columns[column_of[placed]].tenant == placed
          or lives[placed].precedes(lives[columns[column_of[placed]].tenant], order))
    }

    invariant every a in by_birth[..at], b in by_birth[..at] {
      if a != b and column_of[a] == column_of[b] {
        lives[a].precedes(lives[b], order) or lives[b].precedes(lives[a], order)
      }
    }

    width = fields[field].width
    if best_vacancy(columns, lives, field, width, order) is some(column) {
      proof tenants_take_turns(lives, lives[columns[column].tenant], lives[field], order, steps)
      column_of[field] = column
      columns[column] = Tenancy { width: max(width, columns[column].width), tenant: field }
    } else {
      column_of[field] = columns.size
      columns.push(Tenancy { width, tenant: field })
    }
  }

  prove every a in 0..fields.size, b in 0..fields.size {
    if lives[a].precedes(lives[b], order) { ends_before(steps, a, b) }
  } by {
    // `precedes` only speaks of the first step that uses b, and this extends it to the rest.
    all_users_wait(lives, a, b, order, steps)
  }

  Layout { column_of, widths: columns.map(column => column.width) }
}

fn life_of(fields: [Declared], steps: [Access], field: Size) -> Life {
  proved require writes_come_first(steps)
  claim result.is_temporary == (fields[field].kind == :temporary)
  claim result.is_of(steps, field)

  var users = List<Size>()
  for step, access in steps {
    if access.uses(field) { users.push(step) }
  }

  Life { users, is_temporary: fields[field].kind == :temporary }
}

// Of the columns that a field may take over, returns the narrowest that holds it, or else the
// widest.
fn best_vacancy(
  columns: [Tenancy],
  lives: [Life],
  field: Size,
  width: Size,
  order: Order,
) -> Size? {
  claim if result is some(number) {
    number < columns.size and lives[columns[number].tenant].precedes(lives[field], order)
  }

  var vacant = List<Size>()
  for number, column in columns {
    if may_follow(lives[column.tenant], lives[field], order) { vacant.push(number) }
  }

  vacant.min_by(number => (max(width - columns[number].width, 0), columns[number].width))
}

fn may_follow(tenant: Life, next: Life, order: Order) -> Bool {
  claim if result { tenant.precedes(next, order) }

  tenant.is_temporary
    and next.is_temporary
    and tenant.users.all(user => order.is_before(user, next.users[0]))
}
