// Gives each field a *column*, which holds that field for every record of a batch.
//
// Temporaries take turns in one column only where their stages already wait for each other, so
// sharing never stops two stages from running side by side.

part proofs/layout

import ./fields { Access, Declared, writes_come_first }
import ./order { Order, chains_join, has_to_wait, leads }

// `widths` has the bytes that each column takes for a record. The other lists go by field.
pub data Layout { column_of: List<Size>, first_writer: List<Size>, widths: List<Size> }

pub fn Layout.slot_size(self) -> Size { @widths.sum() }

// Takes another layout's columns for the same fields, if those need fewer bytes.
pub fn Layout.shrink_to(edit self, other: Layout) {
  if other.slot_size() < @slot_size() { (@column_of, @widths) = (other.column_of, other.widths) }
}

pub spec fn Layout.are_columns_of(self, columns: [Size], fields: [Size]) -> Bool {
  columns.size == fields.size
    and every at in 0..fields.size { @column_of.get(fields[at]) == columns[at] }
}

// Whether `placed` has a step's columns where `access` has its fields, and the same waits.
pub spec fn Layout.places(self, access: Access, placed: Access) -> Bool {
  @are_columns_of(placed.reads, access.reads)
    and @are_columns_of(placed.writes, access.writes)
    and placed.after == access.after
}

pub spec fn Layout.places_all(self, steps: [Access], placed: [Access]) -> Bool {
  placed.size == steps.size and every step, access in steps { @places(access, placed[step]) }
}

// Returns the columns that a step uses, given its fields.
pub fn Layout.columns(self, access: Access) -> Access {
  claim @places(access, result)

  Access {
    reads: access.reads.map(field => @column_of[field]),
    writes: access.writes.map(field => @column_of[field]),
    after: access.after,
  }
}

// The steps that use a field, in order. The first of them writes it.
type Life { users: List<Size>, is_temporary: Bool } where users.size >= 1
  claim every user in @users { @users[0] <= user }

spec fn Life.is_of(self, steps: [Access], field: Size) -> Bool {
  is_first_writer(steps, @users[0], field) and every step, access in steps {
    if touches(access, field) { @users.has(step) }
  }
}

spec fn Life.precedes(self, next: Life, order: Order) -> Bool {
  @is_temporary and next.is_temporary and every user in @users { order.has(user, next.users[0]) }
}

// A column, and the latest field to be given it.
type Column { width: Size, tenant: Size }

pub spec fn touches(access: Access, field: Size) -> Bool {
  access.reads.has(field) or access.writes.has(field)
}

// Whether every step that uses field `b` has to wait for every step that uses `a`.
pub spec fn ends_before(steps: [Access], a: Size, b: Size) -> Bool {
  every i in 0..steps.size, j in 0..steps.size {
    if touches(steps[i], a) and touches(steps[j], b) { leads(steps, i, j) }
  }
}

// Only temporaries share a column, and only if one is finished with before the other is used.
pub spec fn Layout.shares_safely(self, fields: [Declared], steps: [Access]) -> Bool {
  @column_of.size == fields.size and every a in 0..fields.size, b in 0..fields.size {
    if a != b and @column_of[a] == @column_of[b] {
      fields[a].kind == :temporary and (ends_before(steps, a, b) or ends_before(steps, b, a))
    }
  }
}

spec fn is_first_writer(steps: [Access], step: Size, field: Size) -> Bool {
  step < steps.size
    and steps[step].writes.has(field)
    and every earlier in 0..step { not touches(steps[earlier], field) }
}

// Each field has room in its column. It's wiped by its first writer, so it starts as zeros and
// nothing that's stored in it is lost.
pub spec fn Layout.serves(self, fields: [Declared], steps: [Access]) -> Bool {
  @column_of.size == fields.size
    and @first_writer.size == fields.size
    and every number, field in fields {
      @column_of[number] < @widths.size
        and @widths[@column_of[number]] >= field.width
        and is_first_writer(steps, @first_writer[number], number)
    }
}

pub fn Layout.new(fields: [Declared], steps: [Access], order: Order) -> Layout {
  proved require order.is_of(steps), writes_come_first(steps)
  claim result.shares_safely(fields, steps) and result.serves(fields, steps)

  lives = List.filled_by(fields.size, field => life_of(fields, steps, field))
  var by_birth = List.filled_by(fields.size, field => Size(field))
  by_birth.sort_by(field => (lives[field].users[0], -fields[field].width))

  var column_of = List<Size>.filled(fields.size, 0), columns = List<Column>()
  for at, field in by_birth {
    invariant every placed in by_birth[..at] {
      placed < fields.size
        and column_of[placed] < columns.size
        and columns[column_of[placed]].width >= fields[placed].width
        and (columns[column_of[placed]].tenant == placed
          or lives[placed].precedes(lives[columns[column_of[placed]].tenant], order))
    }

    invariant every a in by_birth[..at], b in by_birth[..at] {
      if a != b and column_of[a] == column_of[b] {
        lives[a].precedes(lives[b], order) or lives[b].precedes(lives[a], order)
      }
    }

    width = fields[field].width
    if best_vacancy(columns, lives, field, width, order) is some(column) {
      proof tenants_take_turns(lives, lives[columns[column].tenant], lives[field], order, steps)
      column_of[field] = column
      columns[column] = Column { width: max(width, columns[column].width), tenant: field }
    } else {
      column_of[field] = columns.size
      columns.push(Column { width, tenant: field })
    }
  }

  prove every a in 0..fields.size, b in 0..fields.size {
    if lives[a].precedes(lives[b], order) { ends_before(steps, a, b) }
  } by {
    all_users_wait(lives, a, b, order, steps)
  }

  Layout {
    column_of,
    first_writer: lives.map(life => life.users[0]),
    widths: columns.map(column => column.width),
  }
}

fn life_of(fields: [Declared], steps: [Access], field: Size) -> Life {
  proved require writes_come_first(steps)
  claim result.is_temporary == (fields[field].kind == :temporary)
  claim result.is_of(steps, field)

  var users = List<Size>()
  for step, access in steps {
    if access.uses(field) { users.push(step) }
  }

  Life { users, is_temporary: fields[field].kind == :temporary }
}

// Of the columns that a field may take over, returns the narrowest that holds it, or else the
// widest.
fn best_vacancy(columns: [Column], lives: [Life], field: Size, width: Size, order: Order) -> Size? {
  claim if result is some(number) {
    number < columns.size and lives[columns[number].tenant].precedes(lives[field], order)
  }

  var vacant = List<Size>()
  for number, column in columns {
    if may_follow(lives[column.tenant], lives[field], order) { vacant.push(number) }
  }

  vacant.min_by(number => (max(width - columns[number].width, 0), columns[number].width))
}

fn may_follow(tenant: Life, next: Life, order: Order) -> Bool {
  claim if result { tenant.precedes(next, order) }

  tenant.is_temporary
    and next.is_temporary
    and tenant.users.all(user => order.is_before(user, next.users[0]))
}
