// Gives each field a *column*, which holds that field for every record of a batch.
//
// Temporaries take turns in one column only where their stages already wait for each other, so
// sharing never stops two stages from running side by side.
import ./fields { Access, Declared }
import ./order { Order }

// `widths` has the bytes that each column takes for a record. The other lists go by field.
pub data Layout { column_of: List<Size>, first_writer: List<Size>, widths: List<Size> }

// Returns the columns that a step uses, given its fields.
pub fn Layout.columns(self, access: Access) -> Access {
  claim every field in access.reads { result.reads.has(@column_of[field]) }
  claim every field in access.writes { result.writes.has(@column_of[field]) }

  Access {
    reads: access.reads.map(field => @column_of[field]),
    writes: access.writes.map(field => @column_of[field]),
  }
}

// The steps that use a field, in order. The first of them writes it.
type Life { users: List<Size>, is_temporary: Bool } where users.size >= 1
  claim every user in @users { @users[0] <= user }

spec fn Life.precedes(self, next: Life) -> Bool {
  @is_temporary and next.is_temporary and every user in @users { user < next.users[0] }
}

// A column, and the latest field to be given it.
type Column { width: Size, tenant: Size }

spec fn touches(access: Access, field: Size) -> Bool {
  access.reads.has(field) or access.writes.has(field)
}

// Whether every step that uses field `a` comes before every step that uses `b`.
spec fn ends_before(steps: [Access], a: Size, b: Size) -> Bool {
  every i in 0..steps.size, j in 0..steps.size {
    if touches(steps[i], a) and touches(steps[j], b) { i < j }
  }
}

pub fn Layout.new(fields: [Declared], steps: [Access], order: Order) -> Layout {
  claim result.column_of.size == fields.size
  claim every number, field in fields {
    result.column_of[number] < result.widths.size
      and result.widths[result.column_of[number]] >= field.width
  }

  claim every a in 0..fields.size, b in 0..fields.size {
    if a != b and result.column_of[a] == result.column_of[b] {
      fields[a].kind == :temporary and (ends_before(steps, a, b) or ends_before(steps, b, a))
    }
  }

  lives = List.filled_by(fields.size, field => life_of(fields, steps, field))
  var by_birth = List.filled_by(fields.size, field => Size(field))
  prove every field in 0..fields.size { by_birth[field] == field and by_birth.has(field) }
  by_birth.sort_by(field => (lives[field].users[0], -fields[field].width))
  prove every field in 0..fields.size { by_birth.has(field) }

  var column_of = List<Size>.filled(fields.size, 0), columns = List<Column>()
  for at, field in by_birth {
    invariant column_of.size == fields.size
    invariant every column in columns { column.tenant < fields.size }
    invariant every placed in by_birth[..at] {
      placed < fields.size
        and column_of[placed] < columns.size
        and columns[column_of[placed]].width >= fields[placed].width
        and (columns[column_of[placed]].tenant == placed
          or lives[placed].precedes(lives[columns[column_of[placed]].tenant]))
    }

    invariant every a in by_birth[..at], b in by_birth[..at] {
      if a != b and column_of[a] == column_of[b] {
        lives[a].precedes(lives[b]) or lives[b].precedes(lives[a])
      }
    }

    width = fields[field].width
    if best_vacancy(columns, lives, field, width, order) is some(column) {
      column_of[field] = column
      columns[column] = Column { width: max(width, columns[column].width), tenant: field }
    } else {
      column_of[field] = columns.size
      columns.push(Column { width, tenant: field })
    }
  }

  Layout {
    column_of,
    first_writer: lives.map(life => life.users[0]),
    widths: columns.map(column => column.width),
  }
}

fn life_of(fields: [Declared], steps: [Access], field: Size) -> Life {
  claim result.is_temporary == (fields[field].kind == :temporary)
  claim every step, access in steps {
    if touches(access, field) { result.users.has(step) }
  }

  var users = List<Size>()
  for step, access in steps {
    if access.uses(field) { users.push(step) }
  }

  Life { users, is_temporary: fields[field].kind == :temporary }
}

// Of the columns that a field may take over, returns the narrowest that holds it, or else the
// widest.
fn best_vacancy(columns: [Column], lives: [Life], field: Size, width: Size, order: Order) -> Size? {
  claim if result is some(number) {
    number < columns.size and lives[columns[number].tenant].precedes(lives[field])
  }

  var vacant = List<Size>()
  for number, column in columns {
    if may_follow(lives[column.tenant], lives[field], order) { vacant.push(number) }
  }

  vacant.min_by(number => (max(width - columns[number].width, 0), columns[number].width))
}

fn may_follow(tenant: Life, next: Life, order: Order) -> Bool {
  claim if result { tenant.precedes(next) }

  tenant.is_temporary
    and next.is_temporary
    and tenant.users.all(user => order.is_before(user, next.users[0]))
}
