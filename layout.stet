// Gives each field a *column*, which holds that field for every record of a batch.
//
// Temporaries take turns in one column only where their stages already wait for each other, so
// sharing never stops two stages from running side by side.
import ./fields { Access, Declared }
import ./order { Order }

// `widths` has the bytes that each column takes for a record. The other lists go by field.
pub data Layout { column_of: List<Size>, first_writer: List<Size>, widths: List<Size> }

// Returns the columns that a step uses, given its fields.
pub fn Layout.columns(self, access: Access) -> Access {
  Access {
    reads: access.reads.map(field => @column_of[field]),
    writes: access.writes.map(field => @column_of[field]),
  }
}

// The steps that use a field, in order. The first of them writes it.
type Life { field: Size, users: List<Size>, is_temporary: Bool }

// A column, and the latest field to be given it.
type Column { width: Size, tenant: Life }

pub fn Layout.new(fields: [Declared], steps: [Access], order: Order) -> Layout {
  var lives = List.filled_by(fields.size, field => life_of(fields, steps, field))
  first_writer = lives.map(life => life.users[0])
  lives.sort_by(life => (life.users[0], -fields[life.field].width))

  var column_of = List<Size>.filled(fields.size, 0), columns = List<Column>()
  for life in lives {
    width = fields[life.field].width
    if best_vacancy(columns, life, width, order) is some(column) {
      column_of[life.field] = column
      columns[column] = Column { width: max(width, columns[column].width), tenant: life }
    } else {
      column_of[life.field] = columns.size
      columns.push(Column { width, tenant: life })
    }
  }

  Layout { column_of, first_writer, widths: columns.map(column => column.width) }
}

fn life_of(fields: [Declared], steps: [Access], field: Size) -> Life {
  var users = List<Size>()
  for step, access in steps {
    if access.uses(field) { users.push(step) }
  }

  Life { field, users, is_temporary: fields[field].kind == :temporary }
}

// Of the columns that a field may take over, returns the narrowest that holds it, or else the
// widest.
fn best_vacancy(columns: [Column], life: Life, width: Size, order: Order) -> Size? {
  var vacant = List<Size>()
  for number, column in columns {
    if may_follow(column.tenant, life, order) { vacant.push(number) }
  }

  vacant.min_by(number => (max(width - columns[number].width, 0), columns[number].width))
}

fn may_follow(tenant: Life, next: Life, order: Order) -> Bool {
  tenant.is_temporary
    and next.is_temporary
    and tenant.users.all(user => order.is_before(user, next.users[0]))
}
