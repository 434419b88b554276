// Why the temporaries in a column are never in use together, and never hold a stage up.

part of layout

// Going by their columns, steps wait for just those that they would if no bytes were shared.
pub proof fn sharing_keeps_the_order(
  layout: Layout,
  fields: [Declared],
  steps: [Access],
  placed: [Access],
  first: Int,
  last: Int,
) {
  require layout.shares_safely(fields, steps), layout.places_all(steps, placed)
  claim leads(placed, first, last) == leads(steps, first, last)
  decreases last

  prove every earlier in 0..last {
    leads(placed, first, earlier) == leads(steps, first, earlier)
  } by {
    sharing_keeps_the_order(layout, fields, steps, placed, first, earlier)
  }

  // Steps that contend for a field contend for its column.
  prove every earlier in 0..last {
    if has_to_wait(steps, last, earlier) { has_to_wait(placed, last, earlier) }
  }

  // Steps that only contend for a column were in order already.
  prove every earlier in 0..last {
    if has_to_wait(placed, last, earlier) { leads(steps, earlier, last) }
  }

  prove every earlier in 0..last {
    if leads(steps, first, earlier) and leads(steps, earlier, last) { leads(steps, first, last) }
  } by {
    chains_join(steps, first, earlier, last)
  }
}

// A field that may follow a column's latest tenant may follow all of its former ones.
proof fn tenants_take_turns(
  lives: [Life],
  tenant: Life,
  next: Life,
  order: Order,
  steps: [Access],
) {
  require order.is_of(steps), tenant.precedes(next, order)
  claim every former in lives {
    if former.precedes(tenant, order) { former.precedes(next, order) }
  }

  prove every user in 0..steps.size {
    if leads(steps, user, tenant.users[0]) { leads(steps, user, next.users[0]) }
  } by {
    chains_join(steps, user, tenant.users[0], next.users[0])
  }
}

// A field's other users wait for its first writer, and so for all that it waits for.
proof fn all_users_wait(lives: [Life], a: Size, b: Size, order: Order, steps: [Access]) {
  require a < lives.size, b < lives.size, lives[a].is_of(steps, a), lives[b].is_of(steps, b)
  require order.is_of(steps), lives[a].precedes(lives[b], order)
  claim ends_before(steps, a, b)
}
