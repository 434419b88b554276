// Why the temporaries in a column are never in use together.

part of layout

// A field that may follow a column's latest tenant may follow all of its former ones.
proof fn tenants_take_turns(
  lives: [Life],
  tenant: Life,
  next: Life,
  order: Order,
  steps: [Access],
) {
  require order.is_of(steps), tenant.precedes(next, order)
  claim every former in lives {
    if former.precedes(tenant, order) { former.precedes(next, order) }
  }

  prove every user in 0..steps.size {
    if leads(steps, user, tenant.users[0]) { leads(steps, user, next.users[0]) }
  } by {
    chains_join(steps, user, tenant.users[0], next.users[0])
  }
}

// A field's other users wait for its first writer, and so for all that it waits for.
proof fn all_users_wait(lives: [Life], a: Size, b: Size, order: Order, steps: [Access]) {
  require a < lives.size, b < lives.size, lives[a].is_of(steps, a), lives[b].is_of(steps, b)
  require order.is_of(steps), lives[a].precedes(lives[b], order)
  claim ends_before(steps, a, b)

  writer = lives[b].users[0]
  prove every i in 0..steps.size, j in 0..steps.size {
    if touches(steps[i], a) and touches(steps[j], b) and j != writer { leads(steps, i, j) }
  } by {
    prove has_to_wait(steps, j, writer)
    chains_join(steps, i, writer, j)
  }
}
