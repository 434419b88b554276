// What can never happen in a ring, whichever threads come for work, and in whatever order.

part of stagering

// A ring makes one step wait for another just where its plan says that they aren't side by side.
pub proof fn follows_its_plan(ring: Ring<Int>, first: Size, last: Size) {
  claim leads(ring.schedule.steps, first, last) == leads(ring.route.steps, first, last)

  route = ring.route
  layout.sharing_keeps_the_order(
    route.layout, route.declared, route.steps, ring.schedule.steps, first, last,
  )
}
