// Prices a million orders on every core, and says which stage was the slowest.
//
//            ┌─ multiply ── discount ─┐
//     feed ──┤                        ├── tax ── add up ── drain
//            └─ ship ─────────────────┘
import cores
import stagering { Field, Graph, Reads, Ring, Writes }

const order_count = 1_000_000

// Money is in cents.
data Order {
  price: Field,
  quantity: Field,
  grams: Field,
  subtotal: Field,
  shipping: Field,
  tax: Field,
  total: Field,
}

// A case holds what its stage keeps from one batch to the next.
type Stage = multiply | discount(given: u64) | ship | tax | add_up

// The feed keeps nothing, and the drain keeps the takings.
locked port Orders = Ring<Stage, (), u64>

fn main() {
  var graph = Graph<Stage>.new()
  order = Order {
    price: graph.input("price", 2),
    quantity: graph.input("quantity", 1),
    grams: graph.input("grams", 2),
    subtotal: graph.temporary("subtotal", 4),
    shipping: graph.temporary("shipping", 2),
    tax: graph.temporary("tax", 4),
    total: graph.output("total", 8),
  }

  graph.stage("multiply", :multiply, reads: [order.price, order.quantity], writes: [order.subtotal])
  discount = graph.stage("discount", :discount(0), reads: [order.subtotal], writes: [order.total])
  ship = graph.stage("ship", :ship, reads: [order.grams, order.quantity], writes: [order.shipping])
  graph.stage("tax", :tax, reads: [order.total, order.shipping], writes: [order.tax])
  graph.stage("add up", :add_up, reads: [order.total, order.shipping, order.tax], writes: [
    order.total,
  ])

  plan = graph.plan()
  Console.print("discount and ship run side by side: {plan.are_side_by_side(discount, ship)}")
  Console.print("subtotal and tax share their bytes: {plan.share_bytes(order.subtotal, order.tax)}")
  Console.print("bytes in a slot: {plan.slot_size()}")

  with Orders = plan.ring(source: (), sink: u64(0)) {
    cores.each(
      cores.count(),
      _ => stagering.serve(
        Orders,
        feed: (edit _, edit writes) => make_up_orders(order, edit writes),
        work: (edit stage, reads, edit writes) => work(order, edit stage, reads, edit writes),
        drain: (edit takings, reads) => {
          for i in 0..reads.size { takings += reads.number(order.total, i) }
        },
      ),
    )

    finished = Orders.collect()
    :discount(given) = finished.stages[discount] else panic("a stage keeps its position")
    Console.print("took {finished.sink} cents, after discounts of {given}")
    Console.print("\n{Orders.report()}")
  }
}

// Returns how many orders it put in the batch.
fn make_up_orders(order: Order, edit writes: Writes) -> Size {
  size = min(writes.size, order_count - writes.first)
  for i in 0..size {
    number = u64(writes.first + i)
    writes.set_number(order.price, i, 99 + number % 5000)
    writes.set_number(order.quantity, i, 1 + number % 7)
    writes.set_number(order.grams, i, 50 + number % 900)
  }

  size
}

fn work(order: Order, edit stage: Stage, reads: Reads, edit writes: Writes) {
  match edit stage {
    :multiply => for i in 0..reads.size {
      subtotal = reads.number(order.price, i) * reads.number(order.quantity, i)
      writes.set_number(order.subtotal, i, subtotal)
    }
    :discount(given) => for i in 0..reads.size {
      subtotal = reads.number(order.subtotal, i)
      discount = if subtotal >= 10_000 { subtotal / 10 } else { 0 }
      writes.set_number(order.total, i, subtotal - discount)
      given += discount
    }
    :ship => for i in 0..reads.size {
      grams = reads.number(order.grams, i) * reads.number(order.quantity, i)
      writes.set_number(order.shipping, i, 300 + grams / 10)
    }
    :tax => for i in 0..reads.size {
      taxable = reads.number(order.total, i) + reads.number(order.shipping, i)
      writes.set_number(order.tax, i, taxable * 8 / 100)
    }
    // It changes the total in place, so it reads that from `writes`.
    :add_up => for i in 0..reads.size {
      extras = reads.number(order.shipping, i) + reads.number(order.tax, i)
      writes.set_number(order.total, i, writes.number(order.total, i) + extras)
    }
  }
}
