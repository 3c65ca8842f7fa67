// Counts the work that each method does as the luggage grows.
import ./luggage { BagCount, bags }
import ./methods { Method }
import ./starting_order { Order, Seed }
import ./race { Lane }
import ./tally { Tally }

// How a race of this many bags would finish, if they began in this order.
pub data Row {
  order: Order,
  size: BagCount,
  totals: List<Tally>,  // one for each method
}

pub data Growth { methods: List<Method>, orders: List<Order>, seed: Seed, rows: List<Row> }

// Returns those of 4, 8, 16 and so on that are below `largest`, and then `largest`.
fn sizes_up_to(largest: BagCount) -> List<BagCount> {
  var sizes = List<BagCount>(), size = 4
  while size < largest {
    sizes.push(size)
    size *= 2
  }

  sizes.push(largest)
  sizes
}

// This runs the race's own lanes, but only one at a time, since a lane keeps all of its steps.
fn count_row(order: Order, size: BagCount, seed: Seed, methods: [Method]) -> Row {
  claim result.order == order and result.size == size and result.totals.size == methods.size
  claim every at, total in result.totals {
    total.matches(methods[at].run(order.arrange(bags(size), seed)).floor.steps)
  }

  suitcases = order.arrange(bags(size), seed)
  Row { order, size, totals: methods.map(method => Lane.new(method.run(suitcases)).total()) }
}

pub fn Growth.new(largest: BagCount, orders: [Order], seed: Seed, methods: [Method]) -> Growth {
  claim result.methods == methods and result.orders == orders and result.seed == seed

  // Each count is of the steps that the method takes on the luggage that --make would race.
  claim every row in result.rows {
    row.totals.size == methods.size and every at, total in row.totals {
      total.matches(methods[at].run(row.order.arrange(bags(row.size), seed)).floor.steps)
    }
  }

  var rows = List<Row>()
  for order in orders {
    for size in sizes_up_to(largest) { rows.push(count_row(order, size, seed, methods)) }
  }

  Growth { methods: copy methods, orders: copy orders, seed, rows }
}

// Returns every method that ties for the least work in this row.
pub fn Growth.winners(self, row: Row) -> List<Method> {
  var winners = List<Method>()
  for at, total in row.totals {
    if row.totals.all(other => total.work() <= other.work()) { winners.push(@methods[at]) }
  }

  winners
}
