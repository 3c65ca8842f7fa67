import ./methods { Method }
import ./samples { SmallWeight, every_arrangement, weighing }

// Where a suitcase is at a moment, in cells from the lane's top left corner.
fn position(journey: [Waypoint], tick: F64) -> (F64, F64) {
  reached = journey.partition_point(waypoint => F64(waypoint.tick) <= tick)
  from = journey[reached - 1]
  to = journey.get(reached) else return (F64(from.cell.column), F64(from.cell.row.level))
  share = (tick - F64(from.tick)) / F64(to.tick - from.tick)
  (
    F64(from.cell.column) + share * F64(to.cell.column - from.cell.column),
    F64(from.cell.row.level) + share * F64(to.cell.row.level - from.cell.row.level),
  )
}

fn expect_no_suitcase_hidden(method: Method, weights: [Int]) {
  lane = Lane.new(method.run(weighing(weights)))
  all = journeys(lane)
  expect all.size == weights.size
  for column, suitcase in lane.run.order {
    journey = all[suitcase]
    expect journey[0].cell == cell_of(belt(suitcase))
    expect journey.last()?.cell == cell_of(belt(column))
    for at in 1..journey.size { expect journey[at - 1].tick < journey[at].tick }
  }

  for half_ticks in 0..=2 * tick_of(lane.total()) {
    positions = all.map(journey => position(journey, F64(half_ticks) / 2.0))
    for index, (x, y) in positions {
      expect positions[..index].all(
        other => (other.0 - x).abs() >= 1.0 or (other.1 - y).abs() >= 1.0
      )
    }
  }
}

test "no suitcase ever overlaps another, in any arrangement of four" {
  method = each(Method.all)
  every_arrangement(4, weights => expect_no_suitcase_hidden(method, weights))
}

test "no suitcase ever overlaps another, in luggage of nine" (
  method: Method,
  weights: [SmallWeight; 9],
) {
  expect_no_suitcase_hidden(method, weights.map(weight => Int(weight)))
}

test "swapped suitcases pass on opposite sides of the belt" {
  all = journeys(Lane.new(Method.selection.run(weighing([2, 1]))))
  expect position(all[0], 99.0) == (0.5, 0.0)
  expect position(all[1], 99.0) == (0.5, 2.0)
}
