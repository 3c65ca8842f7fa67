// Routes suitcases around each other. A lane is a grid, and a suitcase fits inside one cell of it.
// Suitcases only stand on the belt or in the holding area, so the two aisles are always clear.
import ./floor { Floor, Spot, belt }

pub table Row | level: Int {
  upper_aisle | 0
  belt        | 1
  lower_aisle | 2
  holding     | 3
}

pub data Cell { column: Size, row: Row }

pub fn cell_of(spot: Spot) -> Cell {
  row: Row = match spot.area {
    :belt => :belt
    :holding => :holding
  }

  Cell { column: spot.column, row }
}

// Whether the lane needs room for this cell. Only a swap uses the upper aisle.
pub spec fn needs_room(floor: Floor, cell: Cell) -> Bool {
  cell.column < floor.size() and match cell.row {
    :upper_aisle => any step in floor.steps { step is :swap(_, _) }
    :belt | :lower_aisle => true
    :holding => any step in floor.steps { step is :carry(trip) and trip.to.area is :holding }
  }
}

// A route has three straight legs: out, along and in. A leg may stay where it is.
pub type Route = [Cell; 4]

// Whether the cell is in the rectangle that a suitcase stays inside as it goes straight between
// two.
pub spec fn is_between(start: Cell, end: Cell, cell: Cell) -> Bool {
  min(start.column, end.column) <= cell.column <= max(start.column, end.column)
    and min(start.row.level, end.row.level) <= cell.row.level <= max(start.row.level, end.row.level)
}

pub spec fn sweeps(route: Route, leg: Int, cell: Cell) -> Bool {
  is_between(route[leg], route[leg + 1], cell)
}

// The route joins the two spots, and touches no other spot where a suitcase could be standing.
spec fn is_clear(route: Route, from: Spot, to: Spot) -> Bool {
  route[0] == cell_of(from) and route[3] == cell_of(to) and every leg in 0..3 {
    every spot: Spot {
      if sweeps(route, leg, cell_of(spot)) { spot == from or spot == to }
    }
  }
}

fn through(aisle: Row, from: Spot, to: Spot) -> Route {
  [
    cell_of(from),
    Cell { column: from.column, row: aisle },
    Cell { column: to.column, row: aisle },
    cell_of(to),
  ]
}

pub fn carry_route(from: Spot, to: Spot) -> Route {
  claim is_clear(result, from, to)

  is_next_door = from.area == to.area and (from.column - to.column).abs() == 1
  if is_next_door or from.column == to.column {
    [cell_of(from), cell_of(from), cell_of(to), cell_of(to)]
  } else {
    through(:lower_aisle, from, to)
  }
}

// One suitcase goes over the belt and the other under it. They have to take each leg together.
pub fn swap_routes(one: Size, other: Size) -> (Route, Route) {
  require one != other
  claim is_clear(result.0, belt(one), belt(other)) and is_clear(result.1, belt(other), belt(one))
  claim every leg in 0..3 {
    every cell: Cell {
      not (sweeps(result.0, leg, cell) and sweeps(result.1, leg, cell))
    }
  }

  (through(:upper_aisle, belt(one), belt(other)), through(:lower_aisle, belt(other), belt(one)))
}
