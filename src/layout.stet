// Lays out a lane's floor in pixels, with room for just the aisles and bays that its steps use.
import ./animation { Point }
import ./floor { Floor }
import ./routes { Cell, Row }

pub const cell_width = 76
pub const cell_height = 60

pub type Layout {
  pub readonly columns: Size,
  pub readonly bays: List<Size>,  // the columns of the holding area
  top: Row,
  bottom: Row,
}

pub fn Layout.new(floor: Floor) -> Layout {
  var bays = Set<Size>()
  for step in floor.steps {
    if step is :carry(trip) and trip.to.area is :holding { bays.add(trip.to.column) }
  }

  has_swaps = floor.steps.any(step => step is :swap(_, _))
  Layout {
    columns: floor.size(),
    bays: bays.keys().sorted(),
    top: if has_swaps or bays.is_empty() { :upper_aisle } else { :belt },
    bottom: if bays.is_empty() { :lower_aisle } else { :holding },
  }
}

pub fn Layout.width(self) -> Int { @columns * cell_width }
pub fn Layout.height(self) -> Int { (@bottom.level - @top.level + 1) * cell_height }
pub fn Layout.top_of(self, row: Row) -> Int { (row.level - @top.level) * cell_height }

// The cell's top left corner.
pub fn Layout.corner(self, cell: Cell) -> Point {
  Point { x: cell.column * cell_width, y: @top_of(cell.row) }
}

pub fn Layout.center(self, cell: Cell) -> Point {
  corner = @corner(cell)
  Point { x: corner.x + cell_width / 2, y: corner.y + cell_height / 2 }
}
