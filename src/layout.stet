// Lays out a lane's floor in pixels, with room for just the aisles and bays that its steps use.
import ./animation { Point }
import ./floor { Floor }
import ./routes { Cell, Row, needs_room }

pub const cell_width = 76
pub const cell_height = 60

pub type Layout {
  pub readonly columns: Size,
  pub readonly bays: List<Size>,  // the columns of the holding area
  top: Row,
  bottom: Row,
}

// Whether all of the cell is on the lane's floor.
pub spec fn Layout.has_room(self, cell: Cell) -> Bool {
  cell.column < @columns and @top.level <= cell.row.level <= @bottom.level
}

pub spec fn Layout.fits(self, floor: Floor) -> Bool {
  every cell: Cell {
    if needs_room(floor, cell) { @has_room(cell) }
  }
}

pub fn Layout.new(floor: Floor) -> Layout {
  claim result.fits(floor)

  var bays = Set<Size>()
  for step in floor.steps {
    if step is :carry(trip) and trip.to.area is :holding { bays.add(trip.to.column) }
  }

  has_swaps = floor.steps.any(step => step is :swap(_, _))
  Layout {
    columns: floor.size(),
    bays: bays.keys().sorted(),
    top: if has_swaps or bays.is_empty() { :upper_aisle } else { :belt },
    bottom: if bays.is_empty() { :lower_aisle } else { :holding },
  }
}

pub fn Layout.width(self) -> Int { @columns * cell_width }
pub fn Layout.height(self) -> Int { (@bottom.level - @top.level + 1) * cell_height }
pub fn Layout.top_of(self, row: Row) -> Int { (row.level - @top.level) * cell_height }

// The cell's top left corner.
pub fn Layout.corner(self, cell: Cell) -> Point {
  claim if @has_room(cell) {
    0 <= result.x <= @width() - cell_width and 0 <= result.y <= @height() - cell_height
  }

  Point { x: cell.column * cell_width, y: @top_of(cell.row) }
}

// Different cells never overlap on the page.
pub proof fn cells_are_apart(layout: Layout, one: Cell, other: Cell) {
  require one != other
  claim (layout.corner(one).x - layout.corner(other).x).abs() >= cell_width
    or (layout.corner(one).y - layout.corner(other).y).abs() >= cell_height
}

pub fn Layout.center(self, cell: Cell) -> Point {
  corner = @corner(cell)
  Point { x: corner.x + cell_width / 2, y: corner.y + cell_height / 2 }
}
